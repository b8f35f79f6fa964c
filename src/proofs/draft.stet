// What stays true of a draft as it's filled.
part of draft

spec fn changes_in(placements: [Placement], frame: Int) -> [Change] {
  claim every change: Change {
    result.has(change)
      == any placed in placements { placed.frame == frame and placed.change == change }
  }

  last = placements.last() else return []
  earlier = changes_in(placements[..placements.size - 1], frame)
  if last.frame == frame { earlier + [last.change] } else { earlier }
}

spec fn settings_in(placements: [Placement], frame: Int) -> [Setting] {
  changes_in(placements, frame).map(change => change.setting)
}

// Each meter has measured just what's in its frame, which fits, and did before each placement too.
spec fn Draft.is_metered(self) -> Bool {
  @frames.size > 0
    and (every index, frame in @frames {
      frame.meter.settings == settings_in(@placements, index) and frame.meter.size <= frame.capacity
    })
    and every index, placed in @placements {
      placed.frame < @frames.size
        and placed.before.settings == settings_in(@placements[..index], placed.frame)
        and placed.before.cue == @frames[placed.frame].meter.cue
        and placed.before.size <= @frames[placed.frame].capacity
    }
}

// Each frame is of the right kind, and has no more bytes than the room gives it.
spec fn Draft.suits(self, room: Room) -> Bool {
  last = @frames.size - 1
  trigger_size = if last == 0 { 0 } else { Command.trigger(room.cue()).size() }
  @is_metered()
    and last <= room.openings.size
    and room.is_in_order()
    and (every placed in @placements {
      placed.frame == last or room.is_free(placed.change.joint, placed.frame)
    })
    and @frames[last].meter.cue is none
    and @frames[last].capacity + trigger_size <= room.budget
    and every index in 0..last {
      @frames[index].meter.cue == room.cue()
        and @frames[index].capacity == room.openings[index].spare
    }
}

spec fn Draft.changes(self) -> [Change] { @placements.map(placed => placed.change) }

spec fn Draft.carries(self, moves: [Move]) -> Bool {
  (every index in @sent { index < moves.size })
    and every change: Change { @changes().has(change) == is_sent(moves, @sent, change) }
}

// The choice has the changes in each of the draft's frames.
spec fn Draft.comes_to(self, choice: Choice) -> Bool {
  choice.sent == @sent
    and choice.writes == changes_in(@placements, @frames.size - 1)
    and (every frame in 0..@frames.size - 1 {
      changes_in(@placements, frame).size == 0
        or any stage in choice.stages { stage.opening == frame }
    })
    and every index, stage in choice.stages {
      stage.opening < @frames.size - 1
        and stage.changes.size > 0
        and stage.changes == changes_in(@placements, stage.opening)
        and every earlier in 0..index { choice.stages[earlier].opening < stage.opening }
    }
}
