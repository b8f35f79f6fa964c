// What stays true of a draft as it's filled.
part of draft

spec fn changes_in(placements: [Placement], frame: Int) -> [Change] {
  claim every change: Change {
    result.has(change)
      == any placed in placements { placed.frame == frame and placed.change == change }
  }

  last = placements.last() else return []
  earlier = changes_in(placements[..placements.size - 1], frame)
  if last.frame == frame { earlier + [last.change] } else { earlier }
}

spec fn settings_in(placements: [Placement], frame: Int) -> [Setting] {
  settings_of(changes_in(placements, frame))
}

// Each meter has measured just what's in its frame, which fits, and did before each placement too.
spec fn Draft.is_metered(self) -> Bool {
  @frames.size > 0
    and (every index, frame in @frames {
      frame.meter.settings == settings_in(@placements, index) and frame.meter.size <= frame.capacity
    })
    and every index, placed in @placements {
      placed.frame < @frames.size
        and placed.before.settings == settings_in(@placements[..index], placed.frame)
        and placed.before.cue == @frames[placed.frame].meter.cue
        and placed.before.size <= @frames[placed.frame].capacity
    }
}

// Each frame is of the right kind, and has no more bytes than the room gives it.
spec fn Draft.suits(self, room: Room) -> Bool {
  last = @frames.size - 1
  trigger_size = if last == 0 { 0 } else { Command.trigger(room.cue()).size() }
  @is_metered()
    and last <= room.openings.size
    and room.is_in_order()
    and (every placed in @placements {
      placed.frame == last or room.is_free(placed.change.joint, placed.frame)
    })
    and @frames[last].meter.cue is none
    and @frames[last].capacity + trigger_size <= room.budget
    and every index in 0..last {
      @frames[index].meter.cue == room.cue()
        and @frames[index].capacity == room.openings[index].spare
    }
}

spec fn Draft.changes(self) -> [Change] { @placements.map(placed => placed.change) }

spec fn Draft.carries(self, moves: [Move]) -> Bool {
  (every index in @sent { index < moves.size })
    and every change: Change { @changes().has(change) == is_sent(moves, @sent, change) }
}

// The choice has the changes in each of the draft's frames.
spec fn Draft.comes_to(self, choice: Choice) -> Bool {
  choice.sent == @sent
    and choice.writes == changes_in(@placements, @frames.size - 1)
    and (every frame in 0..@frames.size - 1 {
      changes_in(@placements, frame).size == 0
        or any stage in choice.stages { stage.opening == frame }
    })
    and every index, stage in choice.stages {
      stage.opening < @frames.size - 1
        and stage.changes.size > 0
        and stage.changes == changes_in(@placements, stage.opening)
        and every earlier in 0..index { choice.stages[earlier].opening < stage.opening }
    }
}

spec fn Draft.only_writes(self, budget: Size) -> Bool {
  @frames.size == 1 and @frames[0].capacity == budget
}

spec fn Draft.has_frames_of(self, was: Draft) -> Bool {
  @frames.size == was.frames.size
    and every index, frame in @frames { frame.capacity == was.frames[index].capacity }
}

// It has every placement that `was` has, and any others are in the tick's write.
spec fn Draft.only_writes_more_than(self, was: Draft) -> Bool {
  was.placements.is_prefix_of(@placements) and every at in was.placements.size..@placements.size {
    @placements[at].frame == @frames.size - 1
  }
}

proof fn all_in_one_frame(placements: [Placement]) {
  require every placed in placements { placed.frame == 0 }
  claim changes_in(placements, 0) == placements.map(placed => placed.change)

  if placements.size > 0 { all_in_one_frame(placements[..placements.size - 1]) }
}

// If a write can't take the next of a move's changes, it can't take the whole move.
proof fn too_large_to_write(
  draft: Draft,
  ahead: [Change],
  changes: [Change],
  done: Size,
  budget: Size,
) {
  require draft.is_metered(), done < changes.size, draft.changes() == ahead + changes[..done]
  claim if draft.only_writes(budget)
      and wire.size_for(none, draft.frames[0].meter.settings + [changes[done].setting]) > budget {
    wire.size_for(none, settings_of(ahead) + settings_of(changes)) > budget
  }

  if draft.only_writes(budget) {
    all_in_one_frame(draft.placements)
    tried = draft.frames[0].meter.settings + [changes[done].setting]
    rest = settings_of(changes[done + 1..])
    prove tried + rest == settings_of(ahead) + settings_of(changes)
    wire.frames_grow(none, tried, rest)
  }
}

spec fn is_rising(sent: [Size]) -> Bool {
  every at, index in sent {
    every earlier in 0..at { sent[earlier] < index }
  }
}

// The two send the same ones of the first `count` moves.
spec fn agree_before(sent: [Size], other: [Size], count: Int) -> Bool {
  every index in 0..count { sent.has(index) == other.has(index) }
}

// What's sent behind a move has no bearing on whether it may be late.
proof fn same_so_far(moves: [Move], sent: [Size], other: [Size], count: Int, budget: Size) {
  require 0 <= count < moves.size, agree_before(sent, other, count)
  claim sent_ahead(moves, sent, count) == sent_ahead(moves, other, count)
  claim every index in 0..=count {
    may_be_late(moves, sent, index, budget) == may_be_late(moves, other, index, budget)
  }

  if count > 0 { same_so_far(moves, sent, other, count - 1, budget) }
}

// Once a move is sent that one write had no room for, it has none for any move behind it.
proof fn stays_too_large(moves: [Move], sent: [Size], first: Int, count: Int, budget: Size) {
  require 0 <= first < count <= moves.size, sent.has(first)
  require wire.size_for(none, sent_ahead(moves, sent, first + 1)) > budget
  claim wire.size_for(none, sent_ahead(moves, sent, count)) > budget

  if count > first + 1 {
    stays_too_large(moves, sent, first, count - 1, budget)
    wire.frames_grow(
      none,
      sent_ahead(moves, sent, count - 1),
      settings_of(moves[count - 1].changes),
    )
  }
}

// A draft that beats one which keeps the order keeps it too. `first` is where they first differ.
proof fn winner_keeps_the_order(
  moves: [Move],
  sent: [Size],
  other: [Size],
  first: Size,
  budget: Size,
) {
  require first < moves.size,
    sent.has(first),
    not other.has(first),
    agree_before(sent, other, first)
  require keeps_the_order(moves, other, budget)
  claim keeps_the_order(moves, sent, budget)

  same_so_far(moves, sent, other, first, budget)
  prove every index in first + 1..moves.size { may_be_late(moves, sent, index, budget) } by {
    if wire.size_for(none, sent_ahead(moves, sent, first + 1)) > budget {
      stays_too_large(moves, sent, first, index, budget)
      wire.frames_grow(none, sent_ahead(moves, sent, index), settings_of(moves[index].changes))
    }
  }
}
