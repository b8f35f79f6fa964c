// Chooses the commands for each tick of a show.
//
// Ticks are planned in order. When a tick's own bytes aren't enough, the planner goes back and
// stages values in earlier ticks. Those have already had all that they need, so sending ahead never
// takes a byte from a move that's due, and nothing is staged that won't be triggered.
import ./audit { Performance }
import ./backlog { Backlog, Change, Move }
import ./draft { Opening, Room }
import ./show { Show }
import ./wire { Command, Cue }

// A tick's cue is its number modulo 256. A value that was staged 256 ticks ahead or more could be
// released by an earlier trigger with the same cue.
const max_lead = 255

data Tick { commands: List<Command> = [], spare: Size }

fn Tick.send(edit self, take command: Command) {
  proved require command.size() <= @spare

  @spare -= command.frame().size
  @commands.push(command)
}

// The ticks that have been planned so far.
type Schedule { budget: Size, ticks: List<Tick> = [], free_from: List<Size> }

spec fn Schedule.is_in_budget(self) -> Bool {
  every tick in @ticks {
    tick.commands.sum(command => command.size()) + tick.spare == @budget
  }
}

fn Schedule.room(self) -> Room {
  claim result.tick == @ticks.size and result.budget == @budget and result.free_from == @free_from
  claim every index, opening in result.openings {
    opening.tick < @ticks.size <= opening.tick + 255
      and opening.spare == @ticks[opening.tick].spare
      and every earlier in 0..index { result.openings[earlier].tick < opening.tick }
  }

  now = @ticks.size
  var openings = List<Opening>()
  for tick in max(now - max_lead, 0)..now {
    spare = @ticks[tick].spare
    if spare >= wire.smallest_stage_size { openings.push(Opening { tick, spare }) }
  }

  Room { tick: now, budget: @budget, openings, free_from: @free_from }
}

// Stages changes in an earlier tick, for the tick that's being planned.
fn Schedule.stage(edit self, earlier: Size, changes: [Change]) {
  proved require @is_in_budget() and earlier < @ticks.size and changes.size > 0
  proved require wire.size_for(Cue.wrap(@ticks.size), changes.map(change => change.setting))
    <= @ticks[earlier].spare
  claim @is_in_budget() and @ticks.size == old @ticks.size
  claim every index, tick in @ticks { index == earlier or tick.spare == (old @ticks)[index].spare }

  @ticks[earlier].send(:stage(Cue.wrap(@ticks.size), changes.map(change => change.setting)))
  for change in changes { @free_from[change.joint] = @ticks.size }
}

// Returns the indexes of the moves that were sent.
fn Schedule.add_tick(edit self, moves: [Move]) -> List<Size> {
  proved require @is_in_budget()
  claim @is_in_budget()

  room = @room()
  choice = draft.fit(room, moves)
  openings = room.openings

  // The trigger goes first, so that the rest of this tick can stage the same joints again.
  var tick = Tick { spare: @budget }
  if not choice.stages.is_empty() { tick.send(:trigger(room.cue())) }
  if not choice.writes.is_empty() {
    tick.send(wire.cheapest_write(choice.writes.map(change => change.setting)))
  }

  for stage in choice.stages { @stage(openings[stage.opening].tick, stage.changes) }
  @ticks.push(tick)
  choice.sent
}

fn plan(show: Show) -> List<List<Command>> {
  claim every commands in result {
    commands.sum(command => command.size()) <= show.figure.bytes_per_tick
  }

  var backlog = Backlog(show.figure)
  var schedule = Schedule {
    budget: show.figure.bytes_per_tick,
    free_from: List.filled(show.figure.joints.size, 0),
  }

  for tick, targets in show.targets {
    moves = backlog.moves(show.figure, tick, targets)
    for index in schedule.add_tick(moves) { backlog.mark_sent(moves[index]) }
  }

  schedule.ticks.map(tick => tick.commands)
}

pub fn pack(show: Show) -> Performance {
  proved require show.figure.has_distinct_addresses()
  claim audit.keeps_the_rules(show, result)

  traffic = plan(show).map(commands => wire.encode(commands))
  audit.review(show, traffic) catch e { panic("the plan failed its audit: {e}") }
}
