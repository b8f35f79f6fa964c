// Chooses the commands for each tick of a show.
//
// Ticks are planned in order. When a tick's own bytes aren't enough, the planner goes back and
// stages values in earlier ticks. Those have already had all that they need, so sending ahead never
// takes a byte from a move that's due, and nothing is staged that won't be triggered.
import ./audit { Performance }
import ./backlog { Backlog, Move }
import ./draft { Opening, Room }
import ./show { Show }
import ./wire { Command }

// A tick's cue is its number modulo 256. A value that was staged 256 ticks ahead or more could be
// released by an earlier trigger with the same cue.
const max_lead = 255

data Tick { commands: List<Command> = [], spare: Size }

fn Tick.send(edit self, take command: Command) {
  @spare -= command.frame().size
  @commands.push(command)
}

// The ticks that have been planned so far.
type Schedule { budget: Size, ticks: List<Tick> = [], free_from: List<Size> }

fn Schedule.room(self) -> Room {
  now = @ticks.size
  var openings = List<Opening>()
  for tick in max(now - max_lead, 0)..now {
    spare = @ticks[tick].spare
    if spare >= wire.smallest_stage_size { openings.push(Opening { tick, spare }) }
  }

  Room { tick: now, budget: @budget, openings, free_from: @free_from }
}

// Returns the indexes of the moves that were sent.
fn Schedule.add_tick(edit self, moves: [Move]) -> List<Size> {
  room = @room()
  chosen = draft.fit(room, moves)
  cue = room.cue()
  stages = chosen.stages(room)
  writes = chosen.writes()

  // The trigger goes first, so that the rest of this tick can stage the same joints again.
  var tick = Tick { spare: @budget }
  if not stages.is_empty() { tick.send(:trigger(cue)) }
  if not writes.is_empty() { tick.send(wire.cheapest_write(writes)) }

  for earlier, changes in stages {
    @ticks[earlier].send(:stage(cue, changes.map(change => change.setting)))
    for change in changes { @free_from[change.joint] = @ticks.size }
  }

  @ticks.push(tick)
  chosen.sent
}

fn plan(show: Show) -> List<List<Command>> {
  var backlog = Backlog(show.figure)
  var schedule = Schedule {
    budget: show.figure.bytes_per_tick,
    free_from: List.filled(show.figure.joints.size, 0),
  }

  for tick, targets in show.targets {
    moves = backlog.moves(show.figure, tick, targets)
    for index in schedule.add_tick(moves) { backlog.mark_sent(moves[index]) }
  }

  schedule.ticks.map(tick => tick.commands)
}

pub fn pack(show: Show) -> Performance {
  proved require show.figure.has_distinct_addresses()
  claim audit.keeps_the_rules(show, result)

  traffic = plan(show).map(commands => wire.encode(commands))
  audit.review(show, traffic) catch e { panic("the plan failed its audit: {e}") }
}
