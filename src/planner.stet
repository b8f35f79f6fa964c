// Chooses the commands for each tick of a show.
import ./audit { Performance }
import ./backlog { Backlog }
import ./draft
import ./show { Show }
import ./wire { Command }

fn plan(show: Show) -> List<List<Command>> {
  var backlog = Backlog(show.figure), ticks = List<List<Command>>()
  for tick, targets in show.targets {
    moves = backlog.moves(show.figure, tick, targets)
    chosen = draft.fit(moves, show.figure.bytes_per_tick)
    for index in chosen.sent { backlog.mark_sent(moves[index]) }
    ticks.push(if chosen.writes.is_empty() { [] } else { [wire.cheapest_write(chosen.writes)] })
  }

  ticks
}

pub fn pack(show: Show) -> Performance {
  traffic = plan(show).map(commands => wire.encode(commands))
  audit.review(show, traffic) catch e { panic("the plan failed its audit: {e}") }
}
