// Plans a show a tick at a time, and packs it into bytes.
import ./aim { Aiming }
import ./audit { Performance }
import ./backlog { Backlog }
import ./controller { pose_after }
import ./draft
import ./parking
import ./playback { Pose }
import ./queue { Lineup, Queue }
import ./schedule { Schedule, keeps_the_past }
import ./show { Ending, Show }
import ./wire

fn plan_tick(
  edit schedule: Schedule,
  edit backlog: Backlog,
  edit queue: Queue,
  show: Show,
  aiming: Aiming,
  aims: [Pose],
) {
  proved require aim.are_possible(show, aims)
  proved require schedule.tracks(show.figure, backlog) and schedule.ticks.size < show.targets.size
  proved require queue.suits(backlog)
  claim queue.suits(backlog)
  claim schedule.tracks(show.figure, backlog) and schedule.ticks.size == old schedule.ticks.size + 1
  claim keeps_the_past(show.figure, (old schedule).commands(), schedule.commands())
  claim audit.moves_in_step(
    show.figure,
    old backlog.pose,
    backlog.pose,
    aims[old schedule.ticks.size],
  )

  figure = show.figure
  tick = schedule.ticks.size
  room = schedule.room()
  var Lineup { moves, needed } = queue.advance(show, aims, backlog, room)
  var fitted = draft.fit(room, moves)

  // A needed move that isn't sent is a `bus` miss, even one that was left out, and then nothing
  // settles.
  if aiming is :ahead and fitted.sent.size == needed {
    first_settling = moves.size
    moves.append(backlog.settling_moves(show, tick, aims[tick]))
    fitted.top_up(room, moves, first_settling)
  }

  choice = fitted.finish(proof_only(room), proof_only(moves))
  openings = room.openings
  schedule.carry_out(
    edit backlog,
    choice,
    openings,
    moves,
    proof_only(figure),
    proof_only(aims[tick]),
  )
  for index in choice.sent { queue.mark_sent(moves[index]) }
}

// Plans the show's own ticks, with no regard to how it ends. `pack` claims that its frames begin
// with these, which is why parking can't change them.
fn plan_show(show: Show, aiming: Aiming, aims: [Pose]) -> (Schedule, Backlog) {
  proved require show.figure.has_distinct_addresses() and aim.are_possible(show, aims)
  claim result.0.tracks(show.figure, result.1) and result.0.ticks.size == show.targets.size
  claim result.0.budget == show.figure.bytes_per_tick
  claim audit.stays_in_step(show.figure, aims, result.0.commands())

  var schedule = Schedule(show.figure), backlog = Backlog(show.figure), queue = Queue(backlog)
  for tick in 0..show.targets.size {
    invariant schedule.tracks(show.figure, backlog) and schedule.ticks.size == tick

    // Staging goes back to earlier ticks, but changes none of their poses.
    invariant audit.stays_in_step(show.figure, aims, schedule.commands())

    spec before = schedule.commands()
    plan_tick(edit schedule, edit backlog, edit queue, show, aiming, aims)
    prove every count in 0..=tick {
      pose_after(show.figure, schedule.commands(), count) == pose_after(show.figure, before, count)
    }
  }

  (schedule, backlog)
}

spec fn begins_with(traffic: [List<u8>], schedule: Schedule) -> Bool {
  schedule.ticks.size <= traffic.size
    and every index, tick in schedule.ticks { traffic[index] == wire.encode(tick.commands) }
}

// The audit is proved never to refuse a plan. It still runs, to find the poses and the misses.
pub fn pack(show: Show, aiming: Aiming = :present, ending: Ending = :in_place) -> Performance {
  proved require show.figure.has_distinct_addresses()
  claim if ending is :in_place { succeeds }
  claim if succeeds {
    audit.keeps_the_rules(show, aim.choose(show, aiming), ending, result)
  }

  claim if succeeds {
    begins_with(result.traffic, plan_show(show, aiming, aim.choose(show, aiming)).0)
  }

  // However the show went, the next one can start from where these frames leave the figure.
  claim if succeeds and ending is :parked and result.poses.last() is some(last) {
    last == show.figure.homes()
  }

  claim never panics
  claim terminates

  aims = aim.choose(show, aiming)
  var (schedule, backlog) = plan_show(show, aiming, aims)
  if ending is :parked {
    parking.park(edit schedule, edit backlog, show.figure, proof_only(aims))
  }

  traffic = schedule.into_traffic(proof_only(show.figure))
  audit.review(show, aims, ending, traffic) catch e { panic("the plan failed its audit: {e}") }
}

// Rule 12 of NOTES.md.
pub proof fn parking_keeps_the_show(show: Show, aiming: Aiming) {
  require show.figure.has_distinct_addresses()
  claim if pack(show, aiming, :parked) returns parked {
    pack(show, aiming, :in_place) returns plain and plain.traffic.is_prefix_of(parked.traffic)
  }
}
