// Sends the figure home once its show has ended.
import ./audit
import ./backlog { Backlog }
import ./controller { pose_after }
import ./draft
import ./figure { Figure, Joint }
import ./playback { Pose }
import ./room { max_lead }
import ./schedule { Schedule }
import ./wire { Position }

part proofs/parking

// The bus is too narrow to bring this joint home, along with the rest of its group.
pub data Stranded { joint: Joint, budget: Size }

pub Stranded is Shown {
  fn text(self) -> LogLine {
    match @joint.group {
      some(group) => "the group {group} can't be parked on {@budget} bytes a tick"
      none => "the joint {@joint.name} can't be parked on {@budget} bytes a tick"
    }
  }
}

// After this many ticks with no move, each cue has been tried with every opening empty.
const longest_parking_wait = max_lead + 256

// Adds ticks until the figure is home. It stages nothing in the show's own ticks.
pub fn park(
  edit schedule: Schedule,
  edit backlog: Backlog,
  figure: Figure,
  aims: ProofOnly<List<Pose>>,
) {
  proved require schedule.tracks(figure, backlog) and schedule.ticks.size == aims.size
  proved require every aimed in aims { aimed.size == figure.joints.size }
  proved require audit.stays_in_step(figure, aims, schedule.commands())
  claim schedule.tracks(figure, backlog) and audit.stays_in_step(figure, aims, schedule.commands())
  claim (old schedule.ticks).is_prefix_of(schedule.ticks)
  claim if succeeds {
    audit.ends_well(figure, aims.size, :parked, schedule.commands())
  }

  homes = figure.homes()
  first_tick = schedule.ticks.size
  var waited = 0
  loop {
    invariant schedule.tracks(figure, backlog)
      and audit.stays_in_step(figure, aims, schedule.commands())
    invariant (old schedule.ticks).is_prefix_of(schedule.ticks)
      and 0 <= waited <= longest_parking_wait
    invariant every count in first_tick..schedule.ticks.size {
      not audit.is_home_after(figure, schedule.commands(), count)
    }

    decreases (joints_away(backlog.pose, homes, homes.size), longest_parking_wait - waited)

    spec before = schedule.commands()
    spec pose = backlog.pose
    moves = backlog.parking_moves(figure)
    if moves.is_empty() { return }
    if waited == longest_parking_wait {
      fail Stranded { joint: figure.joints[moves[0].changes[0].joint], budget: schedule.budget }
    }

    room = schedule.room(since: first_tick)
    choice = draft.fit(room, moves).finish(proof_only(room), proof_only(moves))
    openings = room.openings
    schedule.carry_out(edit backlog, choice, openings, moves, proof_only(figure), proof_only(homes))
    prove every count in 0..=before.size {
      pose_after(figure, schedule.commands(), count) == pose_after(figure, before, count)
    }

    prove if choice.sent.size > 0 {
      moved = moves[choice.sent[0]].changes[0].joint
      backlog.pose[moved] != pose[moved]
    }

    proof fewer_away(pose, backlog.pose, homes, homes.size)
    waited = if choice.sent.is_empty() { waited + 1 } else { 0 }
  }
}
