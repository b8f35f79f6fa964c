// Works out each joint's aim on each tick, which is where it goes if it's sent then.
import ./figure { Joint }
import ./playback { Pose }
import ./show { Show, Target }
import ./wire { Position }

part proofs/aim

// Whether an aim is for the present target alone, or for the coming ones too.
pub type Aiming = present | ahead

const rest_ticks = 3

// Whether a joint's target stays the same for the next three ticks, or as many as there are.
pub fn rests(show: Show, index: Size, tick: Size) -> Bool {
  proved require index < show.figure.joints.size and tick < show.targets.size
  claim result == is_resting(show, index, tick)

  target = show.targets[tick][index]
  show.targets[tick + 1..].first_items(rest_ticks).all(row => row[index] == target)
}

// The positions from `low` to `high`, including both.
data Span { low: i32, high: i32 }

fn Span.within_limits(joint: Joint) -> Span { Span { low: joint.min, high: joint.max } }

// The positions within the joint's limits that are within tolerance of the target.
fn Span.serving(joint: Joint, target: Target) -> Span {
  Span {
    low: i32(max(Int(target) - joint.tolerance, joint.min)),
    high: i32(min(Int(target) + joint.tolerance, joint.max)),
  }
}

fn Span.overlap(self, other: Span) -> Span {
  Span { low: max(@low, other.low), high: min(@high, other.high) }
}

fn Span.is_empty(self) -> Bool { @low > @high }

// One joint's run of ticks, which slides along the show. A target that jitters can make a run as
// long as the show, so it can't be walked again for each tick. It's kept in two parts instead:
// ticks leave from the older one and join the newer, and so each is looked at only a few times.
data Run {
  end: Size = 0,           // the tick after its last
  older: List<Span> = [],  // what serves the older part's last tick, its last two, and so on
  newer: Span,             // what serves all of the newer part
}

// Makes the whole run the older part, starting at `tick`.
fn Run.turn_over(edit self, show: Show, index: Size, tick: Size) {
  proved require @starts_at(show, index, tick) and tick < show.targets.size and @older.size == 0
  claim @starts_at(show, index, tick) and @older.size > 0

  joint = show.figure.joints[index]
  @end = max(@end, tick + 1)
  @newer = Span.within_limits(joint)
  var span = @newer
  for first in reverse tick..@end {
    span = span.overlap(Span.serving(joint, show.targets[first][index]))
    @older.push(span)
  }
}

// Returns the joint's aim on this tick, and moves on to the next.
fn Run.next_aim(edit self, show: Show, index: Size, tick: Size) -> Position {
  proved require @starts_at(show, index, tick) and tick < show.targets.size
  claim @starts_at(show, index, tick + 1)
  claim is_aim(show, :ahead, index, tick, result)
  claim is_harmless(show.figure.joints[index], result, show.targets[tick][index])

  joint = show.figure.joints[index]
  if @older.is_empty() { @turn_over(show, index, tick) }
  older = @older.remove(@older.size - 1)
  spec middle = tick + 1 + @older.size
  proof spans_join(show, index, older, @newer, tick, middle, @end)
  if older.is_empty() { return joint.nearest(show.targets[tick][index]) }

  prove serves(show, index, older.low, tick, middle)
  while not rests(show, index, @end - 1) {
    // Some position still serves the whole run, and the joint hasn't rested on the way.
    invariant not older.overlap(@newer).is_empty()
    invariant every earlier in tick..@end - 1 { not is_resting(show, index, earlier) }

    newer = @newer.overlap(Span.serving(joint, show.targets[@end][index]))
    proof spans_join(show, index, older, newer, tick, middle, @end + 1)
    if older.overlap(newer).is_empty() { break }
    @newer = newer
    @end += 1
  }

  whole = older.overlap(@newer)
  proof spans_join(show, index, older, @newer, tick, middle, @end)
  aim = Int(show.targets[@end - 1][index]).clamp(whole.low, whole.high)
  prove serves(show, index, aim, tick, @end)
  prove serves(show, index, aim, tick, tick + 1) and serves(show, index, aim, tick + 1, @end)
  Position(aim)
}

// There's an aim for each joint on each tick, and it's within that joint's limits.
pub spec fn are_possible(show: Show, aims: [Pose]) -> Bool {
  aims.size == show.targets.size
    and every pose in aims { playback.is_within_limits(show.figure, pose) }
}

// Returns the aims of each tick.
pub fn choose(show: Show, aiming: Aiming) -> List<Pose> {
  claim are_possible(show, result)
  claim every tick, pose in result {
    every index, aim in pose { is_aim(show, aiming, index, tick, aim) }
  }

  // Rule 10 of NOTES.md.
  claim every tick, pose in result {
    every index, aim in pose {
      is_harmless(show.figure.joints[index], aim, show.targets[tick][index])
    }
  }

  joints = show.figure.joints
  var runs = joints.map(joint => Run { newer: Span.within_limits(joint) }), aims = List<Pose>()
  for tick, targets in show.targets {
    var pose = show.figure.homes()
    for index, joint in joints {
      pose[index] = match aiming {
        :present => joint.nearest(targets[index])
        :ahead => runs[index].next_aim(show, index, tick)
      }
    }

    aims.push(pose)
  }

  aims
}
