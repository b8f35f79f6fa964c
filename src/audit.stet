// Judges a show's bytes by playing them back. Nothing here takes the planner's word for anything.
import ./figure { Figure }
import ./playback { Pose }
import ./show { Show, Target }
import ./wire { Position }

// `joint` is an index into the figure's joints.
pub data Miss { tick: Size, joint: Size, target: Target, commanded: Position }

pub fn Miss.error(self) -> Int { Int(@commanded) - @target }

pub type Breach = wrong_length | out_of_step(tick: Size)

pub Breach is Shown {
  fn text(self) -> LogLine {
    match self {
      :wrong_length => "the frames and the targets have different numbers of ticks"
      :out_of_step(tick) => "tick {tick}: a joint moves off its target, or without its group"
    }
  }
}

// Bytes that have passed the audit, and what they make the figure do.
pub type Performance {
  pub readonly traffic: List<List<u8>>,
  pub readonly poses: List<Pose>,
  pub readonly misses: List<Miss>,
}

// Checks that each joint that moved is on its target, along with the rest of its group.
fn is_in_step(figure: Figure, before: Pose, after: Pose, targets: [Target]) -> Bool {
  var moved_groups = Set<Text>()
  for index, joint in figure.joints {
    if after[index] != before[index] and joint.group is some(group) { moved_groups.add(group) }
  }

  for index, joint in figure.joints {
    if after[index] == joint.nearest(targets[index]) { continue }
    if after[index] != before[index] { return false }
    if joint.group is some(group) and moved_groups.has(group) { return false }
  }

  true
}

fn find_misses(show: Show, poses: [Pose]) -> List<Miss> {
  var misses = List<Miss>()
  for tick, targets in show.targets {
    for index, joint in show.figure.joints {
      miss = Miss { tick, joint: index, target: targets[index], commanded: poses[tick][index] }
      if not joint.tolerates(miss.error()) { misses.push(miss) }
    }
  }

  misses
}

pub fn review(show: Show, take traffic: List<List<u8>>) -> Performance {
  if traffic.size != show.targets.size { fail Breach.wrong_length }
  poses = playback.play(show.figure, traffic)
  homes = show.figure.homes()
  for tick, pose in poses {
    before = if tick == 0 { homes } else { poses[tick - 1] }
    if not is_in_step(show.figure, before, pose, show.targets[tick]) {
      fail Breach.out_of_step(tick)
    }
  }

  misses = find_misses(show, poses)
  Performance { traffic, poses, misses }
}
