// A slow model of each joint's aim. It's written from README.md, and shares no code with aim.stet.
import ../aim { Aiming }
import ../figure { Joint }
import ../playback { Pose }
import ../show { Show, Target }
import ../wire { Position }

// The target, or the nearest limit.
pub fn reachable(joint: Joint, target: Target) -> Int {
  min(max(Int(target), joint.min), joint.max)
}

pub fn slow_rests(show: Show, index: Int, tick: Int) -> Bool {
  [tick + 1, tick + 2, tick + 3].all(later => {
    later >= show.targets.size or show.targets[later][index] == show.targets[tick][index]
  })
}

// Starts with every position that serves this tick, and strikes them out a tick at a time.
fn slow_aim(show: Show, aiming: Aiming, index: Int, tick: Int) -> Int {
  joint = show.figure.joints[index]
  target = Int(show.targets[tick][index])
  var aim = reachable(joint, show.targets[tick][index])
  if aiming is :present { return aim }

  var serving = List.filled_by(2 * Int(joint.tolerance) + 1, at => target - joint.tolerance + at)
  serving.retain(position => joint.min <= position <= joint.max)
  for last in tick..show.targets.size {
    serving.retain(position => (position - show.targets[last][index]).abs() <= joint.tolerance)
    aim = serving.min_by(position => (position - show.targets[last][index]).abs()) else break
    if slow_rests(show, index, last) { break }
  }

  aim
}

pub fn slow_aims(show: Show, aiming: Aiming) -> List<Pose> {
  List.filled_by(show.targets.size, tick => {
    List.filled_by(show.figure.joints.size, index => Position(slow_aim(show, aiming, index, tick)))
  })
}
