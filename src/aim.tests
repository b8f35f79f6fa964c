import ./figure { Figure }
import ./testing/samples

// A show for one joint that goes from 0 to 1,000, with a tolerance of 10.
fn solo(targets: [Target]) -> Show {
  figure = Figure { bytes_per_tick: 12, joints: [samples.joint("jaw", 1, tolerance: 10)] }
  Show { figure, targets: targets.map(target => List.filled(1, target)) }
}

fn solo_aims(targets: [Target]) -> List<Position> {
  choose(solo(targets), :ahead).map(pose => pose[0])
}

test "a joint rests if its target holds for three more ticks, or to the end" {
  show = solo([1, 1, 1, 2, 2, 2, 2, 3, 3])
  expect List.filled_by(9, tick => tick).filter(tick => rests(show, 0, tick)) == [3, 7, 8]
  expect not rests(solo([2000, 3000]), 0, 0)
}

test "an aim serves as many of the coming targets as it can" {
  expect solo_aims([520, 530, 540, 550]) == [530, 540, 550, 550]
  expect solo_aims([550, 540, 529, 529]) == [540, 530, 529, 529]
  expect solo_aims([]).is_empty()
}

test "a run ends where the joint rests" {
  expect solo_aims([500, 504, 504, 504, 504, 509]) == [504, 504, 509, 509, 509, 509]
}

test "an aim stays within the limits, and is the nearest one if nothing serves" {
  expect solo_aims([995, 1010, 1011, 1005, 990]) == [1000, 1000, 1000, 995, 990]
  expect solo_aims([2147483647, 5, -2147483648]) == [1000, 5, 0]
}

pub fn slow_rests(show: Show, index: Int, tick: Int) -> Bool {
  [tick + 1, tick + 2, tick + 3].all(later => {
    later >= show.targets.size or show.targets[later][index] == show.targets[tick][index]
  })
}

// Starts with every position that serves this tick, and strikes them out a tick at a time.
fn slow_aim(show: Show, aiming: Aiming, index: Int, tick: Int) -> Int {
  joint = show.figure.joints[index]
  target = Int(show.targets[tick][index])
  var aim = min(max(target, joint.min), joint.max)
  if aiming is :present { return aim }

  var serving = List.filled_by(2 * Int(joint.tolerance) + 1, at => target - joint.tolerance + at)
  serving.retain(position => joint.min <= position <= joint.max)
  for last in tick..show.targets.size {
    serving.retain(position => (position - show.targets[last][index]).abs() <= joint.tolerance)
    aim = serving.min_by(position => (position - show.targets[last][index]).abs()) else break
    if slow_rests(show, index, last) { break }
  }

  aim
}

pub fn slow_aims(show: Show, aiming: Aiming) -> List<Pose> {
  List.filled_by(show.targets.size, tick => {
    List.filled_by(show.figure.joints.size, index => Position(slow_aim(show, aiming, index, tick)))
  })
}

test "the aims are those of a slow model" (seed: u64, aiming: Aiming) {
  for show in [samples.drifting_show(seed, 12, 0, 100), samples.drawn_show(seed, 6, 0, 30)] {
    expect choose(show, aiming) == slow_aims(show, aiming)
  }
}

test "an hour of jitter is one run" {
  targets = List.filled_by(180_000, tick => Target(495 + tick % 11))
  expect solo_aims(targets).all(aim => aim == targets[179_999])
}
