import ./figure { Figure }
import ./testing/aim_model { slow_aims }
import ./testing/samples

// A show for one joint that goes from 0 to 1,000, with a tolerance of 10.
fn solo(targets: [Target]) -> Show {
  figure = Figure { bytes_per_tick: 12, joints: [samples.joint("jaw", 1, tolerance: 10)] }
  Show { figure, targets: targets.map(target => List.filled(1, target)) }
}

fn solo_aims(targets: [Target]) -> List<Position> {
  choose(solo(targets), :ahead).map(pose => pose[0])
}

test "a joint rests if its target holds for three more ticks, or to the end" {
  show = solo([1, 1, 1, 2, 2, 2, 2, 3, 3])
  expect List.filled_by(9, tick => tick).filter(tick => rests(show, 0, tick)) == [3, 7, 8]
  expect not rests(solo([2000, 3000]), 0, 0)
}

test "an aim serves as many of the coming targets as it can" {
  expect solo_aims([520, 530, 540, 550]) == [530, 540, 550, 550]
  expect solo_aims([550, 540, 529, 529]) == [540, 530, 529, 529]
  expect solo_aims([]).is_empty()
}

test "a run ends where the joint rests" {
  expect solo_aims([500, 504, 504, 504, 504, 509]) == [504, 504, 509, 509, 509, 509]
}

test "an aim stays within the limits, and is the nearest one if nothing serves" {
  expect solo_aims([995, 1010, 1011, 1005, 990]) == [1000, 1000, 1000, 995, 990]
  expect solo_aims([2147483647, 5, -2147483648]) == [1000, 5, 0]
}

test "the aims are those of a slow model" (seed: u64, aiming: Aiming) {
  for show in [samples.drifting_show(seed, 12, 0, 100), samples.drawn_show(seed, 6, 0, 30)] {
    expect choose(show, aiming) == slow_aims(show, aiming)
  }
}

test "an hour of jitter is one run" {
  targets = List.filled_by(180_000, tick => Target(495 + tick % 11))
  expect solo_aims(targets).all(aim => aim == targets[179_999])
}
