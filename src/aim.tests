import server/scenarios { CommandResult }
import ./figure { Figure }
import ./testing/aim_model { slow_aims }
import ./testing/commands {
  check_positions, miss_header, no_misses, on_machine, run_pack, write_show,
}
import ./testing/samples { centered }

// A show for one joint that goes from 0 to 1,000, with a tolerance of 10.
fn solo(targets: [Target]) -> Show {
  figure = Figure { bytes_per_tick: 12, joints: [samples.joint("jaw", 1, tolerance: 10)] }
  Show { figure, targets: targets.map(target => List.filled(1, target)) }
}

fn solo_aims(targets: [Target]) -> List<Position> {
  choose(solo(targets), :ahead).map(pose => pose[0])
}

test "a joint rests if its target holds for three more ticks, or to the end" {
  show = solo([1, 1, 1, 2, 2, 2, 2, 3, 3])
  expect List.filled_by(9, tick => tick).filter(tick => rests(show, 0, tick)) == [3, 7, 8]
  expect not rests(solo([2000, 3000]), 0, 0)
}

test "an aim serves as many of the coming targets as it can" {
  expect solo_aims([520, 530, 540, 550]) == [530, 540, 550, 550]
  expect solo_aims([550, 540, 529, 529]) == [540, 530, 529, 529]
  expect solo_aims([]).is_empty()
}

test "a run ends where the joint rests" {
  expect solo_aims([500, 504, 504, 504, 504, 509]) == [504, 504, 509, 509, 509, 509]
}

test "an aim stays within the limits, and is the nearest one if nothing serves" {
  expect solo_aims([995, 1010, 1011, 1005, 990]) == [1000, 1000, 1000, 995, 990]
  expect solo_aims([2147483647, 5, -2147483648]) == [1000, 5, 0]
}

test "the aims are those of a slow model" (seed: u64, aiming: Aiming) {
  for show in [samples.drifting_show(seed, 12, 0, 100), samples.drawn_show(seed, 6, 0, 30)] {
    expect choose(show, aiming) == slow_aims(show, aiming)
  }
}

test "an hour of jitter is one run" {
  targets = List.filled_by(180_000, tick => Target(495 + tick % 11))
  expect solo_aims(targets).all(aim => aim == targets[179_999])
}

test "three gliding joints keep up on one write a tick, but only by aiming ahead" with scenarios {
  on_machine(() => {
    joints: List<Joint> = [centered("jaw", 1), centered("neck", 2), centered("wrist", 3)]
    write_show(5, joints, [
      "520,510,500", "530,520,510", "540,530,520", "550,540,530", "560,550,540", "570,560,550",
      "580,570,560", "590,580,570", "600,590,580",
    ])

    usage = "Ticks:  9\nBytes:  45, with 0 for escapes. The busiest tick has 5 of 5.\n"
      + "Frames: 9 individual, 0 grouped, 0 staging, 0 trigger\n\n"
    expect run_pack("--aim-ahead") == CommandResult { stdout: usage + no_misses }
    check_positions(joints, [
      "530,500,500", "530,530,500", "530,530,530", "560,530,530", "560,560,530", "560,560,560",
      "590,560,560", "590,590,560", "590,590,580",
    ])

    expect run_pack() == CommandResult {
      exit_code: 1,
      stdout: "{usage}The bus fell behind:\n  ticks 2-8: jaw, neck, wrist\n\n"
        + "Missed tolerances: 7\n{miss_header}"
        + "     2  wrist        520        500        -20         10  bus\n"
        + "     3  neck         540        520        -20         10  bus\n"
        + "     4  jaw          560        540        -20         10  bus\n"
        + "     5  wrist        550        530        -20         10  bus\n"
        + "     6  neck         570        550        -20         10  bus\n"
        + "     7  jaw          590        570        -20         10  bus\n"
        + "     8  wrist        580        560        -20         10  bus\n",
    }
  })
}
