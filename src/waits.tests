// Holds the planner to when the bus may wait for a large group, and when it has to.
import random
import server/scenarios { CommandResult }
import ./aim { Aiming }
import ./figure { Figure, Joint, Name }
import ./show { Show, Target }
import ./testing/commands {
  check_positions, left_at_zero, miss_header, no_misses, on_machine, run_pack, write_show,
}
import ./testing/replay { Replay, plain_write_size }
import ./testing/samples { Budget, gesturing_show, joints_from }

// The most that these joints could add to a tick's write, or need for a write of their own.
fn Replay.most_bytes(self, joints: [Int], tick: Int) -> Int {
  escapes = joints.sum(joint => {
    goal = Int(@aims[tick][joint])
    [Int(@show.figure.joints[joint].address), goal / 256, goal % 256].count(b => b is 0x7d | 0x7e)
  })

  plain_write_size(joints.size) + escapes + 1
}

// Whether a move was left out of a tick that surely had room for it. A tick that writes may have
// been filled with room left for a trigger.
fn Replay.keeps_waiting(self, unit: [Int], tick: Int) -> Bool {
  own = @frames[tick].filter(frame => frame.takes_effect == tick)
  trigger = if own.is_empty() or own[0].effect is :trigger(_) { 0 } else { 6 }
  needed = own.sum(frame => frame.size) + trigger + @most_bytes(@to_send(unit, tick, tick), tick)
  @is_left_late(unit, tick) and needed <= @show.figure.bytes_per_tick
}

test "a joint is kept waiting only for a large group that's worth waiting for" (
  seed: u64,
  extra: Budget,
) {
  replay = Replay(gesturing_show(seed, 7 + extra), each(Aiming.all))
  units = replay.units()
  for tick in 0..replay.frames.size {
    if not units.any(unit => replay.keeps_waiting(unit, tick)) { continue }
    expect units.any(
      unit => replay.is_left_late(unit, tick) and replay.is_worth_waiting_for(unit, tick)
    )
  }
}

type Fingers = Int where 4 <= it <= 40

// A jaw and a neck fill the bus, beside a hand that closes on tick 1. Each finger lets go after
// a time of its own, and a few may hold on to the end.
fn letting_go_show(seed: u64, fingers: Fingers) -> Show {
  var rng = random.new(seed)
  var joints: List<Joint> = [samples.joint("jaw", 0), samples.joint("neck", 1)]
  for finger in 0..fingers {
    joints.push(samples.joint("f{finger}", u8(2 + finger), group: "hand"))
  }

  longest = 1 + rng.below(fingers)
  holds =
    List.filled_by(fingers, _ => if rng.below(fingers) < 2 { 99 } else { rng.below(longest + 1) })
  targets = List.filled_by(30, tick => {
    List.filled(2, Target(1 + tick))
      + holds.map(hold => if 1 <= tick <= hold { i32(500) } else { 0 })
  })

  Show { figure: Figure { bytes_per_tick: 12, joints }, targets }
}

// This doesn't go by the reckoning. Until the hand first moves, it's at the front of the queue and
// no escape can spoil its staging, so a wait for it has to pay off.
test "the jaw freezes only for a move that couldn't have been written" (
  seed: u64,
  fingers: Fingers,
) {
  replay = Replay(letting_go_show(seed, fingers), :present)
  (jaw, hand) = (replay.units()[0], replay.units()[2])
  var has_frozen = false
  for tick in 0..replay.frames.size {
    if replay.moves(hand, tick) {
      expect not (has_frozen and replay.fits_one_write(replay.to_send(hand, tick, tick), tick))
      return
    }

    if not replay.moves(jaw, tick) { has_frozen = true }
  }

  expect not has_frozen
}

// The first tick on which the unit was late, since it last moved.
fn Replay.first_late(self, unit: [Int], now: Int) -> Int {
  var first = now
  for tick in reverse 0..now {
    if @moves(unit, tick) { break }
    if @is_left_late(unit, tick) { first = tick }
  }

  first
}

// The first of the ticks in a row on which the unit has been late.
fn Replay.gesture_start(self, unit: [Int], now: Int) -> Int {
  var start = now
  while start > 0 and @is_left_late(unit, start - 1) { start -= 1 }
  start
}

test "a large group that's worth waiting for isn't overtaken" (seed: u64, extra: Budget) {
  replay = Replay(gesturing_show(seed, 12 + extra), each(Aiming.all))
  units = replay.units()
  for tick in 0..replay.frames.size {
    for group in units {
      is_large = plain_write_size(replay.to_send(group, tick, tick).size) > 12 + extra
      if is_large and not replay.moves(group, tick) and replay.is_worth_waiting_for(group, tick) {
        start = replay.gesture_start(group, tick)
        expect units.all(
          unit => not replay.moves(unit, tick) or replay.first_late(unit, tick) <= start
        )
      }
    }
  }
}

const five_fingers: List<Name> = ["f0", "f1", "f2", "f3", "f4"]

fn jaw_neck_and_hand() -> List<Joint> {
  joints_from(1, ["jaw", "neck"]) + joints_from(10, five_fingers, "hand")
}

test "nobody waits for a twitch that's too short to stage" with scenarios {
  on_machine(() => {
    write_show(12, jaw_neck_and_hand(), [
      "100,200,0,0,0,0,0", "200,300,900,900,900,900,900", "300,400,0,0,0,0,0",
    ])
    expect run_pack() == CommandResult {
      exit_code: 1,
      stdout: "Ticks:  3\nBytes:  27, with 0 for escapes. The busiest tick has 9 of 12.\n"
        + "Frames: 0 individual, 3 grouped, 0 staging, 0 trigger\n\n"
        + "The bus fell behind:\n  tick 1: f0, f1, f2, f3, f4\n\n"
        + "Missed tolerances: 5\n{miss_header}{left_at_zero(1, five_fingers, 900)}",
    }

    check_positions(jaw_neck_and_hand(), [
      "100,200,0,0,0,0,0", "200,300,0,0,0,0,0", "300,400,0,0,0,0,0",
    ])
  })
}

test "nobody waits for a group that the end of the show would cut off" with scenarios {
  on_machine(() => {
    write_show(12, jaw_neck_and_hand(), [
      "100,200,0,0,0,0,0", "200,300,900,900,900,900,900", "300,400,,,,,",
    ])
    expect run_pack() == CommandResult {
      exit_code: 1,
      stdout: "Ticks:  3\nBytes:  27, with 0 for escapes. The busiest tick has 9 of 12.\n"
        + "Frames: 0 individual, 3 grouped, 0 staging, 0 trigger\n\n"
        + "The bus fell behind:\n  ticks 1-2: f0, f1, f2, f3, f4\n\n"
        + "Missed tolerances: 10\n{miss_header}{left_at_zero(1, five_fingers, 900)}{left_at_zero(2, five_fingers, 900)}",
    }
  })
}

test "the bus waits for a group that arrives on its gesture's last tick" with scenarios {
  on_machine(() => {
    write_show(12, jaw_neck_and_hand(), [
      "100,200,0,0,0,0,0", "200,300,900,900,900,900,900", "300,400,,,,,", "400,500,,,,,",
    ])
    expect run_pack() == CommandResult {
      exit_code: 1,
      stdout: "Ticks:  4\nBytes:  38, with 0 for escapes. The busiest tick has 10 of 12.\n"
        + "Frames: 1 individual, 1 grouped, 2 staging, 1 trigger\n\n"
        + "The bus fell behind:\n  ticks 1-3: jaw, neck, f0, f1, f2, f3, f4\n\n"
        + "Missed tolerances: 16\n{miss_header}"
        + "     1  jaw          200        100       -100          0  bus\n"
        + "     1  neck         300        200       -100          0  bus\n"
        + left_at_zero(1, five_fingers, 900)
        + "     2  jaw          300        100       -200          0  bus\n"
        + "     2  neck         400        200       -200          0  bus\n"
        + left_at_zero(2, five_fingers, 900)
        + "     3  jaw          400        100       -300          0  bus\n"
        + "     3  neck         500        200       -300          0  bus\n",
    }
  })
}

test "a twitch is made if the ticks before it were quiet" with scenarios {
  on_machine(() => {
    write_show(12, jaw_neck_and_hand(), [
      "0,0,0,0,0,0,0", ",,,,,,", ",,,,,,", "100,0,900,900,900,900,900",
    ])
    expect run_pack() == CommandResult {
      stdout: "Ticks:  4\nBytes:  34, with 0 for escapes. The busiest tick has 10 of 12.\n"
        + "Frames: 0 individual, 0 grouped, 3 staging, 1 trigger\n\n"
        + no_misses,
    }
  })
}

test "nobody waits for a group whose move fits one write by the time that it could arrive"
    with scenarios {
  on_machine(() => {
    hand: List<Name> = ["f1", "f2", "f3", "f4", "f5"]
    write_show(12, joints_from(1, hand, "hand") + joints_from(6, ["jaw", "neck"]), [
      "0,0,0,0,0,10,10", "500,500,500,500,500,20,20", "500,500,500,500,500,30,30",
      "0,0,0,0,100,40,40",
    ])

    expect run_pack() == CommandResult {
      exit_code: 1,
      stdout: "Ticks:  4\nBytes:  39, with 0 for escapes. The busiest tick has 12 of 12.\n"
        + "Frames: 0 individual, 4 grouped, 0 staging, 0 trigger\n\n"
        + "The bus fell behind:\n  ticks 1-2: f1, f2, f3, f4, f5\n\n"
        + "Missed tolerances: 10\n{miss_header}{left_at_zero(1, hand, 500)}{left_at_zero(2, hand, 500)}",
    }
  })
}
