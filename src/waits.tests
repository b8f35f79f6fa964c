// Holds the planner to when the bus may wait for a large group, and when it has to.
import random
import ./aim { Aiming }
import ./figure { Figure, Joint }
import ./show { Show, Target }
import ./testing/replay { Replay, plain_write_size }
import ./testing/samples { Budget, gesturing_show }

// The most that these joints could add to a tick's write, or need for a write of their own.
fn Replay.most_bytes(self, joints: [Int], tick: Int) -> Int {
  escapes = joints.sum(joint => {
    goal = Int(@aims[tick][joint])
    [Int(@show.figure.joints[joint].address), goal / 256, goal % 256].count(b => b is 0x7d | 0x7e)
  })

  plain_write_size(joints.size) + escapes + 1
}

// Whether a move was left out of a tick that surely had room for it. A tick that writes may have
// been filled with room left for a trigger.
fn Replay.keeps_waiting(self, unit: [Int], tick: Int) -> Bool {
  own = @frames[tick].filter(frame => frame.takes_effect == tick)
  trigger = if own.is_empty() or own[0].effect is :trigger(_) { 0 } else { 6 }
  needed = own.sum(frame => frame.size) + trigger + @most_bytes(@to_send(unit, tick, tick), tick)
  @is_left_late(unit, tick) and needed <= @show.figure.bytes_per_tick
}

test "a joint is kept waiting only for a large group that's worth waiting for" (
  seed: u64,
  extra: Budget,
) {
  replay = Replay(gesturing_show(seed, 7 + extra), each(Aiming.all))
  units = replay.units()
  for tick in 0..replay.frames.size {
    if not units.any(unit => replay.keeps_waiting(unit, tick)) { continue }
    expect units.any(
      unit => replay.is_left_late(unit, tick) and replay.is_worth_waiting_for(unit, tick)
    )
  }
}

type Fingers = Int where 4 <= it <= 40

// A jaw and a neck fill the bus, beside a hand that closes on tick 1. Each finger lets go after
// a time of its own, and a few may hold on to the end.
fn letting_go_show(seed: u64, fingers: Fingers) -> Show {
  var rng = random.new(seed)
  var joints: List<Joint> = [samples.joint("jaw", 0), samples.joint("neck", 1)]
  for finger in 0..fingers {
    joints.push(samples.joint("f{finger}", u8(2 + finger), group: "hand"))
  }

  longest = 1 + rng.below(fingers)
  holds =
    List.filled_by(fingers, _ => if rng.below(fingers) < 2 { 99 } else { rng.below(longest + 1) })
  targets = List.filled_by(30, tick => {
    List.filled(2, Target(1 + tick))
      + holds.map(hold => if 1 <= tick <= hold { i32(500) } else { 0 })
  })

  Show { figure: Figure { bytes_per_tick: 12, joints }, targets }
}

// This doesn't go by the reckoning. Until the hand first moves, it's at the front of the queue and
// no escape can spoil its staging, so a wait for it has to pay off.
test "the jaw freezes only for a move that couldn't have been written" (
  seed: u64,
  fingers: Fingers,
) {
  replay = Replay(letting_go_show(seed, fingers), :present)
  (jaw, hand) = (replay.units()[0], replay.units()[2])
  var has_frozen = false
  for tick in 0..replay.frames.size {
    if replay.moves(hand, tick) {
      expect not (has_frozen and replay.fits_one_write(replay.to_send(hand, tick, tick), tick))
      return
    }

    if not replay.moves(jaw, tick) { has_frozen = true }
  }

  expect not has_frozen
}

// The first tick on which the unit was late, since it last moved.
fn Replay.first_late(self, unit: [Int], now: Int) -> Int {
  var first = now
  for tick in reverse 0..now {
    if @moves(unit, tick) { break }
    if @is_left_late(unit, tick) { first = tick }
  }

  first
}

// The first of the ticks in a row on which the unit has been late.
fn Replay.gesture_start(self, unit: [Int], now: Int) -> Int {
  var start = now
  while start > 0 and @is_left_late(unit, start - 1) { start -= 1 }
  start
}

test "a large group that's worth waiting for isn't overtaken" (seed: u64, extra: Budget) {
  replay = Replay(gesturing_show(seed, 12 + extra), each(Aiming.all))
  units = replay.units()
  for tick in 0..replay.frames.size {
    for group in units {
      is_large = plain_write_size(replay.to_send(group, tick, tick).size) > 12 + extra
      if is_large and not replay.moves(group, tick) and replay.is_worth_waiting_for(group, tick) {
        start = replay.gesture_start(group, tick)
        expect units.all(
          unit => not replay.moves(unit, tick) or replay.first_late(unit, tick) <= start
        )
      }
    }
  }
}
