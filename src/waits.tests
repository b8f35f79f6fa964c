// Holds the planner to the queue's order, to when the bus may wait for a large group and when it
// has to, and to when a joint settles. The model is written from README.md and NOTES.md, and looks
// only at the targets and at the bytes that were sent.
import random
import ./aim { Aiming }
import ./figure { Figure, Joint }
import ./planner
import ./playback { Pose }
import ./show { Show, Target }
import ./testing/aim_model { reachable, slow_aims, slow_rests }
import ./testing/bus_model { Effect, frames_in, units_of }
import ./testing/samples { Budget }
import ./wire { Setting }

// A few lone joints and a few groups. Each leaves its home at a pace of its own, and soon returns.
fn gesturing_show(seed: u64, budget: Size) -> Show {
  var rng = random.new(seed), joints = List<Joint>(), targets = List.filled(60, List<Target>())
  sizes =
    List.filled(1 + rng.below(4), 1) + List.filled_by(1 + rng.below(3), _ => 2 + rng.below(16))
  for unit, size in sizes {
    for _ in 0..size {
      group = if size == 1 { none } else { some("g{unit}") }
      joints.push(samples.joint("j{joints.size}", u8(joints.size), u16(5 * rng.below(2)), group))
    }

    pace = [1, 1, 2, 3, 6, 12][rng.below(6)]
    var row = List.filled(size, Target(0))
    for edit whole_row in targets {
      if rng.below(pace) == 0 {
        is_rest = rng.below(3) == 0
        for edit target in row {
          target = if is_rest { 0 } else { [i32(0), 3, 126, 500, 700, 900, 1200][rng.below(7)] }
        }
      }

      whole_row.extend(row)
    }
  }

  Show { figure: Figure { bytes_per_tick: budget, joints }, targets }
}

// `takes_effect` is the frame's own tick, unless it stages values for a later one.
data TimedFrame { size: Int, effect: Effect, takes_effect: Int }

fn timed_frames(tick: Int, bytes: [u8]) -> List<TimedFrame> {
  frames_in(bytes).map(frame => {
    lead = if frame.effect is :stage(cue, _) { (cue - tick).floor_mod(256) } else { 0 }
    TimedFrame { size: frame.size, effect: frame.effect, takes_effect: tick + lead }
  })
}

// A packed show. `poses` has the pose before each tick, and last the one after the show.
data Run { show: Show, aims: List<Pose>, frames: List<List<TimedFrame>>, poses: List<Pose> }

fn Run.new(show: Show, aiming: Aiming) -> Run {
  packed = planner.pack(show, aiming)
  frames = List.filled_by(show.targets.size, tick => timed_frames(tick, packed.traffic[tick]))
  Run { show, aims: slow_aims(show, aiming), frames, poses: [show.figure.homes()] + packed.poses }
}

fn Run.units(self) -> List<List<Int>> { units_of(@show.figure.joints) }

// The joints that would have to be sent on `tick`, if the unit stayed where it was before `now`.
fn Run.to_send(self, unit: [Int], now: Int, tick: Int) -> List<Int> {
  pose = @poses[now]
  is_late = unit.any(index => {
    joint = @show.figure.joints[index]
    target = @show.targets[tick][index]
    pose[index] != reachable(joint, target) and (Int(pose[index]) - target).abs() > joint.tolerance
  })

  if is_late { unit.filter(joint => pose[joint] != @aims[tick][joint]) } else { [] }
}

fn Run.moves(self, unit: [Int], tick: Int) -> Bool {
  unit.any(joint => @poses[tick + 1][joint] != @poses[tick][joint])
}

fn Run.is_left_late(self, unit: [Int], tick: Int) -> Bool {
  not @to_send(unit, tick, tick).is_empty() and not @moves(unit, tick)
}

fn plain_write_size(joints: Int) -> Int {
  if joints <= 1 { 5 * joints } else { 3 + 3 * joints }
}

// The most that these joints could add to a tick's write, or need for a write of their own.
fn Run.most_bytes(self, joints: [Int], tick: Int) -> Int {
  escapes = joints.sum(joint => {
    goal = Int(@aims[tick][joint])
    [Int(@show.figure.joints[joint].address), goal / 256, goal % 256].count(b => b is 0x7d | 0x7e)
  })

  plain_write_size(joints.size) + escapes + 1
}

// The bytes of a tick that weren't taken by moves from before `now`.
fn Run.unused(self, tick: Int, now: Int) -> Int {
  @show.figure.bytes_per_tick
    - @frames[tick].sum(f => if f.takes_effect < now { f.size } else { 0 })
}

// Whether the joint holds a value for a move from before `now`, after this tick or a later one.
fn Run.is_taken(self, joint: Int, tick: Int, now: Int) -> Bool {
  address = @show.figure.joints[joint].address
  @frames[..now].any(frames => frames.any(frame => {
    frame.effect is :stage(_, settings)
      and tick < frame.takes_effect < now
      and settings.any(setting => setting.address == address)
  }))
}

// Stages as many of the joints as it can, a tick at a time, and writes the rest.
fn Run.could_send(self, joints: [Int], now: Int, arrival: Int) -> Bool {
  budget = @show.figure.bytes_per_tick
  var left = copy joints
  for tick in max(arrival - 255, 0)..arrival {
    var size = 4
    while size + 3 <= @unused(tick, now) {
      at = left.find_where(joint => not @is_taken(joint, tick, now)) else break
      _ = left.remove(at)
      size += 3
    }
  }

  plain_write_size(joints.size) <= budget or 4 + plain_write_size(left.size) <= budget
}

// Whether one write can take these joints, in this order, to their aims.
fn Run.fits_one_write(self, joints: [Int], tick: Int) -> Bool {
  settings = joints.map(joint => {
    Setting { address: @show.figure.joints[joint].address, position: @aims[tick][joint] }
  })

  wire.cheapest_write(settings).frame().size <= @show.figure.bytes_per_tick
}

// Whether the unit could still arrive, and the first move by which it could is too large to write.
fn Run.is_worth_waiting_for(self, unit: [Int], now: Int) -> Bool {
  for arrival in now..@show.targets.size {
    joints = @to_send(unit, now, arrival)
    if joints.is_empty() or @fits_one_write(joints, arrival) { return false }
    if @could_send(joints, now, arrival) { return true }
  }

  false
}

// Whether a move was left out of a tick that surely had room for it. A tick that writes may have
// been filled with room left for a trigger.
fn Run.keeps_waiting(self, unit: [Int], tick: Int) -> Bool {
  own = @frames[tick].filter(frame => frame.takes_effect == tick)
  trigger = if own.is_empty() or own[0].effect is :trigger(_) { 0 } else { 6 }
  needed = own.sum(frame => frame.size) + trigger + @most_bytes(@to_send(unit, tick, tick), tick)
  @is_left_late(unit, tick) and needed <= @show.figure.bytes_per_tick
}

test "a joint is kept waiting only for a large group that's worth waiting for" (
  seed: u64,
  extra: Budget,
) {
  run = Run(gesturing_show(seed, 7 + extra), each(Aiming.all))
  units = run.units()
  for tick in 0..run.frames.size {
    if not units.any(unit => run.keeps_waiting(unit, tick)) { continue }
    expect units.any(unit => run.is_left_late(unit, tick) and run.is_worth_waiting_for(unit, tick))
  }
}

// The most error beyond its tolerance that a move could take from any of the unit's joints.
fn Run.gain(self, unit: [Int], tick: Int) -> Int {
  gains = unit.map(index => {
    (joint, target) = (@show.figure.joints[index], @show.targets[tick][index])
    least_error = max((reachable(joint, target) - target).abs(), joint.tolerance)
    (Int(@poses[tick][index]) - target).abs() - least_error
  })

  gains.max() else panic("a unit has joints")
}

// A unit's place in the queue. `since` is the tick on which it took that place.
data Place { unit: List<Int>, since: Int? = none, was_large: Bool = false }

// For each tick, the units that need to move, front first.
fn Run.queues(self) -> List<List<List<Int>>> {
  var places = @units().map(unit => Place { unit }), queues = List<List<List<Int>>>()
  for tick in 0..@frames.size {
    var queue = List<(Int, List<Int>)>()
    for edit place in places {
      joints = @to_send(place.unit, tick, tick)
      if not joints.is_empty() {
        since = place.since else tick
        queue.push((since, place.unit))
        place.since = since
        place.was_large = not @fits_one_write(joints, tick)
      }

      if @moves(place.unit, tick) or (joints.is_empty() and place.was_large) { place.since = none }
    }

    queue.sort_by(((since, unit)) => (since, -@gain(unit, tick)))
    queues.push(queue.map(((_, unit)) => unit))
  }

  queues
}

fn Run.check_order(self) {
  for tick, queue in @queues() {
    var sent = List<Int>()
    for unit in queue {
      joints = @to_send(unit, tick, tick)
      if @moves(unit, tick) {
        sent.extend(joints)
      } else if @fits_one_write(joints, tick) {
        expect not @fits_one_write(sent + joints, tick)
      } else if @is_worth_waiting_for(unit, tick) {
        break
      }
    }
  }
}

// Lone joints and groups of up to five all move at once, between quiet ticks. Only a group's first
// joint may leave its tolerance, so a move that takes many bytes can spare just one miss.
fn crowded_show(seed: u64, budget: Size) -> Show {
  var rng = random.new(seed), joints = List<Joint>()
  for unit in 0..8 {
    size = [1, 1, 1, 2, 3, 4, 5][rng.below(7)]
    group = if size == 1 { none } else { some("g{unit}") }
    for member in 0..size {
      tolerance = if member == 0 { u16(0) } else { 1000 }
      joints.push(samples.joint("j{joints.size}", u8(joints.size), tolerance, group))
    }
  }

  var row = joints.map(_ => Target(0)), targets = List<List<Target>>()
  for _ in 0..60 {
    if rng.below(5) == 0 { row = joints.map(_ => Target(rng.below(1001))) }
    targets.push(row)
  }

  Show { figure: Figure { bytes_per_tick: budget, joints }, targets }
}

test "a move that fits one write with the sent moves ahead of it isn't left late" (
  seed: u64,
  extra: Budget,
  aiming: Aiming,
) {
  budget = 5 + extra
  Run(crowded_show(seed, budget), aiming).check_order()
  Run(gesturing_show(seed, budget), aiming).check_order()
  Run(samples.drifting_show(seed, 20, budget, 60), aiming).check_order()
}

type Fingers = Int where 4 <= it <= 40

// A jaw and a neck fill the bus, beside a hand that closes on tick 1. Each finger lets go after
// a time of its own, and a few may hold on to the end.
fn letting_go_show(seed: u64, fingers: Fingers) -> Show {
  var rng = random.new(seed)
  var joints: List<Joint> = [samples.joint("jaw", 0), samples.joint("neck", 1)]
  for finger in 0..fingers {
    joints.push(samples.joint("f{finger}", u8(2 + finger), group: "hand"))
  }

  longest = 1 + rng.below(fingers)
  holds =
    List.filled_by(fingers, _ => if rng.below(fingers) < 2 { 99 } else { rng.below(longest + 1) })
  targets = List.filled_by(30, tick => {
    List.filled(2, Target(1 + tick))
      + holds.map(hold => if 1 <= tick <= hold { i32(500) } else { 0 })
  })

  Show { figure: Figure { bytes_per_tick: 12, joints }, targets }
}

// This doesn't go by the reckoning. Until the hand first moves, it's at the front of the queue and
// no escape can spoil its staging, so a wait for it has to pay off.
test "the jaw freezes only for a move that couldn't have been written" (
  seed: u64,
  fingers: Fingers,
) {
  run = Run(letting_go_show(seed, fingers), :present)
  (jaw, hand) = (run.units()[0], run.units()[2])
  var has_frozen = false
  for tick in 0..run.frames.size {
    if run.moves(hand, tick) {
      expect not (has_frozen and run.fits_one_write(run.to_send(hand, tick, tick), tick))
      return
    }

    if not run.moves(jaw, tick) { has_frozen = true }
  }

  expect not has_frozen
}

// The first tick on which the unit was late, since it last moved.
fn Run.first_late(self, unit: [Int], now: Int) -> Int {
  var first = now
  for tick in reverse 0..now {
    if @moves(unit, tick) { break }
    if @is_left_late(unit, tick) { first = tick }
  }

  first
}

// The first of the ticks in a row on which the unit has been late.
fn Run.gesture_start(self, unit: [Int], now: Int) -> Int {
  var start = now
  while start > 0 and @is_left_late(unit, start - 1) { start -= 1 }
  start
}

test "a large group that's worth waiting for isn't overtaken" (seed: u64, extra: Budget) {
  run = Run(gesturing_show(seed, 12 + extra), each(Aiming.all))
  units = run.units()
  for tick in 0..run.frames.size {
    for group in units {
      is_large = plain_write_size(run.to_send(group, tick, tick).size) > 12 + extra
      if is_large and not run.moves(group, tick) and run.is_worth_waiting_for(group, tick) {
        start = run.gesture_start(group, tick)
        expect units.all(unit => not run.moves(unit, tick) or run.first_late(unit, tick) <= start)
      }
    }
  }
}

// Takes the needed moves in a tick's write as given, and works out what else it should have.
fn Run.check_settling(self, tick: Int) {
  joints = @show.figure.joints
  units = @units()
  idle = units.filter(unit => @to_send(unit, tick, tick).is_empty())
  idle_addresses = idle.flat_map(unit => unit.map(index => Int(joints[index].address)))

  var written = List<Setting>(), room = Int(@show.figure.bytes_per_tick)
  for frame in @frames[..tick + 1].flat_map(frames => frames.filter(f => f.takes_effect == tick)) {
    match frame.effect {
      :stage(_, settings) => expect not settings.any(setting => idle_addresses.has(setting.address))
      :trigger(_) => room -= frame.size
      :write(settings) => {
        expect written.is_empty()
        written = settings
      }
    }
  }

  var expected = written.filter(setting => not idle_addresses.has(setting.address))
  has_bus_miss = units.any(unit => @is_left_late(unit, tick))
  for unit in idle {
    if has_bus_miss or not unit.all(index => slow_rests(@show, index, tick)) { continue }
    var fuller = copy expected
    for index in unit {
      position = u16(reachable(joints[index], @show.targets[tick][index]))
      if position == @poses[tick][index] { continue }
      fuller.push(Setting { address: joints[index].address, position })
    }

    if fuller.size > 0 and wire.cheapest_write(fuller).frame().size <= room { expected = fuller }
  }

  expect written == expected
}

test "just the joints that should settle do, and in order" (seed: u64, budget: Budget) {
  for show in [samples.drifting_show(seed, 10, budget, 140), gesturing_show(seed, 12 + budget)] {
    run = Run(show, :ahead)
    for tick in 0..run.frames.size { run.check_settling(tick) }
  }
}
