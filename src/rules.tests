// Packs generated shows, and holds the bytes to the rules in NOTES.md, by the slow models.
import random
import ./aim { Aiming }
import ./figure { Figure, Joint }
import ./planner
import ./show { Show, Target }
import ./testing/aim_model { reachable, slow_aims }
import ./testing/bus_model { Model, frames_in, group_of }
import ./testing/samples { Budget, JointCount, roomy_budget }

type Team = alone | eyes | hand

// Each is close to a limit, a tolerance or a byte that has to be escaped.
table Spot      | target: Target {
  below         | -4
  low           | 10
  near_low      | 13
  escaped       | 0x7d
  twice_escaped | 0x7e7d
  high          | 40_000
  above         | 70_000
}

data Part { team: Team, is_loose: Bool }
type Parts = List<Part> where 1 <= it.size <= 12
type Step = wait | one(joint: u8, Spot) | all(Spot) | fan(first: u8)
type Steps = List<Step> where it.size <= 40

fn make_show(parts: Parts, budget: Size, steps: [Step]) -> Show {
  joints = List.filled_by(parts.size, index => Joint {
    name: "j{index}",
    address: u8(0x7f - index),
    min: 10,
    max: 40_000,
    home: 10,
    tolerance: if parts[index].is_loose { 3 } else { 0 },
    group: if parts[index].team is :alone { none } else { parts[index].team.name },
  })

  var row = List.filled(parts.size, Target(10)), targets = List<List<Target>>()
  for step in steps {
    match step {
      :wait => {}
      :one(joint, spot) => row[Int(joint) % row.size] = spot.target
      :all(spot) => for edit target in row { target = spot.target }
      :fan(first) => for index in 0..row.size { row[index] = Spot.all[(index + first) % 7].target }
    }

    targets.push(row)
  }

  Show { figure: Figure { bytes_per_tick: budget, joints }, targets }
}

fn check_packing(show: Show, aiming: Aiming) {
  joints = show.figure.joints
  packed = planner.pack(show, aiming)
  aims = slow_aims(show, aiming)
  var model = Model(joints), misses = List<(Int, Int, Int)>()
  for tick, targets in show.targets {
    expect packed.traffic[tick].size <= show.figure.bytes_per_tick
    before = copy model.positions
    for frame in frames_in(packed.traffic[tick]) {
      // The claims only look at the end of a tick, so they'd allow a twitch within one.
      earlier = copy model.positions
      model.obey(joints, frame)
      for index, position in model.positions {
        expect position == earlier[index] or position == aims[tick][index]
      }
    }

    expect packed.poses[tick].map(position => Int(position)) == model.positions

    for index, joint in joints {
      error = model.positions[index] - targets[index]
      if error.abs() > joint.tolerance { misses.push((tick, index, error)) }
      if model.positions[index] == before[index] { continue }
      for other in group_of(joints, index) { expect model.positions[other] == aims[tick][other] }
    }
  }

  expect model.staged.all(held => held is none)
  expect packed.misses.map(miss => (Int(miss.tick), Int(miss.joint), miss.error())) == misses
}

fn check_rules(show: Show) {
  for aiming in Aiming.all { check_packing(show, aiming) }
}

test "every show keeps the rules" (parts: Parts, budget: Budget, steps: Steps) {
  check_rules(make_show(parts, budget, steps))
}

test "figures of every size and shape keep the rules" (seed: u64, count: JointCount, budget: u8) {
  check_rules(samples.drawn_show(seed, count, budget, 60))
}

test "shows that drift within tolerance keep the rules" (seed: u64, budget: Budget) {
  check_rules(samples.drifting_show(seed, 12, budget, 60))
}

// Generated shows are short, and this one uses every cue several times.
test "a long show keeps the rules on each budget" {
  var rng = random.new(1)
  parts = List.filled_by(12, index => Part { team: Team.all[index % 3], is_loose: index < 6 })
  steps = List.filled_by(1000, _ => match rng.below(8) {
    0 => Step.fan(u8(rng.below(7)))
    1 | 2 => Step.one(u8(rng.below(12)), Spot.all[rng.below(7)])
    else => Step.wait
  })

  check_rules(make_show(parts, each(0..=30), steps))
}

test "a bus with room for everything is never behind" (parts: Parts, steps: Steps) {
  show = make_show(parts, roomy_budget(parts.size), steps)
  for aiming in Aiming.all {
    expect planner.pack(show, aiming).misses.all(miss => {
      miss.commanded == reachable(show.figure.joints[miss.joint], miss.target)
    })
  }
}

// Returns the most ticks on which a joint was out of tolerance, and could have been closer, without
// it or its group moving. For a group that may be too large for one tick, they have to be in a row.
fn longest_wait_when(show: Show, aiming: Aiming) -> Int {
  joints = show.figure.joints
  poses = planner.pack(show, aiming).poses
  var longest = 0
  for index, joint in joints {
    group = group_of(joints, index)
    may_not_fit = roomy_budget(group.size) > show.figure.bytes_per_tick
    var waited = 0
    for tick, targets in show.targets {
      position = poses[tick][index]
      is_late = position != reachable(joint, targets[index])
        and (Int(position) - targets[index]).abs() > joint.tolerance
      if is_late {
        waited += 1
        longest = max(longest, waited)
      } else if waited > 0 {
        if may_not_fit or group.any(at => poses[tick][at] != poses[tick - 1][at]) { waited = 0 }
      }
    }
  }

  longest
}

fn longest_wait(show: Show) -> Int {
  max(longest_wait_when(show, :present), longest_wait_when(show, :ahead))
}

// At worst a tick carries one joint, and each group needs one more tick for its trigger.
fn one_turn_each(figure: Figure) -> Int {
  figure.joints.size + Set.of(figure.joints.filter_map(joint => joint.group)).size
}

test "on 12 bytes or more, no joint waits longer than one turn for each of the others" (
  parts: Parts,
  extra: Budget,
  steps: Steps,
) {
  show = make_show(parts, 12 + extra, steps + steps + steps)
  expect longest_wait(show) <= one_turn_each(show.figure)
}

// The show is long enough for a joint that was left behind to be well over the limit.
test "nor does it in a figure of any size or shape" (seed: u64, count: JointCount, extra: Budget) {
  show = samples.drawn_show(seed, count, 12 + extra, 2 * count + 40)
  expect longest_wait(show) <= one_turn_each(show.figure)
}

// Each joint leaves its home for a few ticks at a time, over and over, to a rhythm of its own.
test "nor does it when its gestures are short" (seed: u64, parts: Parts, extra: Budget) {
  var rng = random.new(seed), show = make_show(parts, 12 + extra, List.filled(100, Step.wait))
  for index in 0..parts.size {
    period = [2, 2, 3, 4, 7][rng.below(5)]
    (start, length) = (rng.below(period), 1 + rng.below(period - 1))
    spot = Spot.all[rng.below(7)]
    for tick in 0..100 {
      if (start + tick) % period < length { show.targets[tick][index] = spot.target }
    }
  }

  expect longest_wait(show) <= one_turn_each(show.figure)
}

// Every position needs an escape, and the targets are out of tolerance again as soon as they're
// sent. The last joint is only ever one step off, so its error is never the worst.
test "nor does it when 240 joints compete for the narrowest bus" {
  group_size = each(1, 2, 3, 7, 120, 239, 240)
  joints = List.filled_by(240, index => Joint {
    name: "j{index}",
    address: u8(index),
    min: u16(index),
    max: u16(40_000 + index),
    home: u16(0x7d7d - 239 + index),
    group: if group_size == 1 { none } else { "g{index / group_size}" },
  })

  targets = List.filled_by(500, tick => List.filled(239, Target(0x7eff - tick)) + [Target(0x7d7e)])
  show = Show { figure: Figure { bytes_per_tick: 12, joints }, targets }
  expect longest_wait(show) <= one_turn_each(show.figure)
}
