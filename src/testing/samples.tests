// Builds figures and shows for the other tests.
import random { Rng }
import ../figure { Figure, Joint, Name }
import ../show { Show, Target }
import ../wire { Address, Position, Setting }

pub type JointCount = Int where 1 <= it <= 240

// Bytes per tick, on a bus that's often too tight for its figure.
pub type Budget = Int where 0 <= it <= 30

// One write can hold this many joints, even with everything escaped.
pub fn roomy_budget(joints: Size) -> Size { 4 + 6 * joints }

pub fn setting(address: Address, position: Position) -> Setting { Setting { address, position } }

// A joint that rests at 0 and can go up to 1,000.
pub fn joint(name: Name, address: Address, tolerance: u16 = 0, group: Name? = none) -> Joint {
  Joint { name, address, min: 0, max: 1000, home: 0, tolerance, group }
}

// A joint that starts at 500, with a tolerance of 10.
pub fn centered(name: Name, address: u8, group: Name? = none) -> Joint {
  Joint { ..joint(name, address, 10, group), home: 500 }
}

// Joints at addresses that count up from `first`.
pub fn joints_from(
  first: u8,
  names: [Name],
  group: Name? = none,
  tolerance: u16 = 0,
) -> List<Joint> {
  List.filled_by(names.size, at => joint(names[at], u8(first + at), tolerance, group))
}

pub fn face(bytes_per_tick: Size) -> Figure {
  Figure {
    bytes_per_tick,
    joints: [
      joint("jaw", 1, tolerance: 5),
      joint("left", 2, group: "lids"),
      joint("right", 3, tolerance: 20, group: "lids"),
    ],
  }
}

// A figure whose joints are all in one group.
pub fn hand(fingers: Int, budget: Size) -> Figure {
  joints = List.filled_by(fingers, index => joint("f{index}", Address(index), group: "hand"))
  Figure { bytes_per_tick: budget, joints }
}

// A joint may be fixed in place, have the whole range, or have only positions that need escapes.
fn drawn_joint(edit rng: Rng, address: Address, groups: Int) -> Joint {
  start = rng.below(60_000)
  (low, high) = match rng.below(8) {
    0 => (start, start)
    1 => (0, 65_535)
    2 | 3 => (0x7d7d, 0x7d7e)
    else => (start, start + rng.below(5000))
  }

  Joint {
    name: "{"j".repeat(1 + rng.below(6))}{address}",
    address,
    min: Position(low),
    max: Position(high),
    home: Position(low + rng.below(high - low + 1)),
    tolerance: if rng.below(2) == 0 { 0 } else { u16(rng.below((high - low) / 8 + 2)) },
    group: if groups == 0 or rng.below(4) == 0 { none } else { "g{rng.below(groups)}" },
  }
}

// Some targets are a little beyond the joint's limits.
fn drawn_target(edit rng: Rng, joint: Joint) -> Target {
  span = Int(joint.max) - joint.min
  margin = span / 8 + 2
  Target(Int(joint.min) - margin + rng.below(span + 2 * margin + 1))
}

// Each joint has its own address, limits, home and tolerance. Some get a new target on every tick
// and others seldom, and now and then the whole figure rests.
pub fn drawn_show(seed: u64, count: JointCount, budget: Size, ticks: Size) -> Show {
  var rng = random.new(seed), addresses = List.filled_by(240, index => Address(index))
  rng.shuffle(edit addresses)
  groups = [0, 1, 3, count / 4, count / 2][rng.below(5)]
  joints = addresses[..count].map(address => drawn_joint(edit rng, address, groups))
  paces = joints.map(_ => [1, 2, 10, 200][rng.below(4)])

  var row = joints.map(joint => Target(joint.home)), targets = List<List<Target>>(), rest = 0
  for _ in 0..ticks {
    if rest > 0 {
      rest -= 1
    } else {
      for index, joint in joints {
        if rng.below(paces[index]) == 0 { row[index] = drawn_target(edit rng, joint) }
      }

      if rng.below(4 + count) == 0 { rest = rng.below(12) }
    }

    targets.push(row)
  }

  Show { figure: Figure { bytes_per_tick: budget, joints }, targets }
}

// Each group or lone joint takes turns to rest, jitter, glide and leap. The steps are about as
// large as the tolerances, and the limits are narrow, and near the positions that need escapes.
pub fn drifting_show(seed: u64, count: JointCount, budget: Size, ticks: Size) -> Show {
  var rng = random.new(seed)
  groups = [0, 1, 2, count / 2][rng.below(4)]
  joints = List.filled_by(count, index => Joint {
    name: "j{index}",
    address: Address((120 + index) % 240),
    min: Position(90 + rng.below(31)),
    max: Position(120 + rng.below(41)),
    home: 120,
    tolerance: [u16(0), 1, 4, 4, 10, 10, 200][rng.below(7)],
    group: if groups == 0 or rng.below(3) == 0 { none } else { "g{rng.below(groups)}" },
  })

  units = joints.map(joint => joint.group else joint.name)
  var row = List.filled(count, Target(120)), targets = List<List<Target>>()
  var strides = Map.of(units, unit => (unit, (0, 0)))
  for _ in 0..ticks {
    for unit in strides.keys() {
      if rng.below(5) > 0 { continue }
      moving = [(-1, 1), (-4, 4), (0, 5), (-5, 0), (-30, 30)][rng.below(5)]
      strides[unit] = if rng.below(2) == 0 { (0, 0) } else { moving }
    }

    for index, unit in units {
      (least, most) = strides.get(unit) else panic("every unit has a stride")
      row[index] = Target((Int(row[index]) + least + rng.below(most - least + 1)).clamp(80, 170))
    }

    targets.push(row)
  }

  Show { figure: Figure { bytes_per_tick: budget, joints }, targets }
}

// A few lone joints and a few groups. Each leaves its home at a pace of its own, and soon returns.
pub fn gesturing_show(seed: u64, budget: Size) -> Show {
  var rng = random.new(seed), joints = List<Joint>(), targets = List.filled(60, List<Target>())
  sizes =
    List.filled(1 + rng.below(4), 1) + List.filled_by(1 + rng.below(3), _ => 2 + rng.below(16))
  for unit, size in sizes {
    for _ in 0..size {
      group = if size == 1 { none } else { some("g{unit}") }
      joints.push(joint("j{joints.size}", u8(joints.size), u16(5 * rng.below(2)), group))
    }

    pace = [1, 1, 2, 3, 6, 12][rng.below(6)]
    var row = List.filled(size, Target(0))
    for edit whole_row in targets {
      if rng.below(pace) == 0 {
        is_rest = rng.below(3) == 0
        for edit target in row {
          target = if is_rest { 0 } else { [i32(0), 3, 126, 500, 700, 900, 1200][rng.below(7)] }
        }
      }

      whole_row.extend(row)
    }
  }

  Show { figure: Figure { bytes_per_tick: budget, joints }, targets }
}
