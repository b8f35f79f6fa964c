// Parks figures on buses of every width, and plays the frames through the slow model.
import server/scenarios { CommandResult, read_file, write_file }
import ./aim { Aiming }
import ./figure { Figure, Joint }
import ./planner
import ./show { Show, Target }
import ./testing/bus_model { Model, frames_in, group_of, units_of }
import ./testing/commands { check_positions, no_misses, on_machine, refused, run_pack, write_show }
import ./testing/samples { Budget, JointCount, centered, hand, joints_from }
import ./wire { Command, Setting }

fn setting_for_home(joint: Joint) -> Setting {
  Setting { address: joint.address, position: joint.home }
}

fn fits_one_write(budget: Size, away: [Joint]) -> Bool {
  away.is_empty() or wire.cheapest_write(away.map(setting_for_home)).frame().size <= budget
}

// Whether an idle bus could bring these joints home on one tick, by a write or by a trigger.
fn could_arrive_together(budget: Size, away: [Joint]) -> Bool {
  fits_one_write(budget, away) or List.filled_by(256, cue => u8(cue)).any(cue => {
    away.all(joint => Command.stage(cue, [setting_for_home(joint)]).frame().size <= budget)
  })
}

fn check_parking(show: Show, aiming: Aiming) {
  (joints, budget) = (show.figure.joints, show.figure.bytes_per_tick)
  homes = joints.map(joint => Int(joint.home))
  plain = planner.pack(show, aiming)
  var model = Model(joints)
  for frame in plain.traffic.flat_map(bytes => frames_in(bytes)) { model.obey(joints, frame) }

  // The joints that are away, in a write's order, which keeps each group's joints together.
  units = units_of(joints)
    .map(unit => unit.filter(at => model.positions[at] != homes[at]).map(at => joints[at]))
    .filter(unit => not unit.is_empty())
  away = units.join([])
  stranded = units.filter(unit => not could_arrive_together(budget, unit))
  parked = planner.pack(show, aiming, :parked) catch refusal {
    expect budget < 12 and stranded.any(unit => unit.has(refusal.joint))
    return
  }

  expect parked.traffic[..show.targets.size] == plain.traffic
  expect parked.misses == plain.misses

  parking = parked.traffic[show.targets.size..]
  expect parking.size
    <= if fits_one_write(budget, away) {
      1
    } else if budget >= 12 {
      away.size + units.size
    } else {
      away.size + 256 * units.size
    }

  for bytes in parking {
    before = copy model.positions
    expect before != homes and bytes.size <= budget
    for frame in frames_in(bytes) { model.obey(joints, frame) }
    for index, position in model.positions {
      if position == before[index] { continue }
      for other in group_of(joints, index) { expect model.positions[other] == homes[other] }
    }
  }

  expect model.positions == homes and model.staged.all(held => held is none)

  // Each joint that's away is sent home once, and nothing else is sent.
  sent = parking.flat_map(bytes => wire.decode(bytes)).flat_map(command => command.settings())
  expect sent.sorted_by(setting => setting.address)
    == away.sorted_by(joint => joint.address).map(setting_for_home)
}

test "figures of every size and shape are parked" (
  seed: u64,
  count: JointCount,
  budget: u8,
  aiming: Aiming,
) {
  check_parking(samples.drawn_show(seed, count, budget, 40), aiming)
}

test "so are those that end near home" (seed: u64, budget: Budget, ticks: Budget, aiming: Aiming) {
  check_parking(samples.drifting_show(seed, 12, budget, ticks), aiming)
}

test "a narrow bus is refused only if a joint or group can't be brought home" {
  budget = each(4..=12)
  for seed in 0..60 {
    check_parking(samples.drawn_show(u64(seed), 1 + seed % 12, budget, 60), :present)
  }
}

// Takes one joint to 900 on each tick, so that even a narrow bus can move a large group.
fn one_by_one(take figure: Figure) -> Show {
  var row = figure.joints.map(joint => Target(joint.home)), targets = List<List<Target>>()
  for index in 0..row.size {
    row[index] = 900
    targets.push(row)
  }

  Show { figure, targets }
}

test "a large group is staged after the show, even if the show's last ticks were idle" {
  var show = one_by_one(hand(5, 12))
  show.targets.grow_by(10, List.filled(5, Target(900)))
  check_parking(show, :present)
  expect planner.pack(show, ending: :parked).poses[15..]
    == [[900, 900, 900, 900, 900], [900, 900, 900, 900, 900], [0, 0, 0, 0, 0]]
}

test "a group of 240 is parked on 12 bytes, though all its homes need escapes" {
  joints = hand(240, 12).joints.map(joint => Joint { ..joint, max: 0x7e7d, home: 0x7e7d })
  var show = one_by_one(Figure { bytes_per_tick: 12, joints })
  show.targets.grow_by(each(0, 157), List.filled(240, Target(900)))
  check_parking(show, :present)
}

test "on 7 bytes, a group waits for a cue with which no checksum needs an escape" {
  show = one_by_one(hand(100, 7))
  check_parking(show, :present)
  expect planner.pack(show, ending: :parked).traffic[100..].any(bytes => bytes.is_empty())
}

test "a joint whose home needs an escape is stranded on 5 bytes, and parked on 6" {
  jaw = Joint { ..samples.joint("jaw", 1), home: 0x7d }
  joints: List<Joint> = [samples.joint("neck", 2), jaw]
  expect planner.pack(
    one_by_one(Figure { bytes_per_tick: 5, joints }),
    ending: :parked,
  ) fails Stranded { joint: Joint { name: "jaw", .. }, budget: 5 }

  expect planner.pack(one_by_one(Figure { bytes_per_tick: 6, joints }), ending: :parked).poses[2..]
    == [[0, 900], [0, 0x7d]]
}

test "a group that left home a joint at a time isn't split to bring it back" {
  expect planner.pack(one_by_one(hand(2, 6)), ending: :parked) fails Stranded { .. }
  expect planner.pack(one_by_one(hand(2, 7)), ending: :parked).poses[2..]
    == [[900, 900], [900, 900], [0, 0]]
}

// The jaw's home decides whether the checksum is escaped: 49 has it so only in the write's order,
// and 69 only in the figure's.
test "parking takes one tick if one write holds it with each group's joints together" {
  (home, ticks) = each((u16(49), 2), (u16(69), 1))
  joints: List<Joint> = [
    samples.joint("left", 1, group: "lids"),
    Joint { ..samples.joint("jaw", 2), home },
    samples.joint("right", 3, group: "lids"),
  ]

  show = one_by_one(Figure { bytes_per_tick: 12, joints })
  check_parking(show, :present)
  expect planner.pack(show, ending: :parked).traffic.size == show.targets.size + ticks
}

fn jaw_and_neck() -> List<Joint> {
  [samples.joint("jaw", 1, 10), Joint { ..centered("neck", 2), tolerance: 20 }]
}

test "parking goes by where a joint was commanded, and not by its last target" with scenarios {
  on_machine(() => {
    write_show(20, jaw_and_neck(), ["200,500", "400,510", "300,510"])
    expect run_pack("--park") == CommandResult {
      stdout: "Ticks:  4\nBytes:  20, with 0 for escapes. The busiest tick has 5 of 20.\n"
        + "Frames: 4 individual, 0 grouped, 0 staging, 0 trigger\n\n"
        + no_misses,
    }

    check_positions(jaw_and_neck(), ["200,500", "400,500", "300,500", "0,500"])
  })
}

test "a joint within tolerance of home is parked too, and the misses stay the show's"
    with scenarios {
  on_machine(() => {
    joints: List<Joint> = [
      samples.joint("jaw", 1, 10),
      Joint { ..samples.joint("left_lid", 2, group: "lids"), home: 800 },
      Joint { ..samples.joint("right_lid", 3, group: "lids"), home: 800 },
      Joint { ..centered("neck", 4), min: 100, max: 900, tolerance: 20 },
      Joint { ..centered("tail", 5), home: 300 },
    ]
    write_show(30, joints, [
      "300,800,800,500,600", "300,200,200,500,600", "6,200,200,500,300", "6,200,200,950,300",
    ])

    expect run_pack("--park") == CommandResult {
      exit_code: 1,
      stdout: "Ticks:  5\nBytes:  47, with 0 for escapes. The busiest tick has 15 of 30.\n"
        + "Frames: 1 individual, 4 grouped, 0 staging, 0 trigger\n\n"
        + "The bus kept up.\n\nMissed tolerances: 1\n"
        + "  tick  joint         target  commanded      error  tolerance  cause\n"
        + "     3  neck             950        900        -50         20  limit\n",
    }

    check_positions(joints, [
      "300,800,800,500,600", "300,200,200,500,600", "6,200,200,500,300", "6,200,200,900,300",
      "0,800,800,500,300",
    ])
  })
}

test "parking adds nothing if the figure is home already" with scenarios {
  on_machine(() => {
    write_show(20, jaw_and_neck(), ["200,500", "0,500", "8,515"])
    expect run_pack("--park") == CommandResult {
      stdout: "Ticks:  3\nBytes:  10, with 0 for escapes. The busiest tick has 5 of 20.\n"
        + "Frames: 2 individual, 0 grouped, 0 staging, 0 trigger\n\n"
        + no_misses,
    }
  })
}

test "parking adds nothing to a show with no ticks" with scenarios {
  on_machine(() => {
    write_show(20, jaw_and_neck(), [])
    expect run_pack("--park") == CommandResult {
      stdout: "Ticks:  0\nBytes:  0, with 0 for escapes. The busiest tick has 0 of 20.\n"
        + "Frames: 0 individual, 0 grouped, 0 staging, 0 trigger\n\n"
        + no_misses,
    }

    expect read_file("frames") == ""
  })
}

test "parking follows aiming ahead and settling" with scenarios {
  on_machine(() => {
    write_show(20, jaw_and_neck(), ["0,530", "0,555", "0,570", "0,595", "4,620", "4,630", "4,630"])
    expect run_pack("--park --aim-ahead") == CommandResult {
      stdout: "Ticks:  8\nBytes:  29, with 0 for escapes. The busiest tick has 9 of 20.\n"
        + "Frames: 4 individual, 1 grouped, 0 staging, 0 trigger\n\n"
        + no_misses,
    }

    check_positions(jaw_and_neck(), [
      "0,550", "0,550", "0,550", "0,615", "4,615", "4,630", "4,630", "0,500",
    ])
  })
}

test "a group whose homes exactly fill a write is parked in one tick" with scenarios {
  on_machine(() => {
    var joints = joints_from(1, ["a", "b", "c"], "hand")
    for index, home in [u16(100), 900, 500] { joints[index].home = home }
    write_show(12, joints, ["0,0,0"])
    expect run_pack("--park") == CommandResult {
      stdout: "Ticks:  2\nBytes:  24, with 0 for escapes. The busiest tick has 12 of 12.\n"
        + "Frames: 0 individual, 2 grouped, 0 staging, 0 trigger\n\n"
        + no_misses,
    }
  })
}

test "a figure that can't be parked is refused, and the old frames are kept" with scenarios {
  on_machine(() => {
    write_file("frames", "0:\n")
    write_show(5, [Joint { ..samples.joint("jaw", 1), home: 125 }], ["900"])
    expect run_pack("--park")
      == refused("figure.json: the joint jaw can't be parked on 5 bytes a tick")

    write_show(5, [centered("left", 1, "lids"), centered("right", 2, "lids")], ["900,", ",900"])
    expect run_pack("--park")
      == refused("figure.json: the group lids can't be parked on 5 bytes a tick")
    expect read_file("frames") == "0:\n"
  })
}
