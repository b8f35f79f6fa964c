// Holds the planner to which resting joints settle, and when.
import server/scenarios { CommandResult }
import ./figure { Joint }
import ./testing/aim_model { reachable, slow_rests }
import ./testing/commands {
  check_positions, miss_header, no_misses, on_machine, run_pack, write_show,
}
import ./testing/replay { Replay }
import ./testing/samples { Budget, centered, gesturing_show }
import ./wire { Setting }

// Takes the needed moves in a tick's write as given, and works out what else it should have.
fn Replay.check_settling(self, tick: Int) {
  joints = @show.figure.joints
  units = @units()
  idle = units.filter(unit => @to_send(unit, tick, tick).is_empty())
  idle_addresses = idle.flat_map(unit => unit.map(index => Int(joints[index].address)))

  var written = List<Setting>(), room = Int(@show.figure.bytes_per_tick)
  for frame in @frames[..tick + 1].flat_map(frames => frames.filter(f => f.takes_effect == tick)) {
    match frame.effect {
      :stage(_, settings) => expect not settings.any(setting => idle_addresses.has(setting.address))
      :trigger(_) => room -= frame.size
      :write(settings) => {
        expect written.is_empty()
        written = settings
      }
    }
  }

  var expected = written.filter(setting => not idle_addresses.has(setting.address))
  has_bus_miss = units.any(unit => @is_left_late(unit, tick))
  for unit in idle {
    if has_bus_miss or not unit.all(index => slow_rests(@show, index, tick)) { continue }
    var fuller = copy expected
    for index in unit {
      position = u16(reachable(joints[index], @show.targets[tick][index]))
      if position == @poses[tick][index] { continue }
      fuller.push(Setting { address: joints[index].address, position })
    }

    if fuller.size > 0 and wire.cheapest_write(fuller).frame().size <= room { expected = fuller }
  }

  expect written == expected
}

test "just the joints that should settle do, and in order" (seed: u64, budget: Budget) {
  for show in [samples.drifting_show(seed, 10, budget, 140), gesturing_show(seed, 12 + budget)] {
    replay = Replay(show, :ahead)
    for tick in 0..replay.frames.size { replay.check_settling(tick) }
  }
}

test "a group goes to its aims, and settles despite a limit miss" with scenarios {
  on_machine(() => {
    neck = Joint { ..centered("neck", 3), max: 900, tolerance: 20 }
    joints: List<Joint> = [centered("left_lid", 1, "lids"), centered("right_lid", 2, "lids"), neck]
    write_show(20, joints, [
      "520,505,885", "530,510,900", "540,512,915", "540,514,950", "540,514,950", "540,514,950",
    ])

    expect run_pack("--aim-ahead") == CommandResult {
      exit_code: 1,
      stdout: "Ticks:  6\nBytes:  17, with 0 for escapes. The busiest tick has 12 of 20.\n"
        + "Frames: 1 individual, 1 grouped, 0 staging, 0 trigger\n\n"
        + "The bus kept up.\n\nMissed tolerances: 3\n"
        + "  tick  joint         target  commanded      error  tolerance  cause\n"
        + "     3  neck             950        900        -50         20  limit\n"
        + "     4  neck             950        900        -50         20  limit\n"
        + "     5  neck             950        900        -50         20  limit\n",
    }

    check_positions(joints, [
      "530,514,900", "530,514,900", "530,514,900", "540,514,900", "540,514,900", "540,514,900",
    ])
  })
}

test "resting joints settle in order, in the bytes that needed moves leave" with scenarios {
  on_machine(() => {
    jaw = Joint { ..centered("jaw", 4), tolerance: 0 }
    joints: List<Joint> = [centered("tail", 1), centered("brow", 2), centered("ear", 3), jaw]
    write_show(9, joints, ["505,503,508,700", ",,,", ",,,", "500,,,", ",,,"])
    expect run_pack("--aim-ahead") == CommandResult {
      stdout: "Ticks:  5\nBytes:  14, with 0 for escapes. The busiest tick has 9 of 9.\n"
        + "Frames: 1 individual, 1 grouped, 0 staging, 0 trigger\n\n"
        + no_misses,
    }

    check_positions(joints, [
      "500,503,500,700", "500,503,508,700", "500,503,508,700", "500,503,508,700", "500,503,508,700",
    ])
  })
}

test "nothing settles beside a hopeless group, and a staged move uses its own tick's aims"
    with scenarios {
  on_machine(() => {
    hand = List.filled_by(4, index => centered("f{index}", u8(2 + index), "hand"))
    joints = [centered("brow", 1)] + hand
    write_show(12, joints, [
      "505,900,900,900,900", "505,500,500,500,500", "505,500,500,500,500", "505,600,600,600,600",
      "500,610,610,610,610", "500,620,620,620,620",
    ])

    expect run_pack("--aim-ahead") == CommandResult {
      exit_code: 1,
      stdout: "Ticks:  6\nBytes:  24, with 0 for escapes. The busiest tick has 10 of 12.\n"
        + "Frames: 0 individual, 0 grouped, 2 staging, 1 trigger\n\n"
        + "The bus fell behind:\n  tick 0: f0, f1, f2, f3\n\n"
        + "Missed tolerances: 4\n{miss_header}"
        + "     0  f0           900        500       -400         10  bus\n"
        + "     0  f1           900        500       -400         10  bus\n"
        + "     0  f2           900        500       -400         10  bus\n"
        + "     0  f3           900        500       -400         10  bus\n",
    }

    check_positions(joints, [
      "500,500,500,500,500", "500,500,500,500,500", "500,500,500,500,500", "500,610,610,610,610",
      "500,610,610,610,610", "500,610,610,610,610",
    ])
  })
}
