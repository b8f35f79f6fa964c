// Holds the planner to which resting joints settle, and when.
import ./testing/aim_model { reachable, slow_rests }
import ./testing/replay { Replay }
import ./testing/samples { Budget, gesturing_show }
import ./wire { Setting }

// Takes the needed moves in a tick's write as given, and works out what else it should have.
fn Replay.check_settling(self, tick: Int) {
  joints = @show.figure.joints
  units = @units()
  idle = units.filter(unit => @to_send(unit, tick, tick).is_empty())
  idle_addresses = idle.flat_map(unit => unit.map(index => Int(joints[index].address)))

  var written = List<Setting>(), room = Int(@show.figure.bytes_per_tick)
  for frame in @frames[..tick + 1].flat_map(frames => frames.filter(f => f.takes_effect == tick)) {
    match frame.effect {
      :stage(_, settings) => expect not settings.any(setting => idle_addresses.has(setting.address))
      :trigger(_) => room -= frame.size
      :write(settings) => {
        expect written.is_empty()
        written = settings
      }
    }
  }

  var expected = written.filter(setting => not idle_addresses.has(setting.address))
  has_bus_miss = units.any(unit => @is_left_late(unit, tick))
  for unit in idle {
    if has_bus_miss or not unit.all(index => slow_rests(@show, index, tick)) { continue }
    var fuller = copy expected
    for index in unit {
      position = u16(reachable(joints[index], @show.targets[tick][index]))
      if position == @poses[tick][index] { continue }
      fuller.push(Setting { address: joints[index].address, position })
    }

    if fuller.size > 0 and wire.cheapest_write(fuller).frame().size <= room { expected = fuller }
  }

  expect written == expected
}

test "just the joints that should settle do, and in order" (seed: u64, budget: Budget) {
  for show in [samples.drifting_show(seed, 10, budget, 140), gesturing_show(seed, 12 + budget)] {
    replay = Replay(show, :ahead)
    for tick in 0..replay.frames.size { replay.check_settling(tick) }
  }
}
