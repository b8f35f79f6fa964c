// Holds the planner to the queue's order.
import random
import ./aim { Aiming }
import ./figure { Figure, Joint }
import ./show { Show, Target }
import ./testing/aim_model { reachable }
import ./testing/replay { Replay }
import ./testing/samples { Budget, gesturing_show }

// The most error beyond its tolerance that a move could take from any of the unit's joints.
fn Replay.gain(self, unit: [Int], tick: Int) -> Int {
  gains = unit.map(index => {
    (joint, target) = (@show.figure.joints[index], @show.targets[tick][index])
    least_error = max((reachable(joint, target) - target).abs(), joint.tolerance)
    (Int(@poses[tick][index]) - target).abs() - least_error
  })

  gains.max() else panic("a unit has joints")
}

// A unit's place in the queue. `since` is the tick on which it took that place.
data Standing { unit: List<Int>, since: Int? = none, was_large: Bool = false }

// For each tick, the units that need to move, front first.
fn Replay.queues(self) -> List<List<List<Int>>> {
  var places = @units().map(unit => Standing { unit }), queues = List<List<List<Int>>>()
  for tick in 0..@frames.size {
    var queue = List<(Int, List<Int>)>()
    for edit place in places {
      joints = @to_send(place.unit, tick, tick)
      if not joints.is_empty() {
        since = place.since else tick
        queue.push((since, place.unit))
        place.since = since
        place.was_large = not @fits_one_write(joints, tick)
      }

      if @moves(place.unit, tick) or (joints.is_empty() and place.was_large) { place.since = none }
    }

    queue.sort_by(((since, unit)) => (since, -@gain(unit, tick)))
    queues.push(queue.map(((_, unit)) => unit))
  }

  queues
}

fn Replay.check_order(self) {
  for tick, queue in @queues() {
    var sent = List<Int>()
    for unit in queue {
      joints = @to_send(unit, tick, tick)
      if @moves(unit, tick) {
        sent.extend(joints)
      } else if @fits_one_write(joints, tick) {
        expect not @fits_one_write(sent + joints, tick)
      } else if @is_worth_waiting_for(unit, tick) {
        break
      }
    }
  }
}

// Lone joints and groups of up to five all move at once, between quiet ticks. Only a group's first
// joint may leave its tolerance, so a move that takes many bytes can spare just one miss.
fn crowded_show(seed: u64, budget: Size) -> Show {
  var rng = random.new(seed), joints = List<Joint>()
  for unit in 0..8 {
    size = [1, 1, 1, 2, 3, 4, 5][rng.below(7)]
    group = if size == 1 { none } else { some("g{unit}") }
    for member in 0..size {
      tolerance = if member == 0 { u16(0) } else { 1000 }
      joints.push(samples.joint("j{joints.size}", u8(joints.size), tolerance, group))
    }
  }

  var row = joints.map(_ => Target(0)), targets = List<List<Target>>()
  for _ in 0..60 {
    if rng.below(5) == 0 { row = joints.map(_ => Target(rng.below(1001))) }
    targets.push(row)
  }

  Show { figure: Figure { bytes_per_tick: budget, joints }, targets }
}

test "a move that fits one write with the sent moves ahead of it isn't left late" (
  seed: u64,
  extra: Budget,
  aiming: Aiming,
) {
  budget = 5 + extra
  Replay(crowded_show(seed, budget), aiming).check_order()
  Replay(gesturing_show(seed, budget), aiming).check_order()
  Replay(samples.drifting_show(seed, 20, budget, 60), aiming).check_order()
}
