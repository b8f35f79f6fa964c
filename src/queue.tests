// Holds the planner to the queue's order.
import random
import server/scenarios { CommandResult }
import ./aim { Aiming }
import ./figure { Figure, Joint }
import ./show { Target }
import ./testing/aim_model { reachable }
import ./testing/commands { left_at_zero, miss_header, on_machine, run_pack, write_show }
import ./testing/replay { Replay }
import ./testing/samples { Budget, gesturing_show, joints_from }

// The numbers are small, so that there are ties, and errors on either side of each tolerance.
type Small = Int where 0 <= it <= 12
type Team = eyes | hand
data Part { team: Team?, home: Small, tolerance: Small, target: i8 }
type Parts = List<Part> where 1 <= it.size <= 8

// How much less a joint could be beyond its tolerance, at the best of all its positions.
fn most_gained(joint: Joint, target: Target) -> Int {
  beyond = List.filled_by(13, position => max((position - target).abs() - joint.tolerance, 0))
  beyond[joint.home] - (beyond.min() else panic("a joint has positions"))
}

test "of moves that have waited equally long, the one that gains most goes first" (parts: Parts) {
  targets = parts.map(part => Target(part.target))
  joints = List.filled_by(parts.size, index => {
    part = parts[index]
    plain =
      samples.joint("j{index}", u8(index), u16(part.tolerance), part.team.map(team => team.name))
    Joint { ..plain, max: 12, home: u16(part.home) }
  })

  // Each unit is listed once, in the order of its first joint, which also settles a tie.
  units = joints.map(joint => joint.group else joint.name)
  var gains = Map<Text, Int>()
  for index, unit in units {
    gains[unit] = max(gains.get(unit) else 0, most_gained(joints[index], targets[index]))
  }

  expected = gains.entry_list().filter(unit => unit.value > 0).sorted_by(unit => -unit.value)
  figure = Figure { bytes_per_tick: 12, joints }
  backlog = Backlog(figure)
  aims = List.filled_by(joints.size, index => joints[index].nearest(targets[index]))

  // The targets last long enough that a large group is worth waiting for.
  show = Show { figure, targets: List.filled(10, targets) }
  room = Room { tick: 0, budget: 12, openings: [], free_from: List.filled(joints.size, Size(0)) }
  var queue = Queue(backlog)
  lineup = queue.advance(show, List.filled(10, aims), backlog, room)
  expect lineup.moves.map(move => units[move.changes[0].joint]) == expected.map(unit => unit.key)
}

// The most error beyond its tolerance that a move could take from any of the unit's joints.
fn Replay.gain(self, unit: [Int], tick: Int) -> Int {
  gains = unit.map(index => {
    (joint, target) = (@show.figure.joints[index], @show.targets[tick][index])
    least_error = max((reachable(joint, target) - target).abs(), joint.tolerance)
    (Int(@poses[tick][index]) - target).abs() - least_error
  })

  gains.max() else panic("a unit has joints")
}

// A unit's place in the queue. `since` is the tick on which it took that place.
data Standing { unit: List<Int>, since: Int? = none, was_large: Bool = false }

// For each tick, the units that need to move, front first.
fn Replay.queues(self) -> List<List<List<Int>>> {
  var places = @units().map(unit => Standing { unit }), queues = List<List<List<Int>>>()
  for tick in 0..@frames.size {
    var queue = List<(Int, List<Int>)>()
    for edit place in places {
      joints = @to_send(place.unit, tick, tick)
      if not joints.is_empty() {
        since = place.since else tick
        queue.push((since, place.unit))
        place.since = since
        place.was_large = not @fits_one_write(joints, tick)
      }

      if @moves(place.unit, tick) or (joints.is_empty() and place.was_large) { place.since = none }
    }

    queue.sort_by(((since, unit)) => (since, -@gain(unit, tick)))
    queues.push(queue.map(((_, unit)) => unit))
  }

  queues
}

fn Replay.check_order(self) {
  for tick, queue in @queues() {
    var sent = List<Int>()
    for unit in queue {
      joints = @to_send(unit, tick, tick)
      if @moves(unit, tick) {
        sent.extend(joints)
      } else if @fits_one_write(joints, tick) {
        expect not @fits_one_write(sent + joints, tick)
      } else if @is_worth_waiting_for(unit, tick) {
        break
      }
    }
  }
}

// Lone joints and groups of up to five all move at once, between quiet ticks. Only a group's first
// joint may leave its tolerance, so a move that takes many bytes can spare just one miss.
fn crowded_show(seed: u64, budget: Size) -> Show {
  var rng = random.new(seed), joints = List<Joint>()
  for unit in 0..8 {
    size = [1, 1, 1, 2, 3, 4, 5][rng.below(7)]
    group = if size == 1 { none } else { some("g{unit}") }
    for member in 0..size {
      tolerance = if member == 0 { u16(0) } else { 1000 }
      joints.push(samples.joint("j{joints.size}", u8(joints.size), tolerance, group))
    }
  }

  var row = joints.map(_ => Target(0)), targets = List<List<Target>>()
  for _ in 0..60 {
    if rng.below(5) == 0 { row = joints.map(_ => Target(rng.below(1001))) }
    targets.push(row)
  }

  Show { figure: Figure { bytes_per_tick: budget, joints }, targets }
}

test "a move that fits one write with the sent moves ahead of it isn't left late" (
  seed: u64,
  extra: Budget,
  aiming: Aiming,
) {
  budget = 5 + extra
  Replay(crowded_show(seed, budget), aiming).check_order()
  Replay(gesturing_show(seed, budget), aiming).check_order()
  Replay(samples.drifting_show(seed, 20, budget, 60), aiming).check_order()
}

test "a target beyond a limit doesn't jump the queue" with scenarios {
  on_machine(() => {
    joints = [samples.joint("jaw", 1), Joint { ..samples.joint("neck", 2), home: 999 }]
    write_show(5, joints, ["900,5000", "900,5000"])
    expect run_pack() == CommandResult {
      exit_code: 1,
      stdout: "Ticks:  2\nBytes:  10, with 0 for escapes. The busiest tick has 5 of 5.\n"
        + "Frames: 2 individual, 0 grouped, 0 staging, 0 trigger\n\n"
        + "The bus fell behind:\n  tick 0: neck\n\n"
        + "Missed tolerances: 2\n{miss_header}"
        + "     0  neck        5000        999      -4001          0  bus\n"
        + "     1  neck        5000       1000      -4000          0  limit\n",
    }
  })
}

test "the front of the queue is sent, though more joints then miss" with scenarios {
  on_machine(() => {
    joints = joints_from(1, ["a", "b", "c", "d"], "arm", 10) + joints_from(5, ["w", "x", "y", "z"])
    write_show(16, joints, ["900,5,5,5,1,1,1,1"])
    expect run_pack() == CommandResult {
      exit_code: 1,
      stdout: "Ticks:  1\nBytes:  15, with 0 for escapes. The busiest tick has 15 of 16.\n"
        + "Frames: 0 individual, 1 grouped, 0 staging, 0 trigger\n\n"
        + "The bus fell behind:\n  tick 0: w, x, y, z\n\n"
        + "Missed tolerances: 4\n{miss_header}{left_at_zero(0, ["w", "x", "y", "z"], 1)}",
    }
  })
}

test "the second longest wait isn't overtaken either" with scenarios {
  on_machine(() => {
    joints = joints_from(1, ["a", "b", "c"], "arm", 10)
      + joints_from(4, ["p", "x", "y"])
      + joints_from(10, ["h0", "h1", "h2", "h3"], "hand")
    write_show(16, joints, ["500,5,5,600,0,0,900,900,900,900", "500,5,5,600,1,1,900,900,900,900"])
    expect run_pack() == CommandResult {
      exit_code: 1,
      stdout: "Ticks:  2\nBytes:  30, with 0 for escapes. The busiest tick has 15 of 16.\n"
        + "Frames: 0 individual, 2 grouped, 0 staging, 0 trigger\n\n"
        + "The bus fell behind:\n  ticks 0-1: a, p, x, y\n\n"
        + "Missed tolerances: 4\n{miss_header}"
        + "     0  a            500          0       -500         10  bus\n"
        + "     0  p            600          0       -600          0  bus\n"
        + left_at_zero(1, ["x", "y"], 1),
    }
  })
}

test "a trigger doesn't overtake the first move" with scenarios {
  on_machine(() => {
    joints = joints_from(1, ["a", "b", "c"], "arm") + joints_from(4, ["v", "w", "x", "y", "z"])
    still = "0,0,0,0,0,0,0,0"
    rows = [still, still, still, still, "100,100,100,1,0,0,0,0", "900,900,900,1,1,1,1,1"]
    write_show(12, joints, rows)
    expect run_pack() == CommandResult {
      exit_code: 1,
      stdout: "Ticks:  6\nBytes:  36, with 0 for escapes. The busiest tick has 12 of 12.\n"
        + "Frames: 0 individual, 1 grouped, 2 staging, 1 trigger\n\n"
        + "The bus fell behind:\n  tick 5: w, x, y, z\n\n"
        + "Missed tolerances: 4\n{miss_header}{left_at_zero(5, ["w", "x", "y", "z"], 1)}",
    }
  })
}
