// Packs generated shows, and holds the bytes to the rules in NOTES.md. The model here is written
// from README.md's description of the bus, and shares no code with the decoder or the audit.
import random
import ./figure { Figure, Joint }
import ./planner
import ./show { Show, Target }

type Team = alone | eyes | hand

// Each is close to a limit, a tolerance or a byte that has to be escaped.
table Spot      | target: Target {
  below         | -4
  low           | 10
  near_low      | 13
  escaped       | 0x7d
  twice_escaped | 0x7e7d
  high          | 40_000
  above         | 70_000
}

data Part { team: Team, is_loose: Bool }
type Parts = List<Part> where 1 <= it.size <= 12
type Budget = Int where 0 <= it <= 30
type Step = wait | one(joint: u8, Spot) | all(Spot) | fan(first: u8)
type Steps = List<Step> where it.size <= 40

fn make_show(parts: Parts, budget: Size, steps: [Step]) -> Show {
  joints = List.filled_by(parts.size, index => Joint {
    name: "j{index}",
    address: u8(0x7f - index),
    min: 10,
    max: 40_000,
    home: 10,
    tolerance: if parts[index].is_loose { 3 } else { 0 },
    group: if parts[index].team is :alone { none } else { parts[index].team.name },
  })

  var row = List.filled(parts.size, Target(10)), targets = List<List<Target>>()
  for step in steps {
    match step {
      :wait => {}
      :one(joint, spot) => row[Int(joint) % row.size] = spot.target
      :all(spot) => for edit target in row { target = spot.target }
      :fan(first) => for index in 0..row.size { row[index] = Spot.all[(index + first) % 7].target }
    }

    targets.push(row)
  }

  Show { figure: Figure { bytes_per_tick: budget, joints }, targets }
}

// Returns the body of each frame, after checking its checksum a bit at a time.
fn bodies(bytes: [u8]) -> List<List<Int>> {
  var found = List<List<Int>>(), body = List<Int>(), is_escaped = false, crc = 0xff
  for byte in bytes {
    if byte == 0x7e {
      expect crc == 0
      found.push(body[..body.size - 1])
      body.clear()
      crc = 0xff
    } else if byte != 0x7d {
      value = if is_escaped { Int(byte) ^ 0x20 } else { Int(byte) }
      body.push(value)
      crc = crc ^ value
      for _ in 0..8 {
        crc = if crc >= 0x80 { (crc * 2) ^ 0x107 } else { crc * 2 }
      }
    }

    is_escaped = byte == 0x7d
  }

  expect body.is_empty()
  found
}

data Model { positions: List<Int>, staged: List<(Int, Int)?> }

fn Model.obey(edit self, body: [Int]) {
  if body[0] == 0xf3 {
    expect @staged.any(held => held is some((cue, _)) and cue == body[1])
    for index in 0..@staged.size {
      if @staged[index] is some((cue, position)) and cue == body[1] {
        @positions[index] = position
        @staged[index] = none
      }
    }

    return
  }

  header = match body[0] {
    0xf1 => 1
    0xf2 => 2
    else => 0
  }

  for setting in body[header..].chunks(3) {
    index = 0x7f - setting[0]
    position = setting[1] * 256 + setting[2]
    expect 10 <= position <= 40_000
    if body[0] == 0xf2 {
      expect @staged[index] is none
      @staged[index] = (body[1], position)
    } else {
      @positions[index] = position
    }
  }
}

fn reachable(target: Target) -> Int { min(max(Int(target), 10), 40_000) }

fn check_rules(parts: Parts, show: Show) {
  packed = planner.pack(show)
  var model = Model { positions: parts.map(_ => 10), staged: parts.map(_ => none) }
  var misses = List<(Int, Int, Int)>()
  for tick, targets in show.targets {
    expect packed.traffic[tick].size <= show.figure.bytes_per_tick
    before = copy model.positions
    for body in bodies(packed.traffic[tick]) { model.obey(body) }
    expect packed.poses[tick].map(position => Int(position)) == model.positions

    for index, part in parts {
      error = model.positions[index] - targets[index]
      if error.abs() > (if part.is_loose { 3 } else { 0 }) { misses.push((tick, index, error)) }
      if model.positions[index] == before[index] { continue }
      for other in 0..parts.size {
        if other == index or (part.team is not :alone and parts[other].team == part.team) {
          expect model.positions[other] == reachable(targets[other])
        }
      }
    }
  }

  expect model.staged.all(held => held is none)
  expect packed.misses.map(miss => (Int(miss.tick), Int(miss.joint), miss.error())) == misses
}

test "every show keeps the rules" (parts: Parts, budget: Budget, steps: Steps) {
  check_rules(parts, make_show(parts, budget, steps))
}

// Generated shows are short, and this one uses every cue several times.
test "a long show keeps the rules on each budget" {
  var rng = random.new(1)
  parts = List.filled_by(12, index => Part { team: Team.all[index % 3], is_loose: index < 6 })
  steps = List.filled_by(1000, _ => match rng.below(8) {
    0 => Step.fan(u8(rng.below(7)))
    1 | 2 => Step.one(u8(rng.below(12)), Spot.all[rng.below(7)])
    else => Step.wait
  })

  check_rules(parts, make_show(parts, each(0..=30), steps))
}

test "a bus with room for everything is never behind" (parts: Parts, steps: Steps) {
  show = make_show(parts, 4 + 6 * parts.size, steps)
  expect planner.pack(show).misses.all(miss => miss.commanded == reachable(miss.target))
}

// At worst a tick carries one joint, and each group needs one more tick for its trigger.
test "on 12 bytes or more, no joint waits longer than one turn for each of the others" (
  parts: Parts,
  extra: Budget,
  steps: Steps,
) {
  show = make_show(parts, 12 + extra, steps + steps + steps)
  poses = planner.pack(show).poses
  for index, joint in show.figure.joints {
    var waited = 0
    for tick, targets in show.targets {
      position = poses[tick][index]
      is_late = position != reachable(targets[index])
        and (Int(position) - targets[index]).abs() > joint.tolerance
      waited = if is_late { waited + 1 } else { 0 }
      expect waited <= parts.size + 3
    }
  }
}
