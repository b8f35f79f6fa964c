import ./figure { Joint }
import ./testing/samples

// The numbers are small, so that there are ties, and errors on either side of each tolerance.
type Small = Int where 0 <= it <= 12
type Team = eyes | hand
data Part { team: Team?, home: Small, tolerance: Small, target: i8 }
type Parts = List<Part> where 1 <= it.size <= 8

// How much less a joint could be beyond its tolerance, at the best of all its positions.
fn most_gained(joint: Joint, target: Target) -> Int {
  beyond = List.filled_by(13, position => max((position - target).abs() - joint.tolerance, 0))
  beyond[joint.home] - (beyond.min() else panic("a joint has positions"))
}

test "of moves that have waited equally long, the one that gains most goes first" (parts: Parts) {
  targets = parts.map(part => Target(part.target))
  joints = List.filled_by(parts.size, index => {
    part = parts[index]
    plain =
      samples.joint("j{index}", u8(index), u16(part.tolerance), part.team.map(team => team.name))
    Joint { ..plain, max: 12, home: u16(part.home) }
  })

  // Each unit is listed once, in the order of its first joint, which also settles a tie.
  units = joints.map(joint => joint.group else joint.name)
  var gains = Map<Text, Int>()
  for index, unit in units {
    gains[unit] = max(gains.get(unit) else 0, most_gained(joints[index], targets[index]))
  }

  expected = gains.entry_list().filter(unit => unit.value > 0).sorted_by(unit => -unit.value)
  figure = Figure { bytes_per_tick: 12, joints }
  var backlog = Backlog(figure)
  aims = List.filled_by(joints.size, index => joints[index].nearest(targets[index]))
  expect backlog.moves(figure, 0, targets, aims).map(move => units[move.changes[0].joint])
    == expected.map(unit => unit.key)
}
