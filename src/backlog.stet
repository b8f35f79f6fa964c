// Decides which joints need to move on a tick, and who goes first.
import ./figure { Figure }
import ./playback { Pose }
import ./show { Target }
import ./wire { Setting }

// `joint` is an index into the figure's joints.
pub data Change { joint: Size, setting: Setting }

// The changes that take one unit to its targets. They're sent on the same tick or not at all.
pub data Move {
  unit: Size,
  changes: List<Change>,
  due: Size,
  late_joints: Int,  // how many joints are out of tolerance until it's made
  excess: Int,       // how far the worst of those is beyond its tolerance
}

// A group, or a joint that's in none. `due` is the tick since which it has needed to move.
data Unit { joints: List<Size>, due: Size? = none }

pub type Backlog { units: List<Unit>, pose: Pose }

pub fn Backlog.new(figure: Figure) -> Backlog {
  var units = List<Unit>(), unit_of_group = Map<Text, Size>()
  for index, joint in figure.joints {
    unit = match joint.group {
      some(group) => unit_of_group.get_or_insert(group, units.size)
      none => units.size
    }

    if unit == units.size { units.push(Unit { joints: [] }) }
    units[unit].joints.push(index)
  }

  Backlog { units, pose: figure.homes() }
}

fn Backlog.needed_move(self, figure: Figure, unit: Size, tick: Size, targets: [Target]) -> Move? {
  var changes = List<Change>(), late_joints = 0, excess = 0
  for index in @units[unit].joints {
    joint = figure.joints[index]
    position = joint.nearest(targets[index])
    if position == @pose[index] { continue }
    changes.push(Change { joint: index, setting: Setting { address: joint.address, position } })

    error = Int(@pose[index]) - targets[index]
    if not joint.tolerates(error) {
      late_joints += 1
      excess = max(excess, error.abs() - joint.tolerance)
    }
  }

  if late_joints == 0 { return none }
  Move { unit, changes, due: @units[unit].due else tick, late_joints, excess }
}

// Returns the moves that this tick needs, with the longest wait first and then the worst error.
// Ordering by error alone would let a restless joint shut a quiet one out for good.
pub fn Backlog.moves(edit self, figure: Figure, tick: Size, targets: [Target]) -> List<Move> {
  var moves = List<Move>()
  for unit in 0..@units.size {
    move = @needed_move(figure, unit, tick, targets)
    @units[unit].due = move?.due
    if move is some(needed) { moves.push(needed) }
  }

  moves.sort_by(move => (move.due, -move.excess))
  moves
}

pub fn Backlog.mark_sent(edit self, move: Move) {
  @units[move.unit].due = none
  for change in move.changes { @pose[change.joint] = change.setting.position }
}
