// Keeps where each joint was last commanded, and works out the moves that it needs from there.
import ./aim
import ./figure { Figure }
import ./playback { Pose }
import ./show { Show, Target }
import ./wire { Meter, Position, Setting }

// `joint` is an index into the figure's joints.
pub data Change { joint: Size, setting: Setting }

pub spec fn settings_of(changes: [Change]) -> [Setting] { changes.map(change => change.setting) }

// Code can't call `settings_of`, which is for claims.
pub fn settings_to_send(changes: [Change]) -> List<Setting> {
  claim result == settings_of(changes)

  changes.map(change => change.setting)
}

// The change takes its joint to its aim, which is within its limits.
pub spec fn Change.is_aimed(self, figure: Figure, aims: [Position]) -> Bool {
  @joint < figure.joints.size
    and @joint < aims.size
    and @setting.address == figure.joints[@joint].address
    and @setting.position == aims[@joint]
    and figure.joints[@joint].allows(@setting.position)
}

// The changes that take one unit to its aims. They're sent on the same tick or not at all.
pub data Move { unit: Size, changes: List<Change> }

pub fn Move.fits_one_write(self, budget: Size) -> Bool {
  claim result == (wire.size_for(none, settings_of(@changes)) <= budget)

  var meter = Meter.for_write()
  for change in @changes { meter = meter.plus(change.setting) }
  meter.size <= budget
}

// The move leaves out no joint of its group, except those that are already in place.
pub spec fn Move.is_whole(self, figure: Figure, pose: [Position], aims: [Position]) -> Bool {
  every change in @changes {
    change.is_aimed(figure, aims) and every index in 0..figure.joints.size {
      if figure.links(change.joint, index) and pose[index] != aims[index] {
        any other in @changes { other.joint == index }
      }
    }
  }
}

// A group, or a joint that's in none.
data Unit { joints: List<Size> }

pub type Backlog { units: List<Unit>, pub readonly pose: Pose }

spec fn Unit.is_whole(self, figure: Figure) -> Bool {
  @joints.size <= figure.joints.size and every member in @joints {
    member < figure.joints.size and every index in 0..figure.joints.size {
      if figure.links(member, index) { @joints.has(index) }
    }
  }
}

pub spec fn Backlog.suits(self, figure: Figure) -> Bool {
  @pose.size == figure.joints.size
    and (every unit in @units { unit.is_whole(figure) })
    and every index in 0..figure.joints.size {
      any unit in @units { unit.joints.has(index) }
    }
}

pub fn Backlog.unit_count(self) -> Size { @units.size }

pub fn Backlog.new(figure: Figure) -> Backlog {
  claim result.suits(figure) and result.pose == figure.homes()

  var units = List<Unit>(), unit_of_group = Map<Text, Size>()
  for index, joint in figure.joints {
    invariant every other in units { other.joints.size <= index }
    invariant every done in 0..index {
      any other in units { other.joints.has(done) }
    }

    invariant every _, number in unit_of_group { number < units.size }
    invariant every done in 0..index {
      if figure.joints[done].group is some(group) {
        unit_of_group.get(group) is some(number) and units[number].joints.has(done)
      }
    }

    invariant every number in 0..units.size {
      every member in units[number].joints {
        member < index
          and if figure.joints[member].group is some(group) { unit_of_group.get(group) == number }
      }
    }

    unit = match joint.group {
      some(group) => unit_of_group.get_or_insert(group, units.size)
      none => units.size
    }

    if unit == units.size { units.push(Unit { joints: [] }) }
    units[unit].joints.push(index)
  }

  Backlog { units, pose: figure.homes() }
}

// Whether one of the unit's joints is out of tolerance, and isn't on its aim already.
pub fn Backlog.needs_move(
  self,
  figure: Figure,
  unit: Size,
  targets: [Target],
  aims: [Position],
) -> Bool {
  proved require @suits(figure) and unit < @unit_count()
  proved require targets.size == figure.joints.size and aims.size == figure.joints.size

  @units[unit].joints.any(index => {
    @pose[index] != aims[index]
      and not figure.joints[index].tolerates(Int(@pose[index]) - targets[index])
  })
}

// The most error beyond its tolerance that the unit's move would take from any one joint.
pub fn Backlog.gain(self, figure: Figure, unit: Size, targets: [Target], aims: [Position]) -> Int {
  proved require @suits(figure) and unit < @unit_count()
  proved require targets.size == figure.joints.size and aims.size == figure.joints.size
  claim result >= 0

  var gain = 0
  for index in @units[unit].joints {
    joint = figure.joints[index]
    excess = joint.excess(Int(@pose[index]) - targets[index])
    gain = max(gain, excess - joint.excess(Int(aims[index]) - targets[index]))
  }

  gain
}

// The move that would put a unit on its aims, whether it needs one or not.
pub fn Backlog.move_to_aims(self, figure: Figure, unit: Size, aims: [Position]) -> Move {
  proved require @suits(figure)
  proved require playback.is_within_limits(figure, aims)
  claim result.unit == unit
  claim result.is_whole(figure, @pose, aims)

  // It changes just those of the unit's joints that are off their aims.
  claim result.changes.size <= figure.joints.size
  claim every change in result.changes { change.setting.position != @pose[change.joint] }
  claim every member in @units[unit].joints {
    @pose[member] == aims[member] or any change in result.changes { change.joint == member }
  }

  var changes = List<Change>()
  changes.reserve(@units[unit].joints.size)
  for done, index in @units[unit].joints {
    invariant every change in changes {
      change.is_aimed(figure, aims) and @units[unit].joints.has(change.joint)
    }

    invariant every member in @units[unit].joints[..done] {
      @pose[member] == aims[member] or any change in changes { change.joint == member }
    }

    joint = figure.joints[index]
    position = aims[index]
    if position == @pose[index] { continue }
    changes.push(Change { joint: index, setting: Setting { address: joint.address, position } })
  }

  Move { unit, changes }
}

// Returns a move for each resting unit that needs none but is off its aims, in the figure's order.
pub fn Backlog.settling_moves(self, show: Show, tick: Size, aims: [Position]) -> List<Move> {
  proved require @suits(show.figure) and tick < show.targets.size
  proved require playback.is_within_limits(show.figure, aims)
  claim every move in result {
    move.unit < @units.size and move.is_whole(show.figure, @pose, aims)
  }

  var moves = List<Move>()
  for number, unit in @units {
    if unit.joints.all(index => @pose[index] == aims[index]) { continue }
    if not unit.joints.all(index => aim.rests(show, index, tick)) { continue }
    if @needs_move(show.figure, number, show.targets[tick], aims) { continue }
    moves.push(@move_to_aims(show.figure, number, aims))
  }

  moves
}

// Returns a move for each unit that isn't exactly at home, in the figure's order.
pub fn Backlog.parking_moves(self, figure: Figure) -> List<Move> {
  proved require @suits(figure)
  claim (result.size == 0) == (@pose == figure.homes())
  claim every move in result { move.is_whole(figure, @pose, figure.homes()) }
  claim every move in result {
    move.unit < @units.size
      and move.changes.size > 0
      and every change in move.changes { change.setting.position != @pose[change.joint] }
  }

  homes = figure.homes()
  var moves = List<Move>()
  for unit in 0..@units.size {
    invariant moves.size > 0 or every done in 0..unit {
      every member in @units[done].joints { @pose[member] == homes[member] }
    }

    move = @move_to_aims(figure, unit, homes)
    if not move.changes.is_empty() { moves.push(move) }
  }

  moves
}

pub fn Backlog.mark_sent(edit self, move: Move) {
  proved require every change in move.changes { change.joint < @pose.size }
  claim @units.size == old @units.size
  claim every figure: Figure {
    if (old self).suits(figure) { @suits(figure) }
  }

  claim @pose.size == old @pose.size and every index, position in @pose {
    if any change in move.changes { change.joint == index } {
      any change in move.changes {
        change.joint == index and change.setting.position == position
      }
    } else {
      position == (old @pose)[index]
    }
  }

  for change in move.changes { @pose[change.joint] = change.setting.position }
}
