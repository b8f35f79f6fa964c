// Fits one tick's moves into that tick's budget, and into the bytes that earlier ticks left unused.
import ./backlog { Change, Move }
import ./wire { Command, Cue, Meter, Setting }

// An earlier tick with bytes to spare.
pub data Opening { tick: Size, spare: Size }

pub data Room {
  tick: Size,
  budget: Size,
  openings: List<Opening>,  // oldest first
  free_from: [Size],        // for each joint, the tick on which its last staged value was triggered
}

pub fn Room.cue(self) -> Cue { Cue.wrap(@tick) }

fn Room.could_write(self, move: Move) -> Bool {
  var meter = Meter.for_write()
  for change in move.changes { meter = meter.plus(change.setting) }
  meter.size <= @budget
}

// Whether the move could be staged, if enough earlier ticks were idle.
fn Room.could_stage(self, move: Move) -> Bool {
  meter = Meter.for_stage(@cue())
  move.changes.all(change => meter.plus(change.setting).size <= @budget)
}

// A frame that's being filled.
data Frame { capacity: Int, meter: Meter }

// `frame` is an index into a draft's frames, and `before` is that frame's meter without the change.
data Placement { change: Change, frame: Size, before: Meter }

// One way to send a tick's moves. It has a staging frame for each opening that it may use, and
// last the tick's own write.
pub type Draft {
  frames: List<Frame>,
  placements: List<Placement> = [],
  pub readonly sent: List<Size> = [],  // indexes into the tick's moves
}

fn Draft.writing(room: Room) -> Draft {
  Draft { frames: [Frame { capacity: room.budget, meter: Meter.for_write() }] }
}

// Returns none if the tick has no room for a trigger.
fn Draft.staging(room: Room) -> Draft? {
  capacity = room.budget - Command.trigger(room.cue()).frame().size
  if capacity < 0 { return none }
  meter = Meter.for_stage(room.cue())
  var frames = room.openings.map(opening => Frame { capacity: opening.spare, meter })
  frames.push(Frame { capacity, meter: Meter.for_write() })
  Draft { frames }
}

fn Draft.write_frame(self) -> Size { @frames.size - 1 }

// Uses the oldest opening that it can, since newer ones suit more joints and more ticks.
fn Draft.place(edit self, room: Room, change: Change) -> Bool {
  free_from = room.free_from[change.joint]
  first = room.openings[..@write_frame()].partition_point(opening => opening.tick < free_from)
  for index in first..@frames.size {
    edit frame = @frames[index]
    if frame.meter.size + wire.setting_size > frame.capacity { continue }
    meter = frame.meter.plus(change.setting)
    if meter.size > frame.capacity { continue }
    @placements.push(Placement { change, frame: index, before: frame.meter })
    frame.meter = meter
    return true
  }

  false
}

// Adds all of a move's changes, or none of them.
fn Draft.add(edit self, room: Room, move: Move) -> Bool {
  start = @placements.size
  for change in move.changes {
    if @place(room, change) { continue }
    for placement in reverse @placements[start..] {
      @frames[placement.frame].meter = placement.before
    }

    @placements.truncate(start)
    return false
  }

  true
}

// Takes the moves in order, and passes over any that doesn't fit. But it stops at a group that's
// waiting to be staged, since a busy bus would otherwise never have the spare bytes for it.
fn Draft.fill(edit self, room: Room, moves: [Move]) {
  for index, move in moves {
    if @add(room, move) {
      @sent.push(index)
    } else if room.could_stage(move) and not room.could_write(move) {
      return
    }
  }
}

// The better draft sends the move that has been late for longest, and then helps more joints.
fn Draft.merit(self, room: Room, moves: [Move]) -> (Bool, Int) {
  oldest = moves.find_where(move => {
    move.due < room.tick and (room.could_write(move) or room.could_stage(move))
  })

  (oldest is some(index) and @sent.has(index), @sent.sum(index => moves[index].late_joints))
}

// Staging costs more bytes, so it's only used where it does better than writing alone.
pub fn fit(room: Room, moves: [Move]) -> Draft {
  var writing = Draft.writing(room)
  writing.fill(room, moves)
  if writing.sent.size == moves.size { return writing }

  var staging = Draft.staging(room) else return writing
  staging.fill(room, moves)
  if staging.merit(room, moves) > writing.merit(room, moves) { staging } else { writing }
}

pub fn Draft.writes(self) -> List<Setting> {
  @placements.filter(placed => placed.frame == @write_frame()).map(placed => placed.change.setting)
}

// Returns the changes to stage, by the tick that sends them.
pub fn Draft.stages(self, room: Room) -> Map<Size, List<Change>> {
  var stages = Map<Size, List<Change>>()
  for placed in @placements {
    if placed.frame == @write_frame() { continue }
    stages.get_or_insert(room.openings[placed.frame].tick, []).push(placed.change)
  }

  stages
}
