// The bytes that one tick's moves may use: its own, and those that earlier ticks left unused.
import ./backlog { Move }
import ./wire { Cue, Meter }

// A tick's cue is its number modulo 256. A value that was staged 256 ticks ahead or more could be
// released by an earlier trigger with the same cue.
pub const max_lead = 255

// An earlier tick with bytes to spare.
pub data Opening { tick: Size, spare: Size }

pub data Room {
  tick: Size,
  budget: Size,
  openings: List<Opening>,  // oldest first
  free_from: [Size],        // for each joint, the tick on which its last staged value was triggered
}

pub fn Room.cue(self) -> Cue { Cue.wrap(@tick) }

pub spec fn Room.is_in_order(self) -> Bool {
  every index, opening in @openings {
    every earlier in 0..index { @openings[earlier].tick < opening.tick }
  }
}

// The moves are of the room's joints.
pub spec fn Room.knows(self, moves: [Move]) -> Bool {
  every move in moves {
    every change in move.changes { change.joint < @free_from.size }
  }
}

pub spec fn Room.is_free(self, joint: Size, opening: Size) -> Bool {
  joint < @free_from.size
    and opening < @openings.size
    and @free_from[joint] <= @openings[opening].tick
}

// Whether the move could be staged, if enough earlier ticks were idle.
pub fn Room.could_stage(self, move: Move) -> Bool {
  meter = Meter.for_stage(@cue())
  move.changes.all(change => meter.plus(change.setting).size <= @budget)
}
