// One way to fit a tick's moves onto the bus.
import ./backlog { Move }
import ./wire { Meter, Setting }

pub type Draft {
  budget: Size,
  write_meter: Meter = Meter.for_write(),
  pub readonly writes: List<Setting> = [],
  pub readonly sent: List<Size> = [],  // indexes into the tick's moves
}

// Adds all of a move's changes, or none of them.
fn Draft.add(edit self, move: Move) -> Bool {
  var meter = @write_meter
  for change in move.changes { meter = meter.plus(change.setting) }
  if meter.size > @budget { return false }
  @write_meter = meter
  for change in move.changes { @writes.push(change.setting) }
  true
}

// Takes the moves in order, and passes over any that doesn't fit.
pub fn fit(moves: [Move], budget: Size) -> Draft {
  var draft = Draft { budget }
  for index, move in moves {
    if draft.add(move) { draft.sent.push(index) }
  }

  draft
}
