// Decides who goes first on each tick of a show, and when the bus waits for a large group.
//
// A move is *large* if it doesn't fit one write. It has to be staged, and a busy bus has no bytes
// to spare for that unless the moves behind it wait. Three rules make up that wait:
// - A large move joins a tick's lineup only if it `is_worth_waiting_for`.
// - If it's in the lineup and doesn't fit yet, it `holds_up` the moves behind it.
// - If its gesture ends first, its unit gives up its `Place`.
import ./aim
import ./backlog { Backlog, Change, Move }
import ./playback { Pose }
import ./room { Room, max_lead }
import ./show { Show }
import ./wire

// A unit's place in the queue, which it took on the tick `since`.
//
// A place outlasts the gesture that was missed, or a short gesture would never get a turn. But that
// of a large move doesn't, or its group would hold up the bus for every gesture.
data Place { since: Size, outlasts_gesture: Bool }

// Both lists have an item for each of the backlog's units.
pub type Queue {
  places: List<Place?>,

  // Bytes only get used up, so a tick that was once too soon for a large move to arrive stays so,
  // and isn't looked at again.
  arrives_no_sooner: List<Size>,
}

pub spec fn Queue.suits(self, backlog: Backlog) -> Bool {
  @places.size == backlog.unit_count() and @arrives_no_sooner.size == backlog.unit_count()
}

pub fn Queue.new(backlog: Backlog) -> Queue {
  claim result.suits(backlog)

  units = backlog.unit_count()
  Queue { places: List.filled(units, none), arrives_no_sooner: List.filled(units, 0) }
}

// The moves to try on one tick, front first. `needed` also counts the large ones that are left out.
pub data Lineup { moves: List<Move>, needed: Size }

// A unit that needs to move.
data Entry { unit: Size, since: Size, gain: Int }

// The longest wait goes first, and then the largest gain. Ordering by gain alone would let a
// restless joint shut a quiet one out for good.
fn Entry.goes_before(self, other: Entry) -> Bool {
  @since < other.since or (@since == other.since and @gain > other.gain)
}

// Moves the queue on to the room's tick, and returns that tick's lineup.
pub fn Queue.advance(edit self, show: Show, aims: [Pose], backlog: Backlog, room: Room) -> Lineup {
  proved require @suits(backlog) and backlog.suits(show.figure) and aim.are_possible(show, aims)
  proved require room.tick < show.targets.size and room.free_from.size == show.figure.joints.size
  claim @suits(backlog)
  claim every move in result.moves {
    move.unit < backlog.unit_count() and move.is_whole(show.figure, backlog.pose, aims[room.tick])
  }

  figure = show.figure
  targets = show.targets[room.tick]
  aimed = aims[room.tick]
  var entries = List<Entry>()
  for unit in 0..backlog.unit_count() {
    if backlog.needs_move(figure, unit, targets, aimed) {
      since = @places[unit]?.since else room.tick
      entries.push(Entry { unit, since, gain: backlog.gain(figure, unit, targets, aimed) })
    } else if @places[unit] is some(place) and not place.outlasts_gesture {
      @places[unit] = none
    }
  }

  entries.sort_with((entry, other) => entry.goes_before(other))
  var moves = List<Move>()
  moves.reserve(entries.size)
  for entry in entries {
    move = backlog.move_to_aims(figure, entry.unit, aimed)
    is_large = not move.fits_one_write(room.budget)
    @places[entry.unit] = Place { since: entry.since, outlasts_gesture: not is_large }
    if is_large and not @is_worth_waiting_for(show, aims, backlog, room, entry.unit) { continue }
    moves.push(move)
  }

  Lineup { moves, needed: entries.size }
}

// A unit that has moved gives up its place, even if it only settled.
pub fn Queue.mark_sent(edit self, move: Move) { @places[move.unit] = none }

// Whether the moves behind this one wait, given that it doesn't fit in the room. Any other move
// that doesn't fit is passed over.
pub fn holds_up(room: Room, move: Move) -> Bool {
  room.could_stage(move) and not move.fits_one_write(room.budget)
}

// Whether the unit could arrive before its gesture ends, and on the first tick that it could, its
// move is still large.
fn Queue.is_worth_waiting_for(
  edit self,
  show: Show,
  aims: [Pose],
  backlog: Backlog,
  room: Room,
  unit: Size,
) -> Bool {
  proved require @suits(backlog) and backlog.suits(show.figure) and unit < backlog.unit_count()
  proved require room.free_from.size == show.figure.joints.size and aim.are_possible(show, aims)
  claim @suits(backlog)

  edit arrival = @arrives_no_sooner[unit]
  arrival = max(arrival, room.tick)
  while arrival < show.targets.size {
    decreases show.targets.size - arrival

    if not backlog.needs_move(show.figure, unit, show.targets[arrival], aims[arrival]) { break }
    move = backlog.move_to_aims(show.figure, unit, aims[arrival])
    if move.fits_one_write(room.budget) { break }
    if could_trigger(room, move.changes, arrival) { return true }
    arrival += 1
  }

  false
}

// Whether a trigger and a write could make the changes, on the room's tick or a later one.
//
// It supposes that they have the whole bus from now on, and that no byte is escaped. So it may be
// too hopeful, but it never gives up on a group that waiting could have brought in time.
fn could_trigger(room: Room, changes: [Change], arrival: Size) -> Bool {
  proved require room.tick <= arrival
  proved require every change in changes { change.joint < room.free_from.size }

  free_from = changes.map(change => room.free_from[change.joint]).sorted()
  var staged = 0
  for opening in room.openings {
    if arrival - opening.tick > max_lead { continue }
    free_joints = free_from.partition_point(first => first <= opening.tick)
    staged = min(staged + wire.most_staged(opening.spare), free_joints)
    if staged == changes.size { return true }
  }

  still_to_stage = min(arrival - room.tick, max_lead) * wire.most_staged(room.budget)
  written = wire.most_written(room.budget - wire.smallest_trigger_size)
  changes.size <= staged + still_to_stage + written
}
