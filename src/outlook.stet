// Looks ahead in a show, to tell whether the bus should wait for a large group.
//
// It supposes that the group has the whole bus from now on, and that no byte is escaped. So it may
// be too hopeful, but it never gives up on a group that waiting could have brought in time.
import ./aim
import ./backlog { Backlog, Change }
import ./playback { Pose }
import ./room { Room, max_lead }
import ./show { Show }
import ./wire

// Whether a trigger and a write could make the changes, on the room's tick or a later one.
fn could_trigger(room: Room, changes: [Change], arrival: Size) -> Bool {
  proved require room.tick <= arrival
  proved require every change in changes { change.joint < room.free_from.size }

  free_from = changes.map(change => room.free_from[change.joint]).sorted()
  var staged = 0
  for opening in room.openings {
    if arrival - opening.tick > max_lead { continue }
    free_joints = free_from.partition_point(first => first <= opening.tick)
    staged = min(staged + wire.most_staged(opening.spare), free_joints)
  }

  still_to_stage = min(arrival - room.tick, max_lead) * wire.most_staged(room.budget)
  written = wire.most_written(room.budget - wire.trigger_size)
  changes.size <= staged + still_to_stage + written
}

// `not_before` has a tick for each unit that has been asked about. Bytes only get used up, so a
// tick that was once too soon for a unit stays so, and isn't looked at again.
pub type Outlook { not_before: Map<Size, Size> = Map() }

pub fn Outlook.new() -> Outlook { Outlook {} }

// Whether the unit could arrive before its gesture ends, and on the first tick that it could, its
// move is too large for one write.
pub fn Outlook.is_worth_waiting_for(
  edit self,
  show: Show,
  aims: [Pose],
  backlog: Backlog,
  room: Room,
  unit: Size,
) -> Bool {
  proved require backlog.suits(show.figure) and backlog.has_unit(unit)
  proved require room.free_from.size == show.figure.joints.size and aim.are_possible(show, aims)

  edit arrival = @not_before.get_or_insert(unit, 0)
  arrival = max(arrival, room.tick)
  while arrival < show.targets.size {
    targets = show.targets[arrival]
    move = backlog.move_to_aims(show.figure, unit, arrival, targets, aims[arrival])
    if not move.is_needed or move.fits_one_tick(room.budget) { break }
    if could_trigger(room, move.changes, arrival) { return true }
    arrival += 1
  }

  false
}
