// Fits one tick's moves into that tick's budget, and into the bytes that earlier ticks left unused.
import ./backlog { Change, Move, settings_of }
import ./queue
import ./room { Room }
import ./wire { Command, Cue, Meter, Setting }

part proofs/draft

// The changes to stage in one of a room's openings.
pub data Stage { opening: Size, changes: List<Change> }

// What a tick sends. `sent` has indexes into the tick's moves.
pub data Choice { sent: List<Size>, writes: List<Change>, stages: List<Stage> }

// The bytes that it sends in its own tick: a trigger if anything is staged, and the write.
pub spec fn Choice.own_size(self, cue: Cue) -> Int {
  trigger_size = if @stages.size == 0 { 0 } else { Command.trigger(cue).size() }
  trigger_size + wire.size_for(none, settings_of(@writes))
}

// It fits in its own tick, and each stage fits in an opening of its own.
pub spec fn Choice.fits(self, room: Room) -> Bool {
  @own_size(room.cue()) <= room.budget and every index, stage in @stages {
    stage.opening < room.openings.size
      and stage.changes.size > 0
      and wire.size_for(room.cue(), settings_of(stage.changes))
        <= room.openings[stage.opening].spare
      and every earlier in 0..index { @stages[earlier].opening < stage.opening }
  }
}

// No joint is staged before its last staged value has been triggered.
pub spec fn Choice.waits_for_triggers(self, room: Room) -> Bool {
  every stage in @stages {
    every change in stage.changes { room.is_free(change.joint, stage.opening) }
  }
}

pub spec fn Choice.has(self, change: Change) -> Bool {
  @writes.has(change) or any stage in @stages { stage.changes.has(change) }
}

// It has every change of the moves that it sends, and no other.
pub spec fn Choice.carries(self, moves: [Move]) -> Bool {
  (every index in @sent { index < moves.size })
    and every change: Change { @has(change) == is_sent(moves, @sent, change) }
}

pub spec fn is_sent(moves: [Move], sent: [Size], change: Change) -> Bool {
  any index in sent { index < moves.size and moves[index].changes.has(change) }
}

// The settings of those of the first `count` moves that are sent.
spec fn sent_ahead(moves: [Move], sent: [Size], count: Int) -> [Setting] {
  if count <= 0 or count > moves.size { return [] }
  earlier = sent_ahead(moves, sent, count - 1)
  if sent.has(count - 1) { earlier + settings_of(moves[count - 1].changes) } else { earlier }
}

// The move doesn't fit one write along with the sent moves ahead of it, or it's behind a large
// group that's left waiting.
spec fn may_be_late(moves: [Move], sent: [Size], index: Int, budget: Size) -> Bool {
  wire.size_for(none, sent_ahead(moves, sent, index) + settings_of(moves[index].changes)) > budget
    or any ahead in 0..index {
      not sent.has(ahead) and wire.size_for(none, settings_of(moves[ahead].changes)) > budget
    }
}

// Rule 13 of NOTES.md.
spec fn keeps_the_order(moves: [Move], sent: [Size], budget: Size) -> Bool {
  every index in 0..moves.size { sent.has(index) or may_be_late(moves, sent, index, budget) }
}

// A frame that's being filled.
data Frame { capacity: Int, meter: Meter }

// `frame` is an index into a draft's frames, and `before` is that frame's meter without the change.
data Placement { change: Change, frame: Size, before: Meter }

// One way to send a tick's moves. It has a staging frame for each opening that it may use, and
// last the tick's own write.
pub type Draft {
  frames: List<Frame>,
  placements: List<Placement> = [],
  pub readonly sent: List<Size> = [],
}

fn Draft.writing(room: Room) -> Draft {
  proved require room.is_in_order()
  claim result.suits(room) and result.only_writes(room.budget)

  Draft { frames: [Frame { capacity: room.budget, meter: Meter.for_write() }] }
}

// Returns none if the tick has no room for a trigger.
fn Draft.staging(room: Room) -> Draft? {
  proved require room.is_in_order()
  claim if result is some(draft) { draft.suits(room) }

  capacity = room.budget - Command.trigger(room.cue()).frame().size
  if capacity < 0 { return none }
  meter = Meter.for_stage(room.cue())
  var frames = room.openings.map(opening => Frame { capacity: opening.spare, meter })
  frames.push(Frame { capacity, meter: Meter.for_write() })
  Draft { frames }
}

fn Draft.write_frame(self) -> Size { @frames.size - 1 }

// Uses the oldest opening that it can, since newer ones suit more joints and more ticks.
// This and `add` run for every change, and packing is about 3% slower if they aren't inline.
inline fn Draft.place(edit self, room: Room, change: Change, may_stage: Bool) -> Bool {
  proved require change.joint < room.free_from.size
  proved require @suits(room)
  claim @suits(room) and @has_frames_of(old self)
  claim @changes() == if result { (old self).changes() + [change] } else { (old self).changes() }
  claim may_stage or @only_writes_more_than(old self)

  // It's turned away only if every frame that could take it would then be too large.
  claim result or every index, frame in @frames {
    if index == @frames.size - 1 or (may_stage and room.is_free(change.joint, index)) {
      wire.size_for(frame.meter.cue, frame.meter.settings + [change.setting]) > frame.capacity
    }
  }

  free_from = room.free_from[change.joint]
  first = if may_stage {
    room.openings[..@write_frame()].partition_point(opening => opening.tick < free_from)
  } else {
    @write_frame()
  }

  for index in first..@frames.size {
    edit frame = @frames[index]
    proof wire.frames_grow(frame.meter.cue, frame.meter.settings, [change.setting])

    // No setting adds less than `least_growth`, so this only saves time. On a busy bus most frames
    // are full, and measuring each would take a checksum.
    if frame.meter.size + wire.least_growth > frame.capacity { continue }
    meter = frame.meter.plus(change.setting)
    if meter.size > frame.capacity { continue }
    @placements.push(Placement { change, frame: index, before: frame.meter })
    frame.meter = meter
    return true
  }

  false
}

// Undoes the last placement.
fn Draft.take_back(edit self) {
  proved require @is_metered() and @placements.size > 0
  claim @is_metered() and @placements == (old @placements)[..old @placements.size - 1]
  claim @has_frames_of(old self)

  placement = @placements.remove(@placements.size - 1)
  @frames[placement.frame].meter = placement.before
}

// Adds all of a move's changes, or none of them.
inline fn Draft.add(edit self, room: Room, move: Move, may_stage: Bool) -> Bool {
  proved require every change in move.changes { change.joint < room.free_from.size }
  proved require @suits(room)
  claim @suits(room)
  claim @changes()
    == if result { (old self).changes() + move.changes } else { (old self).changes() }

  claim @has_frames_of(old self)
  claim may_stage or @only_writes_more_than(old self)
  claim if @only_writes(room.budget) and not result {
    wire.size_for(none, settings_of(@changes()) + settings_of(move.changes)) > room.budget
  }

  start = @placements.size
  for done, change in move.changes {
    if @place(room, change, may_stage) { continue }
    proof too_large_to_write(self, (old self).changes(), move.changes, done, room.budget)
    while @placements.size > start { @take_back() }
    return false
  }

  true
}

// Takes the moves in order, and passes over any that doesn't fit, unless it holds up the rest.
fn Draft.fill(edit self, room: Room, moves: [Move]) {
  proved require room.knows(moves)
  proved require @suits(room) and @sent.size == 0 and @placements.size == 0
  claim @suits(room) and @carries(moves) and is_rising(@sent)
  claim if (old self).only_writes(room.budget) { keeps_the_order(moves, @sent, room.budget) }

  for index, move in moves {
    invariant @suits(room) and @carries(moves) and @has_frames_of(old self)
    invariant is_rising(@sent) and every sent in @sent { sent < index }
    invariant settings_of(@changes()) == sent_ahead(moves, @sent, index)
    invariant if @only_writes(room.budget) {
      every earlier in 0..index {
        @sent.has(earlier) or may_be_late(moves, @sent, earlier, room.budget)
      }
    }

    if @add(room, move, may_stage: true) {
      proof same_so_far(moves, @sent, @sent + [index], index, room.budget)
      @sent.push(index)
    } else if queue.holds_up(room, move) {
      return
    }
  }
}

// Whether, of the moves that just one of the drafts sends, this one sends the first.
fn Draft.beats(self, other: Draft) -> Bool {
  proved require is_rising(@sent) and is_rising(other.sent)
  claim if result {
    any first in @sent {
      not other.sent.has(first) and agree_before(@sent, other.sent, first)
    }
  }

  for at, index in @sent {
    invariant at <= other.sent.size and @sent[..at] == other.sent[..at]

    rival = other.sent.get(at) else return true
    if index != rival { return index < rival }
  }

  false
}

// Staging costs more bytes, so it's only used where it serves the queue better than writing alone.
pub fn fit(room: Room, moves: [Move]) -> Draft {
  proved require room.knows(moves)
  proved require room.is_in_order()
  claim result.suits(room) and result.carries(moves)
  claim keeps_the_order(moves, result.sent, room.budget)

  var writing = Draft.writing(room)
  writing.fill(room, moves)
  if writing.sent.size == moves.size { return writing }

  var staging = Draft.staging(room) else return writing
  staging.fill(room, moves)
  prove every first in staging.sent {
    if not writing.sent.has(first) and agree_before(staging.sent, writing.sent, first) {
      keeps_the_order(moves, staging.sent, room.budget)
    }
  } by {
    if not writing.sent.has(first) and agree_before(staging.sent, writing.sent, first) {
      winner_keeps_the_order(moves, staging.sent, writing.sent, first, room.budget)
    }
  }

  if staging.beats(writing) { staging } else { writing }
}

// Adds the moves from `first` on to the tick's write, in order, and passes over any that doesn't
// fit.
pub fn Draft.top_up(edit self, room: Room, moves: [Move], first: Size) {
  proved require first <= moves.size and @carries(moves[..first])
  proved require room.knows(moves) and @suits(room)
  claim @suits(room) and @carries(moves)

  // It takes nothing from the moves that were already chosen, and stages nothing.
  claim @only_writes_more_than(old self)

  for index in first..moves.size {
    if @add(room, moves[index], may_stage: false) { @sent.push(index) }
  }
}

// Returns what the draft sends, in the form that the schedule takes.
pub fn Draft.finish(self, room: ProofOnly<Room>, moves: ProofOnly<List<Move>>) -> Choice {
  proved require @suits(room) and @carries(moves)
  claim result.fits(room) and result.carries(moves) and result.waits_for_triggers(room)
  claim result.sent == @sent

  @gather()
}

// Gathers the placements by their frames.
fn Draft.gather(self) -> Choice {
  proved require @is_metered()
  claim @comes_to(result)
  claim every change: Change { result.has(change) == @changes().has(change) }

  var changes = List.filled(@frames.size, List<Change>())
  for done, placed in @placements {
    invariant every frame in 0..@frames.size {
      changes[frame] == changes_in(@placements[..done], frame)
    }

    changes[placed.frame].push(placed.change)
  }

  var stages = List<Stage>()
  for opening in 0..@write_frame() {
    if not changes[opening].is_empty() { stages.push(Stage { opening, changes: changes[opening] }) }
  }

  Choice { sent: @sent, writes: changes[@write_frame()], stages }
}
