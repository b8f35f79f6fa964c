// Keeps the commands of the ticks that have been planned, and adds one tick's choice at a time.
//
// When a tick's own bytes aren't enough, its choice goes back and stages values in earlier ticks.
// Those have already had all that they need, so sending ahead never takes a byte from a move that's
// due, and nothing is staged that won't be triggered.
import ./audit
import ./backlog { Backlog, Change, Move, settings_of, settings_to_send }
import ./controller { Controller, Staged, after_ticks, pose_after, position_for }
import ./draft { Choice, Stage }
import ./figure { Figure, Joint }
import ./playback { Pose }
import ./room { Opening, Room, max_lead }
import ./wire { Address, Command, Cue, Position, Settings }

part proofs/schedule, proofs/staging

pub data Tick { commands: List<Command> = [], spare: Size }

fn Tick.send(edit self, take command: Command) {
  proved require command.size() <= @spare

  @spare -= command.frame().size
  @commands.push(command)
}

// The trigger goes first, so that the rest of this tick can stage the same joints again.
fn Tick.new(budget: Size, cue: Cue, choice: Choice) -> Tick {
  proved require choice.own_size(cue) <= budget
  claim result.adds_up_to(budget) and releases(result.commands, cue, choice)

  var tick = Tick { spare: budget }
  if not choice.stages.is_empty() { tick.send(:trigger(cue)) }
  if not choice.writes.is_empty() {
    tick.send(wire.cheapest_write(settings_to_send(choice.writes)))
  }

  tick
}

// `free_from` has, for each joint, the tick on which its last staged value was triggered.
pub type Schedule {
  pub readonly budget: Size,
  pub readonly ticks: List<Tick> = [],
  free_from: List<Size>,
}

pub fn Schedule.new(figure: Figure) -> Schedule {
  Schedule { budget: figure.bytes_per_tick, free_from: List.filled(figure.joints.size, 0) }
}

// The room has no opening before the tick `since`.
pub fn Schedule.room(self, since: Size = 0) -> Room {
  claim result.tick == @ticks.size and result.budget == @budget and result.free_from == @free_from
  claim result.is_in_order()
  claim @has_openings(result.openings)
  claim every opening in result.openings { opening.tick >= since }

  now = @ticks.size
  var openings = List<Opening>()
  for tick in max(now - max_lead, since)..now {
    spare = @ticks[tick].spare
    if spare >= wire.smallest_stage_size { openings.push(Opening { tick, spare }) }
  }

  Room { tick: now, budget: @budget, openings, free_from: @free_from }
}

// Stages changes in an earlier tick, for the tick that's being planned.
fn Schedule.stage(
  edit self,
  earlier: Size,
  changes: [Change],
  figure: ProofOnly<Figure>,
  aims: ProofOnly<Pose>,
) {
  proved require @is_sound(figure) and @can_stage(figure, aims, earlier, changes)
  claim @is_sound(figure) and @has_staged(old self, figure, aims, changes)
  claim every index, tick in @ticks { index == earlier or tick == (old @ticks)[index] }

  @ticks[earlier].send(:stage(Cue.wrap(@ticks.size), settings_to_send(changes)))
  proof staging_is_sound(old self, self, figure, aims, earlier, changes)
}

// Adds the tick that triggers what the choice staged, and writes the rest.
fn Schedule.release(edit self, choice: Choice, figure: ProofOnly<Figure>, aims: ProofOnly<Pose>) {
  proved require @is_sound(figure) and @holds(figure, aims, choice.stages)
  proved require choice.own_size(Cue.wrap(@ticks.size)) <= @budget
    and is_aimed(choice, figure, aims)
  claim @has_nothing_staged(figure) and @has_released(old self, figure, aims, choice)

  mark_triggered(edit @free_from, choice.stages, @ticks.size)
  @ticks.push(Tick(@budget, Cue.wrap(@ticks.size), choice))
  proof releasing_leaves_nothing_staged(old self, self, figure, aims, choice)
}

fn mark_triggered(edit free_from: List<Size>, stages: [Stage], tick: Size) {
  claim are_marked(old free_from, free_from, stages, tick)

  for stage in stages {
    spec before = free_from
    for marked, change in stage.changes {
      invariant every index, first in free_from {
        first == if has_joint(stage.changes[..marked], index) { tick } else { before[index] }
      }

      free_from[change.joint] = tick
    }
  }
}

fn Schedule.add_tick(
  edit self,
  choice: Choice,
  openings: List<Opening>,
  moves: ProofOnly<List<Move>>,
  figure: ProofOnly<Figure>,
  aims: ProofOnly<Pose>,
) {
  proved require @has_nothing_staged(figure) and aims.size == figure.joints.size
  proved require every move in moves { are_aimed(move.changes, figure, aims) }
  proved require choice.carries(moves) and @has_room_for(choice, openings)

  claim @has_nothing_staged(figure) and @ticks.size == old @ticks.size + 1
  claim keeps_the_past(figure, (old self).commands(), @commands())
  claim @differs_only_in(old self, openings)
  claim every index, joint in figure.joints {
    @position(joint)
      == if any sent in choice.sent { has_joint(moves[sent].changes, index) } {
        aims[index]
      } else {
        (old self).position(joint)
      }
  }

  proof carried_moves(figure, aims, choice, moves)
  for done, stage in choice.stages {
    invariant @holds(figure, aims, choice.stages[..done])
    invariant keeps_the_past(figure, (old self).commands(), @commands())
    invariant every left in done..choice.stages.size {
      opening = openings[choice.stages[left].opening]
      @ticks[opening.tick].spare == opening.spare
    }

    @stage(openings[stage.opening].tick, stage.changes, figure, aims)
  }

  @release(choice, figure, aims)
}

// Adds the choice's tick, and tells the backlog which moves it made.
pub fn Schedule.carry_out(
  edit self,
  edit backlog: Backlog,
  choice: Choice,
  openings: List<Opening>,
  moves: List<Move>,
  figure: ProofOnly<Figure>,
  aims: ProofOnly<Pose>,
) {
  proved require @tracks(figure, backlog) and aims.size == figure.joints.size
  proved require every move in moves { move.is_whole(figure, backlog.pose, aims) }
  proved require choice.carries(moves) and @has_room_for(choice, openings)

  claim @tracks(figure, backlog) and @ticks.size == old @ticks.size + 1
  claim keeps_the_past(figure, (old self).commands(), @commands())
  claim @differs_only_in(old self, openings)
  claim backlog.unit_count() == (old backlog).unit_count()
  claim audit.moves_in_step(figure, old backlog.pose, backlog.pose, aims)
  claim every sent in choice.sent {
    every change in moves[sent].changes { backlog.pose[change.joint] == aims[change.joint] }
  }

  @add_tick(choice, openings, proof_only(moves), figure, aims)
  for done, index in choice.sent {
    invariant every at in 0..figure.joints.size {
      is_sent = any earlier in choice.sent[..done] { has_joint(moves[earlier].changes, at) }
      backlog.pose[at] == if is_sent { aims[at] } else { (old backlog.pose)[at] }
    }

    backlog.mark_sent(moves[index])
  }
}

// Returns the bytes of each tick.
pub fn Schedule.into_traffic(take self, figure: ProofOnly<Figure>) -> List<List<u8>> {
  proved require @is_sound(figure) and @budget == figure.bytes_per_tick
  claim result == (old @ticks).map(tick => wire.encode(tick.commands))
  claim every bytes in result { playback.is_safe_tick(figure, bytes) }

  // The bytes decode to the plan, so what holds of the plan holds of them.
  claim result.map(bytes => playback.commands_in(bytes)) == (old self).commands()

  @ticks.map(tick => wire.encode(tick.commands))
}
