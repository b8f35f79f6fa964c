// Chooses the commands for each tick of a show.
//
// Ticks are planned in order. When a tick's own bytes aren't enough, the planner goes back and
// stages values in earlier ticks. Those have already had all that they need, so sending ahead never
// takes a byte from a move that's due, and nothing is staged that won't be triggered.
import ./aim { Aiming }
import ./audit { Performance }
import ./backlog { Backlog, Change, Move, settings_of, settings_to_send }
import ./controller { Controller, Staged, after_ticks, pose_after, position_for }
import ./draft { Choice, Stage }
import ./figure { Figure, Joint }
import ./playback { Pose }
import ./queue { Lineup, Queue }
import ./room { Opening, Room, max_lead }
import ./show { Ending, Show }
import ./wire { Address, Command, Cue, Position, Settings }

part proofs/planner, proofs/staging

data Tick { commands: List<Command> = [], spare: Size }

fn Tick.send(edit self, take command: Command) {
  proved require command.size() <= @spare

  @spare -= command.frame().size
  @commands.push(command)
}

// The trigger goes first, so that the rest of this tick can stage the same joints again.
fn Tick.new(budget: Size, cue: Cue, choice: Choice) -> Tick {
  proved require choice.own_size(cue) <= budget
  claim result.adds_up_to(budget) and releases(result.commands, cue, choice)

  var tick = Tick { spare: budget }
  if not choice.stages.is_empty() { tick.send(:trigger(cue)) }
  if not choice.writes.is_empty() {
    tick.send(wire.cheapest_write(settings_to_send(choice.writes)))
  }

  tick
}

// The ticks that have been planned so far.
type Schedule { budget: Size, ticks: List<Tick> = [], free_from: List<Size> }

// The room has no opening before the tick `since`.
fn Schedule.room(self, since: Size = 0) -> Room {
  claim result.tick == @ticks.size and result.budget == @budget and result.free_from == @free_from
  claim result.is_in_order()
  claim @has_openings(result.openings)
  claim every opening in result.openings { opening.tick >= since }

  now = @ticks.size
  var openings = List<Opening>()
  for tick in max(now - max_lead, since)..now {
    spare = @ticks[tick].spare
    if spare >= wire.smallest_stage_size { openings.push(Opening { tick, spare }) }
  }

  Room { tick: now, budget: @budget, openings, free_from: @free_from }
}

// Stages changes in an earlier tick, for the tick that's being planned.
fn Schedule.stage(
  edit self,
  earlier: Size,
  changes: [Change],
  figure: ProofOnly<Figure>,
  aims: ProofOnly<Pose>,
) {
  proved require @is_sound(figure) and @can_stage(figure, aims, earlier, changes)
  claim @is_sound(figure) and @has_staged(old self, figure, aims, changes)
  claim every index, tick in @ticks { index == earlier or tick == (old @ticks)[index] }

  @ticks[earlier].send(:stage(Cue.wrap(@ticks.size), settings_to_send(changes)))
  proof staging_is_sound(old self, self, figure, aims, earlier, changes)
}

// Adds the tick that triggers what the choice staged, and writes the rest.
fn Schedule.release(edit self, choice: Choice, figure: ProofOnly<Figure>, aims: ProofOnly<Pose>) {
  proved require @is_sound(figure) and @holds(figure, aims, choice.stages)
  proved require choice.own_size(Cue.wrap(@ticks.size)) <= @budget
    and is_aimed(choice, figure, aims)
  claim @is_settled(figure) and @has_released(old self, figure, aims, choice)

  mark_triggered(edit @free_from, choice.stages, @ticks.size)
  @ticks.push(Tick(@budget, Cue.wrap(@ticks.size), choice))
  proof releasing_settles(old self, self, figure, aims, choice)
}

fn mark_triggered(edit free_from: List<Size>, stages: [Stage], tick: Size) {
  claim are_marked(old free_from, free_from, stages, tick)

  for stage in stages {
    spec before = free_from
    for marked, change in stage.changes {
      invariant every index, first in free_from {
        first == if has_joint(stage.changes[..marked], index) { tick } else { before[index] }
      }

      free_from[change.joint] = tick
    }
  }
}

fn Schedule.add_tick(
  edit self,
  choice: Choice,
  openings: List<Opening>,
  moves: ProofOnly<List<Move>>,
  figure: ProofOnly<Figure>,
  aims: ProofOnly<Pose>,
) {
  proved require @is_settled(figure) and aims.size == figure.joints.size
  proved require every move in moves { are_aimed(move.changes, figure, aims) }
  proved require choice.carries(moves) and @has_room_for(choice, openings)

  claim @is_settled(figure) and @ticks.size == old @ticks.size + 1
  claim keeps_the_past(figure, (old self).commands(), @commands())
  claim @differs_only_in(old self, openings)
  claim every index, joint in figure.joints {
    @position(joint)
      == if any sent in choice.sent { has_joint(moves[sent].changes, index) } {
        aims[index]
      } else {
        (old self).position(joint)
      }
  }

  proof carried_moves(figure, aims, choice, moves)
  for done, stage in choice.stages {
    invariant @holds(figure, aims, choice.stages[..done])
    invariant keeps_the_past(figure, (old self).commands(), @commands())
    invariant every left in done..choice.stages.size {
      opening = openings[choice.stages[left].opening]
      @ticks[opening.tick].spare == opening.spare
    }

    @stage(openings[stage.opening].tick, stage.changes, figure, aims)
  }

  @release(choice, figure, aims)
}

// Adds the choice's tick, and tells the backlog which moves it made.
fn Schedule.carry_out(
  edit self,
  edit backlog: Backlog,
  choice: Choice,
  openings: List<Opening>,
  moves: List<Move>,
  figure: ProofOnly<Figure>,
  aims: ProofOnly<Pose>,
) {
  proved require @tracks(figure, backlog) and aims.size == figure.joints.size
  proved require every move in moves { move.is_whole(figure, backlog.pose, aims) }
  proved require choice.carries(moves) and @has_room_for(choice, openings)

  claim @tracks(figure, backlog) and @ticks.size == old @ticks.size + 1
  claim keeps_the_past(figure, (old self).commands(), @commands())
  claim @differs_only_in(old self, openings)
  claim backlog.unit_count() == (old backlog).unit_count()
  claim audit.moves_in_step(figure, old backlog.pose, backlog.pose, aims)
  claim every sent in choice.sent {
    every change in moves[sent].changes { backlog.pose[change.joint] == aims[change.joint] }
  }

  @add_tick(choice, openings, proof_only(moves), figure, aims)
  for done, index in choice.sent {
    invariant every at in 0..figure.joints.size {
      is_sent = any earlier in choice.sent[..done] { has_joint(moves[earlier].changes, at) }
      backlog.pose[at] == if is_sent { aims[at] } else { (old backlog.pose)[at] }
    }

    backlog.mark_sent(moves[index])
  }
}

fn Schedule.plan_tick(
  edit self,
  edit backlog: Backlog,
  edit queue: Queue,
  show: Show,
  aiming: Aiming,
  aims: [Pose],
) {
  proved require aim.are_possible(show, aims)
  proved require @tracks(show.figure, backlog) and @ticks.size < show.targets.size
  proved require queue.suits(backlog)
  claim queue.suits(backlog)
  claim @tracks(show.figure, backlog) and @ticks.size == old @ticks.size + 1
  claim keeps_the_past(show.figure, (old self).commands(), @commands())
  claim audit.moves_in_step(show.figure, old backlog.pose, backlog.pose, aims[old @ticks.size])

  figure = show.figure
  tick = @ticks.size
  room = @room()
  var Lineup { moves, needed } = queue.advance(show, aims, backlog, room)
  var fitted = draft.fit(room, moves)

  // A needed move that isn't sent is a `bus` miss, even one that was left out, and then nothing
  // settles.
  if aiming is :ahead and fitted.sent.size == needed {
    first_settling = moves.size
    moves.append(backlog.settling_moves(show, tick, aims[tick]))
    fitted.top_up(room, moves, first_settling)
  }

  choice = fitted.finish()
  openings = room.openings
  @carry_out(edit backlog, choice, openings, moves, proof_only(figure), proof_only(aims[tick]))
  for index in choice.sent { queue.mark_sent(moves[index]) }
}

// The bus is too narrow to bring this joint home, along with the rest of its group.
pub data Stranded { joint: Joint, budget: Size }

pub Stranded is Shown {
  fn text(self) -> LogLine {
    match @joint.group {
      some(group) => "the group {group} can't be parked on {@budget} bytes a tick"
      none => "the joint {@joint.name} can't be parked on {@budget} bytes a tick"
    }
  }
}

// After this many ticks with no move, each cue has been tried with every opening empty.
const longest_parking_wait = max_lead + 256

// Adds ticks until the figure is home. It stages nothing in the show's own ticks.
fn Schedule.park(edit self, edit backlog: Backlog, figure: Figure, aims: ProofOnly<List<Pose>>) {
  proved require @tracks(figure, backlog) and @ticks.size == aims.size
  proved require every aimed in aims { aimed.size == figure.joints.size }
  proved require audit.stays_in_step(figure, aims, @commands())
  claim @tracks(figure, backlog) and audit.stays_in_step(figure, aims, @commands())
  claim (old @ticks).is_prefix_of(@ticks)
  claim if succeeds { audit.ends_well(figure, aims.size, :parked, @commands()) }

  homes = figure.homes()
  first_tick = @ticks.size
  var waited = 0
  loop {
    invariant @tracks(figure, backlog) and audit.stays_in_step(figure, aims, @commands())
    invariant (old @ticks).is_prefix_of(@ticks) and 0 <= waited <= longest_parking_wait
    invariant every count in first_tick..@ticks.size {
      not audit.is_home_after(figure, @commands(), count)
    }

    decreases (joints_away(backlog.pose, homes, homes.size), longest_parking_wait - waited)

    spec before = @commands()
    spec pose = backlog.pose
    moves = backlog.parking_moves(figure)
    if moves.is_empty() { return }
    if waited == longest_parking_wait {
      fail Stranded { joint: figure.joints[moves[0].changes[0].joint], budget: @budget }
    }

    room = @room(since: first_tick)
    choice = draft.fit(room, moves).finish()
    openings = room.openings
    @carry_out(edit backlog, choice, openings, moves, proof_only(figure), proof_only(homes))
    prove every count in 0..=before.size {
      pose_after(figure, @commands(), count) == pose_after(figure, before, count)
    }

    prove if choice.sent.size > 0 {
      moved = moves[choice.sent[0]].changes[0].joint
      backlog.pose[moved] != pose[moved]
    }

    proof fewer_away(pose, backlog.pose, homes, homes.size)
    waited = if choice.sent.is_empty() { waited + 1 } else { 0 }
  }
}

// Plans the show's own ticks, with no regard to how it ends.
fn schedule_show(show: Show, aiming: Aiming, aims: [Pose]) -> (Schedule, Backlog) {
  proved require show.figure.has_distinct_addresses() and aim.are_possible(show, aims)
  claim result.0.tracks(show.figure, result.1) and result.0.ticks.size == show.targets.size
  claim result.0.budget == show.figure.bytes_per_tick
  claim audit.stays_in_step(show.figure, aims, result.0.commands())

  var backlog = Backlog(show.figure), queue = Queue(backlog)
  var schedule = Schedule {
    budget: show.figure.bytes_per_tick,
    free_from: List.filled(show.figure.joints.size, 0),
  }

  for tick in 0..show.targets.size {
    invariant schedule.tracks(show.figure, backlog) and schedule.ticks.size == tick
    invariant queue.suits(backlog)

    // Staging goes back to earlier ticks, but changes none of their poses.
    invariant audit.stays_in_step(show.figure, aims, schedule.commands())

    spec before = schedule.commands()
    schedule.plan_tick(edit backlog, edit queue, show, aiming, aims)
    prove every count in 0..=tick {
      pose_after(show.figure, schedule.commands(), count) == pose_after(show.figure, before, count)
    }
  }

  (schedule, backlog)
}

fn plan(show: Show, aiming: Aiming, aims: [Pose], ending: Ending) -> List<List<Command>> {
  proved require show.figure.has_distinct_addresses() and aim.are_possible(show, aims)
  claim if ending is :in_place { succeeds }
  claim if succeeds {
    audit.ends_well(show.figure, show.targets.size, ending, result)
  }

  claim if succeeds {
    are_safe(show.figure, result) and audit.stays_in_step(show.figure, aims, result)
  }

  claim if succeeds {
    every commands in result {
      commands.sum(command => command.size()) <= show.figure.bytes_per_tick
    }
  }

  claim if succeeds {
    schedule_show(show, aiming, aims).0.commands().is_prefix_of(result)
  }

  var (schedule, backlog) = schedule_show(show, aiming, aims)
  if ending is :parked { schedule.park(edit backlog, show.figure, proof_only(aims)) }
  schedule.ticks.map(tick => tick.commands)
}

fn planned_traffic(show: Show, aiming: Aiming, aims: [Pose], ending: Ending) -> List<List<u8>> {
  proved require show.figure.has_distinct_addresses() and aim.are_possible(show, aims)
  claim if ending is :in_place { succeeds }
  claim if succeeds { audit.is_sound(show.figure, aims, ending, result) }
  claim if succeeds { begins_with(result, schedule_show(show, aiming, aims).0) }

  ticks = plan(show, aiming, aims, ending)
  traffic = ticks.map(commands => wire.encode(commands))

  // The bytes decode to the plan, so what holds of the plan holds of them.
  prove traffic.map(bytes => playback.commands_in(bytes)) == ticks
  traffic
}

// The audit is proved never to refuse a plan. It still runs, to find the poses and the misses.
pub fn pack(show: Show, aiming: Aiming = :present, ending: Ending = :in_place) -> Performance {
  proved require show.figure.has_distinct_addresses()
  claim if ending is :in_place { succeeds }
  claim if succeeds {
    audit.keeps_the_rules(show, aim.choose(show, aiming), ending, result)
  }

  claim if succeeds {
    begins_with(result.traffic, schedule_show(show, aiming, aim.choose(show, aiming)).0)
  }

  // However the show went, the next one can start from where these frames leave the figure.
  claim if succeeds and ending is :parked and result.poses.last() is some(last) {
    last == show.figure.homes()
  }

  claim never panics
  claim terminates

  aims = aim.choose(show, aiming)
  traffic = planned_traffic(show, aiming, aims, ending)
  audit.review(show, aims, ending, traffic) catch e { panic("the plan failed its audit: {e}") }
}

// Rule 12 of NOTES.md.
pub proof fn parking_keeps_the_show(show: Show, aiming: Aiming) {
  require show.figure.has_distinct_addresses()
  claim if pack(show, aiming, :parked) returns parked {
    pack(show, aiming, :in_place) returns plain and plain.traffic.is_prefix_of(parked.traffic)
  }
}
