// Judges a show's bytes by playing them back. Nothing here takes the planner's word for anything.
import ./aim
import ./controller { after_ticks, pose_after }
import ./figure { Figure }
import ./playback { Pose }
import ./show { Ending, Show, Target }
import ./wire { Command, Position }

// `joint` is an index into the figure's joints.
pub data Miss { tick: Size, joint: Size, target: Target, commanded: Position }

pub fn Miss.error(self) -> Int {
  claim @target + result == @commanded

  Int(@commanded) - @target
}

pub type Breach = wrong_length | out_of_step(tick: Size) | badly_parked

pub Breach is Shown {
  fn text(self) -> LogLine {
    match self {
      :wrong_length => "the frames and the targets have different numbers of ticks"
      :out_of_step(tick) => "tick {tick}: a joint moves off its aim, or without its group"
      :badly_parked => "the frames don't end just when the figure is home"
    }
  }
}

// Bytes that have passed the audit, and what they make the figure do.
pub type Performance {
  pub readonly traffic: List<List<u8>>,
  pub readonly poses: List<Pose>,
  pub readonly misses: List<Miss>,
}

// Returns the commands in one tick of a performance's traffic.
pub fn commands_of(bytes: [u8]) -> List<Command> {
  wire.decode(bytes) catch _ { panic("audited bytes decode") }
}

// If a joint moves, it lands on its aim, and so does all of its group.
pub spec fn moves_in_step(
  figure: Figure,
  before: [Position],
  after: [Position],
  aims: [Position],
) -> Bool {
  every moved, mover in figure.joints {
    every index, joint in figure.joints {
      is_linked = index == moved or (mover.group is not none and joint.group == mover.group)
      if after[moved] != before[moved] and is_linked { after[index] == aims[index] }
    }
  }
}

// After the show's last tick, each joint's aim is its home.
pub spec fn aims_on(figure: Figure, aims: [Pose], tick: Int) -> [Position] {
  if 0 <= tick < aims.size { aims[tick] } else { figure.homes() }
}

// Obeying these commands, the figure moves in step on every tick.
pub spec fn stays_in_step(figure: Figure, aims: [Pose], ticks: [List<Command>]) -> Bool {
  every tick in 0..ticks.size {
    before = pose_after(figure, ticks, tick)
    moves_in_step(figure, before, pose_after(figure, ticks, tick + 1), aims_on(figure, aims, tick))
  }
}

// Every joint is exactly at home after the first `count` ticks.
pub spec fn is_home_after(figure: Figure, ticks: [List<Command>], count: Int) -> Bool {
  every joint in figure.joints { after_ticks(joint, ticks, count).position == joint.home }
}

// The ticks end with the show's, or if the figure is parked, as soon after those as it's home.
pub spec fn ends_well(figure: Figure, length: Int, ending: Ending, ticks: [List<Command>]) -> Bool {
  match ending {
    :in_place => ticks.size == length
    :parked => ticks.size >= length
      and is_home_after(figure, ticks, ticks.size)
      and every count in length..ticks.size { not is_home_after(figure, ticks, count) }
  }
}

// Rules 1 to 4 and 11 of NOTES.md.
pub spec fn is_sound(figure: Figure, aims: [Pose], ending: Ending, traffic: [List<u8>]) -> Bool {
  ticks = traffic.map(bytes => playback.commands_in(bytes))
  ends_well(figure, aims.size, ending, ticks)
    and (every bytes in traffic { playback.is_safe_tick(figure, bytes) })
    and stays_in_step(figure, aims, ticks)
}

spec fn is_missed(show: Show, poses: [Pose], tick: Int, index: Int) -> Bool {
  tolerance = show.figure.joints[index].tolerance
  target = show.targets[tick][index]
  poses[tick][index] < target - tolerance or poses[tick][index] > target + tolerance
}

spec fn is_true_miss(show: Show, poses: [Pose], miss: Miss) -> Bool {
  miss.tick < show.targets.size
    and miss.joint < show.figure.joints.size
    and is_missed(show, poses, miss.tick, miss.joint)
    and miss.target == show.targets[miss.tick][miss.joint]
    and miss.commanded == poses[miss.tick][miss.joint]
}

spec fn is_listed(misses: [Miss], tick: Int, index: Int) -> Bool {
  any miss in misses { miss.tick == tick and miss.joint == index }
}

spec fn Miss.is_before(self, tick: Int, index: Int) -> Bool {
  @tick < tick or (@tick == tick and @joint < index)
}

// The list has every miss and nothing else. It's in order, so none is there twice.
spec fn lists_the_misses(show: Show, poses: [Pose], misses: [Miss]) -> Bool {
  (every miss in misses { is_true_miss(show, poses, miss) })
    and (every at in 1..misses.size { misses[at - 1].is_before(misses[at].tick, misses[at].joint) })
    and every tick in 0..show.targets.size {
      every index in 0..show.figure.joints.size {
        if is_missed(show, poses, tick, index) { is_listed(misses, tick, index) }
      }
    }
}

// Rules 1 to 5 and 11 of NOTES.md.
pub spec fn keeps_the_rules(
  show: Show,
  aims: [Pose],
  ending: Ending,
  performance: Performance,
) -> Bool {
  poses = performance.poses
  ticks = performance.traffic.map(bytes => playback.commands_in(bytes))
  is_sound(show.figure, aims, ending, performance.traffic)
    and poses.size == performance.traffic.size
    and playback.follows(show.figure, poses, ticks)
    and (every pose in poses { playback.is_within_limits(show.figure, pose) })
    and lists_the_misses(show, poses, performance.misses)
}

// Checks that each joint that moved is on its aim, along with the rest of its group.
fn is_in_step(figure: Figure, before: Pose, after: Pose, aims: Pose) -> Bool {
  require before.size == figure.joints.size, after.size == before.size, aims.size == before.size
  claim result == moves_in_step(figure, before, after, aims)

  var moved_groups = Set<Text>()
  for index, joint in figure.joints {
    invariant every group in moved_groups {
      any done in 0..index {
        after[done] != before[done] and figure.joints[done].group == group
      }
    }

    invariant every done in 0..index {
      if after[done] != before[done] and figure.joints[done].group is some(group) {
        moved_groups.has(group)
      }
    }

    if after[index] != before[index] and joint.group is some(group) { moved_groups.add(group) }
  }

  for index, joint in figure.joints {
    invariant every done in 0..index {
      after[done] == aims[done]
        or (after[done] == before[done]
          and not (figure.joints[done].group is some(group) and moved_groups.has(group)))
    }

    if after[index] == aims[index] { continue }
    if after[index] != before[index] { return false }
    if joint.group is some(group) and moved_groups.has(group) { return false }
  }

  true
}

fn find_misses(show: Show, poses: [Pose]) -> List<Miss> {
  proved require poses.size >= show.targets.size
  proved require every pose in poses { pose.size == show.figure.joints.size }
  claim lists_the_misses(show, poses, result)

  var misses = List<Miss>()
  for tick, targets in show.targets {
    for index, joint in show.figure.joints {
      miss = Miss { tick, joint: index, target: targets[index], commanded: poses[tick][index] }
      if not joint.tolerates(miss.error()) { misses.push(miss) }
    }
  }

  misses
}

pub fn review(
  show: Show,
  aims: [Pose],
  ending: Ending,
  take traffic: List<List<u8>>,
) -> Performance {
  proved require show.figure.has_distinct_addresses() and aim.are_possible(show, aims)
  claim succeeds == is_sound(show.figure, aims, ending, old traffic)
  claim if succeeds {
    result.traffic == old traffic and keeps_the_rules(show, aims, ending, result)
  }

  if traffic.size < aims.size or (traffic.size > aims.size and ending is :in_place) {
    fail Breach.wrong_length
  }

  poses = playback.play(show.figure, traffic)
  spec ticks = traffic.map(bytes => playback.commands_in(bytes))
  prove every tick, pose in poses { pose == pose_after(show.figure, ticks, tick + 1) }
  homes = show.figure.homes()
  for tick, pose in poses {
    before = if tick == 0 { homes } else { poses[tick - 1] }
    is_parking = tick >= aims.size
    if is_parking and before == homes { fail Breach.badly_parked }
    aimed = if is_parking { homes } else { aims[tick] }
    if not is_in_step(show.figure, before, pose, aimed) { fail Breach.out_of_step(tick) }
  }

  if ending is :parked and poses.last() is some(last) and last != homes { fail Breach.badly_parked }
  misses = find_misses(show, poses)
  Performance { traffic, poses, misses }
}
