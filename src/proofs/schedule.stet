// What stays true of a schedule as it grows.
part of schedule

pub spec fn Schedule.commands(self) -> [List<Command>] { @ticks.map(tick => tick.commands) }

spec fn Tick.adds_up_to(self, budget: Int) -> Bool {
  @commands.sum(command => command.size()) + @spare == budget
}

spec fn Schedule.is_in_budget(self) -> Bool {
  every tick in @ticks { tick.adds_up_to(@budget) }
}

spec fn are_safe(figure: Figure, ticks: [List<Command>]) -> Bool {
  every commands in ticks {
    every command in commands { playback.is_safe_command(figure, command) }
  }
}

spec fn Schedule.is_sound(self, figure: Figure) -> Bool {
  figure.has_distinct_addresses()
    and @is_in_budget()
    and are_safe(figure, @commands())
    and are_timely(@commands())
    and @free_from.size == figure.joints.size
    and every index, joint in figure.joints { is_free_from(joint, @commands(), @free_from[index]) }
}

// Every value that has been staged has been triggered.
spec fn Schedule.has_nothing_staged(self, figure: Figure) -> Bool {
  @is_sound(figure) and every joint in figure.joints { held(joint, @commands()) is none }
}

// The backlog is right about where the commands so far have left the figure.
pub spec fn Schedule.tracks(self, figure: Figure, backlog: Backlog) -> Bool {
  @has_nothing_staged(figure)
    and backlog.suits(figure)
    and backlog.pose == pose_after(figure, @commands(), @ticks.size)
}

spec fn Schedule.has_openings(self, openings: [Opening]) -> Bool {
  every opening in openings {
    opening.tick < @ticks.size <= opening.tick + 255 and opening.spare == @ticks[opening.tick].spare
  }
}

spec fn Schedule.has_room_for(self, choice: Choice, openings: List<Opening>) -> Bool {
  room = Room { tick: @ticks.size, budget: @budget, openings, free_from: @free_from }
  @has_openings(openings)
    and room.is_in_order()
    and choice.fits(room)
    and choice.waits_for_triggers(room)
}

pub spec fn keeps_the_past(
  figure: Figure,
  before: [List<Command>],
  after: [List<Command>],
) -> Bool {
  every joint in figure.joints { moves_alike(joint, before, after) }
}

spec fn has_joint(changes: [Change], index: Int) -> Bool {
  any change in changes { change.joint == index }
}

spec fn is_staged(stages: [Stage], index: Int) -> Bool {
  any stage in stages { has_joint(stage.changes, index) }
}

// Where the joint is after the ticks so far.
spec fn Schedule.position(self, joint: Joint) -> Int {
  after_ticks(joint, @commands(), @ticks.size).position
}

// The next tick's trigger would take the joint to this position.
spec fn Schedule.is_primed(self, joint: Joint, position: Position) -> Bool {
  held(joint, @commands()) is some(value)
    and value.cue == @ticks.size % 256
    and value.position == position
}

// The joints of these stages hold their aims, and the rest hold nothing.
spec fn Schedule.holds(self, figure: Figure, aims: [Position], stages: [Stage]) -> Bool {
  aims.size == figure.joints.size and every index, joint in figure.joints {
    if is_staged(stages, index) {
      @is_primed(joint, aims[index])
    } else {
      held(joint, @commands()) is none
    }
  }
}

spec fn are_aimed(changes: [Change], figure: Figure, aims: [Position]) -> Bool {
  every change in changes { change.is_aimed(figure, aims) }
}

spec fn is_aimed(choice: Choice, figure: Figure, aims: [Position]) -> Bool {
  are_aimed(choice.writes, figure, aims)
    and every stage in choice.stages { are_aimed(stage.changes, figure, aims) }
}

// As no two joints share an address, the settings reach just the joints that the changes are for.
proof fn aimed_settings(figure: Figure, aims: [Position], changes: [Change]) {
  require figure.has_distinct_addresses(), are_aimed(changes, figure, aims)

  spec settings = settings_of(changes)
  claim every setting in settings { playback.is_safe(figure, setting) }
  claim every index, joint in figure.joints {
    if has_joint(changes, index) {
      position_for(joint.address, settings) == aims[index]
    } else {
      position_for(joint.address, settings) is none
    }
  }
}

proof fn carried_moves(figure: Figure, aims: [Position], choice: Choice, moves: [Move]) {
  require choice.carries(moves)
  require every move in moves { are_aimed(move.changes, figure, aims) }
  claim is_aimed(choice, figure, aims)
  claim every index in 0..figure.joints.size {
    (is_staged(choice.stages, index) or has_joint(choice.writes, index))
      == any sent in choice.sent { has_joint(moves[sent].changes, index) }
  }

  prove every stage in choice.stages {
    every change in stage.changes { choice.has(change) }
  }
}

spec fn Schedule.can_stage(
  self,
  figure: Figure,
  aims: [Position],
  earlier: Size,
  changes: [Change],
) -> Bool {
  size = wire.size_for(Cue.wrap(@ticks.size), settings_of(changes))
  earlier < @ticks.size <= earlier + 255
    and size <= @ticks[earlier].spare
    and changes.size > 0
    and @free_from.size == figure.joints.size
    and are_aimed(changes, figure, aims)
    and every change in changes {
      joint = figure.joints[change.joint]
      @free_from[change.joint] <= earlier
        and (held(joint, @commands()) is none or @is_primed(joint, aims[change.joint]))
    }
}

spec fn Schedule.has_staged(
  self,
  was: Schedule,
  figure: Figure,
  aims: [Position],
  changes: [Change],
) -> Bool {
  @ticks.size == was.ticks.size
    and keeps_the_past(figure, was.commands(), @commands())
    and every index, joint in figure.joints {
      if has_joint(changes, index) {
        @is_primed(joint, aims[index])
      } else {
        held(joint, @commands()) == held(joint, was.commands())
      }
    }
}

proof fn staging_is_sound(
  was: Schedule,
  now: Schedule,
  figure: Figure,
  aims: [Position],
  earlier: Size,
  changes: [Change],
) {
  spec cue = Cue.wrap(was.ticks.size)
  spec settings = settings_of(changes)

  require was.is_sound(figure), was.can_stage(figure, aims, earlier, changes)
  require settings.size <= 1 << 48,
    adds(was.commands(), now.commands(), earlier, :stage(cue, settings))
  require now.is_in_budget(), now.free_from == was.free_from

  claim now.is_sound(figure) and now.has_staged(was, figure, aims, changes)

  before = was.commands()
  after = now.commands()
  aimed_settings(figure, aims, changes)
  prove every index, joint in figure.joints {
    is_free_from(joint, after, was.free_from[index])
      and moves_alike(joint, before, after)
      and match position_for(joint.address, settings) {
        some(position) => held(joint, after) == Staged { cue, position }
        none => held(joint, after) == held(joint, before)
      }
  } by {
    staging_moves_nothing(joint, before, after, earlier, cue, settings, was.free_from[index])
  }
}

// The commands do just what a trigger of the choice's stages does, followed by its writes.
spec fn releases(commands: [Command], cue: Cue, choice: Choice) -> Bool {
  writes = settings_of(choice.writes)
  (every command in commands {
    match command {
      :write(setting) => writes == [setting]
      :write_group(settings) => writes == settings
      :stage(_, _) => false
      :trigger(triggered) => triggered == cue
    }
  })
    and every before: Controller {
      every address: Address {
        triggered = if choice.stages.size > 0 {
          before.after(address, :trigger(cue))
        } else {
          before
        }

        position = position_for(address, writes) else triggered.position
        before.after_all(address, commands) == Controller { ..triggered, position }
      }
    }
}

spec fn are_marked(before: [Size], after: [Size], stages: [Stage], tick: Int) -> Bool {
  after.size == before.size and every index, first in after {
    first == if is_staged(stages, index) { tick } else { before[index] }
  }
}

spec fn Schedule.has_released(
  self,
  was: Schedule,
  figure: Figure,
  aims: [Position],
  choice: Choice,
) -> Bool {
  @ticks.size == was.ticks.size + 1
    and keeps_the_past(figure, was.commands(), @commands())
    and every index, joint in figure.joints {
      is_sent = is_staged(choice.stages, index) or has_joint(choice.writes, index)
      @position(joint) == if is_sent { aims[index] } else { was.position(joint) }
    }
}

proof fn releasing_leaves_nothing_staged(
  was: Schedule,
  now: Schedule,
  figure: Figure,
  aims: [Position],
  choice: Choice,
) {
  spec tick = was.ticks.size

  require was.is_sound(figure),
    was.holds(figure, aims, choice.stages),
    is_aimed(choice, figure, aims)
  require now.ticks.size == tick + 1, now.ticks[..tick] == was.ticks, now.is_in_budget()
  require releases(now.ticks[tick].commands, Cue.wrap(tick), choice)
  require are_marked(was.free_from, now.free_from, choice.stages, tick)

  claim now.has_nothing_staged(figure) and now.has_released(was, figure, aims, choice)

  before = was.commands()
  after = now.commands()
  commands = now.ticks[tick].commands
  prove after == before + [commands]
  aimed_settings(figure, aims, choice.writes)
  prove every joint in figure.joints {
    every count in 0..=tick {
      after_ticks(joint, after, count) == after_ticks(joint, before, count)
    }
  }

  prove every joint in figure.joints {
    after_ticks(joint, after, tick + 1)
      == after_ticks(joint, before, tick).after_all(joint.address, commands)
  }

  prove every joint in figure.joints { held(joint, after) is none }
}

// Each tick that `was` has is unchanged, unless it's one of the openings.
spec fn Schedule.differs_only_in(self, was: Schedule, openings: [Opening]) -> Bool {
  was.ticks.size <= @ticks.size and every index, tick in was.ticks {
    @ticks[index] == tick or any opening in openings { opening.tick == index }
  }
}
