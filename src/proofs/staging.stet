// Why going back to stage a value in an earlier tick moves no joint until its own trigger.
part of schedule

// A tick only triggers its own cue, and never stages for it.
spec fn is_timely(command: Command, tick: Int) -> Bool {
  match command {
    :write(_) | :write_group(_) => true
    :stage(cue, _) => cue != tick % 256
    :trigger(cue) => cue == tick % 256
  }
}

spec fn are_timely(ticks: [List<Command>]) -> Bool {
  every tick, commands in ticks {
    every command in commands { is_timely(command, tick) }
  }
}

spec fn stages_only(command: Command, address: Address, value: Staged?) -> Bool {
  if command is :stage(cue, settings) and position_for(address, settings) is some(position) {
    value == Staged { cue, position }
  } else {
    true
  }
}

// What the joint holds after the last of the ticks.
spec fn held(joint: Joint, ticks: [List<Command>]) -> Staged? {
  after_ticks(joint, ticks, ticks.size).staged
}

// From this tick on, the joint is given no value to hold but the one that it ends up with, if any.
spec fn is_free_from(joint: Joint, ticks: [List<Command>], first: Size) -> Bool {
  every tick in first..ticks.size {
    staged = after_ticks(joint, ticks, tick + 1).staged
    (staged is none or staged == held(joint, ticks))
      and every command in ticks[tick] { stages_only(command, joint.address, held(joint, ticks)) }
  }
}

// `after` is `before` with one more command at the end of a tick.
spec fn adds(before: [List<Command>], after: [List<Command>], tick: Int, command: Command) -> Bool {
  0 <= tick < before.size
    and after.size == before.size
    and after[tick] == before[tick] + [command]
    and every other in 0..before.size { other == tick or after[other] == before[other] }
}

// On each of the ticks in `before`, the joint is in the same place by `after`.
spec fn moves_alike(joint: Joint, before: [List<Command>], after: [List<Command>]) -> Bool {
  every count in 0..=before.size {
    after_ticks(joint, after, count).position == after_ticks(joint, before, count).position
  }
}

// A joint that holds a value for a later tick goes through this one as it would have without it.
proof fn holding_changes_no_move(
  address: Address,
  commands: [Command],
  tick: Int,
  without: Controller,
  value: Staged,
) {
  require value.cue != tick % 256, without.staged is none or without.staged == value
  require every command in commands {
    is_timely(command, tick) and stages_only(command, address, value)
  }

  spec plain = without.after_all(address, commands)
  claim plain.staged is none or plain.staged == value
  claim Controller { ..without, staged: value }.after_all(address, commands)
    == Controller { ..plain, staged: value }

  if commands.size > 0 {
    holding_changes_no_move(address, commands[..commands.size - 1], tick, without, value)
  }
}

proof fn staging_up_to(
  joint: Joint,
  before: [List<Command>],
  after: [List<Command>],
  earlier: Size,
  cue: Cue,
  settings: Settings,
  count: Int,
) {
  require adds(before, after, earlier, :stage(cue, settings)), are_timely(before)
  require cue == before.size % 256, before.size <= earlier + 255, 0 <= count <= before.size
  require if position_for(joint.address, settings) is some(position) {
    is_free_from(joint, before, earlier)
      and (held(joint, before) is none or held(joint, before) == Staged { cue, position })
  }

  spec was = after_ticks(joint, before, count)
  claim after_ticks(joint, after, count)
    == if count > earlier and position_for(joint.address, settings) is some(position) {
      Controller { ..was, staged: Staged { cue, position } }
    } else {
      was
    }

  if count > 0 {
    tick = count - 1
    staging_up_to(joint, before, after, earlier, cue, settings, tick)
    if tick > earlier and position_for(joint.address, settings) is some(position) {
      holding_changes_no_move(
        joint.address,
        before[tick],
        tick,
        after_ticks(joint, before, tick),
        Staged { cue, position },
      )
    }
  }
}

proof fn staging_moves_nothing(
  joint: Joint,
  before: [List<Command>],
  after: [List<Command>],
  earlier: Size,
  cue: Cue,
  settings: Settings,
  free_from: Size,
) {
  require adds(before, after, earlier, :stage(cue, settings)), are_timely(before)
  require cue == before.size % 256,
    before.size <= earlier + 255,
    is_free_from(joint, before, free_from)
  require if position_for(joint.address, settings) is some(position) {
    free_from <= earlier
      and (held(joint, before) is none or held(joint, before) == Staged { cue, position })
  }

  claim moves_alike(joint, before, after)
  claim match position_for(joint.address, settings) {
    some(position) => held(joint, after) == Staged { cue, position }
    none => held(joint, after) == held(joint, before)
  }

  claim is_free_from(joint, after, free_from)

  prove every count in 0..=before.size {
    was = after_ticks(joint, before, count)
    after_ticks(joint, after, count)
      == if count > earlier and position_for(joint.address, settings) is some(position) {
        Controller { ..was, staged: Staged { cue, position } }
      } else {
        was
      }
  } by {
    staging_up_to(joint, before, after, earlier, cue, settings, count)
  }
}
