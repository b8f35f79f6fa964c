// Plays the bus's bytes as the figure's controllers would, to find the commanded positions.
import ./controller { Controller, Staged, after_ticks, position_for }
import ./figure { Figure }
import ./wire { Address, Command, Cue, Position, Setting }

// A position for each joint, in the figure's order.
pub type Pose = List<Position>

pub type Problem =
  | over_budget(Size)
  | damaged(wire.Damage)
  | unknown_address(Address)
  | beyond_limits(Setting)

pub data Refusal { tick: Size, problem: Problem }

pub Refusal is Shown {
  fn text(self) -> LogLine {
    match @problem {
      :over_budget(size) => "tick {@tick}: its {size} bytes are over the budget"
      :damaged(damage) => "tick {@tick}: {damage.message}"
      :unknown_address(address) => "tick {@tick}: no joint has the address {address}"
      :beyond_limits(Setting { address, position }) =>
        "tick {@tick}: position {position} is beyond the limits of the joint at address {address}"
    }
  }
}

// The setting is for one of the figure's joints, and is within that joint's limits.
pub spec fn is_safe(figure: Figure, setting: Setting) -> Bool {
  any joint in figure.joints {
    joint.address == setting.address and joint.min <= setting.position <= joint.max
  }
}

pub spec fn is_safe_command(figure: Figure, command: Command) -> Bool {
  match command {
    :write(setting) => is_safe(figure, setting)
    :write_group(settings) | :stage(_, settings) => every setting in settings {
      is_safe(figure, setting)
    }
    :trigger(_) => true
  }
}

// One tick's bytes are within the budget, and hold only safe commands.
pub spec fn is_safe_tick(figure: Figure, bytes: [u8]) -> Bool {
  bytes.size <= figure.bytes_per_tick
    and wire.decode(bytes) returns commands
    and every command in commands { is_safe_command(figure, command) }
}

pub spec fn commands_in(bytes: [u8]) -> List<Command> {
  if wire.decode(bytes) returns commands { commands } else { [] }
}

// At the end of each tick, each joint is where the commands so far have put it.
pub spec fn follows(figure: Figure, poses: [Pose], ticks: [List<Command>]) -> Bool {
  every tick, pose in poses {
    pose.size == figure.joints.size and every index, joint in figure.joints {
      pose[index] == after_ticks(joint, ticks, tick + 1).position
    }
  }
}

pub spec fn is_within_limits(figure: Figure, pose: [Position]) -> Bool {
  pose.size == figure.joints.size
    and every index, joint in figure.joints { joint.min <= pose[index] <= joint.max }
}

// Each joint has room for one staged value.
type Controllers { index_by_address: Map<Address, Size>, pose: Pose, staged: List<Staged?> }

spec fn Controllers.suit(self, figure: Figure) -> Bool {
  figure.has_distinct_addresses()
    and is_within_limits(figure, @pose)
    and (every index, joint in figure.joints { @index_by_address.get(joint.address) == index })
    and @staged.size == figure.joints.size
    and (every index, joint in figure.joints {
      if @staged[index] is some(staged) { joint.min <= staged.position <= joint.max }
    })
    and every address, index in @index_by_address {
      index < figure.joints.size and figure.joints[index].address == address
    }
}

spec fn Controllers.at(self, index: Int) -> Controller {
  Controller { position: @pose[index], staged: @staged[index] }
}

fn Controllers.new(figure: Figure) -> Controllers {
  proved require figure.has_distinct_addresses()
  claim result.suit(figure)
  claim every index, joint in figure.joints {
    result.pose[index] == joint.home and result.staged[index] is none
  }

  var index_by_address = Map<Address, Size>()
  for index, joint in figure.joints { index_by_address[joint.address] = index }
  Controllers { index_by_address, pose: figure.homes(), staged: figure.joints.map(_ => none) }
}

// Returns the index of the joint that a setting is for, if that joint can take it.
fn Controllers.accept(self, figure: Figure, setting: Setting) -> Size {
  index = @index_by_address.get(setting.address) else fail Problem.unknown_address(setting.address)
  if not figure.joints[index].allows(setting.position) { fail Problem.beyond_limits(setting) }
  index
}

fn Controllers.obey(edit self, figure: Figure, command: Command) {
  proved require @suit(figure)
  claim succeeds == is_safe_command(figure, command)
  claim if succeeds {
    @suit(figure) and every index, joint in figure.joints {
      @at(index) == (old self).at(index).after(joint.address, command)
    }
  }

  match command {
    :write(_) | :write_group(_) => for done, setting in command.settings() {
      invariant every index, joint in figure.joints {
        @pose[index]
          == (position_for(joint.address, command.settings()[..done]) else (old @pose)[index])
      }

      @pose[@accept(figure, setting)] = setting.position
    }
    :stage(cue, settings) => for setting in settings {
      invariant @suit(figure)

      @staged[@accept(figure, setting)] = Staged { cue, position: setting.position }
    }
    :trigger(cue) => for index in 0..@staged.size {
      if @staged[index] is some(staged) and staged.cue == cue {
        @pose[index] = staged.position
        @staged[index] = none
      }
    }
  }
}

fn Controllers.receive(edit self, figure: Figure, bytes: [u8]) {
  proved require @suit(figure)
  claim succeeds == is_safe_tick(figure, bytes)
  claim if succeeds {
    @suit(figure) and every index, joint in figure.joints {
      @at(index) == (old self).at(index).after_all(joint.address, commands_in(bytes))
    }
  }

  if bytes.size > figure.bytes_per_tick { fail Problem.over_budget(bytes.size) }
  commands = wire.decode(bytes) catch damage { fail Problem.damaged(damage) }
  for done, command in commands {
    invariant every index, joint in figure.joints {
      @at(index) == (old self).at(index).after_all(joint.address, commands[..done])
    }

    @obey(figure, command)
  }
}

// Takes the bytes that are sent in each tick, and returns the pose at the end of each.
pub fn play(figure: Figure, traffic: [List<u8>]) -> List<Pose> {
  proved require figure.has_distinct_addresses()
  claim succeeds == every bytes in traffic { is_safe_tick(figure, bytes) }
  claim if succeeds {
    result.size == traffic.size
      and follows(figure, result, traffic.map(bytes => commands_in(bytes)))
      and every pose in result { is_within_limits(figure, pose) }
  }

  var controllers = Controllers(figure), poses = List<Pose>()
  spec ticks = traffic.map(bytes => commands_in(bytes))
  for tick, bytes in traffic {
    invariant controllers.suit(figure) and poses.size == tick and follows(figure, poses, ticks)
    invariant every index, joint in figure.joints {
      controllers.at(index) == after_ticks(joint, ticks, tick)
    }

    controllers.receive(figure, bytes) catch problem { fail Refusal { tick, problem } }
    poses.push(controllers.pose)
  }

  poses
}
