// Plays the bus's bytes as the figure's controllers would, to find the commanded positions.
import ./figure { Figure }
import ./wire { Address, Command, Cue, Position, Setting }

// A position for each joint, in the figure's order.
pub type Pose = List<Position>

pub type Problem =
  | over_budget(Size)
  | damaged(wire.Damage)
  | unknown_address(Address)
  | beyond_limits(Setting)

pub data Refusal { tick: Size, problem: Problem }

pub Refusal is Shown {
  fn text(self) -> LogLine {
    match @problem {
      :over_budget(size) => "tick {@tick}: its {size} bytes are over the budget"
      :damaged(damage) => "tick {@tick}: {damage.message}"
      :unknown_address(address) => "tick {@tick}: no joint has the address {address}"
      :beyond_limits(Setting { address, position }) =>
        "tick {@tick}: position {position} is beyond the limits of the joint at address {address}"
    }
  }
}

data Staged { cue: Cue, position: Position }

// Each joint has room for one staged value.
type Controllers { index_by_address: Map<Address, Size>, pose: Pose, staged: List<Staged?> }

fn Controllers.new(figure: Figure) -> Controllers {
  var index_by_address = Map<Address, Size>()
  for index, joint in figure.joints { index_by_address[joint.address] = index }
  Controllers { index_by_address, pose: figure.homes(), staged: figure.joints.map(_ => none) }
}

// Returns the index of the joint that a setting is for, if that joint can take it.
fn Controllers.accept(self, figure: Figure, setting: Setting) -> Size {
  index = @index_by_address.get(setting.address) else fail Problem.unknown_address(setting.address)
  if not figure.joints[index].allows(setting.position) { fail Problem.beyond_limits(setting) }
  index
}

fn Controllers.obey(edit self, figure: Figure, command: Command) {
  match command {
    :write(_) | :write_group(_) => for setting in command.settings() {
      @pose[@accept(figure, setting)] = setting.position
    }
    :stage(cue, settings) => for setting in settings {
      @staged[@accept(figure, setting)] = Staged { cue, position: setting.position }
    }
    :trigger(cue) => for index in 0..@staged.size {
      if @staged[index] is some(staged) and staged.cue == cue {
        @pose[index] = staged.position
        @staged[index] = none
      }
    }
  }
}

fn Controllers.receive(edit self, figure: Figure, bytes: [u8]) {
  if bytes.size > figure.bytes_per_tick { fail Problem.over_budget(bytes.size) }
  commands = wire.decode(bytes) catch damage { fail Problem.damaged(damage) }
  for command in commands { @obey(figure, command) }
}

// Takes the bytes that are sent in each tick, and returns the pose at the end of each.
pub fn play(figure: Figure, traffic: [List<u8>]) -> List<Pose> {
  var controllers = Controllers(figure), poses = List<Pose>()
  for tick, bytes in traffic {
    controllers.receive(figure, bytes) catch problem { fail Refusal { tick, problem } }
    poses.push(controllers.pose)
  }

  poses
}
