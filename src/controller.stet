// What the commands mean to one joint's controller: README.md's table, for claims to refer to.
// Nothing here is built into the program.
import ./figure { Figure, Joint }
import ./wire { Address, Command, Cue, Position, Setting }

pub data Staged { cue: Cue, position: Position }
pub spec data Controller { position: Position, staged: Staged? }

// The position that these settings give an address. If there are several, the last one counts.
pub spec fn position_for(address: Address, settings: [Setting]) -> Position? {
  claim match result {
    some(position) => any setting in settings {
      setting.address == address and setting.position == position
    }
    none => every setting in settings { setting.address != address }
  }

  last = settings.last() else return none
  if last.address == address {
    last.position
  } else {
    position_for(address, settings[..settings.size - 1])
  }
}

pub spec fn Controller.after(self, address: Address, command: Command) -> Controller {
  match command {
    :write(setting) => if setting.address == address {
      return Controller { ..self, position: setting.position }
    }
    :write_group(settings) => if position_for(address, settings) is some(position) {
      return Controller { ..self, position }
    }
    :stage(cue, settings) => if position_for(address, settings) is some(position) {
      return Controller { ..self, staged: Staged { cue, position } }
    }
    :trigger(cue) => if @staged is some(staged) and staged.cue == cue {
      return Controller { position: staged.position, staged: none }
    }
  }

  self
}

pub spec fn Controller.after_all(self, address: Address, commands: [Command]) -> Controller {
  last = commands.last() else return self
  @after_all(address, commands[..commands.size - 1]).after(address, last)
}

// A joint's controller once it has obeyed the commands of the first `count` ticks.
pub spec fn after_ticks(joint: Joint, ticks: [List<Command>], count: Int) -> Controller {
  if count <= 0 or count > ticks.size { return Controller { position: joint.home, staged: none } }
  after_ticks(joint, ticks, count - 1).after_all(joint.address, ticks[count - 1])
}

pub spec fn pose_after(figure: Figure, ticks: [List<Command>], count: Int) -> [Position] {
  figure.joints.map(joint => after_ticks(joint, ticks, count).position)
}
