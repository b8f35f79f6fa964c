// A slow model of the bus and the figure's controllers. It's written from README.md, and shares no
// code with the decoder or the audit.
import ../figure { Joint }
import ../wire { Setting }

// An individual write and a grouped one have the same effect.
pub type Effect = write(List<Setting>) | stage(cue: Int, List<Setting>) | trigger(cue: Int)

// `size` counts the escapes, the checksum and the end byte.
pub data SentFrame { size: Int, effect: Effect }

fn settings_in(bytes: [Int]) -> List<Setting> {
  bytes.chunks(3).map(three => {
    Setting { address: u8(three[0]), position: u16(256 * three[1] + three[2]) }
  })
}

fn effect_of(body: [Int]) -> Effect {
  match body[0] {
    0xf1 => :write(settings_in(body[1..]))
    0xf2 => :stage(body[1], settings_in(body[2..]))
    0xf3 => :trigger(body[1])
    else => :write(settings_in(body))
  }
}

// Returns the frames in one tick's bytes, after checking each checksum a bit at a time.
pub fn frames_in(bytes: [u8]) -> List<SentFrame> {
  var frames = List<SentFrame>(), body = List<Int>(), start = 0, is_escaped = false, crc = 0xff
  for at, byte in bytes {
    if byte == 0x7e {
      expect crc == 0
      frames.push(SentFrame { size: at + 1 - start, effect: effect_of(body[..body.size - 1]) })
      body.clear()
      start = at + 1
      crc = 0xff
    } else if byte != 0x7d {
      value = if is_escaped { Int(byte) ^ 0x20 } else { Int(byte) }
      body.push(value)
      crc = crc ^ value
      for _ in 0..8 {
        crc = if crc >= 0x80 { (crc * 2) ^ 0x107 } else { crc * 2 }
      }
    }

    is_escaped = byte == 0x7d
  }

  expect body.is_empty()
  frames
}

// Where each joint is, and the cue and the position that it holds.
pub data Model { positions: List<Int>, staged: List<(Int, Int)?> }

pub fn Model.new(joints: [Joint]) -> Model {
  Model { positions: joints.map(joint => Int(joint.home)), staged: joints.map(_ => none) }
}

// Returns the index of the joint that a setting is for, which has to be able to take it.
fn receiver(joints: [Joint], setting: Setting) -> Int {
  index = joints.find_where(joint => joint.address == setting.address) else panic("no such address")
  expect joints[index].min <= setting.position <= joints[index].max
  index
}

// It also expects that no trigger is idle, and that no staged value is replaced.
pub fn Model.obey(edit self, joints: [Joint], frame: SentFrame) {
  match frame.effect {
    :write(settings) => for setting in settings {
      @positions[receiver(joints, setting)] = setting.position
    }
    :stage(cue, settings) => for setting in settings {
      index = receiver(joints, setting)
      expect @staged[index] is none
      @staged[index] = (cue, Int(setting.position))
    }
    :trigger(triggered) => {
      expect @staged.any(held => held is some((cue, _)) and cue == triggered)
      for index in 0..@staged.size {
        if @staged[index] is some((cue, position)) and cue == triggered {
          @positions[index] = position
          @staged[index] = none
        }
      }
    }
  }
}

// Returns the indexes of a joint and of the others in its group.
pub fn group_of(joints: [Joint], index: Int) -> List<Int> {
  group = joints[index].group else return [index]
  List.filled_by(joints.size, other => other).filter(other => joints[other].group == group)
}

// Each group, and each joint that's in none, in the order of their first joints.
pub fn units_of(joints: [Joint]) -> List<List<Int>> {
  Set.of(List.filled_by(joints.size, index => group_of(joints, index))).keys()
}
