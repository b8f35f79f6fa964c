import codec

fn hex_frame(command: Command) -> Text { codec.hex(command.frame()) }

fn decode_hex(digits: Str) -> List<Command> {
  decode(codec.from_hex(digits) else panic("a test's frame is in hex"))
}

// The expected bytes were worked out with a separate, bit-by-bit CRC.
test "each command has its documented bytes" {
  jaw = Setting { address: 1, position: 500 }
  lid = Setting { address: 2, position: 10 }
  expect hex_frame(:write(jaw)) == "0101f4977e"
  expect hex_frame(:write_group([jaw, lid])) == "f10101f402000ad67e"
  expect hex_frame(:stage(9, [jaw])) == "f2090101f4ee7e"
  expect hex_frame(:trigger(9)) == "f309c37e"
}

test "an address, a position and a checksum are all escaped" {
  expect hex_frame(:write(Setting { address: 0x7e, position: 0x7d7e })) == "7d5e7d5d7d5e567e"
  expect hex_frame(:write(Setting { address: 1, position: 208 })) == "0100d07d5e7e"
}

test "commands read back as they were written" (commands: List<Command>) {
  expect decode(encode(commands)) == commands
}

test "each kind of damage is named" {
  expect decode_hex("0101f497") fails Damage.unfinished
  expect decode_hex("0101f47d7e") fails Damage.bad_escape
  expect decode_hex("7d2101f4977e") fails Damage.bad_escape
  expect decode_hex("0101f5977e") fails Damage.bad_checksum
  expect decode_hex("000000007e") fails Damage.bad_checksum

  // These have the right checksum, or none at all.
  frame = each("7e", "f12a7e", "f00000477e", "f10100397e", "f30909787e", "f209d67e")
  expect decode_hex(frame) fails Damage.bad_command
}

test "damaged bytes are refused, unless they spell other commands exactly" (
  commands: List<Command>,
  place: u16,
  byte: u8,
) {
  var bytes = encode(commands)
  if bytes.is_empty() { return }
  bytes[Int(place) % bytes.size] = byte
  decoded = decode(bytes) catch _ { return }
  expect encode(decoded) == bytes
}

test "a meter gives the size of the real frame" (settings: Settings, cue: Cue) {
  var write = Meter.for_write(), stage = Meter.for_stage(cue)
  expect write.size == 0 and stage.size == 0
  for index, setting in settings {
    write = write.plus(setting)
    stage = stage.plus(setting)
    expect write.size == cheapest_write(settings[..index + 1]).frame().size
    expect stage.size == Command.stage(cue, settings[..index + 1]).frame().size
  }
}

// These reach every value of the low byte, and so of the checksum, with every cue.
test "a meter counts each escape" {
  for cue in 0..256 {
    for low in 0..256 {
      setting = Setting { address: 0x7d, position: u16(cue * 256 + low) }
      write = Meter.for_write().plus(setting)
      grouped = cheapest_write([setting, setting]).frame().size
      expect write.size == Command.write(setting).frame().size
      expect write.plus(setting).size == grouped and grouped <= 2 * write.size
      expect write.size <= Command.write_group([setting]).frame().size
      expect Meter.for_stage(u8(cue)).plus(setting).size
        == Command.stage(u8(cue), [setting]).frame().size
    }
  }
}
