// The terms and lemmas behind the claims on `encode` and `decode`, and behind the sizes of frames.
part of wire

spec fn stuffed(bytes: [u8]) -> [u8] {
  claim not result.has(0x7e)

  last = bytes.last() else return []
  stuffed(bytes[..bytes.size - 1])
    + if last == 0x7e { [0x7d, 0x5e] } else if last == 0x7d { [0x7d, 0x5d] } else { [last] }
}

spec fn is_stuffed(escaped: [u8]) -> Bool {
  first = escaped.first() else return true
  if first != 0x7d { return is_stuffed(escaped[1..]) }
  escaped.size >= 2 and escaped[1] is 0x5d | 0x5e and is_stuffed(escaped[2..])
}

spec fn unstuffed(escaped: [u8]) -> [u8] {
  first = escaped.first() else return []
  if first != 0x7d or escaped.size < 2 { return [first] + unstuffed(escaped[1..]) }
  [if escaped[1] == 0x5d { 0x7d } else { 0x7e }] + unstuffed(escaped[2..])
}

proof fn unstuffing_undoes_stuffing(bytes: [u8], rest: [u8]) {
  require is_stuffed(rest)
  claim is_stuffed(stuffed(bytes) + rest)
  claim unstuffed(stuffed(bytes) + rest) == bytes + unstuffed(rest)

  if bytes.last() is some(last) {
    unstuffing_undoes_stuffing(bytes[..bytes.size - 1], stuffed([last]) + rest)
  }
}

spec fn spells(bytes: [u8], settings: [Setting]) -> Bool {
  bytes.size == 3 * settings.size and every index, setting in settings {
    bytes[3 * index] == setting.address
      and bytes[3 * index + 1] * 256 + bytes[3 * index + 2] == setting.position
  }
}

proof fn body_reads_back(command: Command) { claim read_body(command.body()) == command }

proof fn frame_reads_back(command: Command) {
  claim if command.frame() returns frame {
    frame.find(0x7e) == frame.size - 1 and read_frame(frame[..frame.size - 1]) == command
  }

  if command.frame() returns frame {
    body = command.body()
    checked = body + [checksum(body)]
    body_reads_back(command)
    unstuffing_undoes_stuffing(checked, [])
    prove frame == stuffed(checked) + [0x7e]
  }
}

// The bytes are a frame for each of the commands, in order.
spec fn carries(bytes: [u8], commands: [Command]) -> Bool {
  if commands.size == 0 { return bytes.size == 0 }
  end = bytes.find(0x7e) else return false
  end <= 1 << 48
    and read_frame(bytes[..end]) returns command
    and command == commands[0]
    and carries(bytes[end + 1..], commands[1..])
}

proof fn frames_carry(commands: [Command]) {
  require every command in commands { command.frame() returns _ }
  claim carries(commands.flat_map(command => command.frame()), commands)

  if commands.size > 0 {
    frame_reads_back(commands[0])
    frames_carry(commands[1..])
    frame = commands[0].frame()
    rest = commands[1..].flat_map(command => command.frame())
    prove commands.flat_map(command => command.frame()) == frame + rest
    prove (frame + rest).find(0x7e) == frame.size - 1
  }
}

spec fn spelled(settings: [Setting]) -> [u8] {
  claim result.size == 3 * settings.size

  last = settings.last() else return []
  spelled(settings[..settings.size - 1])
    + [last.address, u8(last.position / 256), u8(last.position % 256)]
}

spec fn header(cue: Cue?) -> [u8] {
  if cue is some(number) { [0xf2, number] } else { [0xf1] }
}

spec fn body_of(command: Command) -> [u8] {
  match command {
    :write(setting) => spelled([setting])
    :write_group(settings) => header(none) + spelled(settings)
    :stage(cue, settings) => header(cue) + spelled(settings)
    :trigger(cue) => [0xf3, cue]
  }
}

spec fn crc_after(earlier: u8, bytes: [u8]) -> u8 {
  last = bytes.last() else return earlier
  crc_table[crc_after(earlier, bytes[..bytes.size - 1]) ^ last]
}

proof fn crc_continues(earlier: u8, bytes: [u8], more: [u8]) {
  claim crc_after(earlier, bytes + more) == crc_after(crc_after(earlier, bytes), more)
}

spec fn stuffed_size(bytes: [u8]) -> Int {
  claim result == stuffed(bytes).size

  bytes.size + bytes.count(byte => byte == 0x7e or byte == 0x7d)
}

spec fn framed_size(body: [u8]) -> Int { stuffed_size(body + [crc_after(0xff, body)]) + 1 }
