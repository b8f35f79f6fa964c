// The bus's commands, and the bytes that carry them.
//
// A frame is a command's body and its checksum, both escaped, and then an end byte.
import crc

part proofs/wire

// The bytes above the last address are kept for the commands that start with a code.
pub type Address = u8 where it <= 0xef
pub type Position = u16

// Names the staged values that one trigger releases.
pub type Cue = u8

pub data Setting { address: Address, position: Position }
pub type Settings = List<Setting> where it.size > 0

pub type Command = write(Setting) | write_group(Settings) | stage(Cue, Settings) | trigger(Cue)

pub table Damage | message: LogLine {
  unfinished     | "a frame has no end byte"
  bad_escape     | "a frame has a wrong escape"
  bad_checksum   | "a frame's checksum is wrong"
  bad_command    | "a frame holds no known command"
}

pub const end_byte: u8 = 0x7e
pub const escape_byte: u8 = 0x7d
const escape_mask: u8 = 0x20

// These sizes are without any escapes.
const setting_size = 3
pub const smallest_stage_size = 7
pub const smallest_trigger_size = 4

// A setting changes its frame's checksum, which may then lose an escape.
pub const least_growth = setting_size - 1

const write_group_code: u8 = 0xf1
const stage_code: u8 = 0xf2
const trigger_code: u8 = 0xf3

const crc8 = crc.HighCrc.of(0x07, 8)

// A proof can follow a checksum through this table a byte at a time, but not through `update_raw`.
const crc_table: List<u8> = List.filled_by(256, byte => u8(crc8.update_raw(0, [u8(byte)])))

// Starting from 0 would give a run of zero bytes a valid checksum.
const first_checksum: u8 = 0xff

fn checksum(bytes: [u8], earlier: u8 = first_checksum) -> u8 {
  claim result == crc_after(earlier, bytes)

  var sum = earlier
  for byte in bytes { sum = crc_table[sum ^ byte] }
  sum
}

fn needs_escape(byte: u8) -> Bool { byte == end_byte or byte == escape_byte }

fn escape(bytes: [u8]) -> List<u8> {
  claim result == stuffed(bytes)

  var escaped = List<u8>()
  for byte in bytes {
    if needs_escape(byte) {
      escaped.push(escape_byte)
      escaped.push(byte ^ escape_mask)
    } else {
      escaped.push(byte)
    }
  }

  escaped
}

fn unescape(escaped: [u8]) -> List<u8> {
  claim if is_stuffed(escaped) { succeeds and result == unstuffed(escaped) }

  var bytes = List<u8>(), at = 0
  while at < escaped.size {
    invariant if is_stuffed(escaped) {
      is_stuffed(escaped[at..]) and bytes + unstuffed(escaped[at..]) == unstuffed(escaped)
    }

    if escaped[at] == escape_byte {
      byte = (escaped.get(at + 1) else fail Damage.bad_escape) ^ escape_mask
      if not needs_escape(byte) { fail Damage.bad_escape }
      bytes.push(byte)
      at += 2
    } else {
      bytes.push(escaped[at])
      at += 1
    }
  }

  bytes
}

fn Setting.bytes(self) -> [u8; 3] { [@address, u8(@position / 256), u8(@position % 256)] }

fn read_setting(address: u8, high: u8, low: u8) -> Setting {
  Setting {
    address: Address.of(address) else fail Damage.bad_command,
    position: u16(high) * 256 + low,
  }
}

fn settings_bytes(settings: [Setting]) -> List<u8> {
  claim spells(result, settings) and result == spelled(settings)

  var bytes = List<u8>()
  for setting in settings { bytes.extend(setting.bytes()) }
  bytes
}

fn read_settings(bytes: [u8]) -> Settings {
  claim every settings: Settings {
    if spells(bytes, settings) { succeeds and result == settings }
  }

  if bytes.size == 0 or bytes.size % 3 != 0 { fail Damage.bad_command }
  var settings = List<Setting>()
  for index in 0..bytes.size / 3 {
    settings.push(read_setting(bytes[3 * index], bytes[3 * index + 1], bytes[3 * index + 2]))
  }

  settings
}

fn Command.body(self) -> List<u8> {
  claim result == body_of(self)

  match self {
    :write(setting) => concat([setting.bytes()])
    :write_group(settings) => concat([[write_group_code], settings_bytes(settings)])
    :stage(cue, settings) => concat([[stage_code, cue], settings_bytes(settings)])
    :trigger(cue) => [trigger_code, cue]
  }
}

fn read_body(body: [u8]) -> Command {
  match body {
    [code, ..] if code == write_group_code => :write_group(read_settings(body[1..]))
    [code, cue, ..] if code == stage_code => :stage(cue, read_settings(body[2..]))
    [code, cue] if code == trigger_code => :trigger(cue)
    [address, high, low] => :write(read_setting(address, high, low))
    else => fail Damage.bad_command
  }
}

// The size of a command's frame, with its escapes, its checksum and its end byte.
pub spec fn Command.size(self) -> Int { framed_size(body_of(self)) }

pub fn Command.frame(self) -> List<u8> {
  claim result.size == @size()

  var checked = @body()
  checked.push(checksum(checked))
  var frame = escape(checked)
  frame.push(end_byte)
  frame
}

// Reads a frame whose end byte has been removed.
fn read_frame(escaped: [u8]) -> Command {
  var body = unescape(escaped)
  sum = body.pop() else fail Damage.bad_command
  if sum != checksum(body) { fail Damage.bad_checksum }
  read_body(body)
}

// Returns the bytes of one tick.
pub fn encode(commands: [Command]) -> List<u8> {
  claim result.size == commands.sum(command => command.size())
  claim decode(result) returns decoded and decoded == commands

  bytes = commands.flat_map(command => command.frame())
  proof frames_carry(commands)
  bytes
}

pub fn decode(bytes: [u8]) -> List<Command> {
  claim if succeeds and bytes.size > 0 { bytes[bytes.size - 1] == end_byte }
  claim every sent: List<Command> {
    if carries(bytes, sent) { succeeds and result == sent }
  }

  var commands = List<Command>(), rest = bytes
  while not rest.is_empty() {
    invariant every sent: List<Command> {
      if carries(bytes, sent) {
        commands.is_prefix_of(sent) and carries(rest, sent[commands.size..])
      }
    }

    end = rest.find(end_byte) else fail Damage.unfinished
    commands.push(read_frame(rest[..end]))
    rest = rest[end + 1..]
  }

  commands
}

pub fn Command.settings(self) -> List<Setting> {
  match self {
    :write(setting) => [setting]
    :write_group(settings) | :stage(_, settings) => settings
    :trigger(_) => []
  }
}

// Returns the shortest command that writes these settings. Two individual writes repeat a checksum
// and an end byte, so they never beat a grouped one, even if its checksum has to be escaped.
pub fn cheapest_write(take settings: Settings) -> Command {
  claim result.size() == size_for(none, old settings)

  if settings.size == 1 { :write(settings[0]) } else { :write_group(settings) }
}

// What it takes to know a frame's size, without keeping its body.
data Tally { escaped_size: Int = 0, sum: u8 = first_checksum }

spec fn Tally.counts(self, body: [u8]) -> Bool {
  @escaped_size == stuffed_size(body) and @sum == crc_after(first_checksum, body)
}

fn Tally.plus(self, bytes: [u8]) -> Tally {
  Tally {
    escaped_size: @escaped_size + bytes.size + bytes.count(needs_escape),
    sum: checksum(bytes, @sum),
  }
}

// Adds the checksum and the end byte.
fn Tally.frame_size(self) -> Int {
  @escaped_size + if needs_escape(@sum) { 3 } else { 2 }
}

// The size of the frame that stages these settings for a cue, or with no cue, of their cheapest
// write. No settings need no frame.
pub spec fn size_for(cue: Cue?, settings: [Setting]) -> Int {
  if settings.size == 0 { return 0 }
  if cue is none and settings.size == 1 { return framed_size(spelled(settings)) }
  framed_size(header(cue) + spelled(settings))
}

pub proof fn frames_grow(cue: Cue?, settings: [Setting], more: [Setting]) {
  claim size_for(cue, settings + more) >= size_for(cue, settings) + least_growth * more.size
}

// The most settings that this many bytes could write, if none is escaped.
pub fn most_written(bytes: Int) -> Size {
  claim every settings: List<Setting> {
    if size_for(none, settings) <= bytes { settings.size <= result }
  }

  if bytes < 5 { 0 } else { max((bytes - 3) / setting_size, 1) }
}

// The most settings that this many bytes could stage, if none is escaped.
pub fn most_staged(bytes: Size) -> Size {
  claim every cue: Cue {
    every settings: List<Setting> {
      if size_for(cue, settings) <= bytes { settings.size <= result }
    }
  }

  if bytes < smallest_stage_size { 0 } else { (bytes - 4) / setting_size }
}

// The exact size of a frame that's being filled a setting at a time.
pub type Meter {
  pub readonly size: Int = 0,
  pub readonly cue: Cue?,
  pub readonly settings: ProofOnly<List<Setting>> = proof_only([]),
  tally: Tally,
}
  claim @size == size_for(@cue, @settings)
  claim 0 <= @size <= 6 + 6 * @settings.size and 0 <= @tally.escaped_size <= @size + 3
  claim @tally.counts(header(@cue) + spelled(@settings))

// Measures the frame of `cheapest_write`.
pub fn Meter.for_write() -> Meter {
  Meter { cue: none, tally: Tally {}.plus([write_group_code]) }
}

pub fn Meter.for_stage(cue: Cue) -> Meter { Meter { cue, tally: Tally {}.plus([stage_code, cue]) } }

pub fn Meter.plus(self, setting: Setting) -> Meter {
  proved require @size <= 1 << 56
  claim result.cue == @cue and result.settings == @settings + [setting]

  proof crc_continues(first_checksum, header(@cue) + spelled(@settings), setting.bytes())
  tally = @tally.plus(setting.bytes())
  framed = if @cue is none and @size == 0 { Tally {}.plus(setting.bytes()) } else { tally }
  Meter { size: framed.frame_size(), cue: @cue, settings: proof_only(@settings + [setting]), tally }
}
