// The frames as text. Each tick has a line, such as `3: f309c37e 0101f4977e  # any comment`.
import codec
import ./audit { Performance }
import ./figure { Figure, Name }
import ./playback
import ./wire { Address, Command, Setting }

part proofs/frames_file

pub type Mistake =
  | bad_line(line: Size, tick: Size)
  | lone_return(line: Size)
  | cut_short(line: Size)

pub Mistake is Shown {
  fn text(self) -> LogLine {
    match self {
      :bad_line(line, tick) => "line {line}: expected \"{tick}:\" and then frames in hex"
      :lone_return(line) => "line {line}: a line has to end in LF or CRLF, and not in CR"
      :cut_short(line) =>
        "line {line}: the last tick has no line end, so the file may have been cut short"
    }
  }
}

fn parse_frames(text: Str) -> List<u8>? {
  claim every sent: List<u8> {
    if is_hex_for(text, sent) { result == sent }
  }

  var bytes = List<u8>()
  for word in text.words() { bytes.append(try codec.from_hex(word)) }
  bytes
}

// Returns none if the line isn't this tick's.
fn parse_line(line: Str, tick: Size) -> List<u8>? {
  claim every sent: List<u8> {
    if is_content_for(line, tick, sent) { result == sent }
  }

  (number, frames) = line.cut(':')
  if number.trim().parse_digits(10) != tick { return none }
  parse_frames(try frames)
}

// Returns the bytes of each tick.
pub fn parse(text: Str) -> List<List<u8>> {
  claim every sent: List<List<u8>> {
    if is_file_for(text, sent) { succeeds and result == sent }
  }

  claim if stops_in_a_tick(text) { fails }

  var traffic = List<List<u8>>()
  lines = text.trim_prefix("\u{feff}").lines()
  prove if stops_in_a_tick(text) {
    lines.last() is some(last) and last.first() is some('0'..='9')
  }

  for index, line in lines {
    invariant every sent: List<List<u8>> {
      if is_file_for(text, sent) { index <= sent.size and traffic == sent[..index] }
    }

    invariant index < lines.size or not stops_in_a_tick(text)

    // A comment would run on past a lone CR, and hide the ticks after it.
    if line.trim_end().has('\r') { fail Mistake.lone_return(index + 1) }
    (content, _) = line.cut('#')
    if content.is_blank() { continue }
    if index == lines.size - 1 and not text.ends_with("\n") { fail Mistake.cut_short(index + 1) }
    tick = traffic.size
    traffic.push(parse_line(content, tick) else fail Mistake.bad_line(index + 1, tick))
  }

  traffic
}

fn describe_settings(names: Map<Address, Name>, settings: [Setting]) -> Text {
  proved require every setting in settings { names.has(setting.address) }
  claim is_one_line(result)

  settings
    .map(setting => {
      name =
        names.get(setting.address) else panic("audited frames only address the figure's joints")
      "{name}={setting.position}"
    })
    .join(" ")
}

fn describe(names: Map<Address, Name>, command: Command) -> Text {
  proved require is_named(names, command)
  claim is_one_line(result)

  match command {
    :write(_) | :write_group(_) => "write {describe_settings(names, command.settings())}"
    :stage(cue, settings) => "stage for cue {cue} {describe_settings(names, settings)}"
    :trigger(cue) => "trigger cue {cue}"
  }
}

// Puts a space before each frame.
fn frames_in_hex(bytes: [u8]) -> Text {
  proved require bytes.size == 0 or bytes[bytes.size - 1] == wire.end_byte
  claim is_hex_for(result, bytes)

  var text = "", start = 0
  for index, byte in bytes {
    // The text has each frame before the one that starts at `start`.
    invariant 0 <= start <= index and is_hex_for(text, bytes[..start])

    if byte != wire.end_byte { continue }
    proof one_more_frame(text, bytes[..start], bytes[start..index + 1])
    text.add(" {codec.hex(bytes[start..index + 1])}")
    start = index + 1
  }

  text
}

fn format_line(names: Map<Address, Name>, tick: Size, bytes: [u8]) -> Text {
  proved require every command in playback.commands_in(bytes) { is_named(names, command) }
  claim is_ended_line_for(result, tick, bytes)

  commands = audit.commands_of(bytes)
  frames = frames_in_hex(bytes)
  comment = commands.map(command => describe(names, command)).join("; ")
  proof line_reads_back(tick, frames, bytes, comment)
  line = if commands.is_empty() { "{tick}:{frames}" } else { "{tick}:{frames}  # {comment}" }
  line + "\n"
}

// Writes each frame as one word, with a comment that says what the tick's frames mean.
pub fn write<E>(figure: Figure, performance: Performance, add: fn(Str) fails E) {
  proved require every bytes in performance.traffic { playback.is_safe_tick(figure, bytes) }

  names = Map.of(figure.joints, joint => (joint.address, joint.name))
  for tick, bytes in performance.traffic { add(format_line(names, tick, bytes)) }
}

// All that `write` writes is parsed as the same bytes, on the same ticks. Only proofs and tests use
// it.
pub fn reads_back(figure: Figure, performance: Performance) -> Bool {
  proved require every bytes in performance.traffic { playback.is_safe_tick(figure, bytes) }
  claim succeeds and result

  var text = ""
  spec var done = 0
  write(figure, performance, line => {
    invariant 0 <= done <= performance.traffic.size
      and is_file_for(text, performance.traffic[..done])

    proof one_more_tick(text, performance.traffic, done, line)
    text.add(line)
    spec done += 1
  })

  parse(text) == performance.traffic
}
