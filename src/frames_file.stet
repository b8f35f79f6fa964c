// The frames as text. Each tick has a line, such as `3: f309c37e 0101f4977e  # any comment`.
import codec
import ./audit { Performance }
import ./figure { Figure, Name }
import ./wire { Address, Command, Setting }

pub data BadLine { line: Size, tick: Size }

pub BadLine is Shown {
  fn text(self) -> LogLine { "line {@line}: expected \"{@tick}:\" and then frames in hex" }
}

// Returns none if the line isn't this tick's.
fn parse_line(line: Str, tick: Size) -> List<u8>? {
  (number, frames) = line.cut(':')
  if number.trim().parse_digits(10) != tick { return none }
  var bytes = List<u8>()
  for word in (try frames).words() { bytes.append(try codec.from_hex(word)) }
  bytes
}

// Returns the bytes of each tick.
pub fn parse(text: Str) -> List<List<u8>> {
  var traffic = List<List<u8>>()
  for index, line in text.trim_prefix("\u{feff}").lines() {
    (content, _) = line.cut('#')
    if content.is_blank() { continue }
    tick = traffic.size
    traffic.push(parse_line(content, tick) else fail BadLine { line: index + 1, tick })
  }

  traffic
}

fn describe_settings(names: Map<Address, Name>, settings: [Setting]) -> Text {
  settings
    .map(setting => {
      name =
        names.get(setting.address) else panic("audited frames only address the figure's joints")
      "{name}={setting.position}"
    })
    .join(" ")
}

fn describe(names: Map<Address, Name>, command: Command) -> Text {
  match command {
    :write(_) | :write_group(_) => "write {describe_settings(names, command.settings())}"
    :stage(cue, settings) => "stage for cue {cue} {describe_settings(names, settings)}"
    :trigger(cue) => "trigger cue {cue}"
  }
}

fn format_line(names: Map<Address, Name>, tick: Size, bytes: [u8]) -> Text {
  var line = "{tick}:", start = 0
  for index, byte in bytes {
    if byte != wire.end_byte { continue }
    line.add(" {codec.hex(bytes[start..index + 1])}")
    start = index + 1
  }

  commands = wire.decode(bytes) catch _ { panic("audited bytes decode") }
  if not commands.is_empty() {
    line.add("  # {commands.map(command => describe(names, command)).join("; ")}")
  }

  line + "\n"
}

// Writes each frame as one word, with a comment that says what the tick's frames mean.
pub fn write<E>(figure: Figure, performance: Performance, add: fn(Str) fails E) {
  names = Map.of(figure.joints, joint => (joint.address, joint.name))
  for tick, bytes in performance.traffic { add(format_line(names, tick, bytes)) }
}
