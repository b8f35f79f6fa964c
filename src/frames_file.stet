// The frames as text. Each tick has a line, such as `3: f309c37e 0101f4977e  # any comment`.
import codec

pub data BadLine { line: Size, tick: Size }

pub BadLine is Shown {
  fn text(self) -> LogLine { "line {@line}: expected \"{@tick}:\" and then frames in hex" }
}

// Returns none if the line isn't this tick's.
fn parse_line(line: Str, tick: Size) -> List<u8>? {
  (number, frames) = line.cut(':')
  if number.trim().parse_digits(10) != tick { return none }
  var bytes = List<u8>()
  for word in (try frames).words() { bytes.append(try codec.from_hex(word)) }
  bytes
}

// Returns the bytes of each tick.
pub fn parse(text: Str) -> List<List<u8>> {
  var traffic = List<List<u8>>()
  for index, line in text.trim_prefix("\u{feff}").lines() {
    (content, _) = line.cut('#')
    if content.is_blank() { continue }
    tick = traffic.size
    traffic.push(parse_line(content, tick) else fail BadLine { line: index + 1, tick })
  }

  traffic
}
