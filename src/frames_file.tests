import ./planner
import ./testing/output { whole_frames_file }
import ./testing/samples { JointCount }

test "spaces, comments and blank lines are skipped" {
  expect parse("# a show\n0:\n\n1: 01FF 7e  # note: 00\r\n2: # idle\n") == [[], [1, 255, 0x7e], []]
}

test "a lost line or a wrong digit is refused" {
  expect parse("0:\n\n2: 7e\n") fails Mistake.bad_line(3, 1)
  line = each("0", "0: 7", "0: 7g", "x: 7e", "7e")
  expect parse("{line}\n") fails Mistake.bad_line(1, 0)
}

test "only a tick's line needs a line end" {
  rest = each("", "# the end", "  ")
  expect parse("0: 7e\n{rest}") == [[0x7e]]
  expect parse("# a show\n\n0: 7e{rest}") fails Mistake.cut_short(3)
}

table LineEnd | bytes: Str {
  lf          | "\n"
  crlf        | "\r\n"
  cr          | "\r"
}

data Line { has_tick: Bool, frames: List<u8>, has_comment: Bool, end: LineEnd }

test "however its lines end, a file is read whole or refused" (lines: List<Line>) {
  var text = "", traffic = List<List<u8>>()
  for line in lines {
    if line.has_tick {
      text.add("{traffic.size}: {codec.hex(line.frames)}")
      traffic.push(line.frames)
    }

    if line.has_comment { text.add(" # a note") }
    text.add(line.end.bytes)
  }

  parsed = parse(text) catch _ {
    expect lines.any(line => line.end is :cr)
    return
  }

  expect parsed == traffic
}

test "a line shows each frame and its meaning, and reads back" {
  names = Map.of_pairs([(Address(1), Name("jaw")), (Address(2), Name("lid"))])
  jaw = Setting { address: 1, position: 500 }
  lid = Setting { address: 2, position: 10 }
  bytes = wire.encode([:trigger(9), :write_group([jaw, lid]), :stage(9, [jaw])])
  line = format_line(names, 0, bytes)
  expect line
    == "0: f309c37e f10101f402000ad67e f2090101f4ee7e"
      + "  # trigger cue 9; write jaw=500 lid=10; stage for cue 9 jaw=500\n"
  expect parse(line) == [bytes]
  expect format_line(names, 4, []) == "4:\n"
}

test "a packed show's file reads back" (seed: u64, count: JointCount, budget: u8) {
  show = samples.drawn_show(seed, count, budget, 20)
  expect reads_back(show.figure, planner.pack(show))
}

test "a file that's cut at any byte is refused, unless that's just after a line end" (
  seed: u64,
  budget: u8,
) {
  show = samples.drawn_show(seed, 4, budget, 6)
  performance = planner.pack(show)
  end = each(LineEnd.lf, LineEnd.crlf)
  text = whole_frames_file(show.figure, performance).replace("\n", end.bytes)
  for size in 1..=text.size {
    cut = text.first_bytes(size)
    if cut.ends_with("\n") {
      expect parse(cut) == performance.traffic[..cut.count("\n")]
    } else {
      expect parse(cut) fails Mistake.cut_short(_)
    }
  }
}
