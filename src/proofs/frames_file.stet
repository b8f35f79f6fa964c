// The terms and lemmas behind `reads_back`.
part of frames_file

// The text is these bytes in hex, with spaces between some of them.
spec fn is_hex_for(text: [u8], bytes: [u8]) -> Bool {
  (every c in text { c is ' ' | '0'..='9' | 'a'..='f' })
    and (every word in text.word_list() { codec.hex_decoded(word) is not none })
    and bytes == text.word_list().flat_map(word => codec.hex_decoded(word) else [])
}

spec fn is_content_for(content: [u8], tick: Int, bytes: [u8]) -> Bool {
  (number, frames) = content.cut(':')
  number == signed_decimal(tick) and frames is some(hex) and is_hex_for(hex, bytes)
}

spec fn is_one_line(text: [u8]) -> Bool {
  every c in text { c != '\n' and c != '\r' }
}

spec fn is_line_for(line: [u8], tick: Int, bytes: [u8]) -> Bool {
  line.size > 0
    and line[0] is '0'..='9'
    and is_one_line(line)
    and is_content_for(line.cut('#').0, tick, bytes)
}

proof fn tick_is_digits(tick: Size) {
  spec number = signed_decimal(tick)
  claim number.size > 0 and every c in number { c is '0'..='9' }
  claim number.trim() == number and number.parse_digits(10) == tick

  decimal_back(tick)
}

proof fn words_join(left: [u8], right: [u8]) {
  decreases left.size
  claim (left + " " + right).word_list() == left.word_list() + right.word_list()

  whole = left + " " + right
  start = left.word_start(0)
  if start < left.size {
    end = left.word_end(start + 1)
    prove whole.word_start(0) == start
    prove whole[end] == if end < left.size { left[end] } else { ' ' }
    prove whole.word_end(start + 1) == end
    prove whole[end..] == left[end..] + " " + right
    words_join(left[end..], right)
  } else {
    first = right.word_start(0)
    prove whole.word_start(0) == left.size + 1 + first
    if first < right.size {
      end = right.word_end(first + 1)
      prove whole.word_end(left.size + 1 + first + 1) == left.size + 1 + end
      prove whole[left.size + 1 + end..] == right[end..]
    }
  }
}

proof fn one_more_frame(text: [u8], bytes: [u8], frame: [u8]) {
  require is_hex_for(text, bytes), frame.size > 0
  claim is_hex_for(text + " " + codec.hex_of(frame), bytes + frame)

  word = codec.hex_of(frame)
  codec.hex_digits_match_bytes(frame)
  prove word.word_list() == [word]
  words_join(text, word)
}

proof fn line_reads_back(tick: Size, frames: [u8], bytes: [u8], comment: [u8]) {
  require is_hex_for(frames, bytes), is_one_line(comment)
  claim is_line_for(signed_decimal(tick) + ":" + frames, tick, bytes)
  claim is_line_for(signed_decimal(tick) + ":" + frames + "  # " + comment, tick, bytes)

  tick_is_digits(tick)
  words_join(frames, " ")
  padded = frames + " " + " "
  prove is_hex_for(padded, bytes)
  content_reads_back(tick, frames, bytes)
  content_reads_back(tick, padded, bytes)
  content = signed_decimal(tick) + ":" + padded
  line = signed_decimal(tick) + ":" + frames + "  # " + comment
  prove line == content + "# " + comment
  prove line.find('#') == content.size
}

proof fn content_reads_back(tick: Size, frames: [u8], bytes: [u8]) {
  require is_hex_for(frames, bytes)

  spec content = signed_decimal(tick) + ":" + frames
  claim is_content_for(content, tick, bytes) and not content.has('#')

  tick_is_digits(tick)
  prove content.find(':') == signed_decimal(tick).size
}

proof fn one_more_line(text: [u8], line: [u8]) {
  require text.size == 0 or text[text.size - 1] == '\n', is_one_line(line)
  decreases text.size
  claim (text + line + "\n").line_list() == text.line_list() + [line]

  whole = text + line + "\n"
  if text.size > 0 {
    end = text.find_or_end('\n')
    prove end < text.size and whole.find_or_end('\n') == end
    prove whole[end + 1..] == text[end + 1..] + line + "\n"
    one_more_line(text[end + 1..], line)
  } else {
    prove whole.find_or_end('\n') == line.size
  }
}

proof fn one_more_tick(text: [u8], traffic: [List<u8>], tick: Size, ended: [u8]) {
  require tick < traffic.size,
    is_file_for(text, traffic[..tick]),
    is_ended_line_for(ended, tick, traffic[tick])
  claim is_file_for(text + ended, traffic[..tick + 1])

  prove text + ended == text + ended[..ended.size - 1] + "\n"

  one_more_line(text, ended[..ended.size - 1])
}

spec fn is_ended_line_for(text: [u8], tick: Int, bytes: [u8]) -> Bool {
  text.last() == '\n' and is_line_for(text[..text.size - 1], tick, bytes)
}

spec fn is_file_for(text: [u8], traffic: [List<u8>]) -> Bool {
  lines = text.line_list()
  (text.size == 0 or (text[0] is '0'..='9' and text[text.size - 1] == '\n'))
    and lines.size == traffic.size
    and every tick, bytes in traffic { is_line_for(lines[tick], tick, bytes) }
}

spec fn is_named(names: Map<Address, Name>, command: Command) -> Bool {
  match command {
    :write(setting) => names.has(setting.address)
    :write_group(settings) | :stage(_, settings) => every setting in settings {
      names.has(setting.address)
    }
    :trigger(_) => true
  }
}
