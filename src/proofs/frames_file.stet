// The terms and lemmas behind `reads_back` and `parse`.
part of frames_file

// The text is these bytes in hex, with spaces between some of them.
spec fn is_hex_for(text: [u8], bytes: [u8]) -> Bool {
  (every c in text { c is ' ' | '0'..='9' | 'a'..='f' })
    and (every word in text.word_list() { codec.hex_decoded(word) is not none })
    and bytes == text.word_list().flat_map(word => codec.hex_decoded(word) else [])
}

spec fn is_content_for(content: [u8], tick: Int, bytes: [u8]) -> Bool {
  (number, frames) = content.cut(':')
  number == signed_decimal(tick) and frames is some(hex) and is_hex_for(hex, bytes)
}

spec fn is_one_line(text: [u8]) -> Bool {
  every c in text { c != '\n' and c != '\r' }
}

spec fn is_line_for(line: [u8], tick: Int, bytes: [u8]) -> Bool {
  line.size > 0
    and line[0] is '0'..='9'
    and is_one_line(line)
    and is_content_for(line.cut('#').0, tick, bytes)
}

proof fn one_more_frame(text: [u8], bytes: [u8], frame: [u8]) {
  require is_hex_for(text, bytes), frame.size > 0
  claim is_hex_for(text + " " + codec.hex_of(frame), bytes + frame)

  codec.hex_digits_match_bytes(frame)
}

proof fn line_reads_back(tick: Size, frames: [u8], bytes: [u8], comment: [u8]) {
  require is_hex_for(frames, bytes), is_one_line(comment)
  claim is_line_for(signed_decimal(tick) + ":" + frames, tick, bytes)
  claim is_line_for(signed_decimal(tick) + ":" + frames + "  # " + comment, tick, bytes)

  padded = frames + " " + " "
  content_reads_back(tick, padded, bytes)
  content = signed_decimal(tick) + ":" + padded
  line = signed_decimal(tick) + ":" + frames + "  # " + comment
  prove line.find('#') == content.size
}

proof fn content_reads_back(tick: Size, frames: [u8], bytes: [u8]) {
  require is_hex_for(frames, bytes)

  spec content = signed_decimal(tick) + ":" + frames
  claim is_content_for(content, tick, bytes) and not content.has('#')
}

proof fn one_more_tick(text: [u8], traffic: [List<u8>], tick: Size, ended: [u8]) {
  require tick < traffic.size,
    is_file_for(text, traffic[..tick]),
    is_ended_line_for(ended, tick, traffic[tick])
  claim is_file_for(text + ended, traffic[..tick + 1])
}

spec fn is_ended_line_for(text: [u8], tick: Int, bytes: [u8]) -> Bool {
  text.last() == '\n' and is_line_for(text[..text.size - 1], tick, bytes)
}

spec fn is_file_for(text: [u8], traffic: [List<u8>]) -> Bool {
  lines = text.line_list()
  (text.size == 0 or (text[0] is '0'..='9' and text[text.size - 1] == '\n'))
    and lines.size == traffic.size
    and every tick, bytes in traffic { is_line_for(lines[tick], tick, bytes) }
}

// The last line starts with a tick's number, as each line that `write` writes does, and isn't
// ended.
spec fn stops_in_a_tick(text: [u8]) -> Bool {
  text.last() != '\n' and text.line_list().last() is some(line) and line.first() is some('0'..='9')
}

spec fn is_named(names: Map<Address, Name>, command: Command) -> Bool {
  match command {
    :write(setting) => names.has(setting.address)
    :write_group(settings) | :stage(_, settings) => every setting in settings {
      names.has(setting.address)
    }
    :trigger(_) => true
  }
}
