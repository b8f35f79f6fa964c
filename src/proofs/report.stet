// The report's text, as claims describe it.
part of report

spec type Kind = individual | grouped | staging | trigger

spec fn count_frames(commands: [Command], kind: Kind) -> Int {
  match kind {
    :individual => commands.count(command => command is :write(_))
    :grouped => commands.count(command => command is :write_group(_))
    :staging => commands.count(command => command is :stage(_, _))
    :trigger => commands.count(command => command is :trigger(_))
  }
}

spec fn frame_count(traffic: [List<u8>], kind: Kind) -> Int {
  traffic.sum(bytes => count_frames(playback.commands_in(bytes), kind))
}

spec fn largest_size(traffic: [List<u8>]) -> Int {
  last = traffic.last() else return 0
  max(largest_size(traffic[..traffic.size - 1]), last.size)
}

spec fn Usage.measures(self, traffic: [List<u8>]) -> Bool {
  @ticks == traffic.size
    and @total == traffic.sum(bytes => bytes.size)
    and @escapes == traffic.sum(bytes => bytes.count(byte => byte == 0x7d))
    and @busiest == largest_size(traffic)
    and @writes == frame_count(traffic, :individual)
    and @grouped == frame_count(traffic, :grouped)
    and @stages == frame_count(traffic, :staging)
    and @triggers == frame_count(traffic, :trigger)
}

spec fn Usage.largest_total(self) -> Int {
  max(max(@total, @escapes), max(max(@writes, @grouped), max(@stages, @triggers)))
}

spec fn usage_text(usage: Usage, budget: Int) -> [u8] {
  "Ticks:  {usage.ticks}\nBytes:  {usage.total}, with {usage.escapes}".bytes
    + " for escapes. The busiest tick has {usage.busiest} of {budget}.\nFrames: {usage.writes}"
    + " individual, {usage.grouped} grouped, {usage.stages} staging, {usage.triggers} trigger\n"
}

spec fn stretch_text(figure: Figure, stretch: Stretch) -> [u8] {
  ticks = if stretch.first == stretch.last {
    "tick {stretch.first}".bytes
  } else {
    "ticks {stretch.first}-{stretch.last}".bytes
  }

  "  " + ticks + ": " + names_in(figure.joints, stretch.joints).join(", ") + "\n"
}

// The names of the joints with these indexes, in the figure's order.
spec fn names_in(joints: [Joint], indexes: Set<Size>) -> [Text] {
  last = joints.last() else return []
  earlier = names_in(joints[..joints.size - 1], indexes)
  if any index in indexes { index == joints.size - 1 } { earlier + [last.name] } else { earlier }
}

spec fn behind_text(figure: Figure, behind: [Stretch]) -> [u8] {
  if behind.size == 0 { return "\nThe bus kept up.\n" }
  "\nThe bus fell behind:\n" + behind.flat_map(stretch => stretch_text(figure, stretch))
}

spec fn widest_name(joints: [Joint]) -> Int {
  last = joints.last() else return 5
  max(widest_name(joints[..joints.size - 1]), last.name.size)
}

spec fn cell(text: [u8]) -> [u8] { "  " + text.pad_start(9, ' ') }

spec fn row_text(width: Int, tick: [u8], joint: [u8], cells: [u8], cause: [u8]) -> [u8] {
  tick.pad_start(6, ' ') + "  " + joint.pad_end(width, ' ') + cells + "  " + cause + "\n"
}

spec fn miss_text(figure: Figure, miss: Miss) -> [u8] {
  opaque

  joint = figure.joints.get(miss.joint) else return []
  error = Int(miss.commanded) - miss.target
  cells = cell("{miss.target}")
    + cell("{miss.commanded}")
    + cell(if error > 0 { "+{error}" } else { "{error}" })
    + cell("{joint.tolerance}")
  cause = if could_be_closer(figure, miss) { "bus" } else { "limit" }
  row_text(widest_name(figure.joints), "{miss.tick}", joint.name, cells, cause)
}

spec fn heading_text(figure: Figure, count: Int) -> [u8] {
  cells = cell("target") + cell("commanded") + cell("error") + cell("tolerance")
  columns = row_text(widest_name(figure.joints), "tick", "joint", cells, "cause")
  "\nMissed tolerances: {count}\n".bytes + if count == 0 { [] } else { columns }
}
