// Tells the workshop how full the bus was, and where it fell behind.
import ./audit { Miss, Performance }
import ./figure { Figure }
import ./wire

// A joint that's already as close as its limits allow isn't waiting for the bus.
fn is_bus_to_blame(figure: Figure, miss: Miss) -> Bool {
  miss.commanded != figure.joints[miss.joint].nearest(miss.target)
}

// Consecutive ticks on which the bus was behind, and the joints that waited.
data Stretch { first: Size, last: Size, joints: Set<Size> }

fn stretches(figure: Figure, misses: [Miss]) -> List<Stretch> {
  var found = List<Stretch>()
  for miss in misses {
    if not is_bus_to_blame(figure, miss) { continue }
    if not (found.last() is some(latest) and miss.tick <= latest.last + 1) {
      found.push(Stretch { first: miss.tick, last: miss.tick, joints: Set() })
    }

    edit stretch = found[found.size - 1]
    stretch.last = miss.tick
    stretch.joints.add(miss.joint)
  }

  found
}

fn Stretch.line(self, figure: Figure) -> Text {
  ticks = if @first == @last { "tick {@first}" } else { "ticks {@first}-{@last}" }
  names = @joints.keys().sorted().map(index => figure.joints[index].name)
  "  {ticks}: {names.join(", ")}\n"
}

fn usage(figure: Figure, traffic: [List<u8>]) -> Text {
  var writes = 0, grouped = 0, stages = 0, triggers = 0, busiest = 0
  for bytes in traffic {
    busiest = max(busiest, bytes.size)
    for command in wire.decode(bytes) catch _ { panic("audited bytes decode") } {
      match command {
        :write(_) => writes += 1
        :write_group(_) => grouped += 1
        :stage(_, _) => stages += 1
        :trigger(_) => triggers += 1
      }
    }
  }

  total = traffic.sum(bytes => bytes.size)
  escapes = traffic.sum(bytes => bytes.count(byte => byte == wire.escape_byte))
  """
    Ticks:  {traffic.size}
    Bytes:  {total}, with {escapes} for escapes. The busiest tick has {busiest} of {figure.bytes_per_tick}.
    Frames: {writes} individual, {grouped} grouped, {stages} staging, {triggers} trigger

    """
}

// The columns have set widths, so that a long list can be written a row at a time.
fn row(name_width: Int, tick: Str, joint: Str, numbers: [Text], cause: Str) -> Text {
  var line = "{tick.pad_start(6)}  {joint.pad_end(name_width)}"
  for number in numbers { line.add("  {number.pad_start(9)}") }
  line + "  {cause}\n"
}

fn miss_row(figure: Figure, name_width: Int, miss: Miss) -> Text {
  joint = figure.joints[miss.joint]
  error = if miss.error() > 0 { "+{miss.error()}" } else { "{miss.error()}" }
  numbers = ["{miss.target}", "{miss.commanded}", error, "{joint.tolerance}"]
  cause = if is_bus_to_blame(figure, miss) { "bus" } else { "limit" }
  row(name_width, "{miss.tick}", joint.name, numbers, cause)
}

pub fn write<E>(figure: Figure, performance: Performance, add: fn(Str) fails E) {
  add(usage(figure, performance.traffic))

  behind = stretches(figure, performance.misses)
  add(if behind.is_empty() { "\nThe bus kept up.\n" } else { "\nThe bus fell behind:\n" })
  for stretch in behind { add(stretch.line(figure)) }

  add("\nMissed tolerances: {performance.misses.size}\n")
  if performance.misses.is_empty() { return }
  var name_width = "joint".size
  for joint in figure.joints { name_width = max(name_width, joint.name.size) }
  add(row(name_width, "tick", "joint", ["target", "commanded", "error", "tolerance"], "cause"))
  for miss in performance.misses { add(miss_row(figure, name_width, miss)) }
}
