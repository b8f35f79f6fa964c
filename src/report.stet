// Tells the workshop how full the bus was, and where it fell behind.
import ./audit { Miss, Performance }
import ./figure { Figure, Joint }
import ./playback
import ./wire { Command }

part proofs/report

// The joint's limits allow a position that's closer to the target than the one it was given.
spec fn could_be_closer(figure: Figure, miss: Miss) -> Bool {
  joint = figure.joints.get(miss.joint) else return false
  (miss.commanded < miss.target and miss.commanded < joint.max)
    or (miss.commanded > miss.target and miss.commanded > joint.min)
}

pub spec fn are_possible(figure: Figure, misses: [Miss]) -> Bool {
  every miss in misses {
    figure.joints.get(miss.joint) is some(joint) and joint.min <= miss.commanded <= joint.max
  }
}

// A joint that's already as close as its limits allow isn't waiting for the bus.
fn is_bus_to_blame(figure: Figure, miss: Miss) -> Bool {
  proved require are_possible(figure, [miss])
  claim result == could_be_closer(figure, miss)

  // A limit is never blamed for a miss that a faster bus would have made smaller.
  claim result or every position in figure.joints[miss.joint].min..=figure.joints[miss.joint].max {
    (Int(position) - miss.target).abs() >= miss.error().abs()
  }

  miss.commanded != figure.joints[miss.joint].nearest(miss.target)
}

// Consecutive ticks on which the bus was behind, and the joints that waited.
data Stretch { first: Size, last: Size, joints: Set<Size> }

// The bus was behind on each of its ticks, and each of its joints waited on one of them.
spec fn Stretch.is_true(self, figure: Figure, misses: [Miss]) -> Bool {
  @first <= @last
    and (every tick in @first..=@last {
      any miss in misses { miss.tick == tick and could_be_closer(figure, miss) }
    })
    and every joint in @joints {
      any miss in misses {
        miss.joint == joint and @first <= miss.tick <= @last and could_be_closer(figure, miss)
      }
    }
}

spec fn Stretch.covers(self, miss: Miss) -> Bool {
  @first <= miss.tick <= @last and @joints.has(miss.joint)
}

// The stretches are true, leave out no joint that waited, and are in order with a gap between them.
spec fn are_the_stretches(figure: Figure, misses: [Miss], found: [Stretch]) -> Bool {
  (every stretch in found { stretch.is_true(figure, misses) })
    and (every miss in misses {
      if could_be_closer(figure, miss) {
        any stretch in found { stretch.covers(miss) }
      }
    })
    and every at in 1..found.size { found[at - 1].last + 1 < found[at].first }
}

pub spec fn are_in_order(misses: [Miss]) -> Bool {
  every at in 1..misses.size { misses[at - 1].tick <= misses[at].tick }
}

fn stretches(figure: Figure, misses: [Miss]) -> List<Stretch> {
  proved require are_possible(figure, misses) and are_in_order(misses)
  claim are_the_stretches(figure, misses, result)

  var found = List<Stretch>()
  for done, miss in misses {
    invariant are_the_stretches(figure, misses[..done], found)
    invariant found.size == 0 or (done > 0 and found[found.size - 1].last <= misses[done - 1].tick)

    if not is_bus_to_blame(figure, miss) { continue }
    if not (found.last() is some(latest) and miss.tick <= latest.last + 1) {
      found.push(Stretch { first: miss.tick, last: miss.tick, joints: Set() })
    }

    edit stretch = found[found.size - 1]
    stretch.last = miss.tick
    stretch.joints.add(miss.joint)
  }

  found
}

fn Stretch.line(self, figure: Figure) -> Text {
  claim result == stretch_text(figure, self)

  ticks = if @first == @last { "tick {@first}" } else { "ticks {@first}-{@last}" }
  var names = List<Text>()
  for index, joint in figure.joints {
    if @joints.has(index) { names.push(joint.name) }
  }

  "  {ticks}: {names.join(", ")}\n"
}

// It's wide enough that no total over a show can overflow.
type Total = i128

data Usage {
  ticks: Size = 0,
  busiest: Size = 0,
  total: Total = 0,
  escapes: Total = 0,
  writes: Total = 0,
  grouped: Total = 0,
  stages: Total = 0,
  triggers: Total = 0,
}

fn Usage.of(traffic: [List<u8>]) -> Usage {
  proved require every bytes in traffic { wire.decode(bytes) returns _ }
  claim result.measures(traffic)

  var usage = Usage {}
  for tick, bytes in traffic {
    invariant usage.measures(traffic[..tick]) and usage.largest_total() <= tick * (1 << 48)

    commands = audit.commands_of(bytes)
    usage.ticks += 1
    usage.busiest = max(usage.busiest, bytes.size)
    usage.total += bytes.size
    usage.escapes += bytes.count(byte => byte == wire.escape_byte)
    usage.writes += commands.count(command => command is :write(_))
    usage.grouped += commands.count(command => command is :write_group(_))
    usage.stages += commands.count(command => command is :stage(_, _))
    usage.triggers += commands.count(command => command is :trigger(_))
  }

  usage
}

fn Usage.text(self, budget: Size) -> Text {
  claim result == usage_text(self, budget)

  """
    Ticks:  {@ticks}
    Bytes:  {@total}, with {@escapes} for escapes. The busiest tick has {@busiest} of {budget}.
    Frames: {@writes} individual, {@grouped} grouped, {@stages} staging, {@triggers} trigger

    """
}

// The columns have set widths, so that a long list can be written a row at a time.
fn row(name_width: Int, tick: Str, joint: Str, numbers: [Text], cause: Str) -> Text {
  claim result == row_text(name_width, tick, joint, numbers.flat_map(number => cell(number)), cause)

  var line = "{tick.pad_start(6)}  {joint.pad_end(name_width)}"
  for number in numbers { line.add("  {number.pad_start(9)}") }
  line + "  {cause}\n"
}

fn miss_row(figure: Figure, name_width: Int, miss: Miss) -> Text {
  proved require are_possible(figure, [miss]) and name_width == widest_name(figure.joints)
  claim result == miss_text(figure, miss)

  joint = figure.joints[miss.joint]
  error = if miss.error() > 0 { "+{miss.error()}" } else { "{miss.error()}" }
  numbers = ["{miss.target}", "{miss.commanded}", error, "{joint.tolerance}"]
  cause = if is_bus_to_blame(figure, miss) { "bus" } else { "limit" }
  row(name_width, "{miss.tick}", joint.name, numbers, cause)
}

fn name_column_width(figure: Figure) -> Int {
  claim result == widest_name(figure.joints)

  var width = "joint".size
  for joint in figure.joints { width = max(width, joint.name.size) }
  width
}

fn describe_stretches(figure: Figure, behind: [Stretch]) -> Text {
  claim result == behind_text(figure, behind)

  if behind.is_empty() { return "\nThe bus kept up.\n" }
  var text = "\nThe bus fell behind:\n"
  for stretch in behind { text.add(stretch.line(figure)) }
  text
}

fn heading(figure: Figure, miss_count: Size) -> Text {
  claim result == heading_text(figure, miss_count)

  title = "\nMissed tolerances: {miss_count}\n"
  if miss_count == 0 { return title }
  title + row(
    name_column_width(figure),
    "tick",
    "joint",
    ["target", "commanded", "error", "tolerance"],
    "cause",
  )
}

// All that comes before the misses' rows.
pub spec fn is_summary(text: [u8], figure: Figure, performance: Performance) -> Bool {
  any usage: Usage {
    any behind: List<Stretch> {
      usage.measures(performance.traffic)
        and are_the_stretches(figure, performance.misses, behind)
        and text
          == usage_text(usage, figure.bytes_per_tick)
            + behind_text(figure, behind)
            + heading_text(figure, performance.misses.size)
    }
  }
}

pub fn summary(figure: Figure, performance: Performance) -> Text {
  proved require every bytes in performance.traffic { wire.decode(bytes) returns _ }
  proved require are_possible(figure, performance.misses) and are_in_order(performance.misses)
  claim is_summary(result, figure, performance)
  claim never panics

  usage = Usage.of(performance.traffic)
  behind = stretches(figure, performance.misses)
  usage.text(figure.bytes_per_tick)
    + describe_stretches(figure, behind)
    + heading(figure, performance.misses.size)
}

// A row for each miss, with its tick, its joint, its exact error and its cause.
pub spec fn rows(figure: Figure, misses: [Miss]) -> [u8] {
  misses.flat_map(miss => miss_text(figure, miss))
}

pub fn write_rows<E>(figure: Figure, misses: [Miss], add: fn(Str) fails E) {
  proved require are_possible(figure, misses)

  name_width = name_column_width(figure)
  for miss in misses { add(miss_row(figure, name_width, miss)) }
}
