// What an aim is, in README.md's terms, and what stays true of a run as it slides.
part of aim

// The position is within the joint's limits, and within tolerance of its targets in `first..end`.
spec fn serves(show: Show, index: Int, position: Int, first: Int, end: Int) -> Bool {
  joint = show.figure.joints[index]
  joint.min <= position <= joint.max and every tick in first..end {
    (position - show.targets[tick][index]).abs() <= joint.tolerance
  }
}

spec fn can_serve(show: Show, index: Int, first: Int, end: Int) -> Bool {
  any position: Int { serves(show, index, position, first, end) }
}

spec fn is_resting(show: Show, index: Int, tick: Int) -> Bool {
  every later in tick..min(tick + 4, show.targets.size) {
    show.targets[later][index] == show.targets[tick][index]
  }
}

// The run `tick..end` is as long as it can be, and the aim serves it nearest to its last target.
spec fn is_best_for_run(show: Show, index: Int, aim: Int, tick: Int, end: Int) -> Bool {
  last = show.targets[end - 1][index]
  serves(show, index, aim, tick, end)
    and (every earlier in tick..end - 1 { not is_resting(show, index, earlier) })
    and (is_resting(show, index, end - 1) or not can_serve(show, index, tick, end + 1))
    and every other: Int {
      if serves(show, index, other, tick, end) { (aim - last).abs() <= (other - last).abs() }
    }
}

spec fn is_on_target(joint: Joint, position: Int, target: Int) -> Bool {
  position
    == if target < joint.min { joint.min } else if target > joint.max { joint.max } else { target }
}

spec fn is_aim(show: Show, aiming: Aiming, index: Int, tick: Int, aim: Int) -> Bool {
  if aiming is :ahead and can_serve(show, index, tick, tick + 1) {
    any end in tick + 1..=show.targets.size { is_best_for_run(show, index, aim, tick, end) }
  } else {
    is_on_target(show.figure.joints[index], aim, show.targets[tick][index])
  }
}

// A joint that's put here is within its limits, and has no miss that another position would avoid.
spec fn is_harmless(joint: Joint, aim: Int, target: Int) -> Bool {
  joint.min <= aim <= joint.max and every other in joint.min..=joint.max {
    if (Int(other) - target).abs() <= joint.tolerance { (aim - target).abs() <= joint.tolerance }
  }
}

// The span has just the positions that serve `first..end`.
spec fn Span.is_for(self, show: Show, index: Int, first: Int, end: Int) -> Bool {
  every position: Int {
    (@low <= position <= @high) == serves(show, index, position, first, end)
  }
}

proof fn spans_join(
  show: Show,
  index: Int,
  older: Span,
  newer: Span,
  first: Int,
  middle: Int,
  end: Int,
) {
  require 0 <= index < show.figure.joints.size, 0 <= first <= middle <= end <= show.targets.size
  require older.is_for(show, index, first, middle), newer.is_for(show, index, middle, end)

  spec whole = older.overlap(newer)
  claim whole.is_for(show, index, first, end)
  claim can_serve(show, index, first, end) == not whole.is_empty()
}

spec fn Run.starts_at(self, show: Show, index: Int, tick: Int) -> Bool {
  middle = tick + @older.size
  0 <= index < show.figure.joints.size
    and 0 <= tick
    and middle <= @end <= show.targets.size
    and (every at, span in @older { span.is_for(show, index, middle - 1 - at, middle) })
    and @newer.is_for(show, index, middle, @end)
    and (every earlier in tick..@end - 1 { not is_resting(show, index, earlier) })
    and (@end <= tick + 1 or can_serve(show, index, tick, @end))
}
