// Holds the planner to how well it does on a lifelike show. A planner that missed far more could
// still keep every rule, as long as it reported its misses.
import random { Rng }
import ./aim { Aiming }
import ./figure { Figure, Joint }
import ./planner
import ./show { Show, Target }

// A part eases to a new pose over `glide` ticks or up to twice that, and then rests for a while.
table Part   | joints: Int | is_group: Bool | tolerance: u16 | glide: Int | longest_rest: Int {
  jaw        | 1           | false          | 25             | 3          | 6
  lips       | 4           | false          | 40             | 5          | 20
  lids       | 2           | true           | 15             | 3          | 150
  eyes       | 4           | true           | 10             | 4          | 80
  brows      | 2           | true           | 20             | 10         | 120
  neck       | 3           | false          | 15             | 25         | 50
  torso      | 3           | false          | 10             | 60         | 20
  left_arm   | 4           | true           | 25             | 30         | 100
  right_arm  | 4           | true           | 25             | 30         | 100
  left_hand  | 5           | true           | 40             | 12         | 150
  right_hand | 5           | true           | 40             | 12         | 150
}

// A minute, at 50 ticks a second.
const ticks = 3000

// Returns the targets of one part's joints on each tick.
fn motion(edit rng: Rng, part: Part) -> List<List<Target>> {
  var rows = List<List<Target>>(), from = List.filled(part.joints, Target(500))
  while rows.size < ticks {
    rows.grow_by(rng.below(part.longest_rest + 1), from)
    to = from.map(_ => Target(rng.below(1001)))
    length = part.glide + rng.below(part.glide + 1)
    for step in 1..=length {
      eased = 1000 * step * step * (3 * length - 2 * step) / length.pow(3)
      rows.push(
        List.filled_by(
          part.joints,
          at => Target(from[at] + (Int(to[at]) - from[at]) * eased / 1000),
        )
      )
    }

    from = to
  }

  rows
}

fn lifelike_show(seed: u64, budget: Size) -> Show {
  var rng = random.new(seed), joints = List<Joint>(), targets = List.filled(ticks, List<Target>())
  for part in Part.all {
    for number in 0..part.joints {
      joints.push(Joint {
        name: "{part.name}{number}",
        address: u8(100 + joints.size),
        min: 0,
        max: 1000,
        home: 500,
        tolerance: part.tolerance,
        group: if part.is_group { part.name } else { none },
      })
    }

    rows = motion(edit rng, part)
    for tick in 0..ticks { targets[tick].extend(rows[tick]) }
  }

  Show { figure: Figure { bytes_per_tick: budget, joints }, targets }
}

// Returns the number of misses in three shows, and how far beyond their tolerances they are in all.
fn score(budget: Size, aiming: Aiming) -> (Int, Int) {
  var misses = 0, excess = 0
  for seed in 0..3 {
    show = lifelike_show(u64(seed), budget)
    for miss in planner.pack(show, aiming).misses {
      misses += 1
      excess += miss.error().abs() - show.figure.joints[miss.joint].tolerance
    }
  }

  (misses, excess)
}

// Each ceiling is about 5% above what the planner scores. If it gets better, lower them.
test "smooth moves on a tight budget miss no more than they did" {
  (budget, most_misses, most_excess) = each(
    (12, 64_000, 5_170_000),
    (20, 20_000, 637_000),
    (28, 5000, 104_000),
    (40, 400, 4300),
    (64, 0, 0),
  )

  (misses, excess) = score(budget, :present)
  expect misses <= most_misses
  expect excess <= most_excess
}

test "aiming ahead, they miss far less" {
  (budget, most_misses, most_excess) =
    each((12, 40_800, 3_160_000), (20, 5240, 187_000), (28, 340, 9400), (40, 0, 0), (64, 0, 0))

  (misses, excess) = score(budget, :ahead)
  expect misses <= most_misses
  expect excess <= most_excess
}
