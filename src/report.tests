import ./planner
import ./show { Show, Target }
import ./testing/output { whole_report }
import ./testing/samples { Budget }

fn face_report(budget: Size, targets: List<List<Target>>) -> Text {
  face = samples.face(budget)
  whole_report(face, planner.pack(Show { figure: face, targets }))
}

test "a show that fits has a short report" {
  expect face_report(12, [[125, 0, 0], [125, 7, 7]]) == """
    Ticks:  2
    Bytes:  15, with 1 for escapes. The busiest tick has 9 of 12.
    Frames: 1 individual, 1 grouped, 0 staging, 0 trigger

    The bus kept up.

    Missed tolerances: 0

    """
}

test "each miss has a row, and neighboring ticks make one stretch" {
  expect face_report(0, [[0, 0, 21], [6, 0, 0], [0, -3, 0], [0, 900, 0]]) == """
    Ticks:  4
    Bytes:  0, with 0 for escapes. The busiest tick has 0 of 0.
    Frames: 0 individual, 0 grouped, 0 staging, 0 trigger

    The bus fell behind:
      ticks 0-1: jaw, right
      tick 3: left

    Missed tolerances: 4
      tick  joint     target  commanded      error  tolerance  cause
         0  right         21          0        -21         20  bus
         1  jaw            6          0         -6          5  bus
         2  left          -3          0         +3          0  limit
         3  left         900          0       -900          0  bus

    """
}

test "a limit isn't blamed on the bus" {
  text = face_report(12, [[1200, 0, 0]])
  expect text.contains("The bus kept up.") and text.ends_with("-200          5  limit\n")
}

// Works out the lines of the stretches and the words of each miss's row, from the poses alone.
fn model(show: Show, poses: [List<u16>]) -> (List<Text>, List<Text>) {
  joints = show.figure.joints
  var rows = List<Text>(), waited = poses.map(_ => joints.map(_ => false))
  for tick, pose in poses {
    for index, joint in joints {
      error = Int(pose[index]) - show.targets[tick][index]
      if error.abs() <= joint.tolerance { continue }
      waited[tick][index] = pose[index] != if error > 0 { joint.min } else { joint.max }
      numbers =
        "{show.targets[tick][index]} {pose[index]} {if error > 0 { "+" } else { "" }}{error}"
      cause = if waited[tick][index] { "bus" } else { "limit" }
      rows.push("{tick} {joint.name} {numbers} {joint.tolerance} {cause}")
    }
  }

  var behind = List<Text>(), first = 0
  for run in waited.chunks_by(flags => flags.has(true)) {
    var names = List<Text>()
    for index, joint in joints {
      if run.any(flags => flags[index]) { names.push(joint.name) }
    }

    ticks = if run.size == 1 { "tick {first}" } else { "ticks {first}-{first + run.size - 1}" }
    if not names.is_empty() { behind.push("  {ticks}: {names.join(", ")}") }
    first += run.size
  }

  (behind, rows)
}

type FewJoints = Int where 1 <= it <= 16

test "the stretches and the rows agree with a plain model" (
  seed: u64,
  count: FewJoints,
  budget: Budget,
) {
  show = samples.drawn_show(seed, count, budget, 60)
  performance = planner.pack(show)
  text = whole_report(show.figure, performance)

  (behind, rows) = model(show, performance.poses)
  sections = text.split_text("\n\n").map(section => section.lines().map(line => Text(line)))
  expect sections.size == 3
  expect sections[1][0]
    == if behind.is_empty() { "The bus kept up." } else { "The bus fell behind:" }
  expect sections[1][1..] == behind
  expect sections[2][0] == "Missed tolerances: {rows.size}"
  expect sections[2].size == if rows.is_empty() { 1 } else { 2 + rows.size }
  expect sections[2].last_items(rows.size).map(line => line.words().list().join(" ")) == rows
}
