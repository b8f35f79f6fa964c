import tasks
import ./testing/samples

fn targets_in(text: Str) -> List<List<Target>> { parse(samples.face(12), text).targets }

test "columns are matched to joints by name" {
  expect targets_in("tick, right, jaw, left\r\n0, 3, 1, 2\r\n1,-6,70000,5\r\n")
    == [[1, 2, 3], [70000, 5, -6]]
  expect targets_in("tick,jaw\n").is_empty()
}

test "an empty cell holds the last target, and a joint with none stays at home" {
  var face = samples.face(12)
  face.joints[0].home = 40
  face.joints[2].home = 60
  expect parse(face, "tick,jaw,left\n0,,7\n1,9,\n2,,\n").targets
    == [[40, 7, 60], [9, 7, 60], [9, 7, 60]]
}

test "a wrong header is refused" {
  expect targets_in(each("", "jaw,tick\n")) fails Mistake.no_tick_column
  expect targets_in("tick,jaws\n") fails Mistake.unknown_joint("jaws")
  expect targets_in(each("tick,jaw,jaw\n", "tick,jaw, jaw\n")) fails csv.ParseError {
    kind: :duplicate_column,
    ..,
  }
}

test "a wrong row is refused" {
  expect targets_in("tick,jaw\n0,1\n{each("0", "2", "", "-1")},1\n") fails Mistake.wrong_tick(3, 1)
  expect targets_in("tick,jaw\n0,{each("1.5", "x", "2147483648")}\n") fails Mistake.bad_target(
    2,
    "jaw",
  )
  expect targets_in(each("tick,jaw\n0\n", "tick,jaw\n0,1,2\n")) fails csv.ParseError {
    kind: :wrong_cell_count,
    ..,
  }
}

test "damaged text is read or refused, without a panic or a hang" (place: u8, byte: u8?) {
  var input = copy "tick,jaw,left\n0,10,\n1,\"-2\",30\n".bytes
  index = Int(place) % input.size
  if byte is some(changed) { input[index] = changed } else { input.truncate(index) }
  _ = tasks.isolated(
    limits: tasks.Limits { cpu: :total(1s) },
    () => targets_in(input.utf8_lossy()).size catch _ { 0 },
  )
}
