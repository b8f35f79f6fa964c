import ./planner
import ./samples
import ./show { Show, Target }

fn face_report(budget: Size, targets: List<List<Target>>) -> Text {
  face = samples.face(budget)
  var text = ""
  write(face, planner.pack(Show { figure: face, targets }), piece => text.add(piece))
  text
}

test "a show that fits has a short report" {
  expect face_report(12, [[125, 0, 0], [125, 7, 7]]) == """
    Ticks:  2
    Bytes:  15, with 1 for escapes. The busiest tick has 9 of 12.
    Frames: 1 individual, 1 grouped, 0 staging, 0 trigger

    The bus kept up.

    Missed tolerances: 0

    """
}

test "each miss has a row, and neighboring ticks make one stretch" {
  expect face_report(0, [[0, 0, 21], [6, 0, 0], [0, -3, 0], [0, 900, 0]]) == """
    Ticks:  4
    Bytes:  0, with 0 for escapes. The busiest tick has 0 of 0.
    Frames: 0 individual, 0 grouped, 0 staging, 0 trigger

    The bus fell behind:
      ticks 0-1: jaw, right
      tick 3: left

    Missed tolerances: 4
      tick  joint     target  commanded      error  tolerance  cause
         0  right         21          0        -21         20  bus
         1  jaw            6          0         -6          5  bus
         2  left          -3          0         +3          0  limit
         3  left         900          0       -900          0  bus

    """
}

test "a limit isn't blamed on the bus" {
  text = face_report(12, [[1200, 0, 0]])
  expect text.contains("The bus kept up.") and text.ends_with("-200          5  limit\n")
}
