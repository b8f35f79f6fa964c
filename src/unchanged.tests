// Pins the frames and the report that `pack` gives on a bus with room to spare.
import codec
import sha256
import ./aim { Aiming }
import ./frames_file
import ./planner
import ./report
import ./samples
import ./show { Ending, Show }

fn frames_and_report(show: Show, aiming: Aiming, ending: Ending) -> Text {
  performance = planner.pack(show, aiming, ending)
  var output = ""
  frames_file.write(show.figure, performance, line => output.add(line))
  output.add(report.summary(show.figure, performance))
  report.write_rows(show.figure, performance.misses, row => output.add(row))
  output
}

// One write can hold all of the joints, even with everything escaped.
fn roomy_budget(joints: Size) -> Size { 4 + 6 * joints }

test "a bus with room to spare gets the output that it always has" {
  (aiming, hash) = each(
    (Aiming.present, "b2a3b650a0b006dfc41626b62abfb04b34ff049741c0ba8c9ffcf7c6174cdb57"),
    (Aiming.ahead, "cb399e9f5b29c421f2d9decc5ceed396f02faea46ecdc0d2e773395c22f75cf9"),
  )

  var output = ""
  for seed in 0..240 {
    ending = Ending.all[seed % 2]
    drawn = samples.drawn_show(u64(seed), 1 + seed, roomy_budget(1 + seed), 60)
    drifting = samples.drifting_show(u64(seed), 12, roomy_budget(12), 60)
    output.add(frames_and_report(drawn, aiming, ending))
    output.add(frames_and_report(drifting, aiming, ending))
  }

  expect codec.hex(sha256.sha256(output)) == hash
}
