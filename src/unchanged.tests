// Pins the frames and the report that `pack` gives on a bus with room to spare.
import codec
import sha256
import ./aim { Aiming }
import ./planner
import ./show { Ending, Show }
import ./testing/output { whole_frames_file, whole_report }
import ./testing/samples { roomy_budget }

fn frames_and_report(show: Show, aiming: Aiming, ending: Ending) -> Text {
  performance = planner.pack(show, aiming, ending)
  whole_frames_file(show.figure, performance) + whole_report(show.figure, performance)
}

test "a bus with room to spare gets the output that it always has" {
  (aiming, hash) = each(
    (Aiming.present, "b2a3b650a0b006dfc41626b62abfb04b34ff049741c0ba8c9ffcf7c6174cdb57"),
    (Aiming.ahead, "cb399e9f5b29c421f2d9decc5ceed396f02faea46ecdc0d2e773395c22f75cf9"),
  )

  var output = ""
  for seed in 0..240 {
    ending = Ending.all[seed % 2]
    drawn = samples.drawn_show(u64(seed), 1 + seed, roomy_budget(1 + seed), 60)
    drifting = samples.drifting_show(u64(seed), 12, roomy_budget(12), 60)
    output.add(frames_and_report(drawn, aiming, ending))
    output.add(frames_and_report(drifting, aiming, ending))
  }

  expect codec.hex(sha256.sha256(output)) == hash
}
