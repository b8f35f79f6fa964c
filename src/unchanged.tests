// Pins the frames and the report that `pack` gives without --park: rule 11 of NOTES.md.
import codec
import sha256
import ./aim { Aiming }
import ./frames_file
import ./planner
import ./report
import ./samples
import ./show { Show }

fn frames_and_report(show: Show, aiming: Aiming) -> Text {
  performance = planner.pack(show, aiming)
  var output = ""
  frames_file.write(show.figure, performance, line => output.add(line))
  output.add(report.summary(show.figure, performance))
  report.write_rows(show.figure, performance.misses, row => output.add(row))
  output
}

test "without aiming ahead, the output is what it was before there was such an option" {
  var output = ""
  for seed in 0..240 {
    show = samples.drawn_show(u64(seed), 1 + seed, [0, 5, 9, 12, 20, 64, 900][seed % 7], 60)
    output.add(frames_and_report(show, :present))
  }

  expect codec.hex(sha256.sha256(output))
    == "ac213f42e2951c4ac1b00af24073a388b48f41db4aa9398473539864f33aa9bb"
}

test "aiming ahead, the output is what it was before there was parking" {
  var output = ""
  for seed in 0..120 {
    budget = [0, 5, 9, 12, 20, 64, 900][seed % 7]
    output.add(frames_and_report(samples.drawn_show(u64(seed), 1 + 2 * seed, budget, 60), :ahead))
    output.add(frames_and_report(samples.drifting_show(u64(seed), 12, budget, 60), :ahead))
  }

  expect codec.hex(sha256.sha256(output))
    == "6b39c18ab14d34956d813f960addede2aa02d0c0d368b09acb14c05446c87182"
}
