// Pins the frames and the report that `pack` gives without --aim-ahead: rule 11 of NOTES.md.
import codec
import sha256
import ./frames_file
import ./planner
import ./report
import ./samples

test "without aiming ahead, the output is what it was before there was such an option" {
  var output = ""
  for seed in 0..240 {
    show = samples.drawn_show(u64(seed), 1 + seed, [0, 5, 9, 12, 20, 64, 900][seed % 7], 60)
    performance = planner.pack(show)
    frames_file.write(show.figure, performance, line => output.add(line))
    output.add(report.summary(show.figure, performance))
    report.write_rows(show.figure, performance.misses, row => output.add(row))
  }

  expect codec.hex(sha256.sha256(output))
    == "ac213f42e2951c4ac1b00af24073a388b48f41db4aa9398473539864f33aa9bb"
}
