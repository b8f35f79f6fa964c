// Collects the text that `pack` writes a piece at a time.
import ../audit { Performance }
import ../figure { Figure }
import ../frames_file
import ../report

pub fn whole_frames_file(figure: Figure, performance: Performance) -> Text {
  var text = ""
  frames_file.write(figure, performance, line => text.add(line))
  text
}

pub fn whole_report(figure: Figure, performance: Performance) -> Text {
  var text = report.summary(figure, performance)
  report.write_rows(figure, performance.misses, row => text.add(row))
  text
}
