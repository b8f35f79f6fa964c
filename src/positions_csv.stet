// The CSV that `decode` prints: a column for each joint, and a row of positions for each tick.
import ./figure { Figure }
import ./playback { Pose }

pub fn header(figure: Figure) -> Text {
  "tick,{figure.joints.map(joint => joint.name).join(",")}\n"
}

pub spec fn row_text(tick: Int, pose: [u16]) -> [u8] {
  "{tick}".bytes + pose.flat_map(position => ",{position}".bytes) + "\n"
}

pub fn row(tick: Size, pose: Pose) -> Text {
  claim result == row_text(tick, pose)

  var line = "{tick}"
  for position in pose { line.add(",{position}") }
  line + "\n"
}
