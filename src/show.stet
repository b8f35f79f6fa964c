// A show is a figure, and a target for each of its joints on each tick.
import csv
import ./figure { Figure }

// A target may be beyond its joint's limits, and even beyond what the bus can carry.
pub type Target = i32

pub data Show { figure: Figure, targets: List<List<Target>> }
  where every row in targets { row.size == figure.joints.size }

// Whether the frames leave the figure where the show did, or go on until it's home.
pub type Ending = in_place | parked

pub type Mistake =
  | no_tick_column
  | unknown_joint(Text)
  | wrong_tick(line: Size, expected: Size)
  | bad_target(line: Size, joint: Text)

pub Mistake is Shown {
  fn text(self) -> LogLine {
    match self {
      :no_tick_column => "the first column has to be named tick"
      :unknown_joint(name) => "the figure has no joint named {name}"
      :wrong_tick(line, expected) => "line {line}: expected tick {expected}"
      :bad_target(line, joint) => "line {line}: {joint}'s target isn't a whole number of 32 bits"
    }
  }
}

// Returns the index of the joint in each column after the first.
fn joint_columns(figure: Figure, header: [Text]) -> List<Size> {
  if header.first() != "tick" { fail Mistake.no_tick_column }
  header[1..].map(name => {
    figure.joints.find_where(joint => joint.name == name) else fail Mistake.unknown_joint(name)
  })
}

fn parse_target(cell: Str) -> Target? { i32.of(try cell.to_int()) }

// Reads targets from CSV. A joint keeps its last target through an empty cell, starting from home.
pub fn parse(take figure: Figure, text: Str) -> Show {
  var reader = csv.named_reader(text, ',')
  reader.rename_columns(name => name.trim())
  columns = joint_columns(figure, reader.names)

  var targets = List<List<Target>>(), row = figure.joints.map(joint => Target(joint.home))
  while reader.next() {
    if reader.row[0].trim().parse_digits(10) != targets.size {
      fail Mistake.wrong_tick(reader.line, targets.size)
    }

    for column, index in columns {
      cell = reader.row[column + 1].trim()
      if cell.is_empty() { continue }
      row[index] =
        parse_target(cell) else fail Mistake.bad_target(reader.line, figure.joints[index].name)
    }

    targets.push(row)
  }

  Show { figure, targets }
}
