// Runs the real main on a simulated machine, whose files are figure.json, show.csv and frames.
import json
import server/scenarios { CommandResult, run_command, write_file }
import ../figure { Figure, Joint, Name }
import ../main

pub fn on_machine(scene: fn()) { scenarios.run(main.main, autostart: false, scene) }

// Returns CSV with these rows, numbered from tick 0. Targets and positions both take this form.
fn table_of(joints: [Joint], rows: [Str]) -> Text {
  var text = "tick,{joints.map(joint => joint.name).join(",")}\n"
  for tick, row in rows { text.add("{tick},{row}\n") }
  text
}

pub fn write_show(budget: Size, joints: List<Joint>, rows: [Str]) {
  write_file("figure.json", json.encode(Figure { bytes_per_tick: budget, joints }))
  write_file("show.csv", table_of(joints, rows))
}

pub fn run_pack(options: Str = "") -> CommandResult {
  run_command("pack figure.json show.csv --out frames {options}")
}

pub fn run_decode() -> CommandResult { run_command("decode figure.json frames") }

pub fn check_positions(joints: [Joint], rows: [Str]) {
  expect run_decode() == CommandResult { stdout: table_of(joints, rows) }
}

pub fn refused(message: Str) -> CommandResult {
  CommandResult { exit_code: 2, stderr: "buspack: {message}\n" }
}

pub const no_misses = "The bus kept up.\n\nMissed tolerances: 0\n"
pub const miss_header = "  tick  joint     target  commanded      error  tolerance  cause\n"

// The report's rows for joints with no tolerance that the bus left at 0, short of this target.
pub fn left_at_zero(tick: Int, names: [Name], target: Int) -> Text {
  numbers = [target, 0, -target, 0].map(number => "{number}".pad_start(11)).join("")
  names.map(name => "     {tick}  {name.pad_end(5)}{numbers}  bus\n").join("")
}
