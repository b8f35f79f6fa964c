// The buspack command. This is the only module that reads or writes anything.
import cli
import io
import system
import ./figure { Figure }
import ./frames_file
import ./planner
import ./playback { Pose }
import ./report
import ./show

// Fits an animatronic figure's joint movements into a limited serial bus.
type Command =
  | pack(figure: cli.File, targets: cli.File, PackOptions)  // save the frames, and print a report
  | decode(figure: cli.File, frames: cli.File)              // print the commanded positions as CSV

data PackOptions {
  out: cli.File,  // where to save the frames
}

Command is cli.Cli
PackOptions is cli.Cli { out as "-o --out FRAMES" }

type Failure = bad_input(Text) | write_failed(Text)

// Reads a file, and puts its name on any complaint about what's in it.
fn load<T: Owned, E: Shown>(file: cli.File, parse: fn(Str) -> T fails E) -> T {
  text = io.read_text(file.path()) catch e { fail Failure.bad_input(e.unquoted()) }
  parse(text) catch e { fail Failure.bad_input("{file.text()}: {e}") }
}

fn refuse_to_overwrite(input: cli.File, out: cli.File) {
  is_same = io.is_same_file(input.path(), out.path()) catch e {
    fail Failure.write_failed(e.unquoted())
  }

  if is_same {
    fail Failure.bad_input("--out would overwrite {input.text()}")
  }
}

fn pack(figure_file: cli.File, targets: cli.File, out: cli.File) -> u8 {
  described = load(figure_file, text => figure.parse(text))
  wanted = load(targets, text => show.parse(described, text))
  refuse_to_overwrite(figure_file, out)
  refuse_to_overwrite(targets, out)

  performance = planner.pack(wanted)
  io.save_or_print(
    out.path(),
    add => frames_file.write(described, performance, line => add(line)),
  ) catch e {
    fail Failure.write_failed("the frames weren't saved: {e.unquoted()}")
  }

  io.with_stdout(add => report.write(described, performance, text => add(text))) catch e {
    fail Failure.write_failed("the report is incomplete: {e}")
  }

  if performance.misses.is_empty() { 0 } else { 1 }
}

fn print_positions(figure: Figure, poses: [Pose]) {
  io.with_stdout(add => {
    add("tick,{figure.joints.map(joint => joint.name).join(",")}\n")
    for tick, pose in poses {
      var row = "{tick}"
      for position in pose { row.add(",{position}") }
      add("{row}\n")
    }
  }) catch e {
    fail Failure.write_failed("the positions are incomplete: {e}")
  }
}

fn decode(figure_file: cli.File, frames: cli.File) -> u8 {
  described = load(figure_file, text => figure.parse(text))
  traffic = load(frames, text => frames_file.parse(text))
  poses = playback.play(described, traffic) catch e {
    fail Failure.bad_input("{frames.text()}: {e}")
  }

  print_positions(described, poses)
  0
}

fn run(command: Command) -> u8 {
  match command {
    :pack(figure_file, targets, options) => pack(figure_file, targets, options.out)
    :decode(figure_file, frames) => decode(figure_file, frames)
  }
}

fn main() -> u8 {
  command = cli.read<Command>("buspack") catch e { return cli.report(e) }
  run(command) catch failure {
    match failure {
      :bad_input(message) => io.report(2, "buspack: {system.unquoted_line(message)}")
      :write_failed(message) => io.report(3, "buspack: {system.unquoted_line(message)}")
    }
  }
}
