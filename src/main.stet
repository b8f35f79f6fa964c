// The buspack command. This is the only module that reads or writes anything.
import cli
import file_details
import io
import system
import ./aim { Aiming }
import ./audit { Miss, Performance }
import ./figure { Figure }
import ./frames_file
import ./planner
import ./playback { Pose }
import ./positions_csv
import ./report
import ./show { Ending }

part out_checks

// Fits an animatronic figure's joint movements into a limited serial bus.
type Command =
  | pack(figure: cli.File, targets: cli.File, PackOptions)  // save the frames, and print a report
  | decode(figure: cli.File, frames: cli.File)              // print the commanded positions as CSV

data PackOptions {
  out: cli.File,    // where to save the frames
  aim_ahead: Bool,  // aim ahead within tolerance, and settle at rest
  park: Bool,       // send the figure home when the show ends
}

Command is cli.Cli
PackOptions is cli.Cli { out as "-o --out FRAMES" }

type Failure = bad_input(Text) | write_failed(Text)

// Reads a file, and puts its name on any complaint about what's in it.
fn load<T: Owned, E: Shown>(file: cli.File, parse: fn(Str) -> T fails E) -> T {
  text = io.read_text(file.path()) catch e { fail Failure.bad_input(e.unquoted()) }
  parse(text) catch e { fail Failure.bad_input("{file.text()}: {e}") }
}

fn save_frames(figure: Figure, performance: Performance, out: cli.File) {
  proved require every bytes in performance.traffic { playback.is_safe_tick(figure, bytes) }
  claim if succeeds { io.save_or_print returned _ }
  claim never panics

  io.save_or_print(
    out.path(),
    add => frames_file.write(figure, performance, line => add(line)),
  ) catch e {
    fail Failure.write_failed("the frames weren't saved: {e.unquoted()}")
  }
}

fn print_report(figure: Figure, summary: Str, misses: [Miss]) {
  proved require report.are_possible(figure, misses)
  claim never panics
  claim if succeeds { io.printed() == summary.bytes + report.rows(figure, misses) }

  io.with_stdout(add => {
    add(summary)
    report.write_rows(figure, misses, row => add(row))
  }) catch e {
    fail Failure.write_failed("the report is incomplete: {e}")
  }
}

fn pack(
  figure_file: cli.File,
  targets: cli.File,
  out: cli.File,
  aiming: Aiming,
  ending: Ending,
) -> u8 {
  claim never panics

  // The frames, the report and the exit code all come from one packing of the show that was read.
  claim before planner.pack(packed, _, _) { last show.parse returned parsed and parsed == packed }
  claim before planner.pack(packed, _, _) {
    last figure.parse returned read and read == packed.figure
  }

  claim before planner.pack(_, aimed, ended) { aimed == aiming and ended == ending }
  claim planner.pack.calls.size <= 1 and print_report.calls.size <= 1
  claim before save_frames(saved_for, saved, _) {
    last planner.pack(packed, _, _) returned performance
      and saved_for == packed.figure
      and saved == performance
  }

  claim before print_report(printed_for, summary, misses) {
    save_frames returned _
      and last planner.pack(packed, _, _) returned performance
      and printed_for == packed.figure
      and report.is_summary(summary, packed.figure, performance)
      and misses == performance.misses
  }

  claim if succeeds {
    print_report returned _
      and last planner.pack returned performance
      and result == if performance.misses.size == 0 { 0 } else { 1 }
  }

  claim never uses Stdout except [save_frames, print_report]

  // The frames go to --out, and only once it's known to be neither input nor the report's file.
  claim before save_frames(_, _, file) {
    file == out
      and refuse_to_overwrite(input: figure_file, out: out) returned _
      and refuse_to_overwrite(input: targets, out: out) returned _
      and refuse_to_lose_report(out) returned _
  }

  described = load(figure_file, text => figure.parse(text))
  wanted = load(targets, text => show.parse(described, text))
  refuse_to_overwrite(figure_file, out)
  refuse_to_overwrite(targets, out)
  refuse_to_lose_report(out)

  performance = planner.pack(wanted, aiming, ending) catch e {
    fail Failure.bad_input("{figure_file.text()}: {e}")
  }

  save_frames(described, performance, out)
  print_report(described, report.summary(described, performance), performance.misses)
  if performance.misses.is_empty() { 0 } else { 1 }
}

fn print_positions(figure: Figure, poses: [Pose]) {
  claim if succeeds {
    io.printed()
      == positions_csv.header(figure).bytes + range_list(0, poses.size)
        .flat_map(tick => positions_csv.row_text(tick, poses.get(tick) else []))
  }

  header = positions_csv.header(figure)
  io.with_stdout(add => {
    add(header)
    for tick, pose in poses { add(positions_csv.row(tick, pose)) }
  }) catch e {
    fail Failure.write_failed("the positions are incomplete: {e}")
  }
}

fn decode(figure_file: cli.File, frames: cli.File) -> u8 {
  claim never panics

  // It prints where the commands in the file put each joint, on each of the file's ticks.
  claim before print_positions(printed_for, poses) {
    last figure.parse returned parsed
      and printed_for == parsed
      and last frames_file.parse returned read
      and poses.size == read.size
      and playback.follows(parsed, poses, read.map(bytes => playback.commands_in(bytes)))
  }

  claim if succeeds { print_positions returned _ }

  described = load(figure_file, text => figure.parse(text))
  traffic = load(frames, text => frames_file.parse(text))
  poses = playback.play(described, traffic) catch e {
    fail Failure.bad_input("{frames.text()}: {e}")
  }

  print_positions(described, poses)
  0
}

fn run(command: Command) -> u8 {
  match command {
    :pack(figure_file, targets, options) => {
      aiming: Aiming = if options.aim_ahead { :ahead } else { :present }
      ending: Ending = if options.park { :parked } else { :in_place }
      pack(figure_file, targets, options.out, aiming, ending)
    }
    :decode(figure_file, frames) => decode(figure_file, frames)
  }
}

fn main() -> u8 {
  claim never panics

  command = cli.read<Command>("buspack") catch e { return cli.report(e) }
  run(command) catch failure {
    match failure {
      :bad_input(message) => io.report(2, "buspack: {system.unquoted_line(message)}")
      :write_failed(message) => io.report(3, "buspack: {system.unquoted_line(message)}")
    }
  }
}
