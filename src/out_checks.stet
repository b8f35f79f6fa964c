// Refuses an --out that would cost the user an input, or the report.
part of main

fn refuse_to_overwrite(input: cli.File, out: cli.File) {
  claim if succeeds { io.is_same_file returned false }

  is_same = io.is_same_file(input.path(), out.path()) catch e {
    fail Failure.write_failed(e.unquoted())
  }

  if is_same {
    fail Failure.bad_input("--out would overwrite {input.text()}")
  }
}

// These are links to whatever the program has open, and not a file's own names.
fn names_a_stream(path: [u8]) -> Bool {
  path.starts_with("/dev/std") or path.starts_with("/dev/fd/") or path.starts_with("/proc/")
}

// Whether it names an ordinary file, itself or by a link. /dev/stdout never does.
fn names_a_file(out: cli.File) -> Bool {
  match io.stat_no_follow(out.path())?.kind {
    some(:file) => true
    some(:link) => io.stat(out.path())?.kind == :file
      and not names_a_stream(out.text())
      and not names_a_stream(file_details.link_target(out.path()))
    else => false
  }
}

// Saving replaces the file, so the report would be printed to one that's gone.
fn refuse_to_lose_report(out: cli.File) {
  is_shared = (names_a_file(out) and io.is_same_file(out.path(), "/dev/stdout")) catch e {
    fail Failure.write_failed("the frames weren't saved: {e.unquoted()}")
  }

  if is_shared {
    fail Failure.bad_input(
      "--out and standard output both go to {out.text()}, so nothing was saved"
    )
  }
}
