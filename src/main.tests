// These tests run the real main on a simulated machine.
import json
import server/scenarios { CommandResult, run_command, write_file }
import ./samples

// Runs a test's commands on a machine that has the sample face, on a bus of 12 bytes a tick.
fn with_face(scene: fn()) {
  face = json.encode(samples.face(12))
  scenarios.run(main, autostart: false, files: [("face.json", face)], scene)
}

fn refused(message: Str) -> CommandResult {
  CommandResult { exit_code: 2, stderr: "buspack: {message}\n" }
}

test "decode prints the position of each joint on each tick" with scenarios {
  with_face(() => {
    write_file("frames", "0: f2090101f4ee7e\n1:\n2: f309c37e\n")
    expect run_command("decode face.json frames")
      == CommandResult { stdout: "tick,jaw,left,right\n0,0,0,0\n1,0,0,0\n2,500,0,0\n" }
  })
}

test "decode says where its input is wrong, and prints no positions" with scenarios {
  with_face(() => {
    expect run_command("decode face.json frames") == refused("frames: no such file or folder")

    write_file("frames", "0:\n2:\n")
    expect run_command("decode face.json frames")
      == refused(`frames: line 2: expected "1:" and then frames in hex`)

    write_file("frames", "0:\n1: f309c47e\n")
    expect run_command("decode face.json frames")
      == refused("frames: tick 1: a frame's checksum is wrong")

    write_file("face.json", `{"bytes_per_tick": 9, "joints": []}`)
    expect run_command("decode face.json frames")
      == refused(`face.json: "joints": must list at least one joint`)
  })
}
