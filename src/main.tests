// Tests how the commands read, refuse and save files. A case of planning is with its subject, as in
// queue.tests or parking.tests.
import json
import server/scenarios {
  CommandResult, check_all_or_nothing, check_concurrent, read_file, run_command, write_file,
}
import ./figure { Joint }
import ./testing/commands {
  check_positions, no_misses, on_machine, refused, run_decode, run_pack, write_show,
}
import ./testing/output { whole_frames_file, whole_report }
import ./testing/samples { joints_from }

const pirate: [u8] = embed "../example/pirate.json"
const wake: [u8] = embed "../example/wake.csv"
const wake_frames: [u8] = embed "../example/wake.frames.txt"
const wake_parking: [u8] = embed "../example/wake.parking.txt"

// The machine has the sample face, on a bus of 12 bytes a tick, and a show in which it nods.
fn with_face(scene: fn()) {
  on_machine(() => {
    write_show(12, samples.face(12).joints, ["500,,", ",,", ",10,40"])
    scene()
  })
}

// What `pack` saves and prints

test "pack saves frames that decode to the targets" with scenarios {
  with_face(() => {
    packed = run_pack()
    expect packed.exit_code == 0 and packed.stderr == ""
    expect packed.stdout.ends_with(no_misses)
    expect (read_file("frames") else "").starts_with("0: 0101f4977e  # write jaw=500\n1:\n2: f1")
    expect run_decode().stdout == "tick,jaw,left,right\n0,500,0,0\n1,500,0,0\n2,500,10,40\n"
  })
}

test "the parked pirate's frames and then its report can go to standard output" with scenarios {
  on_machine(() => {
    write_file("figure.json", pirate)
    write_file("show.csv", wake)
    packed = run_command("pack figure.json show.csv --out /dev/stdout --park")
    expect packed.exit_code == 1
    expect packed.stdout.bytes == concat([
      wake_frames,
      wake_parking,
      """
        Ticks:  10
        Bytes:  103, with 1 for escapes. The busiest tick has 13 of 14.
        Frames: 4 individual, 2 grouped, 5 staging, 2 trigger

        The bus fell behind:
          tick 4: neck

        Missed tolerances: 2
          tick  joint         target  commanded      error  tolerance  cause
             4  neck             760        700        -60         20  bus
             6  neck             950        900        -50         20  limit

        """,
    ])
  })
}

test "a missed tolerance exits with 1, and the frames are still saved" with scenarios {
  with_face(() => {
    write_file("show.csv", "tick,jaw\n0,1010\n")
    packed = run_pack()
    expect packed.exit_code == 1
    expect packed.stdout.ends_with("0  jaw         1010       1000        -10          5  limit\n")
    expect run_decode().stdout == "tick,jaw,left,right\n0,1000,0,0\n"
  })
}

// The columns are in the opposite order to the joints, and a target that stays the same is left
// out.
fn as_csv(wanted: show.Show) -> Text {
  joints = wanted.figure.joints
  var text = "tick,{joints.map(joint => joint.name).reversed().join(",")}\n"
  for tick, row in wanted.targets {
    text.add("{tick}")
    for index, target in reverse row {
      before = if tick == 0 { i32(joints[index].home) } else { wanted.targets[tick - 1][index] }
      text.add(if target == before { "," } else { ",{target}" })
    }

    text.add("\n")
  }

  text
}

// The command refuses a group of one, so its joint is put in no group.
fn without_groups_of_one(take drawn: show.Show) -> show.Show {
  groups = drawn.figure.joints.map(joint => joint.group)
  var figure = drawn.figure
  for edit joint in figure.joints {
    if groups.count(group => group == joint.group) == 1 { joint.group = none }
  }

  show.Show { figure, targets: drawn.targets }
}

// This covers what lies on either side of the proofs: reading the inputs, and saving the file.
test "the file and the report are those of the show in the inputs" (seed: u64, budget: u8)
    with scenarios {
  wanted = without_groups_of_one(samples.drawn_show(seed, 20, budget, 30))
  (aiming, option) = each((Aiming.present, ""), (Aiming.ahead, " --aim-ahead"))
  performance = planner.pack(wanted, aiming)

  on_machine(() => {
    write_file("figure.json", json.encode(wanted.figure))
    write_file("show.csv", as_csv(wanted))
    expect run_command("pack figure.json show.csv -o frames{option}") == CommandResult {
      exit_code: if performance.misses.is_empty() { 0 } else { 1 },
      stdout: whole_report(wanted.figure, performance),
    }

    expect read_file("frames") == whole_frames_file(wanted.figure, performance)
  })
}

// What `pack` reads

test "targets need no final line end" with scenarios {
  with_face(() => {
    write_file("show.csv", "tick,jaw\n0,500")
    expect run_pack().exit_code == 0
    expect read_file("frames") == "0: 0101f4977e  # write jaw=500\n"
  })
}

test "targets may have CRLF and spaces, and name any of the joints in any order" with scenarios {
  on_machine(() => {
    neck = Joint { ..samples.joint("neck", 126), home: 500 }
    tail = Joint { ..samples.joint("tail", 3), home: 300 }
    write_show(20, [samples.joint("jaw", 1, tolerance: 5), neck, tail], [])
    write_file("show.csv", "tick, neck, jaw\r\n0,,208\r\n1,125,\r\n2,,213\r\n3,600,-5")
    expect run_command("pack figure.json show.csv -o /dev/stdout") == CommandResult {
      stdout: "0: 0100d07d5e7e  # write jaw=208\n1: 7d5e007d5d147e  # write neck=125\n2:\n"
        + "3: f17d5e0258010000af7e  # write neck=600 jaw=0\n"
        + "Ticks:  4\nBytes:  23, with 4 for escapes. The busiest tick has 10 of 20.\n"
        + "Frames: 2 individual, 1 grouped, 0 staging, 0 trigger\n\n"
        + no_misses,
    }
  })
}

test "pack saves nothing if an input is wrong" with scenarios {
  with_face(() => {
    write_file("show.csv", "tick,jaw\n0,1\n1,wide\n")
    expect run_pack() == refused("show.csv: line 3: jaw's target isn't a whole number of 32 bits")
    expect read_file("frames") is none
  })
}

test "pack saves nothing if the figure can't be parked" with scenarios {
  on_machine(() => {
    write_show(
      5,
      [samples.joint("neck", 2), Joint { ..samples.joint("jaw", 1), home: 125 }],
      [",900"],
    )
    expect run_pack("--park")
      == refused("figure.json: the joint jaw can't be parked on 5 bytes a tick")
    expect read_file("frames") is none
  })
}

test "pack refuses a misspelled group, and saves nothing" with scenarios {
  on_machine(() => {
    joints = joints_from(1, ["left_lid"], "lids") + joints_from(2, ["right_lid"], "lid")
    write_show(5, joints, ["800,800", "800,800"])
    expect run_pack() == refused("figure.json: the joint left_lid is alone in the group lids")
    expect read_file("frames") is none
  })
}

// Saving to --out

test "pack never overwrites an input" with scenarios {
  with_face(() => {
    input = each("figure.json", "show.csv")
    before = read_file(input)
    expect run_command("pack figure.json show.csv -o ./{input}")
      == refused("--out would overwrite {input}")
    expect read_file(input) == before
  })
}

test "frames that can't be saved exit with 3, and get no report" with scenarios {
  with_face(() => {
    packed = run_command("pack figure.json show.csv -o nowhere/frames")
    expect packed.exit_code == 3 and packed.stdout == ""
    expect packed.stderr.starts_with("buspack: the frames weren't saved")
    expect read_file("nowhere/frames") is none
  })
}

test "whatever fails, the frames are the old ones or the new ones" with scenarios {
  with_face(() => {
    write_file("frames", "0:\n")
    check_all_or_nothing("pack figure.json show.csv -o frames", reads: [
      "decode figure.json frames",
    ])
  })
}

test "frames that are being saved are never read in part" with scenarios {
  with_face(() => {
    write_file("frames", "0:\n")
    other = each("decode figure.json frames", "pack figure.json show.csv -o frames")
    check_concurrent("pack figure.json show.csv -o frames", other)
  })
}

// Decoding

test "decode prints the position of each joint on each tick" with scenarios {
  with_face(() => {
    write_file("frames", "0: f2090101f4ee7e\n1:\n2: f309c37e\n")
    expect run_decode()
      == CommandResult { stdout: "tick,jaw,left,right\n0,0,0,0\n1,0,0,0\n2,500,0,0\n" }
  })
}

test "decode plays frames that were edited by hand, even if they split a group" with scenarios {
  on_machine(() => {
    joints = joints_from(1, ["jaw"]) + joints_from(2, ["left", "right"], "lids")
    write_show(14, joints, [])
    write_file(
      "frames",
      "# edited by hand\r\n0: f20702001403001e5e7e\r\n\r\n1: F208030028217E 0101f4977e  # again\r\n"
        + "2: f307e97e\r\n3: f308c47e\r\n# the end",
    )

    check_positions(joints, ["0,0,0", "500,0,0", "500,20,0", "500,20,40"])
  })
}

test "decode prints no positions if a later tick is damaged or over the budget" with scenarios {
  on_machine(() => {
    write_show(5, joints_from(1, ["jaw"]), [])
    write_file("frames", "0: 0101f4977e\n1: 0101f5977e\n")
    expect run_decode() == refused("frames: tick 1: a frame's checksum is wrong")

    write_file("frames", "0: 01007c337e\n1: 01007d5d347e\n")
    expect run_decode() == refused("frames: tick 1: its 6 bytes are over the budget")
  })
}

test "decode says where its input is wrong, and prints no positions" with scenarios {
  with_face(() => {
    expect run_decode() == refused("frames: no such file or folder")

    write_file("frames", "0:\n2:\n")
    expect run_decode() == refused(`frames: line 2: expected "1:" and then frames in hex`)

    write_file("frames", "0:\n1: f309c47e\n")
    expect run_decode() == refused("frames: tick 1: a frame's checksum is wrong")

    write_file("figure.json", `{"bytes_per_tick": 9, "joints": []}`)
    expect run_decode() == refused(`figure.json: "joints": must list at least one joint`)
  })
}

test "decode refuses a misspelled group" with scenarios {
  on_machine(() => {
    joints = joints_from(1, ["shoulder", "elbow"], "arm") + joints_from(3, ["wrist"], "amr")
    write_show(12, joints, [])
    write_file("frames", "0: 010384ea7e\n")
    expect run_decode() == refused("figure.json: the joint wrist is alone in the group amr")
  })
}

test "decode refuses lines that end in a lone CR" with scenarios {
  with_face(() => {
    write_file("frames", "0: f2090101f4ee7e  # stage\r1:\r2: f309c37e  # trigger\r")
    expect run_decode() == refused("frames: line 1: a line has to end in LF or CRLF, and not in CR")
  })
}

test "decode refuses frames whose last tick has no line end" with scenarios {
  on_machine(() => {
    write_file("figure.json", pirate)
    first_ticks =
      "0: f2030502580601c207012c367e  # stage for cue 3 shoulder=600 elbow=450 wrist=300\n"
        + "1: 01007d5d347e f203080384357e  # write jaw=125; stage for cue 3 hook=900\n"
        + "2: f2030200000300000101902d7e  # stage for cue 3 left_lid=0 right_lid=0 jaw=400\n"
    last = each("3: f303f57e", "3: f303f57e  # trigger", "3: f303f57e\r", "3: f30", "3:", "3")
    write_file("frames", first_ticks + last)
    expect run_decode() == refused(
      "frames: line 4: the last tick has no line end, so the file may have been cut short"
    )
  })
}

test "frames that are cut at the end of a line decode as a shorter show" with scenarios {
  with_face(() => {
    write_file("frames", "0: f2090101f4ee7e\n1:\n")
    expect run_decode() == CommandResult { stdout: "tick,jaw,left,right\n0,0,0,0\n1,0,0,0\n" }
  })
}
