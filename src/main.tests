// These tests run the real main on a simulated machine.
import json
import server/scenarios {
  CommandResult, check_all_or_nothing, check_concurrent, read_file, run_command, write_file,
}
import ./figure { Joint, Name }
import ./testing/commands {
  check_positions, left_at_zero, miss_header, no_misses, on_machine, refused, run_decode, run_pack,
  write_show,
}
import ./testing/output { whole_frames_file, whole_report }
import ./testing/samples { centered, joints_from }

// The machine has the sample face, on a bus of 12 bytes a tick, and a show in which it nods.
fn with_face(scene: fn()) {
  on_machine(() => {
    write_show(12, samples.face(12).joints, ["500,,", ",,", ",10,40"])
    scene()
  })
}

test "decode prints the position of each joint on each tick" with scenarios {
  with_face(() => {
    write_file("frames", "0: f2090101f4ee7e\n1:\n2: f309c37e\n")
    expect run_decode()
      == CommandResult { stdout: "tick,jaw,left,right\n0,0,0,0\n1,0,0,0\n2,500,0,0\n" }
  })
}

test "decode says where its input is wrong, and prints no positions" with scenarios {
  with_face(() => {
    expect run_decode() == refused("frames: no such file or folder")

    write_file("frames", "0:\n2:\n")
    expect run_decode() == refused(`frames: line 2: expected "1:" and then frames in hex`)

    write_file("frames", "0:\n1: f309c47e\n")
    expect run_decode() == refused("frames: tick 1: a frame's checksum is wrong")

    write_file("figure.json", `{"bytes_per_tick": 9, "joints": []}`)
    expect run_decode() == refused(`figure.json: "joints": must list at least one joint`)
  })
}

test "frames that are cut at the end of a line decode as a shorter show" with scenarios {
  with_face(() => {
    write_file("frames", "0: f2090101f4ee7e\n1:\n")
    expect run_decode() == CommandResult { stdout: "tick,jaw,left,right\n0,0,0,0\n1,0,0,0\n" }
  })
}

const pirate: [u8] = embed "../example/pirate.json"

test "decode refuses frames whose last tick has no line end" with scenarios {
  on_machine(() => {
    write_file("figure.json", pirate)
    first_ticks =
      "0: f2030502580601c207012c367e  # stage for cue 3 shoulder=600 elbow=450 wrist=300\n"
        + "1: 01007d5d347e f203080384357e  # write jaw=125; stage for cue 3 hook=900\n"
        + "2: f2030200000300000101902d7e  # stage for cue 3 left_lid=0 right_lid=0 jaw=400\n"
    last = each("3: f303f57e", "3: f303f57e  # trigger", "3: f303f57e\r", "3: f30", "3:", "3")
    write_file("frames", first_ticks + last)
    expect run_decode() == refused(
      "frames: line 4: the last tick has no line end, so the file may have been cut short"
    )
  })
}

test "targets need no final line end" with scenarios {
  with_face(() => {
    write_file("show.csv", "tick,jaw\n0,500")
    expect run_pack().exit_code == 0
    expect read_file("frames") == "0: 0101f4977e  # write jaw=500\n"
  })
}

test "decode refuses lines that end in a lone CR" with scenarios {
  with_face(() => {
    write_file("frames", "0: f2090101f4ee7e  # stage\r1:\r2: f309c37e  # trigger\r")
    expect run_decode() == refused("frames: line 1: a line has to end in LF or CRLF, and not in CR")
  })
}

test "pack saves frames that decode to the targets" with scenarios {
  with_face(() => {
    packed = run_pack()
    expect packed.exit_code == 0 and packed.stderr == ""
    expect packed.stdout.ends_with(no_misses)
    expect (read_file("frames") else "").starts_with("0: 0101f4977e  # write jaw=500\n1:\n2: f1")
    expect run_decode().stdout == "tick,jaw,left,right\n0,500,0,0\n1,500,0,0\n2,500,10,40\n"
  })
}

// The columns are in the opposite order to the joints, and a target that stays the same is left
// out.
fn as_csv(wanted: show.Show) -> Text {
  joints = wanted.figure.joints
  var text = "tick,{joints.map(joint => joint.name).reversed().join(",")}\n"
  for tick, row in wanted.targets {
    text.add("{tick}")
    for index, target in reverse row {
      before = if tick == 0 { i32(joints[index].home) } else { wanted.targets[tick - 1][index] }
      text.add(if target == before { "," } else { ",{target}" })
    }

    text.add("\n")
  }

  text
}

// The command refuses a group of one, so its joint is put in no group.
fn without_groups_of_one(take drawn: show.Show) -> show.Show {
  groups = drawn.figure.joints.map(joint => joint.group)
  var figure = drawn.figure
  for edit joint in figure.joints {
    if groups.count(group => group == joint.group) == 1 { joint.group = none }
  }

  show.Show { figure, targets: drawn.targets }
}

// This covers what lies on either side of the proofs: reading the inputs, and saving the file.
test "the file and the report are those of the show in the inputs" (seed: u64, budget: u8)
    with scenarios {
  wanted = without_groups_of_one(samples.drawn_show(seed, 20, budget, 30))
  (aiming, option) = each((Aiming.present, ""), (Aiming.ahead, " --aim-ahead"))
  performance = planner.pack(wanted, aiming)

  on_machine(() => {
    write_file("figure.json", json.encode(wanted.figure))
    write_file("show.csv", as_csv(wanted))
    expect run_command("pack figure.json show.csv -o frames{option}") == CommandResult {
      exit_code: if performance.misses.is_empty() { 0 } else { 1 },
      stdout: whole_report(wanted.figure, performance),
    }

    expect read_file("frames") == whole_frames_file(wanted.figure, performance)
  })
}

test "a missed tolerance exits with 1, and the frames are still saved" with scenarios {
  with_face(() => {
    write_file("show.csv", "tick,jaw\n0,1010\n")
    packed = run_pack()
    expect packed.exit_code == 1
    expect packed.stdout.ends_with("0  jaw         1010       1000        -10          5  limit\n")
    expect run_decode().stdout == "tick,jaw,left,right\n0,1000,0,0\n"
  })
}

test "pack saves nothing if an input is wrong" with scenarios {
  with_face(() => {
    write_file("show.csv", "tick,jaw\n0,1\n1,wide\n")
    expect run_pack() == refused("show.csv: line 3: jaw's target isn't a whole number of 32 bits")
    expect read_file("frames") is none
  })
}

test "pack never overwrites an input" with scenarios {
  with_face(() => {
    input = each("figure.json", "show.csv")
    before = read_file(input)
    expect run_command("pack figure.json show.csv -o ./{input}")
      == refused("--out would overwrite {input}")
    expect read_file(input) == before
  })
}

test "frames that can't be saved exit with 3, and get no report" with scenarios {
  with_face(() => {
    packed = run_command("pack figure.json show.csv -o nowhere/frames")
    expect packed.exit_code == 3 and packed.stdout == ""
    expect packed.stderr.starts_with("buspack: the frames weren't saved")
  })
}

test "whatever fails, the frames are the old ones or the new ones" with scenarios {
  with_face(() => {
    write_file("frames", "0:\n")
    check_all_or_nothing("pack figure.json show.csv -o frames", reads: [
      "decode figure.json frames",
    ])
  })
}

test "frames that are being saved are never read in part" with scenarios {
  with_face(() => {
    write_file("frames", "0:\n")
    other = each("decode figure.json frames", "pack figure.json show.csv -o frames")
    check_concurrent("pack figure.json show.csv -o frames", other)
  })
}

const fingers: List<Name> = ["f0", "f1", "f2", "f3", "f4"]

fn jaw_neck_and_hand() -> List<Joint> {
  joints_from(1, ["jaw", "neck"]) + joints_from(10, fingers, "hand")
}

test "nobody waits for a twitch that's too short to stage" with scenarios {
  on_machine(() => {
    write_show(12, jaw_neck_and_hand(), [
      "100,200,0,0,0,0,0", "200,300,900,900,900,900,900", "300,400,0,0,0,0,0",
    ])
    expect run_pack() == CommandResult {
      exit_code: 1,
      stdout: "Ticks:  3\nBytes:  27, with 0 for escapes. The busiest tick has 9 of 12.\n"
        + "Frames: 0 individual, 3 grouped, 0 staging, 0 trigger\n\n"
        + "The bus fell behind:\n  tick 1: f0, f1, f2, f3, f4\n\n"
        + "Missed tolerances: 5\n{miss_header}{left_at_zero(1, fingers, 900)}",
    }

    check_positions(jaw_neck_and_hand(), [
      "100,200,0,0,0,0,0", "200,300,0,0,0,0,0", "300,400,0,0,0,0,0",
    ])
  })
}

test "nobody waits for a group that the end of the show would cut off" with scenarios {
  on_machine(() => {
    write_show(12, jaw_neck_and_hand(), [
      "100,200,0,0,0,0,0", "200,300,900,900,900,900,900", "300,400,,,,,",
    ])
    expect run_pack() == CommandResult {
      exit_code: 1,
      stdout: "Ticks:  3\nBytes:  27, with 0 for escapes. The busiest tick has 9 of 12.\n"
        + "Frames: 0 individual, 3 grouped, 0 staging, 0 trigger\n\n"
        + "The bus fell behind:\n  ticks 1-2: f0, f1, f2, f3, f4\n\n"
        + "Missed tolerances: 10\n{miss_header}{left_at_zero(1, fingers, 900)}{left_at_zero(2, fingers, 900)}",
    }
  })
}

test "the bus waits for a group that arrives on its gesture's last tick" with scenarios {
  on_machine(() => {
    write_show(12, jaw_neck_and_hand(), [
      "100,200,0,0,0,0,0", "200,300,900,900,900,900,900", "300,400,,,,,", "400,500,,,,,",
    ])
    expect run_pack() == CommandResult {
      exit_code: 1,
      stdout: "Ticks:  4\nBytes:  38, with 0 for escapes. The busiest tick has 10 of 12.\n"
        + "Frames: 1 individual, 1 grouped, 2 staging, 1 trigger\n\n"
        + "The bus fell behind:\n  ticks 1-3: jaw, neck, f0, f1, f2, f3, f4\n\n"
        + "Missed tolerances: 16\n{miss_header}"
        + "     1  jaw          200        100       -100          0  bus\n"
        + "     1  neck         300        200       -100          0  bus\n"
        + left_at_zero(1, fingers, 900)
        + "     2  jaw          300        100       -200          0  bus\n"
        + "     2  neck         400        200       -200          0  bus\n"
        + left_at_zero(2, fingers, 900)
        + "     3  jaw          400        100       -300          0  bus\n"
        + "     3  neck         500        200       -300          0  bus\n",
    }
  })
}

test "a twitch is made if the ticks before it were quiet" with scenarios {
  on_machine(() => {
    write_show(12, jaw_neck_and_hand(), [
      "0,0,0,0,0,0,0", ",,,,,,", ",,,,,,", "100,0,900,900,900,900,900",
    ])
    expect run_pack() == CommandResult {
      stdout: "Ticks:  4\nBytes:  34, with 0 for escapes. The busiest tick has 10 of 12.\n"
        + "Frames: 0 individual, 0 grouped, 3 staging, 1 trigger\n\n"
        + no_misses,
    }
  })
}

test "pack refuses a misspelled group, and saves nothing" with scenarios {
  on_machine(() => {
    joints = joints_from(1, ["left_lid"], "lids") + joints_from(2, ["right_lid"], "lid")
    write_show(5, joints, ["800,800", "800,800"])
    expect run_pack() == refused("figure.json: the joint left_lid is alone in the group lids")
    expect read_file("frames") is none
  })
}

test "decode refuses a misspelled group" with scenarios {
  on_machine(() => {
    joints = joints_from(1, ["shoulder", "elbow"], "arm") + joints_from(3, ["wrist"], "amr")
    write_show(12, joints, [])
    write_file("frames", "0: 010384ea7e\n")
    expect run_decode() == refused("figure.json: the joint wrist is alone in the group amr")
  })
}

test "a target beyond a limit doesn't jump the queue" with scenarios {
  on_machine(() => {
    joints = [samples.joint("jaw", 1), Joint { ..samples.joint("neck", 2), home: 999 }]
    write_show(5, joints, ["900,5000", "900,5000"])
    expect run_pack() == CommandResult {
      exit_code: 1,
      stdout: "Ticks:  2\nBytes:  10, with 0 for escapes. The busiest tick has 5 of 5.\n"
        + "Frames: 2 individual, 0 grouped, 0 staging, 0 trigger\n\n"
        + "The bus fell behind:\n  tick 0: neck\n\n"
        + "Missed tolerances: 2\n{miss_header}"
        + "     0  neck        5000        999      -4001          0  bus\n"
        + "     1  neck        5000       1000      -4000          0  limit\n",
    }
  })
}

test "three gliding joints keep up on one write a tick, but only by aiming ahead" with scenarios {
  on_machine(() => {
    joints: List<Joint> = [centered("jaw", 1), centered("neck", 2), centered("wrist", 3)]
    write_show(5, joints, [
      "520,510,500", "530,520,510", "540,530,520", "550,540,530", "560,550,540", "570,560,550",
      "580,570,560", "590,580,570", "600,590,580",
    ])

    usage = "Ticks:  9\nBytes:  45, with 0 for escapes. The busiest tick has 5 of 5.\n"
      + "Frames: 9 individual, 0 grouped, 0 staging, 0 trigger\n\n"
    expect run_pack("--aim-ahead") == CommandResult { stdout: usage + no_misses }
    check_positions(joints, [
      "530,500,500", "530,530,500", "530,530,530", "560,530,530", "560,560,530", "560,560,560",
      "590,560,560", "590,590,560", "590,590,580",
    ])

    expect run_pack() == CommandResult {
      exit_code: 1,
      stdout: "{usage}The bus fell behind:\n  ticks 2-8: jaw, neck, wrist\n\n"
        + "Missed tolerances: 7\n{miss_header}"
        + "     2  wrist        520        500        -20         10  bus\n"
        + "     3  neck         540        520        -20         10  bus\n"
        + "     4  jaw          560        540        -20         10  bus\n"
        + "     5  wrist        550        530        -20         10  bus\n"
        + "     6  neck         570        550        -20         10  bus\n"
        + "     7  jaw          590        570        -20         10  bus\n"
        + "     8  wrist        580        560        -20         10  bus\n",
    }
  })
}

test "a group goes to its aims, and settles despite a limit miss" with scenarios {
  on_machine(() => {
    neck = Joint { ..centered("neck", 3), max: 900, tolerance: 20 }
    joints: List<Joint> = [centered("left_lid", 1, "lids"), centered("right_lid", 2, "lids"), neck]
    write_show(20, joints, [
      "520,505,885", "530,510,900", "540,512,915", "540,514,950", "540,514,950", "540,514,950",
    ])

    expect run_pack("--aim-ahead") == CommandResult {
      exit_code: 1,
      stdout: "Ticks:  6\nBytes:  17, with 0 for escapes. The busiest tick has 12 of 20.\n"
        + "Frames: 1 individual, 1 grouped, 0 staging, 0 trigger\n\n"
        + "The bus kept up.\n\nMissed tolerances: 3\n"
        + "  tick  joint         target  commanded      error  tolerance  cause\n"
        + "     3  neck             950        900        -50         20  limit\n"
        + "     4  neck             950        900        -50         20  limit\n"
        + "     5  neck             950        900        -50         20  limit\n",
    }

    check_positions(joints, [
      "530,514,900", "530,514,900", "530,514,900", "540,514,900", "540,514,900", "540,514,900",
    ])
  })
}

test "resting joints settle in order, in the bytes that needed moves leave" with scenarios {
  on_machine(() => {
    jaw = Joint { ..centered("jaw", 4), tolerance: 0 }
    joints: List<Joint> = [centered("tail", 1), centered("brow", 2), centered("ear", 3), jaw]
    write_show(9, joints, ["505,503,508,700", ",,,", ",,,", "500,,,", ",,,"])
    expect run_pack("--aim-ahead") == CommandResult {
      stdout: "Ticks:  5\nBytes:  14, with 0 for escapes. The busiest tick has 9 of 9.\n"
        + "Frames: 1 individual, 1 grouped, 0 staging, 0 trigger\n\n"
        + no_misses,
    }

    check_positions(joints, [
      "500,503,500,700", "500,503,508,700", "500,503,508,700", "500,503,508,700", "500,503,508,700",
    ])
  })
}

test "nothing settles beside a hopeless group, and a staged move uses its own tick's aims"
    with scenarios {
  on_machine(() => {
    hand = List.filled_by(4, index => centered("f{index}", u8(2 + index), "hand"))
    joints = [centered("brow", 1)] + hand
    write_show(12, joints, [
      "505,900,900,900,900", "505,500,500,500,500", "505,500,500,500,500", "505,600,600,600,600",
      "500,610,610,610,610", "500,620,620,620,620",
    ])

    expect run_pack("--aim-ahead") == CommandResult {
      exit_code: 1,
      stdout: "Ticks:  6\nBytes:  24, with 0 for escapes. The busiest tick has 10 of 12.\n"
        + "Frames: 0 individual, 0 grouped, 2 staging, 1 trigger\n\n"
        + "The bus fell behind:\n  tick 0: f0, f1, f2, f3\n\n"
        + "Missed tolerances: 4\n{miss_header}"
        + "     0  f0           900        500       -400         10  bus\n"
        + "     0  f1           900        500       -400         10  bus\n"
        + "     0  f2           900        500       -400         10  bus\n"
        + "     0  f3           900        500       -400         10  bus\n",
    }

    check_positions(joints, [
      "500,500,500,500,500", "500,500,500,500,500", "500,500,500,500,500", "500,610,610,610,610",
      "500,610,610,610,610", "500,610,610,610,610",
    ])
  })
}

fn jaw_and_neck() -> List<Joint> {
  [samples.joint("jaw", 1, 10), Joint { ..centered("neck", 2), tolerance: 20 }]
}

test "parking goes by where a joint was commanded, and not by its last target" with scenarios {
  on_machine(() => {
    write_show(20, jaw_and_neck(), ["200,500", "400,510", "300,510"])
    expect run_pack("--park") == CommandResult {
      stdout: "Ticks:  4\nBytes:  20, with 0 for escapes. The busiest tick has 5 of 20.\n"
        + "Frames: 4 individual, 0 grouped, 0 staging, 0 trigger\n\n"
        + no_misses,
    }

    check_positions(jaw_and_neck(), ["200,500", "400,500", "300,500", "0,500"])
  })
}

test "a joint within tolerance of home is parked too, and the misses stay the show's"
    with scenarios {
  on_machine(() => {
    joints: List<Joint> = [
      samples.joint("jaw", 1, 10),
      Joint { ..samples.joint("left_lid", 2, group: "lids"), home: 800 },
      Joint { ..samples.joint("right_lid", 3, group: "lids"), home: 800 },
      Joint { ..centered("neck", 4), min: 100, max: 900, tolerance: 20 },
      Joint { ..centered("tail", 5), home: 300 },
    ]
    write_show(30, joints, [
      "300,800,800,500,600", "300,200,200,500,600", "6,200,200,500,300", "6,200,200,950,300",
    ])

    expect run_pack("--park") == CommandResult {
      exit_code: 1,
      stdout: "Ticks:  5\nBytes:  47, with 0 for escapes. The busiest tick has 15 of 30.\n"
        + "Frames: 1 individual, 4 grouped, 0 staging, 0 trigger\n\n"
        + "The bus kept up.\n\nMissed tolerances: 1\n"
        + "  tick  joint         target  commanded      error  tolerance  cause\n"
        + "     3  neck             950        900        -50         20  limit\n",
    }

    check_positions(joints, [
      "300,800,800,500,600", "300,200,200,500,600", "6,200,200,500,300", "6,200,200,900,300",
      "0,800,800,500,300",
    ])
  })
}

test "parking adds nothing if the figure is home already" with scenarios {
  on_machine(() => {
    write_show(20, jaw_and_neck(), ["200,500", "0,500", "8,515"])
    expect run_pack("--park") == CommandResult {
      stdout: "Ticks:  3\nBytes:  10, with 0 for escapes. The busiest tick has 5 of 20.\n"
        + "Frames: 2 individual, 0 grouped, 0 staging, 0 trigger\n\n"
        + no_misses,
    }
  })
}

test "parking adds nothing to a show with no ticks" with scenarios {
  on_machine(() => {
    write_show(20, jaw_and_neck(), [])
    expect run_pack("--park") == CommandResult {
      stdout: "Ticks:  0\nBytes:  0, with 0 for escapes. The busiest tick has 0 of 20.\n"
        + "Frames: 0 individual, 0 grouped, 0 staging, 0 trigger\n\n"
        + no_misses,
    }

    expect read_file("frames") == ""
  })
}

test "parking follows aiming ahead and settling" with scenarios {
  on_machine(() => {
    write_show(20, jaw_and_neck(), ["0,530", "0,555", "0,570", "0,595", "4,620", "4,630", "4,630"])
    expect run_pack("--park --aim-ahead") == CommandResult {
      stdout: "Ticks:  8\nBytes:  29, with 0 for escapes. The busiest tick has 9 of 20.\n"
        + "Frames: 4 individual, 1 grouped, 0 staging, 0 trigger\n\n"
        + no_misses,
    }

    check_positions(jaw_and_neck(), [
      "0,550", "0,550", "0,550", "0,615", "4,615", "4,630", "4,630", "0,500",
    ])
  })
}

test "a figure that can't be parked is refused, and the old frames are kept" with scenarios {
  on_machine(() => {
    write_file("frames", "0:\n")
    write_show(5, [Joint { ..samples.joint("jaw", 1), home: 125 }], ["900"])
    expect run_pack("--park")
      == refused("figure.json: the joint jaw can't be parked on 5 bytes a tick")

    write_show(5, [centered("left", 1, "lids"), centered("right", 2, "lids")], ["900,", ",900"])
    expect run_pack("--park")
      == refused("figure.json: the group lids can't be parked on 5 bytes a tick")
    expect read_file("frames") == "0:\n"
  })
}

test "a group that exactly fills a write is sent at once" with scenarios {
  on_machine(() => {
    joints = joints_from(1, ["a", "b", "c"], "hand") + joints_from(4, ["jaw", "neck"])
    write_show(12, joints, ["100,900,500,10,10", "100,900,500,20,20", "100,900,500,10,10"])
    expect run_pack() == CommandResult {
      exit_code: 1,
      stdout: "Ticks:  3\nBytes:  30, with 0 for escapes. The busiest tick has 12 of 12.\n"
        + "Frames: 0 individual, 3 grouped, 0 staging, 0 trigger\n\n"
        + "The bus fell behind:\n  tick 0: jaw, neck\n\n"
        + "Missed tolerances: 2\n{miss_header}"
        + "     0  jaw           10          0        -10          0  bus\n"
        + "     0  neck          10          0        -10          0  bus\n",
    }
  })
}

test "a group whose homes exactly fill a write is parked in one tick" with scenarios {
  on_machine(() => {
    var joints = joints_from(1, ["a", "b", "c"], "hand")
    for index, home in [u16(100), 900, 500] { joints[index].home = home }
    write_show(12, joints, ["0,0,0"])
    expect run_pack("--park") == CommandResult {
      stdout: "Ticks:  2\nBytes:  24, with 0 for escapes. The busiest tick has 12 of 12.\n"
        + "Frames: 0 individual, 2 grouped, 0 staging, 0 trigger\n\n"
        + no_misses,
    }
  })
}

test "lone joints that exactly fill a write are all sent" with scenarios {
  on_machine(() => {
    write_show(12, joints_from(1, ["a", "b", "c"]), ["900,121,5"])
    expect run_pack() == CommandResult {
      stdout: "Ticks:  1\nBytes:  12, with 0 for escapes. The busiest tick has 12 of 12.\n"
        + "Frames: 0 individual, 1 grouped, 0 staging, 0 trigger\n\n"
        + no_misses,
    }
  })
}

test "the front of the queue is sent, though more joints then miss" with scenarios {
  on_machine(() => {
    joints = joints_from(1, ["a", "b", "c", "d"], "arm", 10) + joints_from(5, ["w", "x", "y", "z"])
    write_show(16, joints, ["900,5,5,5,1,1,1,1"])
    expect run_pack() == CommandResult {
      exit_code: 1,
      stdout: "Ticks:  1\nBytes:  15, with 0 for escapes. The busiest tick has 15 of 16.\n"
        + "Frames: 0 individual, 1 grouped, 0 staging, 0 trigger\n\n"
        + "The bus fell behind:\n  tick 0: w, x, y, z\n\n"
        + "Missed tolerances: 4\n{miss_header}{left_at_zero(0, ["w", "x", "y", "z"], 1)}",
    }
  })
}

test "the second longest wait isn't overtaken either" with scenarios {
  on_machine(() => {
    joints = joints_from(1, ["a", "b", "c"], "arm", 10)
      + joints_from(4, ["p", "x", "y"])
      + joints_from(10, ["h0", "h1", "h2", "h3"], "hand")
    write_show(16, joints, ["500,5,5,600,0,0,900,900,900,900", "500,5,5,600,1,1,900,900,900,900"])
    expect run_pack() == CommandResult {
      exit_code: 1,
      stdout: "Ticks:  2\nBytes:  30, with 0 for escapes. The busiest tick has 15 of 16.\n"
        + "Frames: 0 individual, 2 grouped, 0 staging, 0 trigger\n\n"
        + "The bus fell behind:\n  ticks 0-1: a, p, x, y\n\n"
        + "Missed tolerances: 4\n{miss_header}"
        + "     0  a            500          0       -500         10  bus\n"
        + "     0  p            600          0       -600          0  bus\n"
        + left_at_zero(1, ["x", "y"], 1),
    }
  })
}

test "a trigger doesn't overtake the first move" with scenarios {
  on_machine(() => {
    joints = joints_from(1, ["a", "b", "c"], "arm") + joints_from(4, ["v", "w", "x", "y", "z"])
    still = "0,0,0,0,0,0,0,0"
    rows = [still, still, still, still, "100,100,100,1,0,0,0,0", "900,900,900,1,1,1,1,1"]
    write_show(12, joints, rows)
    expect run_pack() == CommandResult {
      exit_code: 1,
      stdout: "Ticks:  6\nBytes:  36, with 0 for escapes. The busiest tick has 12 of 12.\n"
        + "Frames: 0 individual, 1 grouped, 2 staging, 1 trigger\n\n"
        + "The bus fell behind:\n  tick 5: w, x, y, z\n\n"
        + "Missed tolerances: 4\n{miss_header}{left_at_zero(5, ["w", "x", "y", "z"], 1)}",
    }
  })
}

test "nobody waits for a group whose move fits one write by the time that it could arrive"
    with scenarios {
  on_machine(() => {
    hand: List<Name> = ["f1", "f2", "f3", "f4", "f5"]
    write_show(12, joints_from(1, hand, "hand") + joints_from(6, ["jaw", "neck"]), [
      "0,0,0,0,0,10,10", "500,500,500,500,500,20,20", "500,500,500,500,500,30,30",
      "0,0,0,0,100,40,40",
    ])

    expect run_pack() == CommandResult {
      exit_code: 1,
      stdout: "Ticks:  4\nBytes:  39, with 0 for escapes. The busiest tick has 12 of 12.\n"
        + "Frames: 0 individual, 4 grouped, 0 staging, 0 trigger\n\n"
        + "The bus fell behind:\n  ticks 1-2: f1, f2, f3, f4, f5\n\n"
        + "Missed tolerances: 10\n{miss_header}{left_at_zero(1, hand, 500)}{left_at_zero(2, hand, 500)}",
    }
  })
}
