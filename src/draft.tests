import random
import server/scenarios { CommandResult }
import ./room { Opening }
import ./testing/commands { miss_header, no_misses, on_machine, run_pack, write_show }
import ./testing/samples { JointCount, joints_from }
import ./wire { Address, Position }

// Each has up to four joints.
fn drawn_moves(seed: u64, joints: JointCount) -> List<Move> {
  var rng = random.new(seed), moves = List<Move>()
  changes = List.filled_by(joints, joint => {
    position = Position(rng.below(65_536))
    Change { joint, setting: Setting { address: Address(joint), position } }
  })

  for unit, part in changes.chunks(1 + rng.below(4)) {
    moves.push(Move { unit, changes: copy part })
  }

  moves
}

fn all_settings(moves: [Move]) -> List<Setting> {
  moves.flat_map(move => backlog.settings_to_send(move.changes))
}

fn sent_in(room: Room, moves: List<Move>) -> List<Size> {
  fit(room, moves).finish(proof_only(room), proof_only(moves)).sent
}

// One checksum in 128 needs an escape, so each seed draws many frames.
test "moves are all sent just if their frame fits, to the byte" (seed: u32, joints: JointCount) {
  free_from = List.filled(joints, Size(0))
  for round in 0..20 {
    moves = drawn_moves(u64(20 * Int(seed) + round), joints)
    write_size = wire.cheapest_write(all_settings(moves)).frame().size
    stage_size = Command.stage(9, all_settings(moves)).frame().size
    for short in 0..2 {
      writing = Room { tick: 9, budget: write_size - short, openings: [], free_from }
      expect (sent_in(writing, moves).size == moves.size) == (short == 0)

      // This tick has room for just the trigger.
      opening = Opening { tick: 8, spare: stage_size - short }
      staging = Room { tick: 9, budget: 4, openings: [opening], free_from }
      expect (sent_in(staging, moves).size == moves.size) == (short == 0)
    }
  }
}

fn move_of(unit: Size, joints: [Address]) -> Move {
  changes =
    joints.map(address => Change { joint: address, setting: Setting { address, position: 9 } })
  Move { unit, changes }
}

test "a move is staged sooner than passed over for those behind it" {
  moves = [move_of(0, [0]), move_of(1, [1, 2, 3]), move_of(2, [4]), move_of(3, [5])]
  spare = each(12, 13)
  openings: List<Opening> = [Opening { tick: 8, spare }]
  room = Room { tick: 9, budget: 12, openings, free_from: [0, 0, 0, 0, 0, 0] }
  expect sent_in(room, moves) == if spare == 13 { [0, 1] } else { [0, 2, 3] }
}

test "a group that exactly fills a write is sent at once" with scenarios {
  on_machine(() => {
    joints = joints_from(1, ["a", "b", "c"], "hand") + joints_from(4, ["jaw", "neck"])
    write_show(12, joints, ["100,900,500,10,10", "100,900,500,20,20", "100,900,500,10,10"])
    expect run_pack() == CommandResult {
      exit_code: 1,
      stdout: "Ticks:  3\nBytes:  30, with 0 for escapes. The busiest tick has 12 of 12.\n"
        + "Frames: 0 individual, 3 grouped, 0 staging, 0 trigger\n\n"
        + "The bus fell behind:\n  tick 0: jaw, neck\n\n"
        + "Missed tolerances: 2\n{miss_header}"
        + "     0  jaw           10          0        -10          0  bus\n"
        + "     0  neck          10          0        -10          0  bus\n",
    }
  })
}

test "lone joints that exactly fill a write are all sent" with scenarios {
  on_machine(() => {
    write_show(12, joints_from(1, ["a", "b", "c"]), ["900,121,5"])
    expect run_pack() == CommandResult {
      stdout: "Ticks:  1\nBytes:  12, with 0 for escapes. The busiest tick has 12 of 12.\n"
        + "Frames: 0 individual, 1 grouped, 0 staging, 0 trigger\n\n"
        + no_misses,
    }
  })
}
