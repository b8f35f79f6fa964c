import ./testing/samples { setting }

fn play_face(ticks: [List<Command>], budget: Size = 100) -> List<Pose> {
  play(samples.face(budget), ticks.map(commands => wire.encode(commands)))
}

test "writes take effect on their own tick, and joints hold still in between" {
  poses =
    play_face([[], [:write(setting(1, 500))], [:write_group([setting(3, 30), setting(2, 20)])], []])
  expect poses == [[0, 0, 0], [500, 0, 0], [500, 20, 30], [500, 20, 30]]
}

test "a staged value waits for its own cue, and is used once" {
  poses = play_face([
    [:stage(7, [setting(2, 20), setting(3, 30)]), :stage(8, [setting(1, 10)])],
    [:trigger(6), :write(setting(2, 5))],
    [:trigger(7)],
    [:write(setting(2, 6)), :trigger(7), :trigger(8)],
  ])
  expect poses == [[0, 0, 0], [0, 5, 0], [0, 20, 30], [10, 6, 30]]
}

test "staging a joint again replaces what it held" {
  poses = play_face([
    [:stage(1, [setting(1, 10)]), :stage(2, [setting(1, 20)]), :trigger(1)],
    [:trigger(2)],
  ])
  expect poses == [[0, 0, 0], [20, 0, 0]]
}

test "an escape counts against the budget" {
  expect play_face([[:write(setting(1, 124))]], budget: 5) == [[124, 0, 0]]
  expect play_face([[], [:write(setting(1, 125))]], budget: 5) fails Refusal {
    tick: 1,
    problem: :over_budget(6),
  }
}

test "a position beyond the limits is refused, even if it's only staged" {
  expect play_face([[:write(setting(1, 1000))]]) == [[1000, 0, 0]]
  far = setting(1, 1001)
  command = each(Command.write(far), Command.write_group([far]), Command.stage(0, [far]))
  expect play_face([[command]]) fails Refusal { tick: 0, problem: :beyond_limits(_) }
}

test "an unknown address and a damaged frame are refused" {
  expect play_face([[:write(setting(9, 0))]]) fails Refusal { problem: :unknown_address(9), .. }
  expect play(samples.face(9), [[1, 2]]) fails Refusal { problem: :damaged(:unfinished), .. }
}
