import ./figure { Figure, Joint }
import ./room { Opening, Room }
import ./show { Target }
import ./testing/samples { hand, joint, setting }
import ./wire { Address, Command }

fn face_show(budget: Size, targets: List<List<Target>>) -> Show {
  Show { figure: samples.face(budget), targets }
}

fn planned(show: Show, aiming: Aiming = :present) -> List<List<Command>> {
  pack(show, aiming).traffic.map(bytes => wire.decode(bytes))
}

// Returns the tick and the joint of each miss.
fn missed(show: Show) -> List<(Int, Int)> { pack(show).misses.map(miss => (miss.tick, miss.joint)) }

test "one change is an individual write, and several are a grouped one" {
  expect planned(face_show(12, [[100, 0, 0], [100, 0, 0], [200, 30, 30]])) == [
    [:write(setting(1, 100))],
    [],
    [:write_group([setting(1, 200), setting(2, 30), setting(3, 30)])],
  ]
}

test "a joint within its tolerance is left alone, unless its group moves" {
  expect pack(face_show(12, [[5, 0, 20], [6, 0, 20], [2, 1, 20]])).poses
    == [[0, 0, 0], [6, 0, 0], [6, 1, 20]]
}

test "a target beyond the limits is sent as the limit, and only once" {
  expect planned(face_show(12, [[5000, 0, 0], [6000, 0, 0], [-9, 0, 0]]))
    == [[:write(setting(1, 1000))], [], [:write(setting(1, 0))]]
}

test "one escaped byte decides whether a write fits" {
  expect missed(face_show(5, [[124, 0, 0]])).is_empty()

  // 125 and 126 are escaped themselves, and 188 and 208 have checksums that are.
  position = each(125, 126, 188, 208)
  expect missed(face_show(5, [[i32(position), 0, 0]])) == [(0, 0)]
  expect missed(face_show(6, [[i32(position), 0, 0]])).is_empty()
}

test "a group that doesn't fit waits as a whole" {
  expect pack(face_show(9, [[900, 50, 50], [900, 50, 50]])).poses == [[900, 0, 0], [900, 50, 50]]
}

test "the worst error goes first, but a joint that has waited goes before it" {
  figure = Figure { bytes_per_tick: 6, joints: [joint("quiet", 1), joint("restless", 2)] }
  expect pack(Show { figure, targets: [[1, 900], [1, 0], [1, 0]] }).poses
    == [[0, 900], [1, 900], [1, 0]]
}

test "a joint that missed a short gesture goes first next time" {
  figure = Figure { bytes_per_tick: 6, joints: [joint("jaw", 1), joint("restless", 2)] }
  show = Show { figure, targets: [[50, 900], [0, 0], [50, 900]] }
  expect pack(show).poses == [[0, 900], [0, 0], [50, 0]]
}

test "the eyelids still blink while other joints fill the bus" {
  lids = [joint("left", 20, group: "lids"), joint("right", 21, group: "lids")]
  others = List.filled_by(15, index => joint("j{index}", Address(index)))
  targets = List.filled_by(200, tick => {
    List.filled(15, Target(300 + tick)) + List.filled(2, if tick % 50 < 47 { i32(0) } else { 800 })
  })

  show = Show { figure: Figure { bytes_per_tick: 13, joints: others + lids }, targets }
  expect pack(show).poses.any(pose => pose[15..] == [800, 800])
}

test "a bus with no room sends nothing, and an empty show needs nothing" {
  expect missed(face_show(0, [[9, 9, 99], [0, 0, 0]])) == [(0, 0), (0, 1), (0, 2)]
  expect pack(face_show(12, [])).traffic.is_empty()
}

// Each position is the target of all the joints for one tick.
fn in_unison(figure: Figure, positions: [Target]) -> Show {
  Show { figure, targets: positions.map(position => List.filled(figure.joints.size, position)) }
}

test "a crowded tick is staged in the quiet ticks before it" {
  expect planned(face_show(10, [[0, 0, 0], [0, 0, 0], [900, 50, 60]])) == [
    [:stage(2, [setting(1, 900), setting(2, 50)])],
    [:stage(2, [setting(3, 60)])],
    [:trigger(2)],
  ]
}

test "what can't be staged is written beside the trigger" {
  expect planned(face_show(10, [[0, 0, 0], [900, 50, 60]]))
    == [[:stage(1, [setting(1, 900), setting(2, 50)])], [:trigger(1), :write(setting(3, 60))]]
}

test "a joint can be written while it holds a staged value" {
  show = face_show(10, [[0, 0, 0], [300, 0, 0], [900, 50, 60]])
  expect planned(show)[0] == [:stage(2, [setting(1, 900), setting(2, 50)])]
  expect pack(show).poses == [[0, 0, 0], [300, 0, 0], [900, 50, 60]]
}

test "a joint is staged again only once its trigger has gone" {
  show = in_unison(hand(6, 17), [0, 0, 0, 0, 10, 20])
  expect missed(show).is_empty()
  expect planned(show)[4] is [:trigger(4), :stage(5, _)]
}

test "a group with no time to be staged arrives late, and whole" {
  expect pack(in_unison(hand(5, 10), [10, 20, 30, 30])).poses.map(pose => pose.sum())
    == [0, 0, 150, 150]
}

test "a value isn't staged so early that another trigger has its cue" {
  var figure = hand(8, 13)
  for edit finger in figure.joints[4..] { finger.group = "other" }
  second = each(265, 266, 267)
  targets = List.filled_by(300, tick => {
    List.filled_by(8, index => if tick >= (if index < 4 { 10 } else { second }) {
      i32(9)
    } else {
      0
    })
  })

  expect missed(Show { figure, targets }).is_empty()
}

test "a trigger whose cue is escaped still fits" {
  start = each(124..128)
  positions = List.filled_by(130, tick => if tick < start { i32(0) } else { 300 })
  expect missed(in_unison(hand(20, 9), positions)).is_empty()
}

// A jaw that has a new target on every tick, beside a hand that has one on tick 0.
fn chatter_show(fingers: Int, budget: Size, ticks: Int) -> Show {
  var figure = hand(fingers, budget)
  figure.joints.push(joint("jaw", 239))
  targets = List.filled_by(ticks, tick => {
    List.filled(fingers, i32(126)) + [if tick % 2 == 0 { i32(1000) } else { 500 }]
  })

  Show { figure, targets }
}

test "bytes are saved up for a group that's too large for one tick" {
  poses = pack(chatter_show(4, 9, 8)).poses
  expect poses.map(pose => pose[0]) == [0, 0, 0, 0, 0, 126, 126, 126]
  expect poses.map(pose => pose[4]) == [1000, 1000, 1000, 1000, 1000, 500, 1000, 500]
}

test "the largest group arrives on a bus of 12 bytes" {
  expect pack(chatter_show(239, 12, 250)).poses[249][..239].all(position => position == 126)
}

test "a group that could never be sent doesn't hold up the rest" {
  expect missed(chatter_show(2, each(5, 6, 7), 8)).all(((_, index)) => index != 2)
}

test "a large group whose gestures are too short to stage doesn't take over the queue" {
  var figure = hand(20, 12)
  figure.joints.push(joint("jaw", 239))
  targets = List.filled_by(6, tick => {
    if tick % 2 == 0 { List.filled(20, i32(50)) + [i32(900)] } else { List.filled(21, i32(0)) }
  })

  expect pack(Show { figure, targets }).poses.map(pose => pose[20]) == [900, 0, 900, 0, 900, 0]
}

test "nobody waits for a twitch that one escape makes too large" {
  var figure = hand(3, 12)
  figure.joints.push(joint("jaw", 10))
  expect missed(Show { figure, targets: [[126, 900, 900, 50]] }) == [(0, 0), (0, 1), (0, 2)]
}

test "a group that nobody waits for keeps its place in the queue" {
  // On tick 3 the one finger has the least to gain, and the other three would fill the write.
  var figure = hand(5, 12)
  figure.joints.extend([joint("jaw", 10), joint("neck", 11), joint("tail", 12)])
  targets: List<List<Target>> = [
    [0, 0, 0, 0, 0, 100, 100, 100],
    [500, 500, 500, 500, 500, 200, 200, 200],
    [500, 500, 500, 500, 500, 300, 300, 300],
    [0, 0, 0, 0, 1, 400, 400, 400],
  ]

  expect pack(Show { figure, targets }).poses[2..]
    == [[0, 0, 0, 0, 0, 300, 300, 300], [0, 0, 0, 0, 1, 400, 400, 300]]
}

test "the bus still waits if an escape keeps the later move from fitting one write" {
  var figure = hand(5, 12)
  figure.joints.extend([joint("jaw", 10), joint("neck", 11)])
  (third, first_jaw) = each((i32(124), 10), (i32(125), 0))
  targets: List<List<Target>> = [[500, 500, 500, 500, 500, 10, 10], [9, 9, third, 0, 0, 20, 20]]
  poses = pack(Show { figure, targets }).poses
  expect poses[0][5] == first_jaw and poses[1][2] == third
}

test "bytes that are too old to stage in are no reason to wait" {
  // Only tick 0 is quiet, and the hand needs it as well as the show's last two ticks.
  var figure = hand(5, 12)
  figure.joints.extend([joint("jaw", 10), joint("neck", 11)])
  last = each(255, 256)
  targets = List.filled_by(last + 1, tick => {
    chatter = if tick == 0 { i32(0) } else if tick % 2 == 0 { 100 } else { 200 }
    List.filled(5, if tick < last - 1 { i32(0) } else { 900 }) + [chatter, chatter]
  })

  show = Show { figure, targets }
  is_in_time = last == 255
  expect pack(show).poses[last][0] == if is_in_time { 900 } else { 0 }
  expect missed(show).any(((_, index)) => index >= 5) == is_in_time
}

test "the front of the queue isn't passed over for a larger batch, whether it has waited or not" {
  // The arm can't be staged and needs the whole tick, which could trigger the larger hand instead.
  var figure = hand(6, 15)
  for index in 0..4 {
    figure.joints.push(joint("a{index}", Address(10 + index), group: "arm"))
  }

  room = Room {
    tick: 9,
    budget: 15,
    openings: [Opening { tick: 7, spare: 15 }, Opening { tick: 8, spare: 15 }],
    free_from: [0, 0, 0, 0, 0, 0, 9, 9, 9, 9],
  }

  due = each(8, 9)
  aims = List.filled_by(10, tick => {
    List.filled(6, if tick < 9 { u16(0) } else { 5 })
      + List.filled(4, if tick < due { u16(0) } else { 900 })
  })

  show = Show { figure, targets: aims.map(pose => pose.map(position => Target(position))) }
  backlog = Backlog(figure)
  var queue = Queue(backlog)
  _ = queue.advance(show, aims, backlog, Room { ..room, tick: 8, openings: [] })
  moves = queue.advance(show, aims, backlog, room).moves
  expect moves.size == 2 and draft.fit(room, moves).sent == [0]
}

test "pushing a target further out of reach changes no frame" (seed: u64, budget: u8) {
  show = samples.drawn_show(seed, 20, budget / 4, 30)
  joints = show.figure.joints
  targets = show.targets.map(row => List.filled_by(row.size, index => {
    beyond = Int(row[index]) - joints[index].nearest(row[index])
    if joints[index].tolerates(beyond) {
      row[index]
    } else {
      Target(row[index] + 5000 * beyond.sign())
    }
  }))

  for aiming in Aiming.all {
    expect planned(Show { figure: show.figure, targets }, aiming) == planned(show, aiming)
  }
}

test "aiming ahead, a joint still waits until it's out of tolerance" {
  show = face_show(12, [[3, 0, 0], [6, 0, 0], [12, 0, 0], [18, 0, 0]])
  expect planned(show, :ahead) == [[], [:write(setting(1, 11))], [], [:write(setting(1, 18))]]
}

test "a move's size is that of its aims" {
  // The jaw's first aim is 125, which is escaped.
  expect planned(face_show(5, [[120, 0, 0], [130, 0, 0]]), :ahead)[0].is_empty()

  // The right lid is on its target but off its aim, so it has to go with the left.
  expect planned(face_show(8, [[0, 50, 0], [0, 50, 9]]), :ahead)[0].is_empty()
  expect pack(face_show(9, [[0, 50, 0], [0, 50, 9]]), :ahead).poses[0] == [0, 50, 9]
}

test "a resting joint settles, but only when aiming ahead" {
  expect planned(face_show(12, [[3, 0, 0]]), :ahead) == [[:write(setting(1, 3))]]
  expect planned(face_show(12, [[3, 0, 0]]))[0].is_empty()
}

test "a joint that an escape keeps from settling is passed over" {
  joints = List.filled_by(2, index => joint("j{index}", Address(index), tolerance: 200))
  show = Show { figure: Figure { bytes_per_tick: 5, joints }, targets: [[126, 50], [126, 50]] }
  expect planned(show, :ahead) == [[:write(setting(1, 50))], []]
}

test "settling is written beside a trigger, and is never staged" {
  budget = each(8, 9)
  ticks = planned(face_show(budget, [[0, 0, 0], [0, 0, 0], [3, 126, 60]]), :ahead)
  expect ticks[..2] == [[:stage(2, [setting(2, 126)])], [:stage(2, [setting(3, 60)])]]
  expect ticks[2][0] == :trigger(2)
  expect ticks[2][1..] == List.filled(budget - 8, Command.write(setting(1, 3)))
}

fn loose_hand(fingers: Int, budget: Size) -> Figure {
  var figure = hand(fingers, budget)
  for edit finger in figure.joints { finger.tolerance = 10 }
  figure
}

test "a group settles only once all of its joints rest" {
  show = Show { figure: loose_hand(2, 12), targets: [[5, 1], [5, 2], [5, 3], [5, 3]] }
  expect pack(show, :ahead).poses == [[0, 0], [0, 0], [5, 3], [5, 3]]
}

test "a group that's too large for one write never settles" {
  show = in_unison(loose_hand(4, 12), List.filled(20, 5))
  expect planned(show, :ahead).all(commands => commands.is_empty())
}

test "settling gives up a kept place in the queue" {
  figure = Figure { bytes_per_tick: 6, joints: [joint("jaw", 1, tolerance: 5), joint("neck", 2)] }
  rest = each(i32(0), 3)
  targets = List.filled_by(6, tick => List.filled_by(2, index => match tick {
    0 => [i32(50), 900][index]
    5 => [i32(50), 0][index]
    else => [rest, 900][index]
  }))

  expect pack(Show { figure, targets }, :ahead).poses[5]
    == if rest == 0 { [50, 900] } else { [3, 0] }
}
