import ./figure { Figure, Joint }
import ./samples { joint }
import ./show { Target }
import ./wire { Address, Position, Setting }

fn setting(address: Address, position: Position) -> Setting { Setting { address, position } }

fn face_show(budget: Size, targets: List<List<Target>>) -> Show {
  Show { figure: samples.face(budget), targets }
}

// Returns the tick and the joint of each miss.
fn missed(show: Show) -> List<(Int, Int)> { pack(show).misses.map(miss => (miss.tick, miss.joint)) }

test "one change is an individual write, and several are a grouped one" {
  expect plan(face_show(12, [[100, 0, 0], [100, 0, 0], [200, 30, 30]])) == [
    [:write(setting(1, 100))],
    [],
    [:write_group([setting(1, 200), setting(2, 30), setting(3, 30)])],
  ]
}

test "a joint within its tolerance is left alone, unless its group moves" {
  expect pack(face_show(12, [[5, 0, 20], [6, 0, 20], [2, 1, 20]])).poses
    == [[0, 0, 0], [6, 0, 0], [6, 1, 20]]
}

test "a target beyond the limits is sent as the limit, and only once" {
  expect plan(face_show(12, [[5000, 0, 0], [6000, 0, 0], [-9, 0, 0]]))
    == [[:write(setting(1, 1000))], [], [:write(setting(1, 0))]]
}

test "one escaped byte decides whether a write fits" {
  expect missed(face_show(5, [[124, 0, 0]])).is_empty()

  // 125 and 126 are escaped themselves, and 188 and 208 have checksums that are.
  position = each(125, 126, 188, 208)
  expect missed(face_show(5, [[i32(position), 0, 0]])) == [(0, 0)]
  expect missed(face_show(6, [[i32(position), 0, 0]])).is_empty()
}

test "a group that doesn't fit waits as a whole" {
  expect pack(face_show(9, [[900, 50, 50], [900, 50, 50]])).poses == [[900, 0, 0], [900, 50, 50]]
}

test "the worst error goes first, but a joint that has waited goes before it" {
  figure = Figure { bytes_per_tick: 6, joints: [joint("quiet", 1), joint("restless", 2)] }
  expect pack(Show { figure, targets: [[1, 900], [1, 0], [1, 0]] }).poses
    == [[0, 900], [1, 900], [1, 0]]
}

test "a bus with no room sends nothing, and an empty show needs nothing" {
  expect missed(face_show(0, [[9, 9, 99], [0, 0, 0]])) == [(0, 0), (0, 1), (0, 2)]
  expect pack(face_show(12, [])).traffic.is_empty()
}
