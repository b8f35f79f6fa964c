import ./testing/samples
import ./wire { Address, Command, Setting }

fn write(address: Address, position: Position) -> Command { :write(Setting { address, position }) }

// The targets are for the jaw, the left lid and the right lid, with tolerances of 5, 0 and 20.
fn review_face(
  targets: List<List<Target>>,
  ticks: [List<Command>],
  aiming: aim.Aiming = :present,
  ending: Ending = :in_place,
) -> Performance {
  show = Show { figure: samples.face(20), targets }
  review(show, aim.choose(show, aiming), ending, ticks.map(commands => wire.encode(commands)))
}

test "an error of exactly the tolerance isn't a miss, and one more is" {
  misses = review_face([[5, 0, -20], [6, 0, -21], [-6, 1, 20]], [[], [], []]).misses
  expect misses.map(miss => (miss.tick, miss.joint, miss.error()))
    == [(1, 0, -6), (1, 2, 21), (2, 0, 6), (2, 1, -1)]
}

test "a joint at its limit is measured against the target that was asked for" {
  misses = review_face([[1005, 0, 0], [2147483647, 0, -2147483648]], [[write(1, 1000)], []]).misses
  expect misses.map(miss => (miss.tick, miss.joint, miss.error()))
    == [(1, 0, -2147482647), (1, 2, 2147483648)]
}

test "a group has to move on one tick, even if the straggler is within its tolerance" {
  targets: List<List<Target>> = [[0, 10, 10], [0, 10, 10]]
  expect review_face(targets, [[write(2, 10)], [write(3, 10)]]) fails Breach.out_of_step(0)
  expect review_face(targets, [[], [write(3, 10)]]) fails Breach.out_of_step(1)
  expect review_face(targets, [[write(2, 10), write(3, 10)], []]).misses.is_empty()
  expect review_face(targets, [[], [write(2, 10), write(3, 10)]]).misses.size == 1
}

test "a joint whose target hasn't changed needn't move with its group" {
  expect review_face([[0, 10, 0]], [[write(2, 10)]]).misses.is_empty()
}

test "a joint may not move early, or to a stale target" {
  expect review_face([[0, 0, 0], [50, 0, 0]], [[write(1, 50)], []]) fails Breach.out_of_step(0)
  expect review_face([[50, 0, 0], [51, 0, 0]], [[], [write(1, 50)]]) fails Breach.out_of_step(1)
}

test "when aiming ahead, a move has to go to the aim, but a miss is measured from the target" {
  targets: List<List<Target>> = [[50, 0, 0], [54, 0, 0]]
  expect review_face(targets, [[write(1, 50)], []], :ahead) fails Breach.out_of_step(0)
  expect review_face(targets, [[write(1, 54)], []], :ahead).misses.is_empty()
  expect review_face(targets, [[], []], :ahead).misses.map(miss => miss.error()) == [-50, -54]
}

test "there has to be traffic for each tick" {
  expect review_face([[0, 0, 0]], [], ending: each(Ending.all)) fails Breach.wrong_length
}

test "only parking may add ticks, and they have no misses" {
  ticks: List<List<Command>> = [[write(1, 50)], [], [write(1, 0)]]
  expect review_face([[50, 0, 0]], ticks) fails Breach.wrong_length
  expect review_face([[50, 0, 0]], ticks, ending: :parked).misses.is_empty()
}

// The show's one tick moves each joint to 3.
fn review_parking(take parking: List<List<Command>>) -> Performance {
  parking.insert(0, [write(1, 3), write(2, 3), write(3, 3)])
  review_face([[3, 3, 3]], parking, ending: :parked)
}

test "parking has to end exactly at home, and at once" {
  expect review_parking([[write(1, 0), write(2, 0), write(3, 0)]]).poses[1] == [0, 0, 0]
  expect review_parking([]) fails Breach.badly_parked
  expect review_parking([[write(2, 0), write(3, 0)]]) fails Breach.badly_parked
  expect review_parking([[write(1, 0), write(2, 0), write(3, 0)], []]) fails Breach.badly_parked
}

test "parking may not split a group, or send a joint anywhere but home" {
  expect review_parking([[write(1, 0), write(2, 0)], [write(3, 0)]]) fails Breach.out_of_step(1)
  expect review_parking([
    [write(1, 1)],
    [write(1, 0), write(2, 0), write(3, 0)],
  ]) fails Breach.out_of_step(1)
}
