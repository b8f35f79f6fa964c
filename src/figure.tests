import ./testing/samples

fn with_joints(joints: Str) -> Text { `{"bytes_per_tick": 12, "joints": [` + joints + "]}" }

fn verdict(text: Str) -> Text {
  _ = parse(text) catch e { return "{e}" }
  "accepted"
}

fn refusal(joints: Str) -> Text { verdict(with_joints(joints)) }

test "a figure is read, and a tolerance and a group are optional" {
  range = `"min": 0, "max": 1000, "home": 0`
  text = with_joints(
    `{"name": "jaw", "address": 1, "tolerance": 5, `
      + range
      + "},"
      + `{"name": "left", "address": 2, "group": "lids", `
      + range
      + "},"
      + `{"name": "right", "address": 3, "tolerance": 20, "group": "lids", `
      + range
      + "}"
  )
  expect parse(text) == samples.face(12)
  expect parse("\u{feff}{text}") == samples.face(12)
}

test "a joint that makes no sense is refused" {
  expect refusal("").contains("at least one joint")
  expect refusal(`{"name": "a", "address": 1, "min": 9, "max": 8, "home": 8}`)
    .contains("min is above max")
  expect refusal(`{"name": "a", "address": 1, "min": 1, "max": 8, "home": 9}`)
    .contains("home is outside")
  expect refusal(`{"name": "a", "address": 240, "min": 0, "max": 8, "home": 0}`).contains("address")
  expect refusal(`{"name": "a", "address": 1, "min": 0, "max": 65536, "home": 0}`).contains("max")
  expect refusal(`{"name": "a,b", "address": 1, "min": 0, "max": 8, "home": 0}`)
    .contains("one word")
  expect refusal(`{"name": "a", "address": 1, "min": 0, "max": 8, "home": 0, "grup": "g"}`)
    .contains("grup")
}

test "joints can't share a name or an address" {
  first = `{"name": "a", "address": 1, "min": 0, "max": 8, "home": 0}`
  expect refusal("{first},{first.replace("1", "2")}") == "two joints are named a"
  expect refusal("{first},{first.replace(`"a"`, `"b"`)}") == "two joints have the address 1"
  expect parse(with_joints(first.replace(`"a"`, `"tick"`))) fails Clash.reserved_name
}

type Team = lids | lid | arm
type Teams = List<Team?> where 1 <= it.size <= 8

test "a figure is refused just when a group has one joint, and the first is named" (teams: Teams) {
  joints = List.filled_by(teams.size, index => {
    samples.joint("j{index}", u8(index), group: teams[index].map(team => team.name))
  })

  var expected = "accepted"
  for index, team in reverse teams {
    if team is some(group) and not teams[..index].has(team) and not teams[index + 1..].has(team) {
      expected = "the joint j{index} is alone in the group {group.name}"
    }
  }

  expect verdict(json.encode(Figure { bytes_per_tick: 12, joints })) == expected
}
