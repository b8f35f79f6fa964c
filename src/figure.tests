import ./samples

fn with_joints(joints: Str) -> Text { `{"bytes_per_tick": 12, "joints": [` + joints + "]}" }

fn refusal(joints: Str) -> Text {
  _ = parse(with_joints(joints)) catch e { return "{e}" }
  "accepted"
}

test "a figure is read, and a tolerance and a group are optional" {
  range = `"min": 0, "max": 1000, "home": 0`
  text = with_joints(
    `{"name": "jaw", "address": 1, "tolerance": 5, `
      + range
      + "},"
      + `{"name": "left", "address": 2, "group": "lids", `
      + range
      + "},"
      + `{"name": "right", "address": 3, "tolerance": 20, "group": "lids", `
      + range
      + "}"
  )
  expect parse(text) == samples.face(12)
  expect parse("\u{feff}{text}") == samples.face(12)
}

test "a joint that makes no sense is refused" {
  expect refusal("").contains("at least one joint")
  expect refusal(`{"name": "a", "address": 1, "min": 9, "max": 8, "home": 8}`)
    .contains("min is above max")
  expect refusal(`{"name": "a", "address": 1, "min": 1, "max": 8, "home": 9}`)
    .contains("home is outside")
  expect refusal(`{"name": "a", "address": 240, "min": 0, "max": 8, "home": 0}`).contains("address")
  expect refusal(`{"name": "a", "address": 1, "min": 0, "max": 65536, "home": 0}`).contains("max")
  expect refusal(`{"name": "a,b", "address": 1, "min": 0, "max": 8, "home": 0}`)
    .contains("one word")
  expect refusal(`{"name": "a", "address": 1, "min": 0, "max": 8, "home": 0, "grup": "g"}`)
    .contains("grup")
}

test "joints can't share a name or an address" {
  first = `{"name": "a", "address": 1, "min": 0, "max": 8, "home": 0}`
  expect refusal("{first},{first.replace("1", "2")}") == "two joints are named a"
  expect refusal("{first},{first.replace(`"a"`, `"b"`)}") == "two joints have the address 1"
  expect parse(with_joints(first.replace(`"a"`, `"tick"`))) fails Clash.reserved_name
}
