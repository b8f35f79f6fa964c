// The figure's joints and its bus, as the workshop describes them in a JSON file.
import json { Json }
import ./wire { Address, Position }

// Names go unquoted into tables and CSV headers.
pub type Name = Text where is_name(it), "must be one word of letters, digits, '_', '-' and '.'"

fn is_name(text: Str) -> Bool {
  not text.is_empty() and text.bytes.all(b => b.is_letter() or b.is_digit() or b is '_' | '-' | '.')
}

pub data Joint {
  name: Name,
  address: Address,
  min: Position,
  max: Position,
  home: Position,
  tolerance: u16 = 0,
  group: Name?,
} where min <= max, "min is above max", min <= home <= max, "home is outside min and max"

pub type Joints = List<Joint> where it.size > 0, "must list at least one joint"
pub data Figure { bytes_per_tick: Size, joints: Joints }

pub Figure is Json

pub type Clash =
  | same_name(Text)
  | same_address(Address)
  | reserved_name
  | group_of_one(joint: Text, group: Text)

Clash is Shown {
  fn text(self) -> LogLine {
    match self {
      :same_name(name) => "two joints are named {name}"
      :same_address(address) => "two joints have the address {address}"
      :reserved_name => "a joint can't be named tick, which is the name of the first column"
      :group_of_one(joint, group) => "the joint {joint} is alone in the group {group}"
    }
  }
}

pub spec fn Figure.has_distinct_addresses(self) -> Bool {
  every index, joint in @joints {
    every earlier in 0..index { @joints[earlier].address != joint.address }
  }
}

// The two indexes are of the same joint, or of joints in the same group.
pub spec fn Figure.links(self, one: Int, other: Int) -> Bool {
  one == other or (@joints[one].group is not none and @joints[other].group == @joints[one].group)
}

// Every group has at least two joints.
spec fn Figure.has_no_group_of_one(self) -> Bool {
  every index, joint in @joints {
    joint.group is none or any other in 0..@joints.size { other != index and @links(index, other) }
  }
}

pub fn parse(text: Str) -> Figure {
  claim if succeeds { result.has_distinct_addresses() }
  claim if succeeds { result.has_no_group_of_one() }

  // A misspelled "group" or group name must not quietly leave a joint out of its group.
  figure = json.decode_strict<Figure>(text.trim_prefix("\u{feff}"))
  for index, joint in figure.joints {
    earlier = figure.joints[..index]
    if joint.name == "tick" { fail Clash.reserved_name }
    if earlier.any(other => other.name == joint.name) { fail Clash.same_name(joint.name) }
    if earlier.any(other => other.address == joint.address) {
      fail Clash.same_address(joint.address)
    }
  }

  for joint in figure.joints {
    group = joint.group else continue
    if not figure.joints.any(other => other.group == group and other.address != joint.address) {
      fail Clash.group_of_one(joint.name, group)
    }
  }

  figure
}

pub fn Joint.allows(self, position: Int) -> Bool { @min <= position <= @max }

pub fn Figure.homes(self) -> List<Position> { @joints.map(joint => joint.home) }

// The closest that this joint can get to a target.
pub fn Joint.nearest(self, target: Int) -> Position { Position(target.clamp(@min, @max)) }

pub fn Joint.tolerates(self, error: Int) -> Bool { error.abs() <= @tolerance }

// How far an error is beyond the tolerance.
pub fn Joint.excess(self, error: Int) -> Int { max(error.abs() - @tolerance, 0) }
