// Builds small figures for the other tests.
import ./figure { Figure, Joint, Name }
import ./wire { Address }

// A joint that rests at 0 and can go up to 1,000.
pub fn joint(name: Name, address: Address, tolerance: u16 = 0, group: Name? = none) -> Joint {
  Joint { name, address, min: 0, max: 1000, home: 0, tolerance, group }
}

pub fn face(bytes_per_tick: Size) -> Figure {
  Figure {
    bytes_per_tick,
    joints: [
      joint("jaw", 1, tolerance: 5),
      joint("left", 2, group: "lids"),
      joint("right", 3, tolerance: 20, group: "lids"),
    ],
  }
}
