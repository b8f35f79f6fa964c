// Why parking ends.
part of parking

// How many of the first `count` joints aren't at home.
spec fn joints_away(pose: [Position], homes: [Position], count: Int) -> Int {
  claim result >= 0

  if count <= 0 { return 0 }
  joints_away(pose, homes, count - 1)
    + if pose.get(count - 1) == homes.get(count - 1) { 0 } else { 1 }
}

// If joints only move to their homes, any move leaves fewer of them away.
proof fn fewer_away(before: [Position], after: [Position], homes: [Position], count: Int) {
  require 0 <= count <= homes.size, before.size == homes.size, after.size == homes.size
  require every index in 0..count {
    after[index] == before[index] or after[index] == homes[index]
  }

  claim joints_away(after, homes, count) <= joints_away(before, homes, count)
  claim if any index in 0..count { after[index] != before[index] } {
    joints_away(after, homes, count) < joints_away(before, homes, count)
  }

  if count > 0 { fewer_away(before, after, homes, count - 1) }
}
