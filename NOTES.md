# Notes

## Open questions about the spec
- **Which bus?** The spec names no protocol, so the program has a small one of its own, which
  README.md describes. Real controllers would have to speak it.
- **What does a group do when only one of its joints is out of tolerance?** Here the whole group
  goes to that tick's targets, even the joints that were close enough. If the bus can't carry all
  of them, none of them moves.
- **What about a target beyond a joint's limits?** The show isn't refused. The joint is sent to the
  limit, and the error is still measured from the target that the workshop wrote.
- **Can anything be sent before the show?** No. The figure is at its home positions before tick 0,
  so a show that opens with a large move needs a few still ticks first.

## Rules that must always hold
1. No tick sends more bytes than its budget, counting every escape, checksum and end byte.
2. No command, even a staged one, asks a joint to go beyond its limits.
3. When one joint of a group moves, every joint of that group is on its target on that same tick.
4. A joint never moves early, or to a stale value: it only ever moves to that tick's target.
5. Every missed tolerance is listed once, with its joint, tick and exact error, and nothing else is.
6. The frames decode to the commands that were packed.
7. A busy bus makes a joint late, but never leaves it behind for good.
