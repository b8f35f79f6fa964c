# Notes

## Open questions about the spec
None.

## Rules that must always hold
A joint's *aim* on a tick is its target, or the nearest limit. With `--aim-ahead`, it's chosen to
serve the coming targets too. Either way, it depends only on the figure and the targets. On the
ticks that `--park` adds, it's the joint's home.

1. No tick sends more bytes than its budget, counting every escape, checksum and end byte.
2. No command, even a staged one, asks a joint to go beyond its limits.
3. A group moves whole, or not at all. When one of its joints moves, all of them are on their aims
   on that same tick, even those that were close enough. It may be split between a trigger and a
   write, but only within one tick.
4. A joint never moves early, or to a stale value. Even a staged or late move goes to the aims of
   the tick on which it arrives, and the ones in between are dropped.
5. Every missed tolerance is listed once, with its joint, tick and exact error, and nothing else is.
   The error is measured from the target that the workshop wrote.
6. The frames decode to the commands that were packed.
7. A busy bus makes a joint late, but never leaves it behind for good. This takes 12 bytes a tick or
   more, which is the size of a staging frame for one joint with everything escaped. A group that's
   too large for one write also needs a gesture that lasts until it has had its turn and been
   staged. It then arrives whole, however busy the bus is.
8. Nobody waits for a group that couldn't arrive before its gesture ends, even with no byte escaped,
   or whose move fits one write by the time that it could arrive. In that last case, it keeps its
   place in the queue. README.md says how that's reckoned.
9. Every group in an accepted figure has at least two joints.
10. An aim is within its joint's limits, and within tolerance of that tick's target whenever the
    limits allow it.
11. Frames that are saved with `--park` end with every joint exactly at home. If the bus can't bring
    a joint home, `pack` names it, saves nothing and exits with 2.
12. The show's own ticks have the same frames with `--park` as without it, byte for byte.
13. A move that fits one write, along with the sent moves ahead of it in the queue, is never left
    late, unless the bus is waiting for a large group ahead of it.
14. A frames file that's cut partway through a tick's line is refused.

## Other rules
- A joint or group that misses a gesture keeps its place in the queue for its next one, unless the
  move that it missed was too large for one write.
- Among moves that have waited equally long, the one that would remove the most error goes first.
  That's how far a joint is beyond its tolerance now, less how far it would still be at its limit.
  A group counts its worst joint by that measure, and a tie goes by the figure's order.
- A write lists its moves in the queue's order, and a group's joints in the figure's. A move *fits
  one write* if it does so in that order, with every escape. No other order is tried, though one
  might spare the checksum an escape.
- A move's size counts the joints that are off their aims, and the escapes in those aims.
- Rest is judged by the targets as they were written, so a target that keeps changing beyond a limit
  isn't at rest.
- Parking takes joints in the figure's order, with a group at its first joint's place, whoever was
  waiting when the show ended. One that doesn't fit is passed over until a later tick, but a group
  that has to be staged holds up those behind it.
- A parking tick can be empty. A trigger's cue is its tick's number modulo 256, and the cue decides
  which bytes need escapes, so a staged group may have to wait for a cue that fits.
- A target is a whole number that fits in 32 bits, with a sign.
- The file that standard output goes to is refused as `--out` under any name, even a link's, and
  with `>>` too. `/dev/stderr`, `/dev/fd/N` and a link straight to one count as streams, like
  `/dev/stdout`.
