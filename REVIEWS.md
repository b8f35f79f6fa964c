# Reviews

## 2027-01-08, at de14092
Two bugs, both in which moves a tick sends. The report lists the misses that they cause, and neither
breaks a proved rule. Unless a case says otherwise, joints have `min` 0, `max` 1000, `home` 0 and no
tolerance, and their addresses count from 1 in the order given.

### Bug 1: a group that exactly fits one write can be left behind for good
**Input.** On 12 bytes a tick, `a`, `b` and `c` are the group `hand`, and `jaw` and `neck` are in
none. The last two rows repeat in turn, for 3,000 ticks:

    tick,a,b,c,jaw,neck
    0,100,900,500,10,10
    1,100,900,500,20,20

**Right answer.** The hand moves on tick 0. It's first in the queue, and its write,
`f10100640203840301f4217e`, is 12 bytes with no escapes, which `decode` accepts. Rule 7 of NOTES.md
says that on 12 bytes or more, no joint is left behind for good.

**What it did.** The hand never moves: there are 9,000 `bus` misses, with or without `--aim-ahead`.
With 901 in place of 900, it moves on tick 0 and the show has 2 misses. Groups of 4, 9 and 20 were
left behind too, on 15, 30 and 63 bytes, each at some poses only.

It also shows on an idle bus, with just the hand in the figure:
- The one row `0,100,900,500` gives an empty tick, three `bus` misses and exit code 1. It should give
  that write and exit with 0.
- With homes of 100, 900 and 500 and the one row `0,0,0,0`, `--park` adds two ticks. README.md says
  that it takes just one if one write can hold it all.

### Bug 2: the first move in the queue is passed over, though it fits
**Input.** On 16 bytes a tick, `a` to `d` are the group `arm`, each with a tolerance of 10, and `w`
to `z` are in none.

    tick,a,b,c,d,w,x,y,z
    0,900,5,5,5,1,1,1,1

**Right answer.** The arm is written, in 15 bytes. NOTES.md says that among moves that have waited
equally long, the one that would remove the most error goes first. That's 890 for the arm, and 1 for
each of the others.

**What it did.** It wrote `w=1 x=1 y=1`, and left `a` 900 off. It left `z` late too, though the tick
used only 12 bytes and adding `z` would make 15.

A longer wait is overtaken as well, against README.md's "the longest wait goes first". On 16 bytes,
take the group `a`, `b`, `c` with a tolerance of 10, then `p`, `x` and `y` in none, and then the group
`h0` to `h3` at addresses 10 to 13:

    tick,a,b,c,p,x,y,h0,h1,h2,h3
    0,500,5,5,600,0,0,900,900,900,900
    1,500,5,5,600,1,1,900,900,900,900

Tick 0 rightly sends `h0` to `h3`. Tick 1 should send `p` and `a`'s group, which have waited and fit
together. It sent `p`, `x` and `y`, and left `a` 500 off.

### For the owner to decide
README.md or NOTES.md names each of these gaps. All were seen, and could hurt a show.
1. **`--park` can refuse an ordinary figure on a narrow bus.** On 5 bytes, a jaw with a home of 188
   can't be parked, since its checksum needs an escape. Nor can two lids on 6 bytes that left home
   one at a time. On 7 bytes a group of 128 was refused, with homes that were picked for it but need
   no escapes. NOTES.md gives that last limit only for escaped homes on 8 to 10 bytes.
2. **A frames file that's cut short decodes without warning,** so a parked show can lose its parking.
   It needn't be cut at the end of a line, as README.md has it. Cut after `3: f303f57e`,
   example/wake.frames.txt decodes with the neck at 500 on tick 3, in place of 700.
3. **The figure can still freeze for a gesture that's never made.** On 12 bytes, five fingers with a
   `max` of 65535 go to 32125 on ticks 1 to 3, while a jaw and a neck move on every tick. Those three
   ticks go out empty, and the fingers never move, because their values need escapes.
4. **Under 12 bytes, that can go on all show.** On 7 bytes, a group of 120 never moved in 2,000
   ticks, and 601 of them went out empty while a jaw waited.
5. **A large group's short gesture can be dropped every time.** Beside that jaw and neck, the five
   fingers made none of ten gestures that lasted two ticks each.
6. **`--aim-ahead` can spoil a show that has no misses without it.** On 5 bytes, a jaw with a
   tolerance of 10 and the targets 115, 135 misses tick 0 by 115. On 13 bytes, settling a jaw by 5 on
   tick 0 makes a group of four miss its move on tick 1.
7. **`decode` accepts a hand-edited file that moves one eyelid without the other.**

### What was tried, and held
- About 15,000 drawn shows on 4 to 60 bytes, half with `--aim-ahead`, each with and without `--park`,
  against a separate model. Budgets, limits, checksums, groups, aims, misses, exit codes and `decode`
  all agreed. Parking always ended at home or was rightly refused, and left the show's frames alone.
  In about 60, the first move in the queue fitted and wasn't sent, which led to the two bugs.
- Odd CSV and JSON: byte-order marks, quotes, CRs, blank lines, repeated columns, keys and ticks, and
  numbers at and past their limits. Each was read rightly or refused.
- `--out` as an input, a link to one, a folder and standard output; a full standard output; input
  from a pipe; `pack` piped into `decode`; and a frames file doubled, and cut at every byte.
- An hour for 240 joints took 7 seconds and 420 MB on 200 or 300 bytes, and up to 28 seconds and
  1.4 GB on 6 to 12. The worst was contrived: 100 seconds for 120 pairs that can never move on 7.
