# Reviews
Bugs 1 and 2, items 8 and 9, and item 2's cut partway through a line have since been fixed.

## 2027-01-08, at de14092
Two bugs, both in which moves a tick sends. The report lists the misses that they cause, and neither
breaks a proved rule. Unless a case says otherwise, joints have `min` 0, `max` 1000, `home` 0 and no
tolerance, and their addresses count from 1 in the order given.

### Bug 1: a group that exactly fits one write can be left behind for good
**Input.** On 12 bytes a tick, `a`, `b` and `c` are the group `hand`, and `jaw` and `neck` are in
none. The last two rows repeat in turn, for 3,000 ticks:

    tick,a,b,c,jaw,neck
    0,100,900,500,10,10
    1,100,900,500,20,20

**Right answer.** The hand moves on tick 0. It's first in the queue, and its write,
`f10100640203840301f4217e`, is 12 bytes with no escapes, which `decode` accepts. Rule 7 of NOTES.md
says that on 12 bytes or more, no joint is left behind for good.

**What it did.** The hand never moves: there are 9,000 `bus` misses, with or without `--aim-ahead`.
With 901 in place of 900, it moves on tick 0 and the show has 2 misses. Groups of 4, 9 and 20 were
left behind too, on 15, 30 and 63 bytes, each at some poses only.

It also shows on an idle bus, with just the hand in the figure:
- The one row `0,100,900,500` gives an empty tick, three `bus` misses and exit code 1. It should give
  that write and exit with 0.
- With homes of 100, 900 and 500 and the one row `0,0,0,0`, `--park` adds two ticks. README.md says
  that it takes just one if one write can hold it all.

### Bug 2: the first move in the queue is passed over, though it fits
**Input.** On 16 bytes a tick, `a` to `d` are the group `arm`, each with a tolerance of 10, and `w`
to `z` are in none.

    tick,a,b,c,d,w,x,y,z
    0,900,5,5,5,1,1,1,1

**Right answer.** The arm is written, in 15 bytes. NOTES.md says that among moves that have waited
equally long, the one that would remove the most error goes first. That's 890 for the arm, and 1 for
each of the others.

**What it did.** It wrote `w=1 x=1 y=1`, and left `a` 900 off. It left `z` late too, though the tick
used only 12 bytes and adding `z` would make 15.

A longer wait is overtaken as well, against README.md's "the longest wait goes first". On 16 bytes,
take the group `a`, `b`, `c` with a tolerance of 10, then `p`, `x` and `y` in none, and then the group
`h0` to `h3` at addresses 10 to 13:

    tick,a,b,c,p,x,y,h0,h1,h2,h3
    0,500,5,5,600,0,0,900,900,900,900
    1,500,5,5,600,1,1,900,900,900,900

Tick 0 rightly sends `h0` to `h3`. Tick 1 should send `p` and `a`'s group, which have waited and fit
together. It sent `p`, `x` and `y`, and left `a` 500 off.

### For the owner to decide
README.md or NOTES.md names each of these gaps. All were seen, and could hurt a show.
1. **`--park` can refuse an ordinary figure on a narrow bus.** On 5 bytes, a jaw with a home of 188
   can't be parked, since its checksum needs an escape. Nor can two lids on 6 bytes that left home
   one at a time. On 7 bytes a group of 128 was refused, with homes that were picked for it but need
   no escapes. NOTES.md gives that last limit only for escaped homes on 8 to 10 bytes.
2. **A frames file that's cut short decodes without warning,** so a parked show can lose its parking.
   It needn't be cut at the end of a line, as README.md has it. Cut after `3: f303f57e`,
   example/wake.frames.txt decodes with the neck at 500 on tick 3, in place of 700.
3. **The figure can still freeze for a gesture that's never made.** On 12 bytes, five fingers with a
   `max` of 65535 go to 32125 on ticks 1 to 3, while a jaw and a neck move on every tick. Those three
   ticks go out empty, and the fingers never move, because their values need escapes.
4. **Under 12 bytes, that can go on all show.** On 7 bytes, a group of 120 never moved in 2,000
   ticks, and 601 of them went out empty while a jaw waited.
5. **A large group's short gesture can be dropped every time.** Beside that jaw and neck, the five
   fingers made none of ten gestures that lasted two ticks each.
6. **`--aim-ahead` can spoil a show that has no misses without it.** On 5 bytes, a jaw with a
   tolerance of 10 and the targets 115, 135 misses tick 0 by 115. On 13 bytes, settling a jaw by 5 on
   tick 0 makes a group of four miss its move on tick 1.
7. **`decode` accepts a hand-edited file that moves one eyelid without the other.**

### What was tried, and held
- About 15,000 drawn shows on 4 to 60 bytes, half with `--aim-ahead`, each with and without `--park`,
  against a separate model. Budgets, limits, checksums, groups, aims, misses, exit codes and `decode`
  all agreed. Parking always ended at home or was rightly refused, and left the show's frames alone.
  In about 60, the first move in the queue fitted and wasn't sent, which led to the two bugs.
- Odd CSV and JSON: byte-order marks, quotes, CRs, blank lines, repeated columns, keys and ticks, and
  numbers at and past their limits. Each was read rightly or refused.
- `--out` as an input, a link to one, a folder and standard output; a full standard output; input
  from a pipe; `pack` piped into `decode`; and a frames file doubled, and cut at every byte.
- An hour for 240 joints took 7 seconds and 420 MB on 200 or 300 bytes, and up to 28 seconds and
  1.4 GB on 6 to 12. The worst was contrived: 100 seconds for 120 pairs that can never move on 7.

## 2027-01-08, a second review, at 9706332
The code is the same as above, so both bugs are still there. I found no new kind of bug, but each of
those two shows in a way that the cases above don't cover. Joints are as described above.

### Bug 1 also makes a joint that's in no group late
**Input.** On 12 bytes a tick, `a`, `b` and `c` are in no group.

    tick,a,b,c
    0,900,121,5

**Right answer.** One write of all three, `f1010384020079030005ed7e`, which is 12 bytes, and exit code
0. README.md has a move wait only if it doesn't fit.

**What it did.** It wrote `a` and `b`, gave `c` a `bus` miss and exited with 1. With 122 in place of
121, it writes all three.

### Bug 2 also lets a trigger overtake the first move
**Input.** On 12 bytes a tick, `a` to `c` are the group `arm`, and `v` to `z` are in none. Every
target is 0 on ticks 0 to 3, and then:

    tick,a,b,c,v,w,x,y,z
    4,100,100,100,1,0,0,0,0
    5,900,900,900,1,1,1,1,1

**Right answer.** Tick 5 writes the arm, in 12 bytes. Nobody has waited, and it would remove an error
of 800, against 1 for each of the others, so NOTES.md puts it first.

**What it did.** It staged and triggered `w` to `z`, and left the whole arm 800 off. If only three of
those four move, it writes the arm.

### For the owner to decide
These go on from the list above.

8. **The figure can freeze for a gesture that's never made, with no escape and nobody ahead in the
   queue.** It takes just one finger that lets go a tick after the others. On 12 bytes, with `f1` to
   `f5` as the group `hand`:

       tick,f1,f2,f3,f4,f5,jaw,neck
       0,0,0,0,0,0,10,10
       1,500,500,500,500,500,20,20
       2,500,500,500,500,500,30,30
       3,0,0,0,0,100,40,40

   Ticks 1 and 2 go out empty, so the jaw and the neck miss both. Nothing is ever staged, and tick 3
   writes `f5`, the jaw and the neck together, which needed no wait. With 0 in place of that 100, the
   jaw and the neck never miss. A group of 60 froze them for 25 ticks in the same way, with or
   without `--aim-ahead`. This keeps rule 8, since the group does "arrive" on tick 3, so I haven't
   called it a bug. But it's the freeze that rule 8 was made to stop, and it isn't among the vain
   waits that README.md names. Should the bus wait for a group whose move, by the time that it could
   arrive, fits one write?
9. **The report is lost without warning if it's redirected to the frames file,** as in
   `pack … --out f > f`. The frames and the exit code are right.

### What was tried, and held
- 6,000 drawn shows of up to 40 joints and 700 ticks, on 5 to 40 bytes, with `--park`, and half with
  `--aim-ahead`. A separate model judged the rules that are only tested: the queue's order, ties and
  kept places, room left in a write, waits for large groups, which joints settle, and parking's order.
  All that it flagged looked like bug 1, bug 2 or item 8. About 30 shows on 12 bytes or more had a
  wait like that of item 8.
- Rule 11, against builds of 052ebad and e8e7e95, from before each option. The frames, reports and
  exit codes of 2,000 shows were the same, byte for byte.
- `pack` interrupted or killed at 36 moments, stopped by a limit on file size, run twice at once on
  one `--out`, and with its targets replaced while it ran. The file was always the old one or a whole
  new one, and nothing was left beside it.
- `--out` as an input that's reached by a hard link, standard input or another descriptor, and as a
  dangling or looping link. Misspelled and repeated options. `decode`'s CSV given back to `pack`.
- About 4,800 one-character slips in the parked example's frames. Each was refused or changed
  nothing, unless it took out the line break before the last tick. That tick then joins a comment and
  is lost without warning, as in item 2.
- An hour in which all 240 joints move on every tick, alone or in groups of 2 to 240, on 13 to 2,000
  bytes, with both options. It packed in 7 to 24 seconds and at most 1.4 GB, and decoded in about 2.
