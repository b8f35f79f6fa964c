# buspack

Fits an animatronic figure's joint movements into a serial bus that can't update every joint at
once. It chooses among individual writes, grouped writes and values staged for a later trigger,
counts every escaped byte, and reports where the bus fell behind.

Build it with `stet build`, which writes `tmp/main`. Then:

    tmp/main pack example/pirate.json example/wake.csv --out tmp/frames.txt
    tmp/main decode example/pirate.json tmp/frames.txt

`pack` saves the [frames](example/wake.frames.txt), decodes them, and prints the report below.
`decode` prints the [commanded positions](example/wake.positions.csv) as CSV.

    Ticks:  7
    Bytes:  74, with 1 for escapes. The busiest tick has 13 of 14.
    Frames: 3 individual, 2 grouped, 3 staging, 1 trigger

    The bus fell behind:
      tick 4: neck

    Missed tolerances: 2
      tick  joint         target  commanded      error  tolerance  cause
         4  neck             760        700        -60         20  bus
         6  neck             950        900        -50         20  limit

The error is the commanded position minus the target. Its cause is `limit` if the joint is already
as close as its limits allow, and otherwise `bus`.

The exit code is 0 if all is well, 1 if a tolerance was missed (the frames are still saved), 2 for
wrong input or a figure that can't be parked, and 3 if output couldn't be written.

If `--out` names an ordinary file that standard output also goes to, as in `--out f > f`, `pack` says
so, saves nothing and exits with 2. To get the frames and then the report in one place, use
`--out /dev/stdout`.

## The files
**The figure** is JSON, as in [pirate.json](example/pirate.json). It has `bytes_per_tick` and a list
of `joints`, each with:

| Field | Meaning |
|-|-|
| `name` | One word of ASCII letters, digits, `_`, `-` and `.`, other than `tick` |
| `address` | Its own address on the bus, from 0 to 239 |
| `min`, `max` | Its limits, from 0 to 65535 |
| `home` | Where it is before tick 0 |
| `tolerance` | The largest error that isn't a miss. It's 0 if it's left out |
| `group` | Optional. Joints with the same group move on the same tick |

Both commands refuse a figure in which a group has only one joint, since its name is probably
misspelled. The message names the first such joint in the file, and its group.

**The targets** are CSV, as in [wake.csv](example/wake.csv). The first column is `tick`, which counts
0, 1, 2 and so on, and the others are named for joints. An empty cell keeps the joint's last target,
and a joint with no column stays at home.

**The frames** have a line for each tick, with each frame in hex. `#` starts a comment. Here and in
the targets, lines end in LF or CRLF. The targets need no final line end. But `decode` refuses frames
whose last tick has none, even after a comment, since the file may have been cut short.

A frames file has no end mark, so a cut just after a line end can't be seen, and it decodes as a
shorter show. Nor can a cut in a line that has only spaces or a comment so far.

## The bus
A frame is a body, a CRC-8 of the body (polynomial `07`, starting from `ff`), and the end byte `7e`.
In the body and the CRC, `7e` is sent as `7d 5e`, and `7d` as `7d 5d`. A *setting* is a joint's
address and then its position, high byte first.

| Command | Body | Bytes before escapes | Effect |
|-|-|-|-|
| Individual write | setting | 5 | The joint moves |
| Grouped write | `f1`, n settings | 3 + 3n | The joints move |
| Stage | `f2`, cue, n settings | 4 + 3n | Each joint holds the value, in place of any that it held |
| Trigger | `f3`, cue | 4 | Each joint that holds a value with this cue moves to it, and forgets it |

A joint is sent when it would otherwise be out of tolerance. If a tick's moves don't fit, they're
staged in bytes that the 255 ticks before it left unused. What still doesn't fit waits, and the
longest wait goes first. The queue's order wins even if more joints then miss, though a move that
doesn't fit is passed over for a later one that does. This is a greedy plan, so a miss doesn't show
that no plan could avoid it.

A group that's too large for one tick holds up the moves behind it until it can be staged, but only
while it could still arrive before its gesture ends. A gesture ends when the group no longer needs
to move, or when the show ends. The reckoning is made on each tick, and gives the group the bytes
left unused so far and the whole bus from that tick on. It leaves out escapes. So a wait can still
be in vain, if escapes or moves that are ahead in the queue take bytes that the group needed.

Take the first tick on which the group could arrive, by a write or by that reckoning. If its move on
that tick fits one write, nobody waits for it, and it keeps its place in the queue.

A budget under 12 bytes is accepted, but a very large group may then hold up the others and never
move.

## Aiming ahead
A joint that's sent goes to its *aim* for that tick, and the rest of its group go to theirs. Normally
that's its target, or the nearest limit. `pack --aim-ahead` picks a position that also serves the
coming targets, so the joint is sent less often, and it settles resting joints on their targets.

    tmp/main pack example/pirate.json example/turn.csv --out tmp/frames.txt --aim-ahead

The neck has a tolerance of 20. With the option it takes [three writes](example/turn.frames.txt) and
not four, and the last one settles it:

| Tick | 0 | 1 | 2 | 3 | 4 | 5 | 6 |
|-|-|-|-|-|-|-|-|
| Target | 530 | 555 | 570 | 595 | 620 | 630 | 630 |
| Sent without the option | 530 | 555 | | 595 | 620 | | |
| Sent with it | 550 | | | 615 | | 630 | |

A joint *rests* on a tick if its target stays the same for the next three ticks, or for as many as
the show has left. With the option, its aim is found like this:
1. Take the longest run of ticks, starting with this one, for which one position within the joint's
   limits is within tolerance of every target. The run ends, at the latest, with the first tick on
   which the joint rests.
2. Of the positions that serve that whole run, the aim is the one nearest to the run's last target.
3. If no position serves even this tick, the aim is the nearest limit.

A joint still needs to move only when it would be out of tolerance, and the report still measures
every error from the target.

An aim can make a move larger, and so cause a miss on a tight bus. It may need an escape that the
target doesn't, or send a joint of the group that's on its target but off its aim.

A resting joint that needn't move, but is off its aim, *settles*: it's added to the tick's write,
after all of the needed moves, if there's room. Joints settle in the figure's order, and one that
doesn't fit is passed over until a later tick. A group settles whole, at its first joint's place, and
only when all of its joints rest. Nothing settles on a tick that has a `bus` miss. Settling is never
staged, and nobody waits for it. It has two limits:
- It may use bytes that a later move could have been staged in, and so make that move late.
- A group that's too large for one write may never settle.

## Parking
The frames assume that the figure starts at home, and normally leave it wherever it last moved to.
`pack --park` sends it home after the show's last tick, so that the next show starts from the right
pose. It works with or without `--aim-ahead`.

    tmp/main pack example/pirate.json example/wake.csv --out tmp/frames.txt --park

That show ends on tick 6, with the neck and the arm away from home. Its own frames stay the same,
byte for byte, and [three more ticks](example/wake.parking.txt) follow them, which `decode` shows
like any others:

    7: 0401f4577e f209050000927e  # write neck=500; stage for cue 9 shoulder=0
    8: f209060000070000080000257e  # stage for cue 9 elbow=0 wrist=0 hook=0
    9: f309c37e  # trigger cue 9

- A joint is sent if it was last commanded to anywhere but exactly its `home`, even within tolerance.
- Parking keeps to the budget, and a group arrives whole, so it can take several ticks. The arm is
  too large for one write, so it's staged, but never in the show's own ticks.
- The frames end once the figure is home. If it's home already, nothing is added.
- The report's first three lines count the parking too. Parking has no targets and so no misses, and
  the rest of the report and the exit code are as they would be without it.

A bus of under 12 bytes a tick may be unable to bring a joint or a group home. A home of 125, for
one, needs an escape, and so doesn't fit in 5 bytes. `pack --park` then names the joint or the group,
saves nothing, prints no report and exits with 2.

## What's proved, checked and tested
All of this supposes that the figure starts at home, and that it receives every frame.

**Proved of every show that `pack` accepts, with or without `--aim-ahead` and `--park`:**
- Planning ends, and gives frames for every tick.
- No tick is over its budget, counting every escape, checksum and end byte.
- No command, even a staged one, is beyond its joint's limits.
- A joint ends each tick where it was, or at that tick's aim. If it has moved, every joint of its
  group is at its aim too. While the figure parks, a joint's aim is its home.
- Each aim in the show is the one that's described above. It's within its joint's limits, and within
  tolerance of that tick's target whenever the limits allow it.
- With `--park`, the frames end with every joint exactly at home, or else `pack` refuses the show.
  No tick is added once the figure is home, but it may not get there in the fewest ticks.
- Parking doesn't change a byte of the show's own ticks, and adds no misses.
- Without `--park`, no tick is added, and planning refuses no show.
- Choosing from a tick's queue takes every move that fits one write along with the chosen moves ahead
  of it, unless one that's ahead of it is too large for a write and is left late. Making up the queue,
  sending just that choice, and which large groups are waited for, are only tested.
- The frames, as `pack` writes them, decode to the commands that were planned, on the same ticks.
- The printed report has a row for every joint and tick that's out of tolerance, once each, with its
  exact error, and for nothing else. The cause is `limit` exactly when the joint's limits allow no
  closer position. Any other miss is called `bus`, whether or not the bus was full.
- "The bus fell behind" lists exactly the runs of ticks with a `bus` miss, each with the joints that
  had one. The counts of ticks, bytes, escapes and frames are exact too.
- The report is printed only after the frames have been saved, and both come from the same plan,
  which is for the figure and the targets that were read.

**Also proved:** the positions that the report judges, and those that `decode` prints, are where
writes, stages and triggers put the joints by the table above, which
[controller.stet](src/controller.stet) restates. Every group in a figure that either command accepts
has at least two joints. A frames file is refused if its last line starts with a digit, as all of
`pack`'s do, and has no line end. No input makes either command panic, though a large enough one can
use up the memory.

**Only tested:**
- That the planner uses the bus well. One that sent nothing, and reported every miss, would keep all
  the rules above. So [lifelike.tests](src/lifelike.tests) packs smooth moves for 37 joints on five
  budgets, with and without `--aim-ahead`, and fails if the misses grow by more than about 5%, in
  number or in size.
- Which joints settle, when, and in what order. Settling is proved only to keep the rules above.
- That `--aim-ahead` and `--park` turn their options on.
- That a bus with room to spare gets the same frames and report as in earlier versions, byte for
  byte. A tight bus may not.
- That parking is refused only under 12 bytes a tick, for a move home that fits neither one write nor
  the staging frames of any one cue.
- That parking sends each joint that's away once, and no other, and takes just one tick if one write
  can hold it all. [parking.tests](src/parking.tests) bounds how long it takes otherwise.
- That no joint is left behind on 12 bytes a tick or more. In random shows for up to 240 joints, a
  joint moves before it has been late for more ticks than the figure has joints and groups, however
  short its gestures are. For a group that may be too large for one tick, only ticks in a row count.
- That the bus waits for a large group only while it could still arrive, and not if its move fits one
  write by then. On 12 bytes or more, a group that's waited for isn't overtaken.
  [waits.tests](src/waits.tests) works that out from the frames of random shows.
- The order of the queue, in which error that a limit would leave anyway doesn't count, and that
  it decides which moves are staged.
- That no frame sends a joint somewhere else in the middle of a tick.
- That the frames' bytes and checksums are the ones described above, and that damaged frames are
  refused. The proofs only show that this program's encoder and decoder agree.
- Reading the figure, the targets, and a frames file that was edited by hand. The proofs start from
  whatever those were read as.
- Getting the frames' text into the file, whole or not at all, and the comments in it.
- That an input is never overwritten, and that the report isn't lost to the frames' file. It's proved
  only that the checks of `--out` have passed before anything is saved.
- The header of `decode`'s CSV, the error messages and their exit codes.

**Checked on every run:** `pack` plays its own bytes back before it saves them, and checks the
budget, the limits, the groups and any parking again. That check is proved never to fail.

An hour's show at 50 ticks a second, for 240 joints, packs in about 3 seconds and 430 MB. With a
budget so small that nearly everything is missed, it takes about 18 seconds and 1.3 GB.
`--aim-ahead` adds about a second. If every target jitters within tolerance for the whole hour, it
takes about 4 seconds and 600 MB. `--park` adds too little to measure.
