# buspack

An animatronic figure has more joints than its serial cable, the *bus*, can update at once. buspack
takes a figure and the movements that a show asks of it, and works out which bytes to send and when.
It sends some changes ahead of time, triggers those that must begin together, and reports where the
bus fell behind.

A show is divided into *ticks*, which are equal steps of time, such as a fiftieth of a second. The
bus can carry only so many bytes in each tick, and that number is its *budget*. The show gives every
joint a *target* position for every tick.

A joint's *tolerance* is how far it may be from its target. If it's any further on some tick, that's
a *miss*. A *group* is a set of joints that must move on the same tick, such as the two eyelids.

## Packing a show
These commands build the program, and pack a short show for a pirate with eight joints:

    stet build
    tmp/main pack example/pirate.json example/wake.csv --out tmp/frames.txt

`pack` saves the [frames](example/wake.frames.txt), which are the messages to send on each tick, and
prints this report:

    Ticks:  7
    Bytes:  74, with 1 for escapes. The busiest tick has 13 of 14.
    Frames: 3 individual, 2 grouped, 3 staging, 1 trigger

    The bus fell behind:
      tick 4: neck

    Missed tolerances: 2
      tick  joint         target  commanded      error  tolerance  cause
         4  neck             760        700        -60         20  bus
         6  neck             950        900        -50         20  limit

This example exits with 1, because the neck misses its tolerance twice. The frames are still saved.
On tick 4 the bus had no room for the neck's move, and on tick 6 its target of 950 is beyond its
limit of 900.

The error is the commanded position minus the target. Its cause is `limit` if the joint is already
as close as its limits allow, and otherwise `bus`.

`decode` plays the frames back, and prints the [commanded positions](example/wake.positions.csv) as
CSV:

    tmp/main decode example/pirate.json tmp/frames.txt

| Exit code | Meaning |
|-|-|
| 0 | All is well. |
| 1 | A tolerance was missed. The frames were saved. |
| 2 | The input is wrong, or `--park` can't bring the figure home. Nothing was saved. |
| 3 | The output couldn't be written. |

## The files
**The figure** is JSON, as in [pirate.json](example/pirate.json). It has `bytes_per_tick` and a list
of `joints`, each with:

| Field | Meaning |
|-|-|
| `name` | One word of ASCII letters, digits, `_`, `-` and `.`, other than `tick` |
| `address` | Its own address on the bus, from 0 to 239 |
| `min`, `max` | Its limits, from 0 to 65535 |
| `home` | Where it is before tick 0 |
| `tolerance` | The largest error that isn't a miss. It's 0 if it's left out |
| `group` | Optional. Joints with the same group move on the same tick |

Both commands refuse a figure in which a group has only one joint, since its name is probably
misspelled. The message names the first such joint in the file, and its group.

**The targets** are CSV, as in [wake.csv](example/wake.csv). The first column is `tick`, which
counts 0, 1, 2 and so on, and the others are named for joints. An empty cell keeps the joint's last
target, and a joint with no column stays at home.

**The frames** have a line for each tick, with each frame in hex. `#` starts a comment. Here and in
the targets, lines end in LF or CRLF. The targets need no final line end.

## The bus
The protocol is this program's own, so the figure's controllers have to speak it.

A frame is a body, a CRC-8 of the body (polynomial `07`, starting from `ff`), and the end byte `7e`.
In the body and the CRC, `7e` is sent as `7d 5e`, and `7d` as `7d 5d`. The extra byte is an
*escape*. A *setting* is a joint's address and then its position, high byte first. A *cue* is a byte
that names the staged values which one trigger releases.

| Command | Body | Bytes before escapes | Effect |
|-|-|-|-|
| Individual write | setting | 5 | The joint moves |
| Grouped write | `f1`, n settings | 3 + 3n | The joints move |
| Stage | `f2`, cue, n settings | 4 + 3n | Each joint holds the value, in place of any that it held |
| Trigger | `f3`, cue | 4 | Each joint that holds a value with this cue moves to it, and forgets it |

## How a show is planned
A joint is sent when it would otherwise be out of tolerance, and the rest of its group go with it.
If a tick's moves don't fit, they're staged in bytes that the 255 ticks before it left unused. What
still doesn't fit waits in a queue, and the longest wait goes first. The queue's order wins even if
more joints then miss, though a move that doesn't fit is passed over for a later one that does.

A group is *large* while its move doesn't fit one write. It holds up the moves behind it until it
can be staged, but only while it could still arrive before its *gesture* ends. A gesture ends when
the group no longer needs to move, or when the show ends. The planner reckons this on each tick. It
gives the group the bytes left unused so far and the whole bus from that tick on, and it leaves out
escapes.

Take the first tick on which the group could arrive, by a write or by that reckoning. If its move on
that tick fits one write, nobody waits for it, and it keeps its place in the queue.

## Aiming ahead
A joint that's sent goes to its *aim* for that tick, and the rest of its group go to theirs.
Normally that's its target, or the nearest limit. `pack --aim-ahead` picks a position that also
serves the coming targets, so the joint is sent less often, and it settles resting joints on their
targets.

    tmp/main pack example/pirate.json example/turn.csv --out tmp/frames.txt --aim-ahead

The neck has a tolerance of 20. With the option it takes [three writes](example/turn.frames.txt) and
not four, and the last one settles it:

| Tick | 0 | 1 | 2 | 3 | 4 | 5 | 6 |
|-|-|-|-|-|-|-|-|
| Target | 530 | 555 | 570 | 595 | 620 | 630 | 630 |
| Sent without the option | 530 | 555 | | 595 | 620 | | |
| Sent with it | 550 | | | 615 | | 630 | |

A joint *rests* on a tick if its target stays the same for the next three ticks, or for as many as
the show has left. With the option, its aim is found like this:
1. Take the longest run of ticks, starting with this one, for which one position within the joint's
   limits is within tolerance of every target. The run ends, at the latest, with the first tick on
   which the joint rests.
2. Of the positions that serve that whole run, the aim is the one nearest to the run's last target.
3. If no position serves even this tick, the aim is the nearest limit.

A joint still needs to move only when it would be out of tolerance, and the report still measures
every error from the target.

A resting joint that needn't move, but is off its aim, *settles*: it's added to the tick's write,
after all of the needed moves, if there's room. Joints settle in the figure's order, and one that
doesn't fit is passed over until a later tick. A group settles whole, at its first joint's place,
and only when all of its joints rest. Nothing settles on a tick that has a `bus` miss. Settling is
never staged, and nobody waits for it.

## Parking
The frames assume that the figure starts at home, and normally leave it wherever it last moved to.
`pack --park` sends it home after the show's last tick, so that the next show starts from the right
pose. It works with or without `--aim-ahead`.

    tmp/main pack example/pirate.json example/wake.csv --out tmp/frames.txt --park

That show ends on tick 6, with the neck and the arm away from home. Its own frames stay the same,
byte for byte, and [three more ticks](example/wake.parking.txt) follow them, which `decode` shows
like any others:

    7: 0401f4577e f209050000927e  # write neck=500; stage for cue 9 shoulder=0
    8: f209060000070000080000257e  # stage for cue 9 elbow=0 wrist=0 hook=0
    9: f309c37e  # trigger cue 9

- A joint is sent if it was last commanded to anywhere but exactly its `home`, even within
  tolerance.
- Parking keeps to the budget, and a group arrives whole, so it can take several ticks. The arm is
  too large for one write, so it's staged, but never in the show's own ticks.
- The frames end once the figure is home. If it's home already, nothing is added.
- The report's first three lines count the parking too. Parking has no targets and so no misses, and
  the rest of the report and the exit code are as they would be without it.

If the bus can't bring a joint or a group home, `pack --park` names it, saves nothing, prints no
report and exits with 2.

## The planner's limits
The plan is greedy, so a miss doesn't show that no plan could avoid it.

**On any bus**
- Nothing is sent before tick 0, so a show that opens with a large move needs a few still ticks
  first.
- Nobody is made late before a gesture begins in order to stage it. So on a busy bus, a large
  group's short gesture can be dropped every time.
- A wait for a large group can be in vain, if escapes or moves that are ahead in the queue take
  bytes that the group needed. The figure then freezes for a gesture that's never made.

**With `--aim-ahead`,** a tight bus can have misses that it wouldn't have had otherwise.
- An aim can make a move larger. It may need an escape that the target doesn't, or send a joint of
  the group that's on its target but off its aim.
- Settling may use bytes that a later move could have been staged in, and so make that move late.
- A group that's too large for one write may never settle.

**A budget under 12 bytes** is accepted, even 0, but some joints may then never move.
- A move that could never fit is passed over, and its misses are reported.
- A very large group may hold up the others all through the show, and still never move.
- `--park` can refuse an ordinary figure. On 5 bytes, a joint can't be parked if its write needs an
  escape, as a home of 125 does, or even if just its checksum does. On 6 bytes, two eyelids can
  leave home one at a time, but can't return together.
- A staged group is parked by one trigger. So on 7 to 10 bytes, a group of over 100 joints can be
  refused because no one cue fits all of their homes, though two triggers might serve.

**Time and memory** depend most on the number of misses. These figures are for an hour's show at 50
ticks a second, for 240 joints. A busier machine can take nearly twice as long, so allow 30 seconds
for an hour on a full bus.

| The show | Seconds | Memory |
|-|-|-|
| 20 joints move on each tick, and the bus keeps up | 3 | 400 MB |
| Every target jitters within tolerance, with `--aim-ahead` | 4 | 800 MB |
| Every joint moves on every tick, and the bus keeps up | 8 | 600 MB |
| Every joint moves on every tick, and nearly all of them miss | 12 to 18 | 1.4 GB |
| 120 pairs can never move, on 7 bytes a tick | 31 | 1.4 GB |

`--aim-ahead` adds about a second, and `--park` adds too little to measure. `decode` takes about 2
seconds.

## Rare cases
**Where the frames go.** `--out` is replaced whole or not at all. `pack` refuses an `--out` that
names one of its inputs, or an ordinary file that standard output also goes to, as in `--out f > f`.
It then saves nothing and exits with 2. To get the frames and then the report in one place, use
`--out /dev/stdout`.

**Frames that were edited or damaged.** `decode` refuses frames that are damaged, over the budget,
beyond a joint's limits or for an unknown address, and then prints no positions. It has no targets,
so it doesn't check groups, and accepts a file that moves one eyelid without the other.

**Frames that were cut short.** `decode` refuses a file whose last tick has no line end, even after
a comment. But the file has no end mark, so one that's cut just after a line end decodes as a
shorter show, and may have lost its parking. A cut in a line that has only spaces or a comment so
far can't be seen either. Nor can a lost line end that joins the last tick to the comment before it.

## What's proved and what's only tested
A rule that's *proved* holds for every show that `pack` accepts, with or without `--aim-ahead` and
`--park`. One that's *tested* has held for the cases that were tried. All of this supposes that the
figure starts at home, and that it receives every frame.

### The promises in SPEC.md
All of these are proved.
- **No tick exceeds its byte budget,** counting every escape, checksum and end byte.
- **No command exceeds a joint's limits,** even a staged one.
- **Joints in a group move on the same tick.** A joint ends each tick where it was, or at that
  tick's aim. If it has moved, every joint of its group is at its aim too. While the figure parks, a
  joint's aim is its home.
- **Every missed tolerance is listed.** The printed report has one row for every joint and tick
  that's out of tolerance, with its exact error, and no other rows.

`pack` also plays its own bytes back before it saves them, and checks the budget, the limits, the
groups and any parking again. That check is proved never to fail.

### Using the bus well
It's proved that planning ends and gives frames for every tick. Without `--park`, it adds no tick
and refuses no show. It's also proved that choosing from a tick's queue takes every move that fits
one write along with the chosen moves ahead of it, unless a large move that's ahead of it is left
late.

A planner that sent nothing, and reported every miss, would still keep SPEC.md's promises. That this
one does better is only tested:
- [lifelike.tests](src/lifelike.tests) packs smooth moves for 37 joints on five budgets, with and
  without `--aim-ahead`. It fails if the misses grow by more than about 5%, in number or in size.
- [rules.tests](src/rules.tests) finds that no joint is left behind on 12 bytes a tick or more. In
  random shows for up to 240 joints, a joint moves before it has been late for more ticks than the
  figure has joints and groups, however short its gestures are. For a group that may be large, only
  ticks in a row count. It also finds that no frame sends a joint somewhere else in the middle of a
  tick.
- [queue.tests](src/queue.tests) and [draft.tests](src/draft.tests) test how the queue is made up
  and ordered, that its order decides which moves are staged, and that the chosen moves are the ones
  sent.
- [waits.tests](src/waits.tests) finds that the bus waits for a large group only while it could
  still arrive, and not if its move fits one write by then. On 12 bytes or more, a group that's
  waited for isn't overtaken.
- [unchanged.tests](src/unchanged.tests) finds that a bus with room to spare gets the same frames
  and report as in earlier versions, byte for byte. A tight bus may not.

### Aims and settling
It's proved that each aim in the show is the one that's described above. It's within its joint's
limits, and within tolerance of that tick's target whenever the limits allow it. Settling is proved
to keep the other proved rules, but which joints settle, when and in what order is only tested.

### Parking the figure
It's proved that with `--park`, the frames end with every joint exactly at home, or else `pack`
refuses the show. No tick is added once the figure is home, though it may not get there in the
fewest ticks. Parking doesn't change a byte of the show's own ticks, and adds no misses.

It's only tested that parking is refused only under 12 bytes a tick, for a move home that fits
neither one write nor the staging frames of any one cue. So is the rule that parking sends each
joint that's away once, and no other, and takes just one tick if one write can hold it all.
[parking.tests](src/parking.tests) bounds how long it takes otherwise.

### The frames
It's proved that the frames, as `pack` writes them, decode to the commands that were planned, on the
same ticks. The positions that the report judges, and those that `decode` prints, are where the
table of commands puts the joints, which [controller.stet](src/controller.stet) restates. A frames
file is refused if its last line starts with a digit, as all of `pack`'s do, and has no line end.

The proofs only show that this program's encoder and decoder agree. It's only tested that the bytes
and checksums are the ones described above, and that damaged frames are refused. The comments in the
file and the header of `decode`'s CSV are only tested too.

### The report
It's proved that a miss's cause is `limit` exactly when the joint's limits allow no closer position.
Any other miss is called `bus`, whether or not the bus was full. "The bus fell behind" lists exactly
the runs of ticks with a `bus` miss, each with the joints that had one. The counts of ticks, bytes,
escapes and frames are exact too.

### Reading and saving
It's proved that the report is printed only after the frames have been saved, and that both come
from the same plan, which is for the figure and the targets that were read. Every group in a figure
that either command accepts has at least two joints. No input makes either command panic, though a
large enough one can use up the memory.

The rest is only tested:
- The proofs start from whatever the figure, the targets or a hand-edited frames file was read as,
  so they don't cover reading those. Nor do they cover how `--aim-ahead` and `--park` are turned on.
- The frames' text gets into the file whole or not at all.
- An input is never overwritten, and the report isn't lost to the frames' file. It's proved only
  that the checks of `--out` have passed before anything is saved.
- Each mistake gets its message and its exit code.

The slow models and the helpers that the tests share are in [src/testing](src/testing).
