# Do Both Paths Fail Together

A sender puts the same numbered UDP probes on two network paths. This collector counts each number
as timely, late or lost on each path, measures reordering, repeats and bursts of loss, and tests
whether the two paths really fail independently. It lists each outage with its dates, and keeps its
records on disk.

## Running it

`stet build` writes the program to tmp/main. To try it on one machine, in bash:

```bash
export PROBE_KEY=$(openssl rand -hex 16)  # shared by the collector and its senders
TOKEN=$(openssl rand -hex 16)             # for a reader

TOKENS=team:$TOKEN tmp/main serve --probes 127.0.0.1:9000 --reports 127.0.0.1:9001 --data data &
sleep 1
tmp/main send --stream payments --path-a 127.0.0.1:9000 --path-b 127.0.0.1:9000 --count 200
sleep 4

exec 3<>/dev/tcp/127.0.0.1/9001
printf 'token %s\nreport payments\n' $TOKEN >&3
head -n 12 <&3
kill $!
```

On a real network, listen for probes on `0.0.0.0:9000`, and give the sender one address of the
collector that's routed over each path. It pauses for `--interval` (20ms) after each number. Each
pair of paths under test is a *stream*, and each start of its sender is a *run*.

Only senders should be able to reach that port. A stranger's flood needs no key, and can leave
numbers unobserved, and so hide an outage.

For a heavy load, set Linux's `net.core.rmem_max` to 4 MiB, or better 8 MiB. It limits how many probes
can wait while the collector saves or makes a list. With 4 MiB and four quiet cores, 60,000 datagrams
a second from 500 streams, with full lists and 16 busy readers, dropped none in three runs of three.
The socket was three quarters full at worst. With 1 MiB of room, that load drops some.

## Reading the results

Readers connect over TCP, send `token TOKEN`, and then any of `streams`, `report NAME`,
`outages NAME [FROM [TO]] [join=SECONDS]` and `status`, one to a line. Each reply ends with an empty
line. `TOKENS` holds `name:token` pairs, with commas between them. The connection isn't encrypted,
so keep it on loopback or in a tunnel.

| Line of a report | What it says |
|-|-|
| `stream` | How many runs there have been, and when a probe last brought news. A spare copy brings none |
| `numbers` | How many were counted, and how many were `unobserved` because the collector was down, paused or overrun |
| `path_a`, `path_b` | Numbers that were `timely`, `late` and `lost`. Then copies that were `reordered` (behind a higher number on that path), `repeated`, `expired` (after the waiting period) or `stray` (counter and stamp disagree on its order) |
| `either` | What survived for a receiver that takes the first copy from either path |
| `bursts_a`, `bursts_b`, `bursts_both` | Stretches of consecutive lost numbers, by length |
| `together` | Numbers lost on both paths, against what chance would give |
| `independence` | The verdict |

A number is *due* when it would have arrived at the speed of the run's quickest probe of the last
minute or two, so the clocks needn't agree. That's fixed when its first copy arrives. It's timely
up to `--timely` (100ms) after that, late until its waiting period ends at `--wait` (2s), and
otherwise lost.

So a lasting delay becomes normal, one to two minutes after the first slower probe. Silence doesn't
make it normal: over that, the collector allows only for clocks that drift by a thousandth. Going by
stamps has these limits:
- A sender whose clocks stood still looks delayed.
- A slow path can turn timely once the quick one has been down for a minute, or after the collector
  restarts.
- A sender with the key can spoil a record for good, by a wild counter or stamp.

Two long outages that overlap once by chance shouldn't count as thousands of coincidences, so the
verdict rests on *incidents*. An incident begins with a loss that follows eight arrivals in a row,
and lasts until there are eight again. It's a *coincidence* when one path begins an incident on a
number, and the other lost that number or any of the three before it. The other's incident has one
coincidence at most, however many incidents the first path begins meanwhile. A lossy spell holds
many incidents, so the 1,000 numbers after a coincidence play no part in `p`, for either path. Their
losses and incidents are still counted and shown, and nothing in them lengthens that *pause*.

| Verdict | Meaning |
|-|-|
| `none` | One of the paths has had fewer than ten incidents |
| `dependent` | One path's incidents are coincidences too often (Fisher's exact test, `p` < 0.001) |
| `inconclusive` | The incidents don't show that, yet significantly many numbers were lost on both, so look at `bursts_both`. Or fewer than ten of one path's incidents began outside a pause, so keep testing |
| `independent` | There's no sign of a shared weak point so far, in ten or more incidents of each path outside pauses |

A verdict can mislead in two ways. One overlap of partial loss on both paths can give `dependent`
if it lasts for several thousand numbers. And a shared fault goes unseen if its losses on the two
paths are four or more numbers apart.

`status` counts datagrams that were accepted, rejected, over a quota or dropped by the collector's
own machine, and says whether the collector has stalled or is failing to save.

A copy that came while the collector was down isn't its path's loss. Its number is `unobserved`. To
tell, the collector saves the date at which each run's numbers are due. It may be unable to tell:
- for a run that's first heard after the restart, or that a crash took before it was first saved
- if the copy came earlier than that date says, and either did so by over `--wait`, or overtook an
  earlier copy on its path. That takes a route that's quicker only during the downtime, a date that's
  set back meanwhile, or clocks that drift that far.

A datagram with a bad UDP checksum never came, as far as the records go, though `status` may count
it as dropped. Any other drop is the collector's own miss, and leaves numbers `unobserved`. Linux
gives the causes of drops only for the whole machine, in /proc/net/snmp and /proc/net/snmp6, so:
- A damaged datagram is still a miss if any UDP socket on the machine overflows within about 0.2 s
  of it.
- Every drop is a miss if those files can't be read, or lack `MemErrors`, as before Linux 5.11. The
  collector logs that as it starts.
- A datagram that the machine's own policy turns away at the socket, as IPsec can, passes for
  damaged if damaged ones arrive with it.

## Finding an outage to take to a carrier

Say that `bursts_a` shows a long burst, and the trouble was on the morning of 8 January. Ask for
that period, in UTC:

```
outages payments 2027-01-08T06:00:00Z 2027-01-08T12:00:00Z
unlisted a=0 b=0 both=0 blip=0
outage kind=a from=2027-01-08T09:00:01.980000Z to=2027-01-08T09:00:03.000000Z seconds=1.020 lost=50 recovered=yes
outage kind=b from=2027-01-08T09:00:02.380000Z to=2027-01-08T09:00:04.000000Z seconds=1.620 lost=80 recovered=yes
outage kind=both from=2027-01-08T09:00:02.380000Z to=2027-01-08T09:00:03.000000Z seconds=0.620 lost=30 recovered=yes
```

Give path A's carrier the `from`, `to` and `lost` of the `a` line. The `both` line says when the
other path was down too. The dates are the collector's own, so keep its clock right.

| Kind | A burst of |
|-|-|
| `a`, `b` | ten or more numbers lost on that path |
| `both` | ten or more lost on both. Each path has its own line for it too |
| `blip` | one to nine lost on both. One that grows to ten becomes a `both` |

`from` is when the number before the burst was due, or its own first number if that one is
unobserved or the run has none. `to` is when the number after it was due. If that hasn't been
counted, `to` is the burst's last number so far, with `recovered=no`: the path is still down, or a
restart or unobserved numbers cut the burst short. `to` is never before `from`, even if the date is
set back. Lines are in order of `from`, and then of the kinds above.

FROM keeps the outages whose `to` is at or after it, and TO those whose `from` is at or before it.
Each is written as above, with up to six decimals. Anything else, or FROM after TO, gets
`error bad period`.

A stream keeps its latest 1,000 outages of each kind. `unlisted` counts the rest over its whole
life, whatever the period, including bursts that were saved before there was a list.

The list can't show:
- trouble among `unobserved` numbers, such as while the collector was down
- an outage of both paths that no later number has yet revealed. While nothing arrives, the only
  sign is the report's `last_heard`, and if the sender restarts meanwhile, it's never listed.

## A path that flaps

A path that drops for a second in every five has 120 outages in ten minutes. For one start, one end
and one total, add `join=` with the longest time, in seconds, that it came back for:

```
outages payments 2027-01-08T06:00:00Z 2027-01-08T12:00:00Z join=5
unlisted a=0 b=0 both=0 blip=0
outage kind=a from=2027-01-08T09:00:01.980000Z to=2027-01-08T09:09:58.000000Z seconds=596.020 lost=6000 recovered=yes parts=120
```

Successive outages of one kind share a line if the earlier one has recovered, and the later one's
`from` is no more than SECONDS after the line's `to` so far. The line has the `from` of its first
outage, the latest `to` of any, and the `recovered` of its last, so `seconds` includes the times that
the path was back. `lost` is the sum of theirs, which leaves out bursts that are too short to be
listed. `parts` is how many outages it stands for, and may be 1.

An outage with `recovered=no` always ends its line, since the path wasn't seen to come back. So a
restart or unobserved numbers in the middle of an outage give two lines, whatever SECONDS is. But
one that had recovered is joined across them, and the line doesn't say so.

Only outages that are kept are joined, and `unlisted` is the same. A period applies afterward, and
keeps or leaves out each line whole. SECONDS is a whole number from 0 to 3600, in digits alone.
Anything else gets `error bad join`, unless the stream is unknown or the period is bad.

## A probe

To write your own sender, put these fields in one datagram. Numbers are unsigned and big-endian.

| Bytes | Field |
|-|-|
| 4 | `BPT1` |
| 1 | The path, `A` or `B`. Only this and the signature differ between a number's two copies |
| 8 | The run's id, drawn at random each time the sender starts |
| 4 | The counter, which starts anywhere, goes up by one and wraps around |
| 8 | The stamp: microseconds since the run began, on a clock that never goes back |
| 1 to 64 | The stream's name, in letters, digits, `.`, `_` and `-` |
| 32 | The HMAC-SHA-256 of all the above, keyed with the text of `PROBE_KEY` (16 bytes or more) |

## What's proved, and what isn't

The collector counts numbers in *ticks*, ten a second by default. These rules are proved of its
counting in memory. What they rest on, such as when a number was due, is under "Only tested".
- **Arriving.** Within the quotas, a probe reaches its own run and leaves every other alone. The
  first copy on a path makes its number timely, late or lost on that path, by how long after it was
  due it came. No other fate changes, and no waiting period moves. A counter that has wrapped around
  is read as the number that the sender meant, if that's less than 2^31 from the newest.
- **Waiting.** Once a copy of a number has arrived, that number isn't counted before its waiting
  period ends. Each tick counts every run's numbers in order, up to the first that's still waiting.
  That a number with no copy yet gets its whole waiting period is only tested.
- **Counting.** Once a run has begun counting, it accounts for each number in turn, with none
  repeated or skipped. Unless it's unobserved, a number is counted on each path with the fate that
  it has there, and one that never came is lost. On each path, the three fates add up to the numbers
  counted.
- **Both paths.** A number is lost on both exactly when it's lost on each. So it never is, once a
  copy has been taken as timely or late.
- **Restarts.** No loss is counted before a run's first number. No burst, incident or pause after
  a coincidence reaches back past that, or across unobserved numbers or the collector's restart.
- **The collector's own misses.** While it runs, just two things count as a miss: a dropped datagram
  that isn't put down to damage, and being held up for over half of `--wait`. No path is blamed for
  a number that had arrived and was still waiting then, or for the gap after the last one counted.
  If a run begins a whole `--wait` after the last miss, and its copies come in time, none of its
  numbers is unobserved until the next miss. When a run goes on after a miss, no path is blamed for
  a number that the run's earlier probes show to have been due before the miss ended. That the time
  while the collector was down counts as a miss too is only tested, and so is working out what those
  probes show, and remembering it across a restart.
- **Saving.** A record grows by exactly the numbers that its runs have accounted for, and is handed
  over for saving together with how far those runs have got. After the collector restarts, a run
  reopens no number that it had saved as heard.
- **Replays.** A copy that the collector has taken adds one to `repeated`, `expired` or `stray` if
  it comes again, and changes nothing else in its stream. That stops at a crash, which forgets what
  wasn't saved. A replay from over 2^31 numbers ago is only tested.
- **The verdict.** Fewer than ten losses on either path give none, and ten incidents on each always
  give one. It's `dependent` exactly when `p` is below 0.001. Otherwise it's `inconclusive` if the
  test on lost numbers is below 0.001, or a path has had fewer than ten incidents outside pauses, and
  `independent` if not. Working out those p-values is only tested, and so is how often the verdict is
  right.
- **Coincidences.** A number adds one coincidence at most to each path's test, and that begins a
  pause of exactly 1,000 numbers. Nothing that's counted in a pause changes `p` or lengthens the
  pause, and its incidents are still counted. That a run remembers its pause from one number to the
  next is only tested, and so is which numbers outside a pause are coincidences.
- **Outages.** While a burst goes on, the list and the report count the same length for it, so
  neither reaches across a restart or unobserved numbers. As it grows, its `from` stays the same,
  and its `to` is never before that. Which bursts are listed, and with which dates, is only tested.
- **Joining.** Each outage that's given to be joined is in exactly one line, so `parts` and `lost`
  add up. Two in a row share a line exactly when the first has recovered and the second begins
  within the time allowed of the line's `to` so far. A line has its first outage's `from`, the
  latest `to`, and its last one's `recovered`. A period that keeps an outage keeps its line. Reading
  SECONDS, and that joining is given each kind's whole list in order, are only tested.

Proved, of the whole program: the collector is given only probes that were signed with the key, with
the fields that were signed. The records and the status are read only to save them, to restore them
or to answer a command, and no command is answered without a valid token. That takes the word of
Stet's libraries for signatures, tokens and the store. A tick goes by how far the collector reckons
that it has read its socket, and not by the clock, since a copy that came in time may still be unread.

Checked at every save, which is refused otherwise: no count of fates, runs or unobserved numbers
goes down, no closed number is opened again, and a record grows by exactly what its runs closed.
Each list of outages grows by as much as the record's bursts of its kind, unless it's full. No
outage loses its `from` or any of its `lost`, changes after it has recovered, or leaves a list
unless it's a blip that has become a `both`, or 1,000 later ones are kept.

Only tested:
- that every well-formed, signed probe is let in, and every reader with a valid token
- when a number was due, and so every delay: that it's measured against the run's quickest recent probe
- which numbers are unobserved in the first `--wait` after a miss
- that ticks and saves happen on time, that the machine reports its drops and when each datagram
  arrived, and that the reckoning of how far the socket has been read never gets ahead of it
- telling damaged datagrams from an overflow
- that each start of a sender is a new run, and the rest of the sender
- reordering, the split of spare copies into three kinds, and the bursts' groups (against generated
  networks), and the statistics (against exact values and simulated links)
- the text of reports and lists, the lists' order, and reading and applying a period
- writing to the disk, trying a failed save again, and reading it back after a crash

test/run.py tries the built program on real sockets, and with damaged datagrams if it may open a raw
one. test/outages.py tries its dates and a full list, plain, joined and through pauses. slow/quotas.py fills its
quotas, slow/memory.py measures what it keeps of a finished run, and slow/lists.py checks that 500
streams' full lists and 16 busy readers cost it none of 60,000 datagrams a second.
