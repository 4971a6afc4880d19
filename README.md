# Do Both Paths Fail Together

This program is for a network team that pays for two separate paths, and suspects that they share a
weak point. A *sender* puts the same numbered UDP probes on both paths. The *collector* counts each
number as timely, late or lost on each path, and measures reordering, repeats and bursts of loss. It
tests whether the two paths really fail independently, lists each outage with its dates, and keeps
its records on disk.

Everyday use comes first below. Read [Limits](#limits) before you rely on a result, and see
[What's proved, and what isn't](#whats-proved-and-what-isnt) for how far the code has been checked.

## Trying it

`stet build` writes the program to tmp/main. This bash script starts a collector, sends it 200
numbers on each of two paths within one machine, and asks for the report:

```bash
export PROBE_KEY=$(openssl rand -hex 16)  # shared by the collector and its senders
TOKEN=$(openssl rand -hex 16)             # for a reader

TOKENS=team:$TOKEN tmp/main serve --probes 127.0.0.1:9000 --reports 127.0.0.1:9001 --data data &
sleep 1
tmp/main send --stream payments --path-a 127.0.0.1:9000 --path-b 127.0.0.1:9000 --count 200
sleep 4

exec 3<>/dev/tcp/127.0.0.1/9001
printf 'token %s\nreport payments\n' $TOKEN >&3
head -n 12 <&3
kill $!
```

It takes about ten seconds. The collector logs that it has no data yet and no backup, and says where
it's listening. Then comes `ok` for the token, and the report, with your own date in it:

```
ok

stream name=payments runs=1 last_heard=2027-01-09T05:50:37.972223Z
numbers counted=200 unobserved=0
path_a timely=200 late=0 lost=0 loss=0.0000% reordered=0 repeated=0 expired=0 stray=0
path_b timely=200 late=0 lost=0 loss=0.0000% reordered=0 repeated=0 expired=0 stray=0
either timely=200 late=0 lost=0 loss=0.0000%
bursts_a count=0 longest=0 of_1=0 of_2-9=0 of_10-99=0 of_100-999=0 of_1000+=0
bursts_b count=0 longest=0 of_1=0 of_2-9=0 of_10-99=0 of_100-999=0 of_1000+=0
bursts_both count=0 longest=0 of_1=0 of_2-9=0 of_10-99=0 of_100-999=0 of_1000+=0
together lost=0 expected_by_chance=0.00 ratio=none
independence verdict=none incidents_a=0 incidents_b=0 needed=10
```

All 200 numbers came in time on both paths. Nothing was lost, so there's no verdict yet.

## Reading a report

| Line | What it says |
|-|-|
| `stream` | A *stream* is one pair of paths under test, and each start of its sender is a *run*. `last_heard` is when a probe last brought news, which a spare copy doesn't. |
| `numbers` | This many numbers were counted, and this many were `unobserved`. |
| `path_a`, `path_b` | Each counted number was `timely`, `late` or `lost` on the path, and `loss` is the share that was lost. The rest count single copies. One is `reordered` if it came behind a higher number on that path, `repeated` if it had already come, `expired` if it came after the waiting period, and `stray` if its counter and its time stamp disagree on its order. |
| `either` | This is what survived for a receiver that takes the first copy from either path. |
| `bursts_a`, `bursts_b`, `bursts_both` | A *burst* is a stretch of consecutive lost numbers. These say how many there were, how long the longest was, and how many had each length. |
| `together` | This many numbers were lost on both paths. A `ratio` above 1 is more than chance would give. |
| `independence` | This is the verdict, which the next section explains. |

A number is *due* when it would have arrived at the speed of the run's quickest probe of the last
minute or two, so the two machines' clocks needn't agree. That's fixed when its first copy arrives.
A copy is timely up to `--timely` (100ms) after that, and late until the number's *waiting period*
ends at `--wait` (2s). After that, the number is lost on that path.

The collector itself can *miss* probes, because it's down, because it *stalls* for over half of
`--wait`, or because its machine drops them. That's no path's fault, so the numbers that it may have
missed are `unobserved`, and not lost. A datagram with a bad UDP checksum isn't a miss. It never
came, as far as the records go.

## The verdict

Two long outages that overlap once by chance shouldn't count as thousands of coincidences, so the
verdict rests on *incidents*. An incident begins with a loss that follows eight arrivals in a row,
and lasts until there are eight again. It's a *coincidence* when one path begins an incident on a
number, and the other lost that number or any of the three before it. The other's incident has one
coincidence at most, however many incidents the first path begins meanwhile.

The report's `p` estimates the chance that independent paths would have so many coincidences. A
lossy spell holds many incidents, so the 1,000 numbers after a coincidence play no part in `p`, for
either path. Their losses and incidents are still counted and shown, and nothing in them lengthens
that *pause*.

| Verdict | Meaning |
|-|-|
| `none` | One of the paths has had fewer than ten incidents |
| `dependent` | One path's incidents are coincidences too often (Fisher's exact test, `p` < 0.001) |
| `inconclusive` | The incidents don't show that, yet significantly many numbers were lost on both, so look at `bursts_both`. Or fewer than ten of one path's incidents began outside a pause, so keep testing |
| `independent` | There's no sign of a shared weak point so far, in ten or more incidents of each path outside pauses |

## Running it on a real network

Listen for probes on `0.0.0.0:9000`, and let only senders reach that port. Give the sender one
address of the collector that's routed over each path. It waits for `--interval` (20ms) after each
number, and without `--count` it goes on until it's stopped.

Readers connect to `--reports` over TCP. The connection isn't encrypted, so keep it on loopback or
in a tunnel. `TOKENS` holds `name:token` pairs, with commas between them. A reader sends
`token TOKEN`, without the name, and then any of these commands, one to a line. Each reply ends with
an empty line.

| Command | What it does |
|-|-|
| `streams` | It lists the streams. |
| `report NAME` | It gives a stream's report. |
| `outages NAME [FROM [TO]] [join=SECONDS]` | It lists a stream's outages, as the next two sections show. |
| `status` | It counts the datagrams that were accepted, rejected, over a quota or dropped by the collector's own machine, which may include damaged ones. It also says whether the collector has stalled or is failing to save. |

Stop the collector with SIGTERM, and it saves what it has counted. The program's exit codes are:

| Code | Meaning |
|-|-|
| 0 | It finished, or it was told to stop. |
| 1 | It failed for a reason that isn't below. |
| 2 | A setting is bad or missing. |
| 3 | Another collector is using the data. |
| 4 | The data is damaged. |

## Finding an outage to take to a carrier

Say that `bursts_a` shows a long burst, and the trouble was on the morning of 8 January. Ask for
that period, in UTC:

```
outages payments 2027-01-08T06:00:00Z 2027-01-08T12:00:00Z
unlisted a=0 b=0 both=0 blip=0
outage kind=a from=2027-01-08T09:00:01.980000Z to=2027-01-08T09:00:03.000000Z seconds=1.020 lost=50 recovered=yes
outage kind=b from=2027-01-08T09:00:02.380000Z to=2027-01-08T09:00:04.000000Z seconds=1.620 lost=80 recovered=yes
outage kind=both from=2027-01-08T09:00:02.380000Z to=2027-01-08T09:00:03.000000Z seconds=0.620 lost=30 recovered=yes
```

Give path A's carrier the `from`, `to` and `lost` of the `a` line. The `both` line says when the
other path was down too. The dates are the collector's own, so keep its clock right.

| Kind | A burst of |
|-|-|
| `a`, `b` | ten or more numbers lost on that path |
| `both` | ten or more lost on both. Each path has its own line for it too |
| `blip` | one to nine lost on both. One that grows to ten becomes a `both` |

`from` is when the number before the burst was due, or its own first number if that one is
unobserved or the run has none. `to` is when the number after it was due. If that hasn't been
counted, `to` is the burst's last number so far, with `recovered=no`: the path is still down, or a
restart or unobserved numbers cut the burst short. `to` is never before `from`, even if the date is
set back. Lines are in order of `from`, and then of the kinds above.

FROM keeps the outages whose `to` is at or after it, and TO those whose `from` is at or before it.
Each is written as above, with up to six decimals. Anything else, or FROM after TO, gets
`error bad period`.

A stream keeps its latest 1,000 outages of each kind. `unlisted` counts the rest over its whole
life, whatever the period, including bursts that were saved before there was a list.

## A path that flaps

A path that drops for a second in every five has 120 outages in ten minutes. For one start, one end
and one total, add `join=` with the longest time, in seconds, that it came back for:

```
outages payments 2027-01-08T06:00:00Z 2027-01-08T12:00:00Z join=5
unlisted a=0 b=0 both=0 blip=0
outage kind=a from=2027-01-08T09:00:01.980000Z to=2027-01-08T09:09:58.000000Z seconds=596.020 lost=6000 recovered=yes parts=120
```

Successive outages of one kind share a line if the earlier one has recovered, and the later one's
`from` is no more than SECONDS after the line's `to` so far. The line has the `from` of its first
outage, the latest `to` of any, and the `recovered` of its last, so `seconds` includes the times that
the path was back. `lost` is the sum of theirs, which leaves out bursts that are too short to be
listed. `parts` is how many outages it stands for, and may be 1.

An outage with `recovered=no` always ends its line, since the path wasn't seen to come back. So a
restart or unobserved numbers in the middle of an outage give two lines, whatever SECONDS is.

Only outages that are kept are joined, and `unlisted` is the same. A period applies afterward, and
keeps or leaves out each line whole. SECONDS is a whole number from 0 to 3600, in digits alone.
Anything else gets `error bad join`, unless the stream is unknown or the period is bad.

## Limits

### Delay
- A lasting delay becomes normal, one to two minutes after the first slower probe. Silence doesn't
  make it normal: over that, the collector allows only for clocks that drift by a thousandth.
- A delay that both paths have from a run's start isn't seen, since there's no quicker probe to go by.
- A slow path can turn timely once the quick one has been down for a minute, or after the collector
  restarts.
- A sender whose clocks stood still looks delayed.

### The verdict
- It uses only loss, so it says nothing of paths that are late together.
- One overlap of partial loss on both paths can give `dependent` if it lasts for several thousand
  numbers.
- A shared fault goes unseen if its losses on the two paths are four or more numbers apart.

### Outages that don't show
- Trouble among `unobserved` numbers is neither counted nor listed. One miss hides the whole of an
  outage of both paths, even the part after the collector came back, since nothing says when the
  missing numbers were sent.
- An outage of both paths shows only once a later number of the same run arrives. Until then, the
  only sign is the report's `last_heard`. If the sender restarts meanwhile, it's never counted or
  listed.
- An outage that had recovered is joined to the next across a restart or unobserved numbers, and the
  line doesn't say so.

### Restarting the collector
A copy that came while the collector was down isn't its path's loss. To tell which did, the collector
saves the date at which each run's numbers are due. It still counts other losses in the first
`--wait` after a restart, so that a real outage shows. So it may count a copy that it missed as lost
in two cases:
- The run is first heard after the restart, or a crash took it before it was first saved.
- The copy came earlier than that date says, and either did so by over `--wait`, or overtook an
  earlier copy on its path. That takes a route that's quicker only during the downtime, a date that's
  set back meanwhile, or clocks that drift that far.

### Damaged datagrams
Linux gives the causes of drops only for the whole machine, in /proc/net/snmp and /proc/net/snmp6.
So the collector can't always tell a bad checksum from its own miss.
- A damaged datagram is still a miss if any UDP socket on the machine overflows within about 0.2 s
  of it.
- Every drop is a miss if those files can't be read, or lack `MemErrors`, as before Linux 5.11. The
  collector logs that as it starts.
- A datagram that the machine's own policy turns away at the socket, as IPsec can, passes for
  damaged if damaged ones arrive with it.

### Trust
- A stranger's flood needs no key, and can leave numbers unobserved, and so hide an outage.
- All senders share one key, and are trusted with every stream. One of them can spoil a record for
  good, by a wild counter or stamp.
- Every reader sees every stream.

### Size and load
- Records cover a stream's whole life and are never removed. To start afresh, use a new name.
- There's room for 10,000 streams, and 100,000 runs of each. Probes beyond those *quotas* are
  ignored, and only `status` says so. A sender that's started each minute gets there in 69 days.
- `--wait` is at most a minute.
- For a heavy load, set Linux's `net.core.rmem_max` to 4 MiB, or better 8 MiB. It limits how many
  probes can wait while the collector saves or makes a list. With 4 MiB and four quiet cores, 60,000
  datagrams a second from 500 streams, with full lists and 16 busy readers, dropped none in three
  runs of three. The socket was three quarters full at worst. With 1 MiB of room, that load drops some.

## A probe

To write your own sender, put these fields in one datagram. Numbers are unsigned and big-endian.

| Bytes | Field |
|-|-|
| 4 | `BPT1` |
| 1 | The path, `A` or `B`. Only this and the signature differ between a number's two copies |
| 8 | The run's id, drawn at random each time the sender starts |
| 4 | The counter, which starts anywhere, goes up by one and wraps around |
| 8 | The stamp: microseconds since the run began, on a clock that never goes back |
| 1 to 64 | The stream's name, in letters, digits, `.`, `_` and `-` |
| 32 | The HMAC-SHA-256 of all the above, keyed with the text of `PROBE_KEY` (16 bytes or more) |

## What's proved, and what isn't

`stet prove --thorough` checks the proofs, and `stet test --thorough --scripts` runs the tests.

### Proved

The collector counts numbers in *ticks*, ten a second by default. These rules are proved of its
counting in memory. What they rest on, such as when a number was due, is under "Only tested".
- **Arriving.** Within the quotas, a probe reaches its own run and leaves every other alone. The
  first copy on a path makes its number timely, late or lost on that path, by how long after it was
  due it came. That's the number's *fate* there. No other fate changes, and no waiting period moves.
  A counter that has wrapped around is read as the number that the sender meant, if that's less than
  2^31 from the newest.
- **Waiting.** Once a copy of a number has arrived, that number isn't counted before its waiting
  period ends. Each tick counts every run's numbers in order, up to the first that's still waiting.
  That a number with no copy yet gets its whole waiting period is only tested.
- **Counting.** Once a run has begun counting, it accounts for each number in turn, with none
  repeated or skipped. Unless it's unobserved, a number is counted on each path with the fate that
  it has there, and one that never came is lost. On each path, the three fates add up to the numbers
  counted.
- **Both paths.** A number is lost on both exactly when it's lost on each. So it never is, once a
  copy has been taken as timely or late.
- **Restarts.** No loss is counted before a run's first number. No burst, incident or pause after
  a coincidence reaches back past that, or across unobserved numbers or the collector's restart.
- **Noticing a miss.** While it runs, the collector notes a miss in exactly two cases: its machine
  has dropped a datagram that isn't put down to damage, or two ticks are over half of `--wait` apart.
  That being down counts as a miss too is only tested.
- **No blame for a miss.** A number that had arrived, and was still waiting when a miss was noted,
  is no path's loss. Nor is the gap after the last number that had been counted by then. And until a
  run has got past the miss, no path is blamed for a number that the run's earlier probes show to
  have been due before the miss ended. Working out what those probes show, and remembering it across
  a restart, is only tested.
- **A run that begins later.** Say that a run begins at least one `--wait` after the last miss, and
  its copies come in time. Then none of its numbers is unobserved until the next miss.
- **Saving.** A stream's counted and unobserved numbers grow by exactly as many as its runs have
  finished with. They're handed over for saving together with how far each run has got. After the
  collector restarts, a run reopens no number that it had saved as heard.
- **Replays.** A copy that the collector has taken adds one to `repeated`, `expired` or `stray` if
  it comes again, and changes nothing else in its stream. That stops at a crash, which forgets what
  wasn't saved. A replay from over 2^31 numbers ago is only tested.
- **The verdict.** Fewer than ten losses on either path give none, and ten incidents on each always
  give one. It's `dependent` exactly when `p` is below 0.001. Otherwise it's `inconclusive` if the
  test on lost numbers is below 0.001, or a path has had fewer than ten incidents outside pauses, and
  `independent` if not. Working out those p-values is only tested, and so is how often the verdict is
  right.
- **Coincidences.** A number adds one coincidence at most to each path's test, and that begins a
  pause of exactly 1,000 numbers. Nothing that's counted in a pause changes `p` or lengthens the
  pause, and its incidents are still counted. That a run remembers its pause from one number to the
  next is only tested, and so is which numbers outside a pause are coincidences.
- **Outages.** While a burst goes on, the list and the report count the same length for it, so
  neither reaches across a restart or unobserved numbers. As it grows, its `from` stays the same,
  and its `to` is never before that. Which bursts are listed, and with which dates, is only tested.
- **Joining.** Each outage that's given to be joined is in exactly one line, so `parts` and `lost`
  add up. Two in a row share a line exactly when the first has recovered and the second begins
  within the time allowed of the line's `to` so far. A line has its first outage's `from`, the
  latest `to`, and its last one's `recovered`. A period that keeps an outage keeps its line. Reading
  SECONDS, and that joining is given each kind's whole list in order, are only tested.
- **Access.** In the whole program, the collector is given only probes that were signed with the key,
  with the fields that were signed. The records and the status are read only to save them, to restore
  them or to answer a command, and no command is answered without a valid token. That takes the word
  of Stet's libraries for signatures, tokens and the store.
- **Unread probes.** A copy that came in time may still be in the socket. So a tick goes by how far
  the collector reckons that it has read, and not by the clock.

### Checked at every save

A save is refused unless it keeps these rules:
- No count of fates, runs or unobserved numbers goes down.
- No number that a run has finished with is opened again, and a record grows by exactly as many
  numbers as its runs have finished with.
- Each list of outages grows by as much as the record's bursts of its kind, unless it's full.
- No outage loses its `from` or any of its `lost`, or changes after it has recovered. None leaves a
  list, unless it's a blip that has become a `both`, or 1,000 later ones are kept.

### Only tested

- Every well-formed, signed probe is let in, and so is every reader with a valid token.
- A number is due by the run's quickest recent probe. Every delay rests on that.
- The right numbers are unobserved in the first `--wait` after a miss, and a run gets past a miss
  when it should.
- Ticks and saves happen on time. The machine reports its drops and when each datagram arrived, and
  the reckoning of how far the socket has been read never gets ahead of it.
- Damaged datagrams are told from an overflow.
- Each start of a sender is a new run, and the rest of the sender works as described.
- Reordering, the three kinds of spare copy and the bursts' groups agree with generated networks.
  The statistics agree with exact values and simulated links.
- Reports and lists have the right text and order, and a period is read and applied as described.
- Records are written to the disk, a failed save is tried again, and they're read back after a crash.

Two scripts try the built program. test/run.py uses real sockets, and damaged datagrams if it may
open a raw one. test/outages.py tries dates and full lists, plain, joined and while the collector is
held up.

The scripts in slow/ are run by hand. slow/quotas.py fills the quotas, slow/memory.py measures what's
kept of a finished run, and slow/lists.py checks that 500 streams' full lists and 16 busy readers
cost none of 60,000 datagrams a second.
