# Do Both Paths Fail Together

A sender puts the same numbered UDP probes on two network paths. This collector counts each number
as timely, late or lost on each path, measures reordering, repeats and bursts of loss, and tests
whether the two paths really fail independently. It keeps its records on disk.

## Running it

`stet build` writes the program to tmp/main. To try it on one machine, in bash:

```bash
export PROBE_KEY=$(openssl rand -hex 16)  # shared by the collector and its senders
TOKEN=$(openssl rand -hex 16)             # for a reader

TOKENS=team:$TOKEN tmp/main serve --probes 127.0.0.1:9000 --reports 127.0.0.1:9001 --data data &
sleep 1
tmp/main send --stream payments --path-a 127.0.0.1:9000 --path-b 127.0.0.1:9000 --count 200
sleep 4

exec 3<>/dev/tcp/127.0.0.1/9001
printf 'token %s\nreport payments\n' $TOKEN >&3
head -n 12 <&3
kill $!
```

On a real network, listen for probes on `0.0.0.0:9000`, and give the sender one address of the
collector that's routed over each path. It pauses for `--interval` (20ms) after each number. Each
pair of paths under test is a *stream*, and each start of its sender is a *run*.

## Reading the results

Readers connect over TCP, send `token TOKEN`, and then any of `streams`, `report NAME` and `status`,
one to a line. Each reply ends with an empty line. `TOKENS` holds `name:token` pairs, with commas
between them. The connection isn't encrypted, so keep it on loopback or in a tunnel.

| Line of a report | What it says |
|-|-|
| `stream` | How many runs there have been, and when a probe last brought news. A spare copy brings none |
| `numbers` | How many were counted, and how many were `unobserved` because the collector was down, paused or overrun |
| `path_a`, `path_b` | Numbers that were `timely`, `late` and `lost`. Then copies that were `reordered` (behind a higher number on that path), `repeated`, `expired` (after the waiting period) or `stray` (counter and stamp disagree on its order) |
| `either` | What survived for a receiver that takes the first copy from either path |
| `bursts_a`, `bursts_b`, `bursts_both` | Stretches of consecutive lost numbers, by length |
| `together` | Numbers lost on both paths, against what chance would give |
| `independence` | The verdict |

A number is *due* when it would have arrived at the speed of the run's quickest probe of the last
minute or two, so the clocks needn't agree. It's timely up to `--timely` (100ms) after that, late
until its waiting period ends at `--wait` (2s), and otherwise lost.

Two long outages that overlap once by chance shouldn't count as thousands of coincidences, so the
verdict rests on *incidents*. An incident begins with a loss that follows eight arrivals in a row.

| Verdict | Meaning |
|-|-|
| `none` | One of the paths has had fewer than ten incidents |
| `dependent` | One path begins incidents too often on numbers that the other loses (Fisher's exact test, `p` < 0.001) |
| `inconclusive` | The incidents don't show that, yet significantly many numbers were lost on both. Look at `bursts_both` |
| `independent` | There's no sign of a shared weak point so far |

`status` counts datagrams that were accepted, rejected, over a quota or dropped by the collector's
own machine, and says whether the collector has stalled or is failing to save.

## A probe

To write your own sender, put these fields in one datagram. Numbers are unsigned and big-endian.

| Bytes | Field |
|-|-|
| 4 | `BPT1` |
| 1 | The path, `A` or `B`. Only this and the signature differ between a number's two copies |
| 8 | The run's id, drawn at random each time the sender starts |
| 4 | The counter, which starts anywhere, goes up by one and wraps around |
| 8 | The stamp: microseconds since the run began, on a clock that never goes back |
| 1 to 64 | The stream's name, in letters, digits, `.`, `_` and `-` |
| 32 | The HMAC-SHA-256 of all the above, keyed with the text of `PROBE_KEY` (16 bytes or more) |

## What's proved, and what isn't

Proved:
- On each path, timely, late and lost add up to the numbers counted.
- Once a run has begun counting, it accounts for each number in turn, with none repeated or skipped.
  An arrival never changes the fates that have been counted.
- A probe leaves every other run's numbers alone, and no loss is counted before a run's first number.
- A counter is read as the number that the sender meant, if that's less than 2^31 from the newest.
- Fewer than ten losses on either path give no verdict, and ten incidents on both always give one.
- A number is tallied as lost on both paths exactly when it's tallied as lost on each.
- A number that arrived, but was due while the collector wasn't watching, is blamed on neither
  path, and nor is the gap before it. Noticing that it wasn't watching is only tested.
- No probe is taken without a valid signature, and no command is answered without a valid token.

Checked at every save: a stream's count of numbers never goes down.

Only tested: which fate an arrival gets, reordering, repeats and bursts (against generated networks);
the statistics (against exact values and simulated links); the reports' text; the sender; and
recovery from crashes and disk faults. test/run.py tries the built program on real sockets, and
slow/quotas.py fills its quotas.
