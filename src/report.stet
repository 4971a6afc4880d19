// Words what readers are told. Each line is a topic, and then `name=value` pairs.
import time { Timestamp }
import ./bursts { Bursts, group_starts }
import ./collector { Health }
import ./independence
import ./join { Line }
import ./outage { Kind, Outage }
import ./period { Period }
import ./record { Oddities, Record }
import ./tally { Count, FateCounts, Tally }

fn percent(part: Count, whole: Count) -> Text {
  if whole == 0 { "none" } else { "{(100 * F64(part) / F64(whole)).to_fixed(4)}%" }
}

fn fates_text(counts: FateCounts, numbers: Count) -> Text {
  "timely={counts.timely} late={counts.late} lost={counts.lost} loss={percent(counts.lost, numbers)}"
}

fn oddities_text(oddities: Oddities) -> Text {
  Oddities { reordered, repeated, expired, stray } = oddities
  "reordered={reordered} repeated={repeated} expired={expired} stray={stray}"
}

fn group_name(group: Size) -> Text {
  start = group_starts[group]
  next = group_starts.get(group + 1) else return "{start}+"
  if next == start + 1 { "{start}" } else { "{start}-{next - 1}" }
}

fn bursts_text(bursts: Bursts) -> Text {
  var text = "count={bursts.total()} longest={bursts.longest}"
  for group, count in bursts.by_group() { text.add(" of_{group_name(group)}={count}") }
  text
}

fn together_text(tally: Tally) -> Text {
  losses = independence.losses(tally)
  expected = losses.expected()
  ratio = if expected > 0 { (F64(losses.both) / expected).to_fixed(2) } else { "none" }
  "lost={losses.both} expected_by_chance={expected.to_fixed(2)} ratio={ratio}"
}

fn verdict_text(record: Record) -> Text {
  incidents = "incidents_a={record.onsets.a.incidents()} incidents_b={record.onsets.b.incidents()}"
  verdict =
    record.verdict() else return "verdict=none {incidents} needed={independence.min_incidents}"
  "verdict={verdict.finding.name} {incidents} p={verdict.p_value.to_fixed(6)}"
}

pub fn stream_lines(name: Str, record: Record) -> List<Text> {
  tally = record.tally
  [
    "stream name={name} runs={record.runs} last_heard={record.last_heard}",
    "numbers counted={tally.numbers} unobserved={record.unobserved}",
    "path_a {fates_text(tally.a, tally.numbers)} {oddities_text(record.oddities.a)}",
    "path_b {fates_text(tally.b, tally.numbers)} {oddities_text(record.oddities.b)}",
    "either {fates_text(tally.either, tally.numbers)}",
    "bursts_a {bursts_text(record.bursts.a)}",
    "bursts_b {bursts_text(record.bursts.b)}",
    "bursts_both {bursts_text(record.joint_bursts)}",
    "together {together_text(tally)}",
    "independence {verdict_text(record)}",
  ]
}

fn date_text(date: Moment) -> Text { Timestamp.of(date).format_fixed(6) }

fn outage_line(kind: Kind, outage: Outage) -> Text {
  (from, to) = (outage.start.from, outage.extent.to)
  ms = (to - from).ms()
  dates = "from={date_text(from)} to={date_text(to)} seconds={ms / 1000}.{(ms % 1000).zero_pad(3)}"
  recovered = if outage.extent.has_recovered { "yes" } else { "no" }
  "outage kind={kind.name} {dates} lost={outage.extent.lost} recovered={recovered}"
}

// Whatever the record counts and isn't `kept` is unlisted, even if it's older than the lists.
// Outages are joined only if there's a `max_gap`.
pub fn outage_lines(
  record: Record,
  period: Period,
  max_gap: Duration?,
  kept: fn(Kind) -> List<Outage>,
) -> List<Text> {
  var unlisted = "unlisted", listed = List<(Kind, Line)>()
  for kind in Kind.all {
    outages = kept(kind)
    unlisted.add(" {kind.name}={record.outages(kind) - outages.size}")
    lines = if max_gap is some(gap) { join.lines(outages, gap) } else { outages.map(Line.of) }
    for line in lines {
      if period.touches(line.whole) { listed.push((kind, line)) }
    }
  }

  listed.sort_by(((_, line)) => line.whole.start.from)  // Ties stay in the order of their kinds.
  [unlisted] + listed.map(((kind, line)) => {
    var text = outage_line(kind, line.whole)
    if max_gap is not none { text.add(" parts={line.parts}") }
    text
  })
}

pub fn health_lines(health: Health) -> List<Text> {
  Health { accepted, rejected, over_quota, dropped, stalls, is_saving } = health
  [
    "datagrams accepted={accepted} rejected={rejected} over_quota={over_quota} dropped={dropped}",
    "collector stalls={stalls} saving={if is_saving { "ok" } else { "failing" }}",
  ]
}

test "a line's dates have six decimals, and its seconds are rounded down to three" {
  from = Moment.from_seconds(1_799_398_801) + 980ms
  example = Outage {
    start: outage.Start { from, serial: 1 },
    extent: outage.Extent { to: from + 1_020_999us, lost: 50, has_recovered: true },
  }

  expect outage_line(:a, example)
    == "outage kind=a from=2027-01-08T09:00:01.980000Z to=2027-01-08T09:00:03.000999Z seconds=1.020 lost=50 recovered=yes"
}
