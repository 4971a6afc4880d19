// Joins the outages of a path that flaps, so that a reader gets one line for them.
must only panic explicitly

import ./outage { Extent, Outage }
import ./period { Period }
import ./tally { Count, increase }

const max_gap_seconds = 3_600

// Takes what follows `join=`.
pub fn parse_max_gap(seconds: Str) -> Duration? {
  Duration.from_seconds(try seconds.bytes.parse_digits_max(10, max_gap_seconds))
}

// Stands for `parts` successive outages of one kind, as if they were one.
pub data Line { whole: Outage, parts: Count }

pub fn Line.of(outage: Outage) -> Line { Line { whole: outage, parts: 1 } }

// The path wasn't seen to come back from an outage that hasn't recovered. A restart or unobserved
// numbers may be all that parts it from the next, and those never join two.
fn Line.reaches(self, next: Outage, max_gap: Duration) -> Bool {
  @whole.extent.has_recovered and next.start.from - @whole.extent.to <= max_gap
}

fn Line.add(edit self, next: Outage) {
  @whole.extent.to = max(@whole.extent.to, next.extent.to)  // It may lie inside an earlier one.
  @whole.extent.has_recovered = next.extent.has_recovered
  increase(edit @whole.extent.lost, next.extent.lost)
  increase(edit @parts, 1)
}

// The latest `to` of the outages from `first` until `end`.
spec fn latest_to(outages: [Outage], first: Int, end: Int) -> Moment {
  require 0 <= first < end <= outages.size
  claim every at in first..end { outages[at].extent.to <= result }

  last = outages[end - 1].extent.to
  if end - 1 == first { last } else { max(latest_to(outages, first, end - 1), last) }
}

// Whether the outage at `next` belongs with those from `first` until it.
spec fn came_back_briefly(outages: [Outage], first: Int, next: Int, max_gap: Duration) -> Bool {
  0 <= first < next < outages.size
    and outages[next - 1].extent.has_recovered
    and outages[next].start.from - latest_to(outages, first, next) <= max_gap
}

// Whether this line is outages from `first` on that belong together.
spec fn Line.stands_for(self, outages: [Outage], first: Int, max_gap: Duration) -> Bool {
  end = first + @parts
  0 <= first < end <= outages.size
    and @whole.start == outages[first].start
    and @whole.extent.to == latest_to(outages, first, end)
    and @whole.extent.has_recovered == outages[end - 1].extent.has_recovered
    and @whole.extent.lost == outages[first..end].sum(it => it.extent.lost)
    and every at in first + 1..end { came_back_briefly(outages, first, at, max_gap) }
}

// Takes the outages of one kind, oldest first.
pub fn lines(outages: [Outage], max_gap: Duration) -> List<Line> {
  // Each line takes up where the one before it left off, and goes on for as long as it can.
  claim every nth, line in result {
    first = result[..nth].sum(it => it.parts)
    line.stands_for(outages, first, max_gap)
      and not came_back_briefly(outages, first, first + line.parts, max_gap)
  }

  // No loss is hidden, and none is counted twice.
  claim result.sum(it => it.parts) == outages.size
  claim result.sum(it => it.whole.extent.lost) == outages.sum(it => it.extent.lost)

  // Wherever an outage was cut short, a line still says so.
  claim result.count(it => not it.whole.extent.has_recovered)
    == outages.count(it => not it.extent.has_recovered)

  var joined = List<Line>()
  for done, outage in outages {
    invariant joined.sum(it => it.parts) == done
    invariant every nth, line in joined {
      first = joined[..nth].sum(it => it.parts)
      line.stands_for(outages, first, max_gap)
        and (nth == joined.size - 1
          or not came_back_briefly(outages, first, first + line.parts, max_gap))
    }

    if joined.last() is some(line) and line.reaches(outage, max_gap) {
      joined[joined.size - 1].add(outage)
    } else {
      joined.push(Line.of(outage))
    }
  }

  joined
}

// A period that keeps an outage also keeps the line that stands for it.
pub proof fn period_keeps_line(outages: [Outage], max_gap: Duration, period: Period) {
  require every later in 0..outages.size {
    every earlier in 0..later { outages[earlier].start.from <= outages[later].start.from }
  }

  spec joined = lines(outages, max_gap)
  claim every nth, line in joined {
    first = joined[..nth].sum(it => it.parts)
    every at in first..first + line.parts {
      if period.touches(outages[at]) { period.touches(line.whole) }
    }
  }
}
