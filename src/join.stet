// Joins the outages of a path that flaps, so that a reader gets one line for them.
must only panic explicitly

import ./outage { Extent, Outage }
import ./tally { Count, increase }

const max_gap_seconds = 3_600

// Takes what follows `join=`.
pub fn parse_max_gap(seconds: Str) -> Duration? {
  Duration.from_seconds(try seconds.bytes.parse_digits_max(10, max_gap_seconds))
}

// Stands for `parts` successive outages of one kind, as if they were one.
pub data Line { whole: Outage, parts: Count }

pub fn Line.of(outage: Outage) -> Line { Line { whole: outage, parts: 1 } }

// The path wasn't seen to come back from an outage that hasn't recovered. A restart or unobserved
// numbers may be all that parts it from the next, and those never join two.
fn Line.reaches(self, next: Outage, max_gap: Duration) -> Bool {
  @whole.extent.has_recovered and next.start.from - @whole.extent.to <= max_gap
}

fn Line.add(edit self, next: Outage) {
  @whole.extent = Extent { ..next.extent, lost: @whole.extent.lost }
  increase(edit @whole.extent.lost, next.extent.lost)
  increase(edit @parts, 1)
}

// Takes the outages of one kind, oldest first.
pub fn lines(outages: [Outage], max_gap: Duration) -> List<Line> {
  var joined = List<Line>()
  for outage in outages {
    if joined.last() is some(line) and line.reaches(outage, max_gap) {
      joined[joined.size - 1].add(outage)
    } else {
      joined.push(Line.of(outage))
    }
  }

  joined
}
