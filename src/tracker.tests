import ./outage { Kind }

// Each character is a number, due a second after the one before. It's lost on `a`, on `b` or on
// both (`x`), or it never came (`-`), arrived on both (`.`) or was unobserved (`?`).
fn outages_in(picture: Str) -> Text {
  var tracker = Tracker(), changed = Latest(), missing: Count = 0
  for nth, mark in picture.bytes {
    match mark {
      '-' => missing += 1
      '?' => tracker.cut_short(edit changed)
      else => {
        fates = PerPath<Fate> {
          a: if mark is 'a' | 'x' { :lost } else { :timely },
          b: if mark is 'b' | 'x' { :lost } else { :late },
        }

        date = Moment.from_seconds(nth)
        tracker.add(edit changed, Counted { missing, fates, date, serial: nth })
        missing = 0
      }
    }
  }

  var lines = Kind.all.flat_map(kind => changed.of(kind).map(it => describe(kind.name, it)))
  if tracker.open_blip() is some(blip) { lines.push(describe("open", blip)) }
  lines.join(", ")
}

fn describe(kind: Str, it: Outage) -> Text {
  ending = if it.extent.has_recovered { "" } else { " so far" }
  "{kind} {it.start.from.seconds()}-{it.extent.to.seconds()} lost {it.extent.lost}{ending}"
}

test outages_in {
  ".aaaaaaaaa.bbbbbbbbb"    => ""
  ".aaaaaaaaaa."            => "a 0-11 lost 10"
  "bbbbbbbbbb."             => "b 0-10 lost 10"
  "..bbbbbbbbbbb"           => "b 1-12 lost 11 so far"
  ".-.---------."           => "blip 0-2 lost 1, blip 2-12 lost 9"
  ".aaaa--aaaab"            => "a 0-11 lost 10, blip 4-7 lost 2"
  ".----------."            => "a 0-11 lost 10, b 0-11 lost 10, both 0-11 lost 10"
  ".x-------x"              => "open 0-9 lost 9 so far"
  ".x-------xx"             => "a 0-10 lost 10 so far, b 0-10 lost 10 so far, both 0-10 lost 10 so far"
  ".xx?xx."                 => "blip 0-2 lost 2 so far, blip 4-6 lost 2"
  ".aaaaa?aaaaa."           => ""
  ".aaaaaaaaaa?aaaaaaaaaa." => "a 0-10 lost 10 so far, a 12-22 lost 10"
}
