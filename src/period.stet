// The stretch of time that a reader asks about.
must only panic explicitly

import time
import ./outage { Outage }

// An end that's none is open.
pub data Period { from: Moment?, to: Moment? }

// `time.parse` also takes offsets, small letters, leap seconds and longer fractions.
fn parse_date(text: Str) -> Moment? {
  (whole, fraction) = (try text.strip_suffix("Z")).cut('.')
  if whole.size != 19 or whole[10] != 'T' or whole.ends_with(":60") { return none }
  if fraction is some(digits) and not 1 <= digits.size <= 6 { return none }
  time.parse(text)
}

// Takes the words after a stream's name: none, FROM, or FROM and TO.
pub fn Period.parse(words: [Str]) -> Period? {
  require words.size <= 2

  var period = Period { from: none, to: none }
  if words.get(0) is some(word) { period.from = try parse_date(word) }
  if words.get(1) is some(word) { period.to = try parse_date(word) }
  if period.from is some(from) and period.to is some(to) and from > to { none } else { period }
}

pub fn Period.touches(self, outage: Outage) -> Bool {
  ends_before = @from is some(from) and outage.extent.to < from
  begins_after = @to is some(to) and outage.start.from > to
  not ends_before and not begins_after
}
