// Datagrams wait in the socket while the collector is busy or held up. That isn't a path's delay,
// so this says when each one reached the machine, and how far the collector has got through them.
must not panic

pub shared port Unread = Backlog { note_read, note_tick }

pub type Backlog {
  read_through: MonotonicTime,        // All that arrived before this has been read.
  idle_since: MonotonicTime? = none,  // the last tick, if nothing has been read since
}
  claim every method { @read_through >= old @read_through }

pub fn Backlog.new(now: MonotonicTime) -> Backlog { Backlog { read_through: now } }

// Returns when the datagram arrived. Its `age` comes from the date, which can step either way, so
// it's believed only as far as datagrams stay in the order they were read.
pub fn Backlog.note_read(edit self, age: Duration, now: MonotonicTime) -> MonotonicTime {
  claim result == @read_through and result <= max(now, old @read_through)
  claim if 0s <= age <= now - old @read_through { now - result == age }

  @idle_since = none
  @read_through = max(@read_through, now - max(age, 0s))
  @read_through
}

// Returns a time before which nothing is left unread. If nothing was read between two ticks, then
// the socket was empty at the first.
pub fn Backlog.note_tick(edit self, now: MonotonicTime) -> MonotonicTime {
  if @idle_since is some(last_tick) { @read_through = max(@read_through, last_tick) }
  @idle_since = now
  @read_through
}
