// The two redundant network paths, and what can become of a number on one of them.
pub type Side = a | b

pub data PerPath<T> { a: T, b: T }

pub fn PerPath.on(self, side: Side) -> edit T {
  match side {
    :a => @a
    :b => @b
  }
}

pub type Fate = timely | late | lost

// The fate of a number for a receiver that takes whichever copy comes first.
pub table better(a: Fate, b: Fate) -> Fate {
  :timely | _       => :timely
  _       | :timely => :timely
  :lost   | :lost   => :lost
  _       | _       => :late
}
