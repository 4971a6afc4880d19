import ./paths { Fate, Side }
import ./record { Record, Streaks }

// These lengths add up to just either side of the reach, the calm and the pause.
table Length     | numbers: Count {
  one            | 1
  three          | 3
  eight          | 8
  half_a_pause   | 496
  almost_a_pause | 991
  a_pause        | 1000
}

// Numbers that all meet the same fates, and then some that arrive on both paths.
data Stretch { is_lost: PerPath<Bool>, length: Length, then_calm: Length }

fn numbers_in(stretches: [Stretch]) -> List<PerPath<Bool>> {
  stretches.flat_map(
    stretch => List.filled(stretch.length.numbers, stretch.is_lost)
      + List.filled(stretch.then_calm.numbers, PerPath { a: false, b: false })
  )
}

// As in a run, numbers in a row that were lost on both paths are counted all at once.
fn count_all(edit record: Record, edit streaks: Streaks, numbers: [PerPath<Bool>]) {
  for alike in numbers.chunks_by(is_lost => is_lost) {
    PerPath { a, b } = alike[0]
    fates = PerPath { a: if a { Fate.lost } else { :late }, b: if b { Fate.lost } else { :timely } }
    if a and b {
      record.count(edit streaks, fates, alike.size)
    } else {
      for _ in alike { record.count(edit streaks, fates, 1) }
    }
  }
}

test "trouble that's over within 1,000 numbers adds one coincidence at most to each path's test" (
  before: [Stretch; 2],
  trouble: List<Stretch>,
) {
  var record = Record(), streaks = Streaks {}
  count_all(edit record, edit streaks, numbers_in(before))
  earlier = copy record.onsets
  count_all(edit record, edit streaks, numbers_in(trouble).first_items(1000))
  for side in Side.all {
    expect record.onsets.on(side).trials.both <= earlier.on(side).trials.both + 1
  }
}

// ## A plain model, from README.md's words

data Model {
  trials: PerPath<Crosstab> = PerPath { a: Crosstab {}, b: Crosstab {} },
  incidents: PerPath<Int> = PerPath { a: 0, b: 0 },
}

// Takes a run's numbers from one restart or unobserved number to the next.
fn Model.add(edit self, numbers: [PerPath<Bool>]) {
  var coincidences = List<Int>(), last_loss: PerPath<Int?> = PerPath { a: none, b: none }
  var latest_incident = PerPath { a: 0, b: 0 }, have_coincided = Set<(Side, Int)>()
  for number, is_lost in numbers {
    var is_calm = PerPath { a: false, b: false }
    for side in Side.all {
      is_calm.on(side) = number - (last_loss.on(side) else -1) > 8
      if is_lost.on(side) { last_loss.on(side) = number }
      if is_lost.on(side) and is_calm.on(side) {
        @incidents.on(side) += 1
        latest_incident.on(side) = number
      }
    }

    if coincidences.any(at => at < number <= at + 1000) { continue }
    for (side, other) in [(Side.a, Side.b), (:b, :a)] {
      if not is_calm.on(side) { continue }
      incident = (other, latest_incident.on(other))
      could_coincide = numbers[number - 3..number + 1].any(near => near.on(other))
        and not have_coincided.has(incident)
      @trials.on(side).add(is_lost.on(side), could_coincide, 1)
      if is_lost.on(side) and could_coincide {
        coincidences.push(number)
        have_coincided.add(incident)
      }
    }
  }
}

type Ending = restart | unobserved
type Stretches = List<Stretch> where it.size <= 8

test "the trials and incidents are the model's" (parts: [(Stretches, Ending); 2]) {
  var model = Model {}, record = Record(), streaks = Streaks {}
  for (stretches, ending) in parts {
    numbers = numbers_in(stretches)
    model.add(numbers)
    count_all(edit record, edit streaks, numbers)
    match ending {
      :restart => streaks = Streaks {}
      :unobserved => record.skip(edit streaks, 1)
    }
  }

  for side in Side.all {
    expect record.onsets.on(side).trials == model.trials.on(side)
    expect record.onsets.on(side).incidents() == model.incidents.on(side)
  }
}
