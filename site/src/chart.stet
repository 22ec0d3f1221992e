// What the chart of tool channels concludes, and where its points go.
import ./catalog { Model }
import ./concept { Verdict }

pub data Trial { key model: Model, verdict: Verdict }

pub fn Trial.diameter(self) -> Int? {
  if @verdict is :fits(diameter) { diameter } else { none }
}

// It goes by bore, with a tie to the thinner tip.
pub fn widest_within(trials: [Trial], target: Int) -> Model? {
  claim (result is none) == every trial in trials { not fits_within(trial, target) }
  claim if result is some(widest) {
    any best in trials {
      best.model == widest
        and fits_within(best, target)
        and every other in trials { not fits_within(other, target) or is_no_better(other, best) }
    }
  }

  var best: Trial? = none
  for index, trial in trials {
    invariant if best is some(so_far) {
      trials.has(so_far) and fits_within(so_far, target) and every other in trials[..index] {
        not fits_within(other, target) or is_no_better(other, so_far)
      }
    }

    if trial.verdict is :fits(diameter) and diameter <= target {
      if best is some(other) and not trial.beats(other) { continue }
      best = trial
    }
  }

  best?.model
}

fn Trial.beats(self, other: Trial) -> Bool {
  (some(own), some(others)) = (@diameter(), other.diameter()) else return false
  @model.bore() > other.model.bore() or (@model.bore() == other.model.bore() and own < others)
}

spec fn fits_within(trial: Trial, target: Int) -> Bool {
  trial.verdict is :fits(diameter) and diameter <= target
}

spec fn is_no_better(a: Trial, b: Trial) -> Bool {
  a.model.bore() < b.model.bore()
    or (a.model.bore() == b.model.bore()
      and a.verdict is :fits(wider)
      and b.verdict is :fits(thinner)
      and thinner <= wider)
}

// Each point has a column this wide, whose middle is from `first_x` to `last_x`.
pub const column_width = 33
const first_x = 20
const last_x = 290
const most_in_row = (last_x - first_x) / column_width + 1

pub data Place { row: Int, x: Int }

// The places for these bores, which are in order. If one row won't hold them, several share them
// evenly.
pub fn places_for(bores: [Int]) -> List<Place> {
  var places = List<Place>()
  rows = bores.size.ceil_div(most_in_row)
  for row in 0..rows {
    in_row = bores[row * bores.size / rows..(row + 1) * bores.size / rows]
    for x in spread(in_row) { places.push(Place { row, x }) }
  }

  places
}

// Each point is to scale, unless it has to make room for its neighbors.
fn spread(bores: [Int]) -> List<Int> {
  require 1 <= bores.size <= most_in_row

  // No column covers another, or leaves the chart.
  claim result.size == bores.size and every x in result { first_x <= x <= last_x }
  claim every index in 1..result.size { result[index] - result[index - 1] >= column_width }

  (least, most) = (bores[0], bores[bores.size - 1])
  var xs = List<Int>()
  for index, bore in bores {
    to_scale = first_x + (last_x - first_x) * (bore - least) / max(1, most - least)
    earliest = if xs.last() is some(x) { x + column_width } else { first_x }
    latest = last_x - column_width * (bores.size - 1 - index)
    xs.push(min(max(to_scale, earliest), latest))
  }

  xs
}

expect spread([1200, 2000, 2400, 2800, 3200, 3700, 4200]) == [20, 92, 128, 164, 200, 245, 290]
expect spread([1200, 1200, 4200, 4200]) == [20, 53, 257, 290]

test "any number of points each have a place of their own" {
  count = each(1..=20)
  places = places_for(List.filled(count, 3200))
  expect places.size == count and Set.of(places).size == count
  expect places[count - 1].row == (count - 1) / 9
}
