// Draws developments at random, for the tests of the model and of the command.
import random
import ./lots { Lot }
import ./samples { area_of }

// A few floor plans, of which some were registered within a few shares of `rate` for each of area.
pub fn partly_registered(rate: Int, edit rng: random.Rng) -> List<Lot> {
  var all = List<Lot>()
  for _ in 0..=rng.below(12) {
    (phase, area) = ("{rng.below(6)}", 8 + rng.below(4))
    all += if rng.below(2) == 0 {
      samples.registered(phase, area, area * rate - 5 + rng.below(11))
    } else {
      samples.new(phase, area, 1 + rng.below(9))
    }
  }

  rng.shuffle(edit all)
  for phase in ["Z", "0", "Y"] {
    if rng.below(2) == 0 { all += samples.unbuilt(phase, 1 + rng.below(20)) }
  }

  all
}

// Promises some new units about `rate` shares for each 8 of area. Most twins' promises agree.
pub fn with_promises(all: [Lot], rate: Int, edit rng: random.Rng) -> List<Lot> {
  var changed = copy all, by_area = Map<Int, Int>()
  for edit lot in changed {
    if lot.status is :new(_) | :planned(_) and rng.below(8) == 0 {
      drawn = max(1, area_of(lot) * rate / 8 - 1 + rng.below(3))
      lot.status = :new(by_area.get_or_insert(area_of(lot), drawn) + Int(rng.below(10) == 0))
    }
  }

  changed
}

// Makes about half of the new units planned.
pub fn with_plans(all: [Lot], edit rng: random.Rng) -> List<Lot> {
  var changed = copy all
  for edit lot in changed {
    if lot.status is :new(promise) and rng.below(2) == 0 { lot.status = :planned(promise) }
  }

  changed
}
