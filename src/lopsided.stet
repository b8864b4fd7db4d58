// Finds the shares that follow the rules, but that a user should hear of before filing them.
part specs/lopsided

import ./lots { Lot, Shares, WeightedArea, max_shares }
import ./quotas { Fraction, Quota, max_area }
import ./schedule { Schedule }

// A warning is given for shares that differ from some figure by more than one share, and by more
// than one part in so many of that figure.
table Margin | parts: Int {
  rest       | 10
  twin       | 100
  reserve    | 100
  promise    | 100
}

fn Margin.is_exceeded(self, shares: Int, figure: Fraction) -> Bool {
  proved require 0 <= shares <= max_shares
  claim never panics

  // Multiplying the distance by the parts, as the specs do, could overflow.
  distance = (shares * figure.denominator - figure.numerator).abs()
  distance > figure.denominator and distance > figure.numerator / @parts
}

// How a schedule's shares and area lie between its registered units and all the other lots.
data Sides { registered_shares: Int, registered_area: i128, rest_shares: Int, rest_area: i128 }

fn Sides.of(schedule: Schedule) -> Sides {
  claim never panics
  claim result.registered_shares == registered_shares(schedule)
    and result.registered_area == registered_area(schedule)
    and result.rest_shares == rest_shares(schedule)
    and result.rest_area == rest_area(schedule)
  claim 0 <= result.registered_shares <= schedule.total
    and 0 <= result.rest_shares <= schedule.total
  claim 0 <= result.registered_area <= max_area and 0 <= result.rest_area <= max_area

  var held: i128 = 0, held_area: i128 = 0, other_area: i128 = 0
  for lot in schedule.lots {
    if lot.status is :registered(shares) {
      held += shares
      held_area += lot.area.units
    } else {
      other_area += lot.area.units
    }
  }

  prove held == registered_shares(schedule) and 0 <= held <= schedule.total
  Sides {
    registered_shares: Int(held),
    registered_area: held_area,
    rest_shares: schedule.total - Int(held),
    rest_area: other_area,
  }
}

// Two registered units of one phase, of which the larger has fewer shares.
pub data Inversion { smaller: Lot, larger: Lot }

// Returns one example from each phase that has any.
pub fn registered_inversions(lots: [Lot]) -> List<Inversion> {
  ranked = lots
    .filter_map(lot => lot.registered_shares().map(shares => (lot, shares)))
    .sorted_by(((lot, shares)) => (lot.phase[..], lot.area.units, shares))
  var found = List<Inversion>()
  for i in 1..ranked.size {
    (smaller, smaller_shares) = ranked[i - 1]
    (larger, larger_shares) = ranked[i]
    if smaller.phase == larger.phase and larger_shares < smaller_shares {
      found.push(Inversion { smaller, larger })
    }
  }

  found.dedup_by(inversion => inversion.larger.phase[..])
  found
}

// What the registered units leave to all other lots, and what those would get at their rate.
pub data Rest { left: Int, due: Fraction }

// Returns none unless there are both kinds of lot, and those two figures are far apart.
pub fn far_rest(schedule: Schedule) -> Rest? {
  claim never panics
  claim (result is not none) == is_rest_far(schedule)
  claim if result is some(rest) {
    rest.left == rest_shares(schedule)
      and rest.due.numerator == rest_area(schedule) * registered_shares(schedule)
      and rest.due.denominator == registered_area(schedule)
  }

  sides = Sides.of(schedule)
  if sides.rest_area == 0 or sides.registered_area == 0 { return none }
  due = Fraction {
    numerator: sides.rest_area * sides.registered_shares,
    denominator: sides.registered_area,
  }

  if Margin.rest.is_exceeded(sides.rest_shares, due) {
    Rest { left: sides.rest_shares, due }
  } else {
    none
  }
}

// The shares of a new unit, and of a registered one with the same area.
pub data Twins { area: WeightedArea, new: Shares, registered: Shares }

fn Twins.distance(self) -> Int { (@new - @registered).abs() }

fn Twins.are_far(self) -> Bool {
  Margin.twin.is_exceeded(@new, Fraction { numerator: @registered, denominator: 1 })
}

// Returns one pair for each area that has any far ones, smallest area first.
pub fn far_twins(schedule: Schedule) -> List<Twins> {
  claim never panics
  claim every named in result { named.are_far_in(schedule, schedule.lots) }
  claim every pair: Twins {
    if pair.are_far_in(schedule, schedule.lots) {
      any named in result { named.stands_for(pair) }
    }
  }

  claim every later in 0..result.size {
    every at in 0..later { result[at].area < result[later].area }
  }

  new_shares = new_shares_by_area(schedule)
  var furthest = Map<WeightedArea, Twins>()
  for at, lot in schedule.lots {
    invariant every area, named in furthest {
      named.area == area and named.are_far_in(schedule, schedule.lots)
    }

    invariant every pair: Twins {
      if pair.are_far_in(schedule, schedule.lots[..at]) {
        furthest.get(pair.area) is some(named) and named.stands_for(pair)
      }
    }

    registered = lot.registered_shares() else continue
    new = new_shares.get(lot.area) else continue
    pair = Twins { area: lot.area, new, registered }
    if not pair.are_far() { continue }

    edit named = furthest.get_or_insert(lot.area, pair)
    if (pair.distance(), -pair.registered) > (named.distance(), -named.registered) { named = pair }
  }

  furthest.values().sorted_by(named => named.area.units)
}

fn new_shares_by_area(schedule: Schedule) -> Map<WeightedArea, Shares> {
  claim never panics
  claim every area, shares in result { has_new(schedule, area, shares) }
  claim every i, lot in schedule.lots {
    if lot.is_new() { result.get(lot.area) == schedule.shares[i] }
  }

  var by_area = Map<WeightedArea, Shares>()
  for at, lot in schedule.lots {
    if lot.is_new() { by_area[lot.area] = schedule.shares[at] }
  }

  by_area
}

// Returns the positions of the reserves that are far above their exact shares.
pub fn high_reserves(schedule: Schedule) -> List<Size> {
  claim never panics
  claim every i in result { i < schedule.lots.size and is_high_reserve(schedule, i) }
  claim every i in 0..schedule.lots.size {
    if is_high_reserve(schedule, i) { result.has(i) }
  }

  claim every later in 0..result.size {
    every at in 0..later { result[at] < result[later] }
  }

  List.filled_by(schedule.lots.size, i => Size(i)).filter(i => {
    not schedule.lots[i].is_unit()
      and schedule.quotas[i] is some(exact)
      and schedule.shares[i] > exact.whole
      and Margin.reserve.is_exceeded(schedule.shares[i], exact.fraction())
  })
}

// A promise, and the due of a unit of its area.
pub data Stale { area: WeightedArea, promise: Shares, due: Fraction }

// Returns one for each area whose promise is far from its due, smallest area first.
pub fn stale_promises(schedule: Schedule) -> List<Stale> {
  claim never panics
  claim every found in result { found.is_in(schedule) }
  claim every lot in schedule.lots {
    if has_stale_promise(schedule, lot) {
      any found in result { found.area == lot.area }
    }
  }

  claim every later in 0..result.size {
    every at in 0..later { result[at].area < result[later].area }
  }

  sides = Sides.of(schedule)
  var by_area = Map<WeightedArea, Stale>()
  for at, lot in schedule.lots {
    invariant every area, found in by_area { found.area == area and found.is_in(schedule) }
    invariant every done in schedule.lots[..at] {
      if has_stale_promise(schedule, done) { by_area.has(done.area) }
    }

    promise = lot.promise() else continue
    due = Fraction {
      numerator: i128(sides.rest_shares) * lot.area.units,
      denominator: sides.rest_area,
    }

    if Margin.promise.is_exceeded(promise, due) {
      by_area[lot.area] = Stale { area: lot.area, promise, due }
    }
  }

  by_area.values().sorted_by(found => found.area.units)
}
