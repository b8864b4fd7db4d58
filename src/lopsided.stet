// Finds the shares that follow the rules, but that a user should hear of before filing them.
part specs/lopsided

import ./lots { Lot, Shares, WeightedArea, max_shares }
import ./quotas { Quota, max_area }
import ./schedule { Schedule }

// Two registered units of one phase, of which the larger has fewer shares.
pub data Inversion { smaller: Lot, larger: Lot }

// Returns one example from each phase that has any.
pub fn registered_inversions(lots: [Lot]) -> List<Inversion> {
  ranked = lots
    .filter_map(lot => lot.registered_shares().map(shares => (lot, shares)))
    .sorted_by(((lot, shares)) => (lot.phase[..], lot.area.units, shares))
  var found = List<Inversion>()
  for i in 1..ranked.size {
    (smaller, smaller_shares) = ranked[i - 1]
    (larger, larger_shares) = ranked[i]
    if smaller.phase == larger.phase and larger_shares < smaller_shares {
      found.push(Inversion { smaller, larger })
    }
  }

  found.dedup_by(inversion => inversion.larger.phase[..])
  found
}

// What the registered units leave to all other lots, which would get `due / denominator` at their
// rate.
pub data Rest { left: i128, due: i128, denominator: i128 }

// Returns none unless there are both kinds of lot, and those two figures are far apart.
pub fn far_rest(schedule: Schedule) -> Rest? {
  claim never panics
  claim (result is not none) == is_rest_far(schedule)
  claim if result is some(rest) {
    rest.left == left_over(schedule)
      and rest.due == open_area(schedule) * registered_shares(schedule)
      and rest.denominator == registered_area(schedule)
  }

  registered = schedule.lots.sum(lot => i128(lot.registered_shares() else 0))
  area = schedule.lots.sum(lot => i128(unregistered_area(lot)))
  denominator = schedule.lots.sum(lot => i128(lot.area.units - unregistered_area(lot)))
  if area == 0 or denominator == 0 { return none }

  proof sum_bounds(schedule.lots, lot => unregistered_area(lot), 0, 1 << 63)
  proof sum_bounds(schedule.lots, lot => lot.area.units - unregistered_area(lot), 0, 1 << 63)
  prove 0 < area <= max_area and 0 < denominator <= max_area and 0 <= registered <= schedule.total
  prove left_over(schedule) == schedule.total - registered and open_area(schedule) == area
  prove registered_shares(schedule) == registered and registered_area(schedule) == denominator
  (left, due) = (schedule.total - registered, area * registered)
  distance = (left * denominator - due).abs()
  if distance > denominator and distance > due / 10 {
    Rest { left, due, denominator }
  } else {
    none
  }
}

// The shares of a new unit, and of a registered one with the same area.
pub data Twins { area: WeightedArea, new: Shares, registered: Shares }

fn Twins.distance(self) -> Int { (@new - @registered).abs() }
fn Twins.are_far(self) -> Bool { @distance() > 1 and 100 * @distance() > @registered }

// Returns one pair for each area that has any far ones, smallest area first.
pub fn far_twins(schedule: Schedule) -> List<Twins> {
  claim never panics
  claim every named in result { named.are_far_in(schedule, schedule.lots) }
  claim every pair: Twins {
    if pair.are_far_in(schedule, schedule.lots) {
      any named in result { named.stands_for(pair) }
    }
  }

  claim every later in 0..result.size {
    every at in 0..later { result[at].area < result[later].area }
  }

  new_shares = new_shares_by_area(schedule)
  var furthest = Map<WeightedArea, Twins>()
  for at, lot in schedule.lots {
    invariant every area, named in furthest {
      named.area == area and named.are_far_in(schedule, schedule.lots)
    }

    invariant every pair: Twins {
      if pair.are_far_in(schedule, schedule.lots[..at]) {
        furthest.get(pair.area) is some(named) and named.stands_for(pair)
      }
    }

    registered = lot.registered_shares() else continue
    new = new_shares.get(lot.area) else continue
    pair = Twins { area: lot.area, new, registered }
    if not pair.are_far() { continue }

    edit named = furthest.get_or_insert(lot.area, pair)
    if (pair.distance(), -pair.registered) > (named.distance(), -named.registered) { named = pair }
  }

  furthest.values().sorted_by(named => named.area.units)
}

fn new_shares_by_area(schedule: Schedule) -> Map<WeightedArea, Shares> {
  claim never panics
  claim every area, shares in result { has_new(schedule, area, shares) }
  claim every i, lot in schedule.lots {
    if lot.is_new() { result.get(lot.area) == schedule.shares[i] }
  }

  var by_area = Map<WeightedArea, Shares>()
  for at, lot in schedule.lots {
    if lot.is_new() { by_area[lot.area] = schedule.shares[at] }
  }

  by_area
}

// Returns the positions of the reserves that are far above their exact shares.
pub fn high_reserves(schedule: Schedule) -> List<Size> {
  claim never panics
  claim every i in result { i < schedule.lots.size and is_high_reserve(schedule, i) }
  claim every i in 0..schedule.lots.size {
    if is_high_reserve(schedule, i) { result.has(i) }
  }

  claim every later in 0..result.size {
    every at in 0..later { result[at] < result[later] }
  }

  List.filled_by(schedule.lots.size, i => Size(i)).filter(i => {
    not schedule.lots[i].is_unit()
      and schedule.quotas[i] is some(exact)
      and is_far_above(schedule.shares[i], exact)
  })
}

// Multiplying the shares by the denominator, as the claim does, could overflow.
fn is_far_above(shares: Shares, exact: Quota) -> Bool {
  claim never panics
  claim result == is_reserve_far(shares, exact)

  shares > exact.whole + 1
    and 100 * shares - 101 * exact.whole > 101 * exact.remainder / exact.denominator
}

// A promise, and the due of a unit of its area, which is `due / denominator`.
pub data Stale { area: WeightedArea, promise: Shares, due: i128, denominator: i128 }

// Returns one for each area whose promise is far from its due, smallest area first.
pub fn stale_promises(schedule: Schedule) -> List<Stale> {
  claim never panics
  claim every found in result { found.is_in(schedule) }
  claim every lot in schedule.lots {
    if has_stale_promise(schedule, lot) {
      any found in result { found.area == lot.area }
    }
  }

  claim every later in 0..result.size {
    every at in 0..later { result[at].area < result[later].area }
  }

  pool = schedule.total - schedule.lots.sum(lot => i128(lot.registered_shares() else 0))
  denominator = schedule.lots.sum(lot => i128(unregistered_area(lot)))
  prove pool == left_over(schedule) and denominator == open_area(schedule)
  var by_area = Map<WeightedArea, Stale>()
  for at, lot in schedule.lots {
    invariant every area, found in by_area { found.area == area and found.is_in(schedule) }
    invariant every done in schedule.lots[..at] {
      if has_stale_promise(schedule, done) { by_area.has(done.area) }
    }

    promise = lot.promise() else continue
    due = pool * lot.area.units
    if is_far_from(promise, due, denominator) {
      by_area[lot.area] = Stale { area: lot.area, promise, due, denominator }
    }
  }

  by_area.values().sorted_by(found => found.area.units)
}

fn unregistered_area(lot: Lot) -> Int {
  if lot.status is :registered(_) { 0 } else { lot.area.units }
}

// Multiplying the promise by the denominator, as the claim does, could overflow.
fn is_far_from(promise: Shares, due: i128, denominator: i128) -> Bool {
  proved require 0 <= due <= i128(max_shares) << 63 and denominator > 0
  claim never panics
  claim result == is_promise_far(promise, due, denominator)

  is_above = promise - 1 > due / denominator and 100 * promise > 101 * due / denominator
  is_below =
    promise + 1 <= (due - 1) / denominator and 100 * promise <= (99 * due - 1) / denominator
  is_above or is_below
}
