// When each warning is due, for the claims in lopsided.stet.
part of lopsided

spec fn registered_shares(schedule: Schedule) -> Int {
  schedule.lots.sum(lot => if lot.status is :registered(held) { held } else { 0 })
}

spec fn registered_area(schedule: Schedule) -> Int {
  schedule.lots.sum(lot => if lot.status is :registered(_) { lot.area.units } else { 0 })
}

// The area of all the lots that aren't registered.
spec fn rest_area(schedule: Schedule) -> Int {
  schedule.lots.sum(lot => if lot.status is :registered(_) { 0 } else { lot.area.units })
}

// What the registered units leave.
spec fn rest_shares(schedule: Schedule) -> Int {
  schedule.total - schedule.lots.sum(lot => lot.registered_shares() else 0)
}

spec fn is_rest_far(schedule: Schedule) -> Bool {
  // These three are in shares, times the registered area.
  left = rest_shares(schedule) * registered_area(schedule)
  due = rest_area(schedule) * registered_shares(schedule)
  one = registered_area(schedule)
  (any lot in schedule.lots { lot.status is :registered(_) })
    and (any lot in schedule.lots { lot.status is not :registered(_) })
    and not (due - one <= left <= due + one)
    and not (90 * due <= 100 * left <= 110 * due)
}

spec fn has_new(schedule: Schedule, area: WeightedArea, shares: Shares) -> Bool {
  any i, lot in schedule.lots {
    lot.area == area and lot.is_new() and schedule.shares[i] == shares
  }
}

// The schedule has the new unit, `lots` has the registered one, and they're far apart.
spec fn Twins.are_far_in(self, schedule: Schedule, lots: [Lot]) -> Bool {
  has_new(schedule, @area, @new)
    and (any lot in lots { lot.area == @area and lot.status == :registered(@registered) })
    and not (@registered - 1 <= @new <= @registered + 1)
    and not (99 * @registered <= 100 * @new <= 101 * @registered)
}

// It's of the same area, and further apart, or as far with no more registered shares.
spec fn Twins.stands_for(self, other: Twins) -> Bool {
  further = (@new - @registered).abs() - (other.new - other.registered).abs()
  @area == other.area and (further > 0 or (further == 0 and @registered <= other.registered))
}

spec fn is_reserve_far(shares: Shares, exact: Quota) -> Bool {
  excess = shares * exact.denominator - exact.numerator()
  excess > exact.denominator and 100 * excess > exact.numerator()
}

spec fn is_high_reserve(schedule: Schedule, i: Size) -> Bool {
  require i < schedule.lots.size

  schedule.lots[i].status is :unbuilt(_)
    and schedule.quotas[i] is some(exact)
    and is_reserve_far(schedule.shares[i], exact)
}

spec fn is_promise_far(promise: Int, due: Int, denominator: Int) -> Bool {
  distance = (promise * denominator - due).abs()
  distance > denominator and 100 * distance > due
}

spec fn has_stale_promise(schedule: Schedule, lot: Lot) -> Bool {
  lot.status is :new(some(promise)) | :planned(some(promise))
    and is_promise_far(promise, rest_shares(schedule) * lot.area.units, rest_area(schedule))
}

// Some unit has this area and promise, and the promise is far from this, its due.
spec fn Stale.is_in(self, schedule: Schedule) -> Bool {
  (any lot in schedule.lots { lot.area == @area and lot.promise() == @promise })
    and @due.numerator == rest_shares(schedule) * @area.units
    and @due.denominator == rest_area(schedule)
    and is_promise_far(@promise, @due.numerator, @due.denominator)
}
