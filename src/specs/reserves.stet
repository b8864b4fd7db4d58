// What it means to split shares fairly among the reserves, for the claims in reserves.stet.
part of reserves

spec fn unbuilt_area(lots: [Lot]) -> Int {
  range_list(0, lots.size).sum(i => if lots[i].is_unit() { 0 } else { lots[i].area.units })
}

spec fn is_fair_part(part: Int, shares: Int, area: Int, whole_area: Int) -> Bool {
  (part - 1) * whole_area < shares * area < (part + 1) * whole_area
}

spec fn only_reserves_grow(lots: [Lot], before: [Shares], after: [Shares]) -> Bool {
  before.size == lots.size and after.size == lots.size and every i, lot in lots {
    after[i] >= before[i] and (after[i] == before[i] or not lot.is_unit())
  }
}
