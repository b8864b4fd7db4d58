// Ranks the unbuilt phases' reserves, and gives them the shares that no rounding places.
part specs/reserves

import ./lots { Lot, Shares, max_shares, name_key }

// Returns the reserves' positions among the lots, in the order in which they win a tie. That's by
// name, so that neither the order of the rows nor a phase's spelling decides one.
pub fn positions(lots: [Lot]) -> List<Size> {
  claim never panics
  claim every i in result { i < lots.size and not lots[i].is_unit() }
  claim every i, lot in lots { lot.is_unit() or result.has(i) }
  claim every later in 0..result.size {
    every at in 0..later { result[at] != result[later] }
  }

  claim result.size == lots.count(lot => not lot.is_unit())
  claim result.sum(i => lots[i].area.units) == unbuilt_area(lots)

  var found = List<Size>()
  for i, lot in lots {
    if not lot.is_unit() { found.push(i) }
  }

  found.sorted_by(i => name_key(lots[i].phase))
}

type Whole = Decimal(0)

// Splits the shares that no rounding placed among the reserves.
pub fn add_unplaced(lots: [Lot], edit shares: [Shares], leftover: Size) {
  proved require shares.size == lots.size and shares.sum() + leftover <= max_shares
  proved require leftover == 0 or lots.any(lot => not lot.is_unit())
  claim never panics
  claim shares.sum() == (old shares).sum() + leftover
  claim only_reserves_grow(lots, old shares, shares)

  // Each reserve gets its part by area, to within less than one share.
  claim every i, lot in lots {
    lot.is_unit()
      or is_fair_part(shares[i] - (old shares)[i], leftover, lot.area.units, unbuilt_area(lots))
  }

  prove every lot in lots { lot.is_unit() or unbuilt_area(lots) > 0 }
  if leftover == 0 { return }
  reserves = positions(lots)
  areas = reserves.map(i => lots[i].area.units)
  prove (every area in areas { area > 0 }) and areas.sum() > 0
  parts = Whole.units(leftover).split_by_weights(areas) else panic("some lot is unbuilt")
  prove every part in parts { part.units >= 0 }
  prove every at, part in parts { is_fair_part(part.units, leftover, areas[at], areas.sum()) }
  for at, i in reserves {
    invariant shares.sum() == (old shares).sum() + parts[..at].sum(part => part.units)
    invariant only_reserves_grow(lots, old shares, shares)
    invariant every k, j in reserves {
      shares[j] == (old shares)[j] + if k < at { parts[k].units } else { 0 }
    }

    prove parts[..at + 1].sum(part => part.units) <= leftover and shares[i] <= shares.sum()
    shares[i] += parts[at].units
  }
}
