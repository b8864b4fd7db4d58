// Short ways to make lots in tests. Each is named after its area.
import ./lots { Lot, RowCount, Shares, Status, WeightedArea }

pub fn lot(phase: Str, area: Int, status: Status) -> Lot {
  Lot { phase, name: "{area}", area: WeightedArea.units(area * 10_000_000), status }
}

pub fn new(phase: Str, area: Int, count: Size = 1) -> List<Lot> {
  List.filled(count, lot(phase, area, :new(none)))
}

pub fn planned(phase: Str, area: Int, count: Size = 1) -> List<Lot> {
  List.filled(count, lot(phase, area, :planned(none)))
}

pub fn promised(phase: Str, area: Int, shares: Shares) -> List<Lot> {
  [lot(phase, area, :planned(shares))]
}

pub fn registered(phase: Str, area: Int, shares: Shares) -> List<Lot> {
  [lot(phase, area, :registered(shares))]
}

pub fn unbuilt(phase: Str, area: Int, rows: RowCount = 1) -> List<Lot> {
  [lot(phase, area, :unbuilt(rows))]
}

// The samples' areas are whole numbers.
pub fn area_of(lot: Lot) -> Int { lot.area.units / 10_000_000 }
