// The things that hold shares, and how their areas are weighted.
part specs/lots

import unicode

// These limits are far beyond any city, and let all of the arithmetic be exact.
pub const max_shares = 1_000_000_000_000
pub const max_lots = 10_000_000

pub type Shares = Int where 1 <= it <= max_shares
pub type RowCount = Int where 1 <= it <= max_lots
pub type Measure = Decimal(3)
pub type Area = Measure where 0 <= it <= 100_000_000
pub type Factor = Decimal(4)
pub type Weight = Factor where 0 <= it <= 100

// This has the places of an Area and a Weight together, so weighting never rounds.
pub type WeightedArea = Decimal(7)

pub type Status =
  | new(promise: Shares?)
  | planned(promise: Shares?)
  | registered(Shares)
  | unbuilt(rows: RowCount)

// A unit, or all that's still unbuilt of one phase.
pub data Lot { phase: Text, name: Text, area: WeightedArea, status: Status } where area > 0

// Names that read alike have the same key. Pasted Arabic often has invisible direction marks.
pub fn name_key(name: Str) -> Text {
  visible = unicode.split_where(name, c => unicode.is_default_ignorable(c)).join("")
  unicode.name_key(unicode.words(visible).join(" "))
}

// A planned unit is divided just as a new one is, so it counts as new.
pub fn Lot.is_new(self) -> Bool { @status is :new(_) | :planned(_) }

pub fn Lot.is_unit(self) -> Bool { @status is not :unbuilt(_) }

pub fn Lot.registered_shares(self) -> Shares? {
  if @status is :registered(held) { held } else { none }
}

// The promise on the lot's own row. It binds the identical new units too.
pub fn Lot.promise(self) -> Shares? {
  if @status is :new(promise) | :planned(promise) { promise } else { none }
}

// Returns the status in the next phase's file, of a lot that got these shares.
pub fn Status.carried_forward(self, shares: Shares) -> Status {
  match self {
    :new(_) | :registered(_) => :registered(shares)
    :planned(_) => :planned(shares)
    :unbuilt(_) => self
  }
}

// Returns the unit's position among the lots. An unbuilt row isn't a unit.
pub fn find_unit(lots: [Lot], phase: Str, name: Str) -> Size? {
  claim if result is some(i) {
    i < lots.size and is_named(lots[i], phase, name)
  } else {
    every lot in lots { not is_named(lot, phase, name) }
  }

  (phase_key, unit_key) = (name_key(phase), name_key(name))
  lots.find_where(lot => {
    lot.is_unit() and name_key(lot.name) == unit_key and name_key(lot.phase) == phase_key
  })
}

pub fn weighted_area(
  floor: Area,
  floor_weight: Weight,
  balcony: Area,
  balcony_weight: Weight,
) -> WeightedArea {
  claim never panics
  claim result.units == floor.units * floor_weight.units + balcony.units * balcony_weight.units
  claim if floor > 0 and floor_weight > 0 { result > 0 }

  WeightedArea.units(floor.units * floor_weight.units + balcony.units * balcony_weight.units)
}

expect weighted_area(80, 1, 10, 0.5) == 85
expect weighted_area(100.25, 1.2, 8, 0) == 120.3
expect weighted_area(0.001, 0.0001, 0, 0) == 0.0000001
expect weighted_area(100_000_000, 100, 100_000_000, 100) == 20_000_000_000
