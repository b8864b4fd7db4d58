// What it means to name a unit, for the claim in lots.stet.
part of lots

spec fn is_named(lot: Lot, phase: Str, name: Str) -> Bool {
  lot.status is not :unbuilt(_)
    and name_key(lot.phase) == name_key(phase)
    and name_key(lot.name) == name_key(name)
}
