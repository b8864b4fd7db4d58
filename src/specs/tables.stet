// What the tables' cells have to say, for the claims in tables.stet.
part of tables

spec fn shows_lot(row: [Text], lot: Lot, shares: Shares) -> Bool {
  row.size == 6
    and row[0] == lot.phase
    and row[1] == lot.name
    and row[2] == status_of(lot)
    and row[3] == lot.area.text().without_trailing_zeros()
    and parsed_int(row[5]) == shares
}

spec fn status_of(lot: Lot) -> Str {
  if lot.status is :new(_) {
    "new"
  } else if lot.status is :planned(_) {
    "planned"
  } else if lot.status is :unbuilt(_) {
    "reserved"
  } else {
    "registered"
  }
}

// The summary's column for this lot.
spec fn heading_of(lot: Lot) -> Str {
  if lot.status is :planned(_) { "reserved" } else { status_of(lot) }
}

// Adds up the shares under one heading among the first `count` lots, in one phase or in all.
spec fn shares_of(schedule: Schedule, heading: Str, phase: Text?, count: Int) -> Int {
  require count <= schedule.lots.size

  range_list(0, count).sum(i => {
    lot = schedule.lots[i]
    is_counted = heading_of(lot) == heading and (phase is none or phase == lot.phase)
    if is_counted { schedule.shares[i] } else { 0 }
  })
}

spec fn is_subtotal(subtotal: Subtotal, schedule: Schedule, phase: Text?, count: Int) -> Bool {
  require count <= schedule.lots.size

  subtotal.registered == shares_of(schedule, "registered", phase, count)
    and subtotal.new == shares_of(schedule, "new", phase, count)
    and subtotal.reserved == shares_of(schedule, "reserved", phase, count)
}

spec fn shows_sums(row: [Text], schedule: Schedule, phase: Text?) -> Bool {
  registered = shares_of(schedule, "registered", phase, schedule.lots.size)
  new = shares_of(schedule, "new", phase, schedule.lots.size)
  reserved = shares_of(schedule, "reserved", phase, schedule.lots.size)
  row.size == 5
    and parsed_int(row[1]) == registered
    and parsed_int(row[2]) == new
    and parsed_int(row[3]) == reserved
    and parsed_int(row[4]) == registered + new + reserved
}
