// Words the warnings that lopsided.stet finds, and the note about a balancing unit.
import ./lopsided { Inversion, Rest, Stale, Twins }
import ./schedule { Schedule }
import ./wording { area_text, fraction_text, name_as_shown }

// This is given even if there's no schedule. Unlike the other remarks, it has the names as they
// were typed, so a line break in one splits it.
pub fn inversion_warning(inversion: Inversion) -> Text {
  Inversion { smaller, larger } = inversion
  "Warning: in phase {larger.phase}, unit {larger.name} is larger than unit {smaller.name} but is "
    + "registered with fewer shares. Check the areas and weights."
}

// Returns the lines for standard error that go with the schedule.
pub fn on_schedule(schedule: Schedule) -> List<Text> {
  claim every warning in lopsided_warnings(schedule) { result.has(warning) }
  claim if schedule.balanced_by is some(unit) { result.last() == balance_note(schedule, unit) }

  var lines = lopsided_warnings(schedule)
  if schedule.balanced_by is some(unit) { lines.push(balance_note(schedule, unit)) }
  lines
}

// Returns a line for each warning about the schedule's shares.
fn lopsided_warnings(schedule: Schedule) -> List<Text> {
  var lines = List<Text>()
  if lopsided.far_rest(schedule) is some(rest) { lines.push(rest_warning(rest)) }
  lines
    + lopsided.far_twins(schedule).map(twins => twin_warning(twins))
    + lopsided.high_reserves(schedule).map(i => reserve_warning(schedule, i))
    + lopsided.stale_promises(schedule).map(stale => stale_warning(stale))
}

fn rest_warning(rest: Rest) -> Text {
  "Warning: the registered units leave {rest.left} for the rest, which would get "
    + "{fraction_text(rest.due)} at their rate. Check the total and the unbuilt "
    + "areas."
}

fn twin_warning(twins: Twins) -> Text {
  "Warning: a new unit of weighted area {area_text(twins.area)} gets {twins.new}, but an identical "
    + "one is registered with {twins.registered}. Check the total and the unbuilt areas."
}

fn reserve_warning(schedule: Schedule, i: Size) -> Text {
  phase = name_as_shown(schedule.lots[i].phase)
  exact = schedule.quotas[i] else panic("a reserve has an exact share")
  "Warning: the reserve for phase {phase} gets {schedule.shares[i]}, but its exact "
    + "share is {fraction_text(exact.fraction())}. Another total may be fairer."
}

fn stale_warning(stale: Stale) -> Text {
  "Warning: weighted area {area_text(stale.area)} is promised {stale.promise}, but is due "
    + "{fraction_text(stale.due)}. Check its area and its promise."
}

fn balance_note(schedule: Schedule, unit: Size) -> Text {
  lot = schedule.lots[unit]
  exact = schedule.quotas[unit] else panic("a registered unit never balances")
  (name, phase) = (name_as_shown(lot.name), name_as_shown(lot.phase))
  "Note: unit {name} of phase {phase} balances the total with {schedule.shares[unit]}, against an "
    + "exact share of {fraction_text(exact.fraction())}."
}
