// Says why there's no schedule.
import ./groups { Conflict, Promise }
import ./lots { Lot, Shares }
import ./rules { Rule }
import ./schedule { Development }
import ./wording { name_as_shown }

// Says why the total can't be divided, and which totals can.
pub fn of_total(development: Development, total: Shares) -> Text {
  headline = why_refused(development, total)
  nearby = development.nearby_totals(total).map(other => "{other}").join(", ")
  if nearby.is_empty() { return "{headline}\nNo nearby total works either." }

  advice = "{headline}\nNearby totals that work: {nearby}"
  if development.registered == 0 { return advice }
  "{advice}\nRegistered units would keep their shares, but as a part of a different total."
}

fn why_refused(development: Development, total: Shares) -> Text {
  if development.skips_roundings(total) {
    return "No schedule was found for {total}, though there may be one: phases that share floor "
      + "plans have too many similar areas to try every rounding."
  }

  reason: Text = if total < development.least_total() {
    "the units need at least {development.least_total()} shares"
  } else if total > development.most_total() {
    "the {fixed_shares(development)} shares allow at most {development.most_total()}"
  } else {
    "no rounding keeps identical units equal and each phase in order"
  }

  "No schedule totals {total}: {reason}."
}

fn fixed_shares(development: Development) -> Str {
  if development.lots.all(lot => lot.promise() is none) { return "registered" }
  if development.registered == 0 { "promised" } else { "registered and promised" }
}

// Says which rule kept the unit from taking what the closest rounding left.
pub fn of_balancing(unit: Lot, broken: Rule) -> Text {
  reason = match broken {
    :registered => "its shares are registered"
    :promises => "its shares are promised"
    :twins => "it has to stay equal to an identical unit"
    :order => "it would pass a larger unit of its phase"
  }

  (name, phase) = (name_as_shown(unit.name), name_as_shown(unit.phase))
  "Unit {name} of phase {phase} can't balance the total: {reason}."
}

// Says why no total at all can be divided.
pub fn of_conflict(found: Conflict) -> Text {
  reason: Text = match found {
    :unequal_promises(a, b) => "{promise_text(a)}, but the identical {promise_text(b)}"
    :promise_out_of_order(promise, neighbor, limit) => {
      side = if limit > promise.shares { "at least" } else { "at most" }
      "{promise_text(promise)}, but its area has to get {side} {limit} shares to stay in order "
        + "with {unit_as_typed(neighbor)}"
    }
    :no_room(lot, least, most) => {
      "{unit_as_typed(lot)} would need at least {least} and at most {most} shares to stay in order "
        + "with the registered units"
    }
  }

  "no total works: {reason}"
}

// A line break in a name doesn't split a conflict's message, since main escapes it.
fn unit_as_typed(lot: Lot) -> Text { "unit {lot.name} of phase {lot.phase}" }

fn promise_text(promise: Promise) -> Text {
  "{unit_as_typed(promise.lot)} is promised {promise.shares}"
}
