// Lists the ways to round up some of a queue's groups, so that none passes a larger one of its
// phase. A queue holds positions among the groups, largest area first.
part proofs/ways

import ./groups { Group, ranks_above }
import ./lots { max_lots }
import ./quotas { Quota, max_area }
import ./search { Gain, Rung }

// The number of ways can double with each group, so a longer queue is only rounded in its order.
pub const max_searched = 16

pub fn is_too_long_to_search(queue: [Size]) -> Bool { queue.size > max_searched }

// It rounds up the first `prefix_size` groups of the queue, and these `others`. The rung's size is
// the number of their members.
pub data Way { prefix_size: Size = 0, others: List<Size> = [], rung: Rung }

const ground = Rung { size: 0 }

pub fn Way.chosen(self, queue: [Size]) -> List<Size> { queue[..@prefix_size] + @others }

// Whether `of` leaves out no size that some way has.
pub fn is_exhaustive(groups: [Group], queue: [Size]) -> Bool {
  not is_too_long_to_search(queue) or is_one_phase(groups, queue)
}

pub fn of(groups: [Group], exact: [Quota], queue: [Size]) -> List<Way> {
  proved require is_in_range(groups, exact, queue)
  claim never panics
  claim every way in result { is_way(groups, queue, way) }
  claim queue.size <= max_searched or every way in result { way.others.is_empty() }

  if is_too_long_to_search(queue) or is_one_phase(groups, queue) {
    largest_first(groups, exact, queue)
  } else {
    best_of_each_size(groups, exact, queue)
  }
}

// Only a group that's in several phases can bring them into one queue.
fn is_one_phase(groups: [Group], queue: [Size]) -> Bool {
  queue.all(i => groups[i].phases.size <= 1)
}

fn largest_first(groups: [Group], exact: [Quota], queue: [Size]) -> List<Way> {
  proved require is_in_range(groups, exact, queue)
  claim never panics
  claim every way in result { is_way(groups, queue, way) and way.others.is_empty() }

  var ways = List<Way>(), rung = ground
  for at, i in queue {
    invariant rung.size == queued_size(groups, queue[..at])

    rung = raised(rung, groups[i], exact[i])
    ways.push(Way { prefix_size: at + 1, rung })
  }

  ways
}

// A way for the groups so far, and the later ones that it bars by leaving a larger one down.
data Draft { way: Way, barred: List<Size> }

fn best_of_each_size(groups: [Group], exact: [Quota], queue: [Size]) -> List<Way> {
  proved require is_in_range(groups, exact, queue)
  claim never panics
  claim every way in result { is_way(groups, queue, way) }

  var drafts: List<Draft> = [Draft { way: Way { rung: ground }, barred: [] }]
  for at in 0..queue.size {
    // Each draft is in order so far, and stays so with any later group that it doesn't bar.
    invariant every draft in drafts { is_draft(groups, queue, at, draft) }

    drafts = best_of_each_kind(decide_next(groups, exact, queue, at, drafts))
  }

  drafts.map(draft => draft.way)
}

// Returns each draft with the group `queue[at]` left down, and again with it up unless it's barred.
fn decide_next(
  groups: [Group],
  exact: [Quota],
  queue: [Size],
  at: Size,
  drafts: [Draft],
) -> List<Draft> {
  proved require is_in_range(groups, exact, queue) and at < queue.size
  proved require every draft in drafts { is_draft(groups, queue, at, draft) }
  claim never panics
  claim every draft in result { is_draft(groups, queue, at + 1, draft) }

  (next, later) = (queue[at], queue[at + 1..])
  phases = Set.of(groups[next].phases)
  behind = later.filter(i => groups[i].phases.any(phase => phases.has(phase)))
  prove queue[..at + 1] == queue[..at] + [next]
  var decided = List<Draft>()
  for draft in drafts {
    Draft { way, barred } = draft
    proof next_keeps_order(groups, queue[..at], next, way.others)
    down = Draft { way, barred: later.filter(i => barred.has(i) or behind.has(i)) }
    prove is_draft(groups, queue, at + 1, down)
    decided.push(down)
    if barred.has(next) { continue }

    rung = raised(way.rung, groups[next], exact[next])
    up = Draft { way: Way { others: way.others + [next], rung }, barred }
    prove is_draft(groups, queue, at + 1, up)
    decided.push(up)
  }

  decided
}

fn raised(rung: Rung, group: Group, quota: Quota) -> Rung {
  proved require rung.size + group.members.size <= max_lots and quota.remainder < max_area
  proved require group.area > 0
  claim never panics
  claim result.size == rung.size + group.members.size

  count = group.members.size
  unit_area: i128 = if group.is_unbuilt() { 0 } else { group.area.units }
  gain = Gain { remainders: quota.remainder * count, area: unit_area * count }
  Rung { size: rung.size + count, gain: rung.gain.plus(gain) }
}

// Drafts that have the same size and bar the same groups can go on alike, so one of them is enough.
// It's the one with the most gain, or of those, the one with the largest unit.
fn best_of_each_kind(take drafts: List<Draft>) -> List<Draft> {
  claim never panics
  claim every draft in result { (old drafts).has(draft) }

  drafts.sort_by(it => {
    Rung { size, gain } = it.way.rung
    (size, it.barred[..], -gain.remainders, -gain.area, it.way.others[..])
  })

  drafts.dedup_by(it => (it.way.rung.size, it.barred[..]))
  drafts
}
