// Lists the ways to round up some of a queue's groups, so that none passes a larger one of its
// phase. A queue holds positions among the groups, largest area first.
part proofs/ways

import ./groups { Group, ranks_above }
import ./lots { max_lots }
import ./quotas { Quota, max_area }
import ./search { Rung }

// The number of ways can double with each group, so a longer queue is only rounded in its order.
const max_searched = 16

// It rounds up the queue's `first` few groups, and these `others`.
// The rung's size is the number of their members, and its gain is the sum of their remainders.
pub data Way { first: Size = 0, others: List<Size> = [], rung: Rung }

const ground = Rung { size: 0, gain: 0 }

pub fn Way.chosen(self, queue: [Size]) -> List<Size> { queue[..@first] + @others }

// Whether `of` leaves out no size that some way has.
pub fn is_exhaustive(groups: [Group], queue: [Size]) -> Bool {
  queue.size <= max_searched or is_one_phase(groups, queue)
}

pub fn of(groups: [Group], exact: [Quota], queue: [Size]) -> List<Way> {
  proved require is_in_range(groups, exact, queue)
  claim never panics
  claim every way in result { is_way(groups, queue, way) }

  if queue.size > max_searched or is_one_phase(groups, queue) {
    largest_first(groups, exact, queue)
  } else {
    best_of_each_size(every_way(groups, exact, queue))
  }
}

// Only a group that's in several phases can bring them into one queue.
fn is_one_phase(groups: [Group], queue: [Size]) -> Bool {
  queue.all(i => groups[i].phases.size <= 1)
}

fn largest_first(groups: [Group], exact: [Quota], queue: [Size]) -> List<Way> {
  proved require is_in_range(groups, exact, queue)
  claim never panics
  claim every way in result { is_way(groups, queue, way) }

  var ways = List<Way>(), rung = ground
  for at, i in queue {
    invariant rung.size == queued_size(groups, queue[..at])
    invariant every way in ways { is_way(groups, queue, way) }

    proof first_keep_order(groups, queue, at + 1)
    rung = raised(rung, groups[i], exact[i])
    ways.push(Way { first: at + 1, rung })
  }

  ways
}

fn every_way(groups: [Group], exact: [Quota], queue: [Size]) -> List<Way> {
  proved require is_in_range(groups, exact, queue)
  claim never panics
  claim every way in result { is_way(groups, queue, way) }

  var ways: List<Way> = [Way { rung: ground }]
  for at, i in queue {
    invariant every way in ways { way.first == 0 and is_way(groups, queue[..at], way) }

    ways = with_next(groups, exact, queue[..at], i, ways)
  }

  ways
}

// Returns the ways for the `earlier` groups, and again with `next` each one that lets it follow.
fn with_next(
  groups: [Group],
  exact: [Quota],
  earlier: [Size],
  next: Size,
  take ways: List<Way>,
) -> List<Way> {
  proved require is_in_range(groups, exact, earlier + [next])
  proved require every way in ways { way.first == 0 and is_way(groups, earlier, way) }
  claim never panics
  claim every way in result { way.first == 0 and is_way(groups, earlier + [next], way) }

  phases = Set.of(groups[next].phases)
  ahead = earlier.filter(i => groups[i].phases.any(phase => phases.has(phase)))
  var longer = List<Way>()
  for way in ways {
    invariant every done in longer { done.first == 0 and is_way(groups, earlier + [next], done) }

    if not ahead.all(i => way.others.has(i)) { continue }
    proof next_keeps_order(groups, earlier, next, way.others)
    longer.push(Way {
      others: way.others + [next],
      rung: raised(way.rung, groups[next], exact[next]),
    })
  }

  prove every way in ways { is_way(groups, earlier + [next], way) } by {
    next_keeps_order(groups, earlier, next, way.others)
  }

  ways + longer
}

fn raised(rung: Rung, group: Group, quota: Quota) -> Rung {
  proved require rung.size + group.members.size <= max_lots and quota.remainder < max_area
  claim never panics
  claim result.size == rung.size + group.members.size

  count = group.members.size
  Rung { size: rung.size + count, gain: rung.gain + quota.remainder * count }
}

// A tie goes to the way with the larger units.
fn best_of_each_size(take ways: List<Way>) -> List<Way> {
  claim never panics
  claim every way in result { (old ways).has(way) }

  ways.sort_by(way => (way.rung.size, -way.rung.gain, way.others[..]))
  ways.dedup_by(way => way.rung.size)
  ways
}
