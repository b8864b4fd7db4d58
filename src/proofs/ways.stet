// What makes a way to round a queue valid, and why the listed ones are.
part of ways

pub spec fn is_rising(items: [Size]) -> Bool {
  every later in 0..items.size {
    every at in 0..later { items[at] < items[later] }
  }
}

pub spec fn queued_size(groups: [Group], queue: [Size]) -> Int {
  queue.sum(i => groups.get(i)?.members.size else 0)
}

pub spec fn is_in_range(groups: [Group], exact: [Quota], queue: [Size]) -> Bool {
  exact.size == groups.size
    and is_rising(queue)
    and queued_size(groups, queue) <= max_lots
    and every i in queue {
      i < groups.size and groups[i].area > 0 and exact[i].remainder < max_area
    }
}

// The chosen groups are from the queue, and include any there that rank above one of them.
pub spec fn keeps_order(groups: [Group], queue: [Size], chosen: [Size]) -> Bool {
  is_rising(chosen)
    and queued_size(groups, chosen) <= queued_size(groups, queue)
    and every i in chosen {
      i < groups.size and queue.has(i) and every other in queue {
        if other < i and ranks_above(groups[other], groups[i]) { chosen.has(other) }
      }
    }
}

pub spec fn is_way(groups: [Group], queue: [Size], way: Way) -> Bool {
  way.prefix_size <= queue.size
    and keeps_order(groups, queue, queue[..way.prefix_size] + way.others)
    and way.rung.size == queued_size(groups, queue[..way.prefix_size] + way.others)
}

spec fn is_draft(groups: [Group], queue: [Size], done: Int, draft: Draft) -> Bool {
  require 0 <= done <= queue.size, every i in queue { i < groups.size }

  draft.way.prefix_size == 0
    and is_way(groups, queue[..done], draft.way)
    and every later in queue[done..] {
      draft.barred.has(later) or every i in queue[..done] {
        if ranks_above(groups[i], groups[later]) { draft.way.others.has(i) }
      }
    }
}

proof fn next_keeps_order(groups: [Group], earlier: [Size], next: Size, chosen: [Size]) {
  require keeps_order(groups, earlier, chosen), next < groups.size, every i in earlier { i < next }
  claim keeps_order(groups, earlier + [next], chosen)
  claim if (every i in earlier {
    if ranks_above(groups[i], groups[next]) { chosen.has(i) }
  }) {
    keeps_order(groups, earlier + [next], chosen + [next])
  }
}
