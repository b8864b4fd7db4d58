// Searches for the combination of rungs that has a given size. It's a knapsack problem, solved
// exactly, in a time that's at most the number of rungs times the size.
part proofs/search

// Within these limits, nothing overflows.
pub const max_size = 1 << 40
const max_gain_per_size: i128 = (1 << 87) - 1

// What speaks for rounding some lots up. The more their `remainders` add up to, the fairer it is,
// and the `area` of the units among them settles a tie. Gains are compared in that order.
pub data Gain { remainders: i128 = 0, area: i128 = 0 }

Gain is Ordered

pub fn Gain.plus(self, other: Gain) -> Gain {
  Gain { remainders: @remainders + other.remainders, area: @area + other.area }
}

// A gain is limited in proportion to its size, so that the gains of any combination can be added up
// without overflow.
pub fn Gain.is_in_range_for(self, size: Size) -> Bool {
  size <= max_size
    and 0 <= @remainders <= max_gain_per_size * size
    and 0 <= @area <= max_gain_per_size * size
}

pub data Rung { size: Size, gain: Gain = Gain {} } where gain.is_in_range_for(size)

// A combination takes at most one rung of each ladder: the one that it climbs to.
pub type Ladder = List<Rung>

// The size of the last rung that's climbed.
pub spec fn height(ladder: [Rung], count: Int) -> Int {
  require 0 <= count <= ladder.size
  claim 0 <= result <= top(ladder)

  if count == 0 { 0 } else { ladder[count - 1].size }
}

pub spec fn top(ladder: [Rung]) -> Int {
  claim every rung in ladder { rung.size <= result }
  claim result == 0 or any rung in ladder { rung.size == result }

  last = ladder.last() else return 0
  max(top(ladder[..ladder.size - 1]), last.size)
}

// Some combination has exactly this size.
pub spec fn can_reach(ladders: [Ladder], size: Int) -> Bool {
  claim if result { 0 <= size <= total_size(ladders) }

  last = ladders.last() else return size == 0
  any count in 0..last.size + 1 {
    can_reach(ladders[..ladders.size - 1], size - height(last, count))
  }
}

pub spec fn total_size(ladders: [Ladder]) -> Int {
  claim result >= 0

  ladders.sum(ladder => top(ladder))
}

pub spec fn are_small(ladders: [Ladder]) -> Bool { total_size(ladders) <= max_size }

// Returns the largest size of a combination that doesn't exceed `limit`.
pub fn largest_fit(ladders: [Ladder], limit: Size) -> Size {
  proved require are_small(ladders)
  claim never panics
  claim result <= limit and can_reach(ladders, result)
  claim every size in result + 1..limit + 1 { not can_reach(ladders, size) }

  proof reaches_zero(ladders)
  last_bit(reachable_sizes(ladders), limit) else panic("taking no rungs always fits")
}

spec fn is_set(words: [u64], at: Int) -> Bool {
  0 <= at < words.size * 64 and has_bit(words[at / 64], at % 64)
}

// Returns the position of the last bit that's set, as far as `limit`.
fn last_bit(words: [u64], limit: Size) -> Size? {
  claim never panics
  claim if result is some(at) { at <= limit and is_set(words, at) }
  claim every at in (result else -1) + 1..limit + 1 { not is_set(words, at) }

  for i in reverse 0..min(words.size, limit / 64 + 1) {
    if words[i] == 0 { continue }
    highest = min(limit - i * 64, 63)
    word = words[i] & (u64.max_value() >> (63 - highest))
    proof highest_bit(word)
    if word != 0 { return i * 64 + 63 - word.leading_zeros() }
  }

  none
}

fn full_size(ladder: Ladder) -> Int {
  claim never panics
  claim result == top(ladder)

  ladder.max_by(rung => rung.size)?.size else 0
}

// Returns a bit for each size, which is set if some combination has that size.
fn reachable_sizes(ladders: [Ladder]) -> List<u64> {
  proved require are_small(ladders)
  claim never panics
  claim every size: Int { is_set(result, size) == can_reach(ladders, size) }

  prove every ladder in ladders { top(ladder) <= total_size(ladders) }

  // Starting with the short ladders keeps the list short for as long as possible.
  var order = List.filled_by(ladders.size, i => (full_size(ladders[i]), i))
  spec unsorted = order
  order.sort_by_int(entry => entry.0)
  spec ordered = order.map(entry => ladders.get(entry.1) else [])
  prove is_permutation(ordered, ladders) by {
    permutation_map(order, unsorted, entry => ladders.get(entry.1) else [])
    prove unsorted.map(entry => ladders.get(entry.1) else []) == ladders
  }

  prove total_size(ordered) == total_size(ladders)
  prove every entry in order {
    0 <= entry.1 < ladders.size and entry.0 == top(ladders[entry.1])
  }

  var words: List<u64> = [1], largest = 0
  for at, (size, i) in order {
    invariant largest == total_size(ordered[..at])
    invariant every reached: Int { is_set(words, reached) == can_reach(ordered[..at], reached) }

    prove total_size(ordered[..at + 1]) == largest + size and largest + size <= total_size(ordered)
    add_ladder(edit words, ladders[i], largest, size)
    prove ordered[..at + 1][..at] == ordered[..at] and ordered[..at + 1].last() == ladders[i]
    largest += size
  }

  prove every size: Int { can_reach(ordered, size) == can_reach(ladders, size) } by {
    order_is_ignored(ordered, ladders, size)
    order_is_ignored(ladders, ordered, size)
  }

  words
}

// `largest` is the largest size so far, and `rise` is the whole ladder's.
fn add_ladder(edit words: List<u64>, ladder: Ladder, largest: Size, rise: Size) {
  proved require rise == top(ladder) and largest + rise <= max_size
  proved require every size: Int {
    if is_set(words, size) { size <= largest }
  }

  claim never panics
  claim every size: Int {
    is_set(words, size)
      == any count in 0..ladder.size + 1 { is_set(old words, size - height(ladder, count)) }
  }

  words.grow_to((largest + rise) / 64 + 2, 0)

  // Climbing from a copy keeps a ladder from being climbed twice.
  before = copy words[..largest / 64 + 1]
  for at, rung in ladder {
    invariant every size: Int {
      is_set(words, size) == any count in 0..at + 1 { is_set(before, size - height(ladder, count)) }
    }

    set_bits(edit words, rung.size, before)
  }
}

// Each loop is simple enough to be run on several words at once.
fn set_bits(edit words: [u64], from: Size, bits: [u64]) {
  proved require from / 64 + bits.size < words.size
  claim never panics
  claim every at: Int {
    is_set(words, at) == (is_set(old words, at) or is_set(bits, at - from))
  }

  (first, shift) = (from / 64, from % 64)
  for i, word in bits {
    invariant every at: Int {
      is_set(words, at)
        == (is_set(old words, at) or (at % 64 >= shift and is_set(bits[..i], at - from)))
    }

    words[first + i] |= word <<% shift
  }

  if shift == 0 { return }
  spec lower = words
  for i, word in bits {
    invariant every at: Int {
      is_set(words, at) == (is_set(lower, at) or (at % 64 < shift and is_set(bits[..i], at - from)))
    }

    words[first + i + 1] |= word >> (64 - shift)
  }
}

// There's a count of rungs for each ladder.
pub spec fn is_climb(ladders: [Ladder], counts: [Size]) -> Bool {
  counts.size == ladders.size and every at, count in counts { count <= ladders[at].size }
}

pub spec fn heights(ladders: [Ladder], counts: [Size]) -> List<Int> {
  require is_climb(ladders, counts)

  range_list(0, ladders.size).map(at => height(ladders[at], counts[at]))
}

// Returns how many rungs to climb on each ladder, for the most gain with exactly this size.
// Some combination has to have that size. A tie favors the earlier ladders, and the earlier rungs.
pub fn best_climb(ladders: [Ladder], size: Size) -> List<Size> {
  proved require are_small(ladders) and can_reach(ladders, size)
  claim never panics except ["deep recursion"]
  claim is_climb(ladders, result) and heights(ladders, result).sum() == size

  if size == 0 { return List.filled(ladders.size, 0) }
  if ladders.size < 2 { return [rungs_to_reach(ladders[0], size)] }

  // Halving saves keeping a table of choices, which would take gigabytes for a city.
  half = ladders.size / 2
  earlier_size = best_split(ladders[..half], ladders[half..], size)
  earlier = best_climb(ladders[..half], earlier_size)
  later = best_climb(ladders[half..], size - earlier_size)
  proof climbs_join(ladders[..half], earlier, ladders[half..], later)
  earlier + later
}

fn rungs_to_reach(ladder: Ladder, size: Size) -> Size {
  proved require size > 0 and any count in 0..ladder.size + 1 { height(ladder, count) == size }
  claim never panics
  claim result <= ladder.size and height(ladder, result) == size

  var best = 0, best_gain = unreachable
  for at, rung in ladder {
    invariant if best > 0 {
      height(ladder, best) == size
    } else {
      best_gain == unreachable and every count in 0..at + 1 { height(ladder, count) != size }
    }

    if rung.size == size and rung.gain > best_gain {
      best = at + 1
      best_gain = rung.gain
    }
  }

  best
}

// Returns how much of `size` should come from the earlier ladders.
fn best_split(earlier: [Ladder], later: [Ladder], size: Size) -> Size {
  proved require are_small(earlier + later) and can_reach(earlier + later, size)
  claim never panics
  claim result <= size and can_reach(earlier, result) and can_reach(later, size - result)

  proof splits(earlier, later, size)
  later_gains = best_gains(later, size)
  var best: Size? = none, best_gain = Gain {}
  for part, earlier_gain in best_gains(earlier, size) {
    invariant if best is some(found) {
      found <= size and can_reach(earlier, found) and can_reach(later, size - found)
    } else {
      best_gain == Gain {} and every tried in 0..part {
        not (can_reach(earlier, tried) and can_reach(later, size - tried))
      }
    }

    later_gain = later_gains.get(size - part) else unreachable
    if earlier_gain == unreachable or later_gain == unreachable { continue }
    gain = earlier_gain.plus(later_gain)
    if gain >= best_gain {
      best = part
      best_gain = gain
    }
  }

  best else panic("some combination has this size")
}

const unreachable = Gain { remainders: -1 }

spec fn has_gain(gains: [Gain], size: Int) -> Bool {
  0 <= size < gains.size and gains[size] != unreachable
}

spec fn are_in_range(gains: [Gain]) -> Bool {
  every size, gain in gains { gain == unreachable or gain.is_in_range_for(size) }
}

// Returns the most gain for each size, as far as `limit` or the largest combination.
fn best_gains(ladders: [Ladder], limit: Size) -> List<Gain> {
  proved require are_small(ladders) and limit <= max_size
  claim never panics
  claim result.size <= limit + 1 and are_in_range(result)
  claim every size: Int {
    has_gain(result, size) == (size <= limit and can_reach(ladders, size))
  }

  var gains: List<Gain> = [Gain {}]
  for ladder in ladders { add_gains(edit gains, ladder, limit) }

  gains
}

fn add_gains(edit gains: List<Gain>, ladder: Ladder, limit: Size) {
  proved require gains.size <= limit + 1 and limit <= max_size and are_in_range(gains)
  claim never panics
  claim gains.size <= limit + 1 and are_in_range(gains)
  claim every size: Int {
    has_gain(gains, size)
      == (size <= limit
        and any count in 0..ladder.size + 1 { has_gain(old gains, size - height(ladder, count)) })
  }

  spec before = gains
  sizes_before = gains.size
  gains.grow_to(min(sizes_before + full_size(ladder), limit + 1), unreachable)
  spec room = gains.size
  for from in reverse 0..sizes_before {
    invariant every size in 0..room {
      has_gain(gains, size)
        == (has_gain(before, size) or any count in 1..ladder.size + 1 {
          size - height(ladder, count) >= from and has_gain(before, size - height(ladder, count))
        })
    }

    if gains[from] != unreachable { climb_from(edit gains, ladder, from) }
  }
}

inline fn climb_from(edit gains: [Gain], ladder: Ladder, from: Int) {
  proved require 0 <= from < gains.size <= max_size + 1
    and gains[from] != unreachable
    and are_in_range(gains)
  claim never panics
  claim are_in_range(gains)
  claim every size in 0..from { gains[size] == (old gains)[size] }
  claim every size in 0..gains.size {
    has_gain(gains, size)
      == (has_gain(old gains, size)
        or any count in 1..ladder.size + 1 { size == from + height(ladder, count) })
  }

  start = gains[from]
  for rung in ladder {
    to = from + rung.size
    if to >= gains.size { continue }

    // This is `max(best, start.plus(rung.gain))`, but quicker, since ties are rare.
    edit best = gains[to]
    remainders = start.remainders + rung.gain.remainders
    if remainders > best.remainders {
      best = Gain { remainders, area: start.area + rung.gain.area }
    } else if remainders == best.remainders {
      best.area = max(best.area, start.area + rung.gain.area)
    }
  }
}
