// Searches for the combination of steps that has a given size. It's a knapsack problem, solved
// exactly, in a time that's at most the number of steps times the size.
part proofs/search

pub data Step { size: Size, gain: i128 } where gain >= 0

// A step can only be taken after all those before it on its ladder.
pub type Ladder = List<Step>

// The size of a ladder's first steps.
pub spec fn height(ladder: [Step], count: Int) -> Int {
  require 0 <= count <= ladder.size
  claim 0 <= result <= ladder.sum(step => step.size)

  ladder[..count].sum(step => step.size)
}

// Some combination has exactly this size.
pub spec fn can_reach(ladders: [Ladder], size: Int) -> Bool {
  claim if result { 0 <= size <= total_size(ladders) }

  last = ladders.last() else return size == 0
  any count in 0..last.size + 1 {
    can_reach(ladders[..ladders.size - 1], size - height(last, count))
  }
}

pub spec fn total_size(ladders: [Ladder]) -> Int {
  claim result >= 0

  ladders.sum(ladder => ladder.sum(step => step.size))
}

pub spec fn total_gain(ladders: [Ladder]) -> Int {
  claim result >= 0

  ladders.sum(ladder => ladder.sum(step => step.gain))
}

// Within these limits, nothing overflows.
pub spec fn are_small(ladders: [Ladder]) -> Bool {
  total_size(ladders) <= 1 << 40 and total_gain(ladders) <= 1 << 126
}

// Returns the largest size of a combination that doesn't exceed `limit`.
pub fn largest_fit(ladders: [Ladder], limit: Size) -> Size {
  proved require are_small(ladders)
  claim never panics
  claim result <= limit and can_reach(ladders, result)
  claim every size in result + 1..limit + 1 { not can_reach(ladders, size) }

  proof reaches_zero(ladders)
  last_bit(reachable_sizes(ladders), limit) else panic("taking no steps always fits")
}

spec fn is_set(words: [u64], at: Int) -> Bool {
  0 <= at < words.size * 64 and has_bit(words[at / 64], at % 64)
}

// Returns the position of the last bit that's set, as far as `limit`.
fn last_bit(words: [u64], limit: Size) -> Size? {
  claim never panics
  claim if result is some(at) { at <= limit and is_set(words, at) }
  claim every at in (result else -1) + 1..limit + 1 { not is_set(words, at) }

  for i in reverse 0..min(words.size, limit / 64 + 1) {
    if words[i] == 0 { continue }
    top = min(limit - i * 64, 63)
    word = words[i] & (u64.max_value() >> (63 - top))
    proof highest_bit(word)
    if word != 0 { return i * 64 + 63 - word.leading_zeros() }
  }

  none
}

fn full_size(ladder: Ladder) -> Int {
  proved require ladder.sum(step => step.size) <= 1 << 40
  claim never panics
  claim result == ladder.sum(step => step.size)

  ladder.sum(step => step.size)
}

// Returns a bit for each size, which is set if some combination has that size.
fn reachable_sizes(ladders: [Ladder]) -> List<u64> {
  proved require are_small(ladders)
  claim never panics
  claim every size: Int { is_set(result, size) == can_reach(ladders, size) }

  prove every ladder in ladders { ladder.sum(step => step.size) <= total_size(ladders) }

  // Starting with the short ladders keeps the list short for as long as possible.
  var order = List.filled_by(ladders.size, i => (full_size(ladders[i]), i))
  spec unsorted = order
  order.sort_by_int(entry => entry.0)
  spec ordered = order.map(entry => ladders.get(entry.1) else [])
  prove is_permutation(ordered, ladders) by {
    permutation_map(order, unsorted, entry => ladders.get(entry.1) else [])
    prove unsorted.map(entry => ladders.get(entry.1) else []) == ladders
  }

  prove total_size(ordered) == total_size(ladders)
  prove every entry in order {
    0 <= entry.1 < ladders.size and entry.0 == ladders[entry.1].sum(step => step.size)
  }

  var words: List<u64> = [1], largest = 0
  for at, (size, i) in order {
    invariant largest == total_size(ordered[..at])
    invariant every reached: Int { is_set(words, reached) == can_reach(ordered[..at], reached) }

    prove total_size(ordered[..at + 1]) == largest + size and largest + size <= total_size(ordered)
    add_ladder(edit words, ladders[i], largest, size)
    prove ordered[..at + 1][..at] == ordered[..at] and ordered[..at + 1].last() == ladders[i]
    largest += size
  }

  prove every size: Int { can_reach(ordered, size) == can_reach(ladders, size) } by {
    order_is_ignored(ordered, ladders, size)
    order_is_ignored(ladders, ordered, size)
  }

  words
}

// One of the ladder's first `count` steps leads to this size, from one that's `least` or more.
spec fn is_climbed(words: [u64], ladder: [Step], count: Int, least: Int, size: Int) -> Bool {
  require count <= ladder.size

  any taken in 1..count + 1 {
    size - height(ladder, taken) >= least and is_set(words, size - height(ladder, taken))
  }
}

// `largest` is the largest size so far, and `rise` is the whole ladder's.
fn add_ladder(edit words: List<u64>, ladder: Ladder, largest: Size, rise: Size) {
  proved require rise == ladder.sum(step => step.size) and largest + rise <= 1 << 40
  proved require every size: Int {
    if is_set(words, size) { size <= largest }
  }

  claim never panics
  claim every size: Int {
    is_set(words, size)
      == any count in 0..ladder.size + 1 { is_set(old words, size - height(ladder, count)) }
  }

  spec before = words
  words.grow_to((largest + rise) / 64 + 2, 0)

  // Going downward keeps a ladder from being climbed twice.
  for from in reverse 0..largest / 64 + 1 {
    invariant every size: Int {
      is_set(words, size)
        == (is_set(before, size) or is_climbed(before, ladder, ladder.size, from * 64, size))
    }

    word = words[from]
    prove every bit in 0..64 { has_bit(word, bit) == is_set(before, from * 64 + bit) }

    spec above = words
    var to = from * 64
    for at, step in ladder {
      invariant words.size == above.size and to == from * 64 + height(ladder, at)
      invariant every size: Int {
        is_set(words, size)
          == (is_set(above, size)
            or any taken in 1..at + 1 { has_bit(word, size - height(ladder, taken) - from * 64) })
      }

      prove height(ladder, at + 1) == height(ladder, at) + step.size
      to += step.size
      set_bits(edit words, to, word)
    }
  }
}

inline fn set_bits(edit words: [u64], from: Int, bits: u64) {
  proved require 0 <= from and from / 64 + 1 < words.size
  claim never panics
  claim every at: Int {
    is_set(words, at) == (is_set(old words, at) or has_bit(bits, at - from))
  }

  words[from / 64] |= bits <<% (from % 64)
  if from % 64 > 0 { words[from / 64 + 1] |= bits >> (64 - from % 64) }
}

// There's a count of steps for each ladder.
pub spec fn is_climb(ladders: [Ladder], counts: [Size]) -> Bool {
  counts.size == ladders.size and every at, count in counts { count <= ladders[at].size }
}

pub spec fn heights(ladders: [Ladder], counts: [Size]) -> List<Int> {
  require is_climb(ladders, counts)

  range_list(0, ladders.size).map(at => height(ladders[at], counts[at]))
}

// Returns how many steps to take on each ladder, for the most gain with exactly this size.
// Some combination has to have that size. A tie favors the earlier ladders.
pub fn best_climb(ladders: [Ladder], size: Size) -> List<Size> {
  proved require are_small(ladders) and can_reach(ladders, size)
  claim never panics except ["deep recursion"]
  claim is_climb(ladders, result) and heights(ladders, result).sum() == size

  if size == 0 { return List.filled(ladders.size, 0) }
  if ladders.size < 2 { return [steps_to_reach(ladders[0], size)] }

  // Halving saves keeping a table of choices, which would take gigabytes for a city.
  half = ladders.size / 2
  prove ladders[..half] + ladders[half..] == ladders
  first_size = best_split(ladders[..half], ladders[half..], size)
  first = best_climb(ladders[..half], first_size)
  second = best_climb(ladders[half..], size - first_size)
  proof climbs_join(ladders[..half], first, ladders[half..], second)
  first + second
}

fn steps_to_reach(ladder: Ladder, size: Size) -> Size {
  proved require 0 < size <= 1 << 40
    and any count in 0..ladder.size + 1 { height(ladder, count) == size }
  claim never panics
  claim result <= ladder.size and height(ladder, result) == size

  var reached = 0
  for at, step in ladder {
    invariant reached == height(ladder, at)
    invariant every count in 0..at + 1 { height(ladder, count) != size }

    reached += step.size
    if reached == size { return at + 1 }
  }

  panic("the ladder reaches this size")
}

// Returns how much of `size` should come from the first ladders.
fn best_split(first: [Ladder], second: [Ladder], size: Size) -> Size {
  proved require are_small(first + second) and can_reach(first + second, size)
  claim never panics
  claim result <= size and can_reach(first, result) and can_reach(second, size - result)

  proof splits(first, second, size)
  prove total_size(first + second) == total_size(first) + total_size(second)
  prove total_gain(first + second) == total_gain(first) + total_gain(second)
  second_gains = best_gains(second, size)
  var best: Size? = none, best_gain: i128 = 0
  for part, first_gain in best_gains(first, size) {
    invariant if best is some(found) {
      found <= size and can_reach(first, found) and can_reach(second, size - found)
    } else {
      best_gain == 0 and every tried in 0..part {
        not (can_reach(first, tried) and can_reach(second, size - tried))
      }
    }

    second_gain = second_gains.get(size - part) else unreachable
    if first_gain == unreachable or second_gain == unreachable { continue }
    if first_gain + second_gain >= best_gain {
      best = part
      best_gain = first_gain + second_gain
    }
  }

  best else panic("some combination has this size")
}

const unreachable: i128 = -1

spec fn has_gain(gains: [i128], size: Int) -> Bool {
  0 <= size < gains.size and gains[size] != unreachable
}

spec fn are_at_most(gains: [i128], most: Int) -> Bool {
  every gain in gains { unreachable <= gain <= most }
}

// Returns the most gain for each size, as far as `limit` or the largest combination.
fn best_gains(ladders: [Ladder], limit: Size) -> List<i128> {
  proved require are_small(ladders) and limit <= 1 << 40
  claim never panics
  claim result.size <= limit + 1 and are_at_most(result, total_gain(ladders))
  claim every size: Int {
    has_gain(result, size) == (size <= limit and can_reach(ladders, size))
  }

  var gains: List<i128> = [0]
  for at, ladder in ladders {
    invariant gains.size <= limit + 1 and are_at_most(gains, total_gain(ladders[..at]))
    invariant every size: Int {
      has_gain(gains, size) == (size <= limit and can_reach(ladders[..at], size))
    }

    prove total_gain(ladders[..at + 1]) == total_gain(ladders[..at]) + ladder.sum(step => step.gain)
    prove total_gain(ladders[..at + 1]) <= total_gain(ladders)
    prove ladder.sum(step => step.size) <= total_size(ladders)
    add_gains(edit gains, ladder, limit, proof_only(total_gain(ladders[..at])))
    prove ladders[..at + 1][..at] == ladders[..at] and ladders[..at + 1].last() == ladder
  }

  gains
}

// `most` is a limit on the gains so far.
fn add_gains(edit gains: List<i128>, ladder: Ladder, limit: Size, most: ProofOnly<i128>) {
  proved require gains.size <= limit + 1 and limit <= 1 << 40 and are_at_most(gains, most)
  proved require ladder.sum(step => step.size) <= 1 << 40
  proved require 0 <= most and most + ladder.sum(step => step.gain) <= 1 << 126
  claim never panics
  claim gains.size <= limit + 1 and are_at_most(gains, most + ladder.sum(step => step.gain))
  claim every size: Int {
    has_gain(gains, size)
      == (size <= limit
        and any count in 0..ladder.size + 1 { has_gain(old gains, size - height(ladder, count)) })
  }

  spec before = gains
  sizes_before = gains.size
  gains.grow_to(min(sizes_before + full_size(ladder), limit + 1), unreachable)
  spec room = gains.size
  for from in reverse 0..sizes_before {
    invariant every size in 0..from { gains[size] == before[size] }
    invariant every size in 0..room {
      has_gain(gains, size)
        == (has_gain(before, size) or any count in 1..ladder.size + 1 {
          size - height(ladder, count) >= from and has_gain(before, size - height(ladder, count))
        })
    }

    if gains[from] != unreachable { climb_from(edit gains, ladder, from, most) }
  }
}

inline fn climb_from(edit gains: [i128], ladder: Ladder, from: Int, most: ProofOnly<i128>) {
  proved require ladder.sum(step => step.size) <= 1 << 40
  proved require 0 <= from < gains.size and 0 <= gains[from] <= most
  proved require most + ladder.sum(step => step.gain) <= 1 << 126
  proved require are_at_most(gains, most + ladder.sum(step => step.gain))
  claim never panics
  claim are_at_most(gains, most + ladder.sum(step => step.gain))
  claim every size in 0..from { gains[size] == (old gains)[size] }
  claim every size in 0..gains.size {
    has_gain(gains, size)
      == (has_gain(old gains, size)
        or any count in 1..ladder.size + 1 { size == from + height(ladder, count) })
  }

  var to = from, gain = gains[from]
  for at, step in ladder {
    invariant to == from + height(ladder, at) and to < gains.size
    invariant 0 <= gain <= most + ladder[..at].sum(taken => taken.gain)
    invariant every size in 0..gains.size {
      has_gain(gains, size)
        == (has_gain(old gains, size)
          or any count in 1..at + 1 { size == from + height(ladder, count) })
    }

    prove height(ladder, at + 1) == height(ladder, at) + step.size
    to += step.size
    if to >= gains.size { break }
    gain += step.gain
    if gain > gains[to] { gains[to] = gain }
  }
}
