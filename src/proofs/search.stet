part of search

proof fn reaches_zero(ladders: [Ladder]) {
  claim can_reach(ladders, 0)

  if ladders.last() is some(last) {
    reaches_zero(ladders[..ladders.size - 1])
    prove height(last, 0) == 0
  }
}

// Any ladder can be climbed last.
proof fn put_back(ladders: [Ladder], at: Int, count: Int, size: Int) {
  require 0 <= at < ladders.size, 0 <= count <= ladders[at].size
  require can_reach(ladders.without(at), size - height(ladders[at], count))
  claim can_reach(ladders, size)
  decreases ladders.size

  (rest, last) = (ladders[..ladders.size - 1], ladders[ladders.size - 1])
  if at == rest.size {
    prove ladders.without(at) == rest
  } else {
    prove ladders.without(at) == rest.without(at) + [last]
    prove ladders.without(at)[..rest.size - 1] == rest.without(at)
    prove every taken in 0..last.size + 1 {
      if can_reach(rest.without(at), size - height(ladders[at], count) - height(last, taken)) {
        can_reach(ladders, size)
      }
    } by {
      put_back(rest, at, count, size - height(last, taken))
    }
  }
}

proof fn order_is_ignored(a: [Ladder], b: [Ladder], size: Int) {
  require is_permutation(a, b)
  claim if can_reach(a, size) { can_reach(b, size) }
  decreases a.size

  permutation_size(a, b)
  last = a.last() else return
  rest = a[..a.size - 1]
  permutation_has_same_items(a, b)
  prove b.has(last)
  at = b.find_where(ladder => ladder == last) else return
  prove is_permutation(rest, b.without(at))
  prove every count in 0..last.size + 1 {
    if can_reach(rest, size - height(last, count)) { can_reach(b, size) }
  } by {
    order_is_ignored(rest, b.without(at), size - height(last, count))
    put_back(b, at, count, size)
  }
}

proof fn splits(first: [Ladder], second: [Ladder], size: Int) {
  require can_reach(first + second, size)
  claim any part in 0..size + 1 { can_reach(first, part) and can_reach(second, size - part) }
  decreases second.size

  last = second.last() else {
    prove first + second == first
    prove can_reach(first, size) and can_reach(second, size - size)
    return
  }

  rest = second[..second.size - 1]
  prove (first + second)[..first.size + rest.size] == first + rest
  prove every count in 0..last.size + 1 {
    if can_reach(first + rest, size - height(last, count)) {
      any part in 0..size + 1 { can_reach(first, part) and can_reach(second, size - part) }
    }
  } by {
    splits(first, rest, size - height(last, count))
    prove every part in 0..size + 1 {
      if can_reach(rest, size - height(last, count) - part) { can_reach(second, size - part) }
    }
  }
}

proof fn climbs_join(
  first: [Ladder],
  first_counts: [Size],
  second: [Ladder],
  second_counts: [Size],
) {
  require is_climb(first, first_counts), is_climb(second, second_counts)
  claim is_climb(first + second, first_counts + second_counts)
  claim heights(first + second, first_counts + second_counts)
    == heights(first, first_counts) + heights(second, second_counts)
}

proof fn low_bits(word: u64, top: Int) {
  require 0 <= top < 64
  claim every bit in 0..64 {
    has_bit(word & (u64.max_value() >> (63 - top)), bit) == (bit <= top and has_bit(word, bit))
  } by bits
}

proof fn highest_bit(word: u64) {
  claim word == 0 or has_bit(word, 63 - word.leading_zeros()) by bits
  claim every bit in 0..64 {
    if has_bit(word, bit) { word != 0 and bit <= 63 - word.leading_zeros() }
  } by bits
}

proof fn shifted_bits(low: u64, high: u64, word: u64, shift: Int) {
  require 0 <= shift < 64
  claim every bit in 0..64 {
    has_bit(low | (word <<% shift), bit) == (has_bit(low, bit) or has_bit(word, bit - shift))
  } by bits

  claim every bit in 0..64 {
    shift == 0
      or has_bit(high | (word >> (64 - shift)), bit)
        == (has_bit(high, bit) or has_bit(word, bit + 64 - shift))
  } by bits
}
