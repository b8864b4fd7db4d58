part of search

proof fn reaches_zero(ladders: [Ladder]) {
  claim can_reach(ladders, 0)

  if ladders.last() is some(last) { reaches_zero(ladders[..ladders.size - 1]) }
}

// Any ladder can be climbed last.
proof fn put_back(ladders: [Ladder], at: Int, count: Int, size: Int) {
  require 0 <= at < ladders.size, 0 <= count <= ladders[at].size
  require can_reach(ladders.without(at), size - height(ladders[at], count))
  claim can_reach(ladders, size)
  decreases ladders.size

  (rest, last) = (ladders[..ladders.size - 1], ladders[ladders.size - 1])
  if at < rest.size {
    prove every taken in 0..last.size + 1 {
      if can_reach(rest.without(at), size - height(ladders[at], count) - height(last, taken)) {
        can_reach(ladders, size)
      }
    } by {
      put_back(rest, at, count, size - height(last, taken))
    }
  }
}

proof fn order_is_ignored(a: [Ladder], b: [Ladder], size: Int) {
  require is_permutation(a, b)
  claim if can_reach(a, size) { can_reach(b, size) }
  decreases a.size

  last = a.last() else return
  rest = a[..a.size - 1]
  at = b.find_where(ladder => ladder == last) else return
  prove every count in 0..last.size + 1 {
    if can_reach(rest, size - height(last, count)) { can_reach(b, size) }
  } by {
    order_is_ignored(rest, b.without(at), size - height(last, count))
    put_back(b, at, count, size)
  }
}

proof fn splits(first: [Ladder], second: [Ladder], size: Int) {
  require can_reach(first + second, size)
  claim any part in 0..size + 1 { can_reach(first, part) and can_reach(second, size - part) }
  decreases second.size

  last = second.last() else {
    prove first + second == first
    prove can_reach(first, size) and can_reach(second, size - size)
    return
  }

  rest = second[..second.size - 1]
  prove every count in 0..last.size + 1 {
    if can_reach(first + rest, size - height(last, count)) {
      any part in 0..size + 1 { can_reach(first, part) and can_reach(second, size - part) }
    }
  } by {
    splits(first, rest, size - height(last, count))
  }
}

proof fn climbs_join(
  first: [Ladder],
  first_counts: [Size],
  second: [Ladder],
  second_counts: [Size],
) {
  require is_climb(first, first_counts), is_climb(second, second_counts)
  claim is_climb(first + second, first_counts + second_counts)
  claim heights(first + second, first_counts + second_counts)
    == heights(first, first_counts) + heights(second, second_counts)
}

proof fn highest_bit(word: u64) {
  claim word == 0 or has_bit(word, 63 - word.leading_zeros()) by bits
  claim every bit in 0..64 {
    if has_bit(word, bit) { word != 0 and bit <= 63 - word.leading_zeros() }
  } by bits
}
