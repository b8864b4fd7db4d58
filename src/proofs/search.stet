part of search

proof fn reaches_zero(ladders: [Ladder]) {
  claim can_reach(ladders, 0)

  if ladders.last() is some(last) { reaches_zero(ladders[..ladders.size - 1]) }
}

// Any ladder can be climbed last.
proof fn put_back(ladders: [Ladder], at: Int, count: Int, size: Int) {
  require 0 <= at < ladders.size, 0 <= count <= ladders[at].size
  require can_reach(ladders.without(at), size - height(ladders[at], count))
  claim can_reach(ladders, size)
  decreases ladders.size

  (rest, last) = (ladders[..ladders.size - 1], ladders[ladders.size - 1])
  if at < rest.size {
    prove every taken in 0..last.size + 1 {
      if can_reach(rest.without(at), size - height(ladders[at], count) - height(last, taken)) {
        can_reach(ladders, size)
      }
    } by {
      put_back(rest, at, count, size - height(last, taken))
    }
  }
}

proof fn order_is_ignored(a: [Ladder], b: [Ladder], size: Int) {
  require is_permutation(a, b)
  claim if can_reach(a, size) { can_reach(b, size) }
  decreases a.size

  last = a.last() else return
  rest = a[..a.size - 1]
  at = b.find_where(ladder => ladder == last) else return
  prove every count in 0..last.size + 1 {
    if can_reach(rest, size - height(last, count)) { can_reach(b, size) }
  } by {
    order_is_ignored(rest, b.without(at), size - height(last, count))
    put_back(b, at, count, size)
  }
}

proof fn splits(earlier: [Ladder], later: [Ladder], size: Int) {
  require can_reach(earlier + later, size)
  claim any part in 0..size + 1 { can_reach(earlier, part) and can_reach(later, size - part) }
  decreases later.size

  last = later.last() else {
    prove earlier + later == earlier
    prove can_reach(earlier, size) and can_reach(later, size - size)
    return
  }

  rest = later[..later.size - 1]
  prove every count in 0..last.size + 1 {
    if can_reach(earlier + rest, size - height(last, count)) {
      any part in 0..size + 1 { can_reach(earlier, part) and can_reach(later, size - part) }
    }
  } by {
    splits(earlier, rest, size - height(last, count))
  }
}

proof fn climbs_join(
  earlier: [Ladder],
  earlier_counts: [Size],
  later: [Ladder],
  later_counts: [Size],
) {
  require is_climb(earlier, earlier_counts), is_climb(later, later_counts)
  claim is_climb(earlier + later, earlier_counts + later_counts)
  claim heights(earlier + later, earlier_counts + later_counts)
    == heights(earlier, earlier_counts) + heights(later, later_counts)
}

proof fn highest_bit(word: u64) {
  claim word == 0 or has_bit(word, 63 - word.leading_zeros()) by bits
  claim every bit in 0..64 {
    if has_bit(word, bit) { word != 0 and bit <= 63 - word.leading_zeros() }
  } by bits
}
