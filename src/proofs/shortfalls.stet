// Lemmas about best pairings.
part of shortfalls

proof fn agree_up_to(one: [Size?], other: [Size?], count: Int) {
  require 0 <= count <= one.size == other.size
  require every r in 0..count { one[r] is not none or gives_up_earlier(one, other, r) }
  require every r in 0..count { other[r] is not none or gives_up_earlier(other, one, r) }
  claim every r in 0..count { (one[r] is none) == (other[r] is none) }

  if count > 0 { agree_up_to(one, other, count - 1) }
}

// It's one of the stretch's breaks, and satisfies no requirement that the pairing leaves out.
spec fn is_useless(taken: Break, needs: [Requirement], breaks: [Break], pairs: [Size?]) -> Bool {
  breaks.has(taken)
    and pairs.size == needs.size
    and every r, need in needs { pairs[r] is not none or not satisfies(taken, need) }
}

// Otherwise a rival could add it to the pairing, and give nothing up.
proof fn leftover_is_useless(needs: [Requirement], breaks: [Break], pairs: [Size?], at: Size) {
  require is_best(needs, breaks, pairs), at < breaks.size
  claim pairs.has(at) or is_useless(breaks[at], needs, breaks, pairs)

  prove every r in 0..needs.size {
    if not pairs.has(at) and pairs[r] is none { not satisfies(breaks[at], needs[r]) }
  } by {
    rival = pairs.with_item_at(r, at)
    prove if satisfies(breaks[at], needs[r]) { is_valid(needs, breaks, rival) }
  }
}
