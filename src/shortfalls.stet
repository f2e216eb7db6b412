// Matches one stretch's breaks to its requirements, and says what went wrong with the rest.

must only panic explicitly

part proofs/shortfalls

import ./pairing { best_pairing, gives_up_earlier, is_pairing, paired_count, uses_no_break_twice }
import ./records { Break }
import ./requirements { Requirement }

pub data Shortfall { need: Requirement, fault: Fault }

// Each but the last holds the break that fell short.
pub type Fault = late(Break) | short(Break) | interrupted(Break) | missing

// The right kind of break, begun in its window, not cut short and not interrupted.
pub spec fn satisfies(taken: Break, need: Requirement) -> Bool {
  taken.kind == need.kind
    and need.opens <= taken.start <= need.deadline
    and (if taken.end is some(end) { end - taken.start >= need.lasts })
    and not taken.was_interrupted
}

// A fault holds one of the stretch's breaks, which really was late, short or interrupted. That may
// be a recorded break, a gap between shifts, or several of those merged.
pub spec fn is_true_of(fault: Fault, need: Requirement, breaks: [Break]) -> Bool {
  match fault {
    :late(taken) => breaks.has(taken) and taken.kind == need.kind and taken.start > need.deadline
    :short(taken) => breaks.has(taken)
      and is_attempt(taken, need)
      and not taken.was_interrupted
      and taken.end is some(end)
      and end - taken.start < need.lasts
    :interrupted(taken) => breaks.has(taken) and is_attempt(taken, need) and taken.was_interrupted
    :missing => true
  }
}

spec fn is_attempt(taken: Break, need: Requirement) -> Bool {
  taken.kind == need.kind and need.opens <= taken.start <= need.deadline
}

// `pairs[r]` is none or the position of a break that satisfies `needs[r]`, and no break is used
// twice.
pub spec fn is_valid(needs: [Requirement], breaks: [Break], pairs: [Size?]) -> Bool {
  pairs.size == needs.size and uses_no_break_twice(pairs) and every r in 0..needs.size {
    if pairs[r] is some(b) { b < breaks.size and satisfies(breaks[b], needs[r]) }
  }
}

// No valid pairing satisfies more, or satisfies one that this leaves out without giving up an
// earlier one. So any two of these satisfy the same requirements.
pub spec fn is_best(needs: [Requirement], breaks: [Break], pairs: [Size?]) -> Bool {
  is_valid(needs, breaks, pairs) and every rival: List<Size?> {
    if is_valid(needs, breaks, rival) {
      paired_count(rival) <= paired_count(pairs)
        and every r in 0..needs.size { pairs[r] is not none or gives_up_earlier(pairs, rival, r) }
    }
  }
}

pub spec fn can_satisfy_all(needs: [Requirement], breaks: [Break]) -> Bool {
  any pairs: List<Size?> {
    is_valid(needs, breaks, pairs) and paired_count(pairs) == needs.size
  }
}

// The requirements that the best pairing leaves unsatisfied. `needs` should be in order of their
// deadlines, since the earlier of two wins a break that both could use.
pub fn find(needs: [Requirement], breaks: [Break]) -> List<Shortfall> {
  // Every requirement is either reported, or satisfied by a break of its own. The pairing is a best
  // one, so no valid pairing leaves fewer.
  claim any pairs: List<Size?> {
    is_best(needs, breaks, pairs)
      and result.size == needs.size - paired_count(pairs)
      and every r in 0..needs.size {
        pairs[r] is not none or any shortfall in result { shortfall.need == needs[r] }
      }
  }

  claim if needs.all_distinct(need => need.rule) {
    any pairs: List<Size?> {
      is_best(needs, breaks, pairs) and every r, need in needs {
        result.count(shortfall => shortfall.need == need) == Int(pairs[r] is none)
      }
    }
  }

  claim result.is_empty() == can_satisfy_all(needs, breaks)
  claim every shortfall in result { needs.has(shortfall.need) }
  claim every shortfall in result { is_true_of(shortfall.fault, shortfall.need, breaks) }

  pairs = pair(needs, breaks)
  faults = explain(needs, breaks, pairs)
  var found = List<Shortfall>()
  for r, need in needs {
    invariant found.size == r - paired_count(pairs[..r])
    invariant every done in 0..r {
      pairs[done] is not none or any shortfall in found { shortfall.need == needs[done] }
    }

    invariant if needs.all_distinct(each => each.rule) {
      every i in 0..needs.size {
        found.count(shortfall => shortfall.need == needs[i]) == Int(i < r and pairs[i] is none)
      }
    }

    if pairs[r] is none { found.push(Shortfall { need, fault: faults[r] }) }
  }

  found
}

// Claims can therefore speak of what "the" best pairing leaves out.
pub proof fn best_pairings_agree(
  needs: [Requirement],
  breaks: [Break],
  one: List<Size?>,
  other: List<Size?>,
) {
  require is_best(needs, breaks, one), is_best(needs, breaks, other)
  claim every r in 0..needs.size { (one[r] is none) == (other[r] is none) }

  agree_up_to(one, other, needs.size)
}

// For each requirement, the position of the break that satisfies it.
pub fn pair(needs: [Requirement], breaks: [Break]) -> List<Size?> {
  claim is_best(needs, breaks, result)

  options = needs.map(need => candidates(need, breaks))

  // The valid pairings are exactly those that the options allow, so the best of each is the same.
  prove every rival: List<Size?> { is_valid(needs, breaks, rival) == is_pairing(options, rival) }
  best_pairing(options)
}

// The latest come first. So of two meals that could both be the second, the earlier is left over to
// be reported as a late first meal.
fn candidates(need: Requirement, breaks: [Break]) -> List<Size> {
  claim every b: Size {
    result.has(b) == (b < breaks.size and satisfies(breaks[b], need))
  }

  var found = List<Size>()
  for at, taken in breaks {
    if need.is_satisfied_by(taken) { found.push(at) }
  }

  found.sort_by(b => need.deadline - breaks[b].start)
  found
}

// A fault for each requirement, which only means something for those that have no break. Each
// leftover break explains at most one.
fn explain(needs: [Requirement], breaks: [Break], pairs: [Size?]) -> List<Fault> {
  proved require is_best(needs, breaks, pairs)
  claim result.size == needs.size and every r, need in needs { is_true_of(result[r], need, breaks) }

  var leftovers = List<Break>()
  for at, taken in breaks {
    proof leftover_is_useless(needs, breaks, pairs, at)
    if not pairs.has(at) { leftovers.push(taken) }
  }

  // Only a break of no length can begin with another, and it says the least about what went wrong.
  leftovers.sort_by(taken => (taken.start, taken.end == taken.start, not taken.was_interrupted))

  var faults = List.filled(needs.size, Fault.missing)
  for r, need in needs {
    if pairs[r] is not none { continue }
    at = leftovers.find_where(
      taken => taken.kind == need.kind and need.opens <= taken.start <= need.deadline
    ) else continue
    attempt = leftovers.remove(at)
    faults[r] = if attempt.was_interrupted { :interrupted(attempt) } else { :short(attempt) }
  }

  // Going backward gives a late break to the deadline that it missed by the least.
  for r, need in reverse needs {
    invariant every left in leftovers { is_useless(left, needs, breaks, pairs) }

    if pairs[r] is not none or faults[r] is not :missing { continue }
    at = leftovers.find_where(taken => taken.kind == need.kind and taken.start > need.deadline)
      else continue
    faults[r] = :late(leftovers.remove(at))
  }

  faults
}
