// Maximum bipartite matching, by augmenting paths. Requirements and breaks are only positions here:
// `options[r]` lists the breaks that requirement r may use, and a pairing holds the break that each
// requirement was given, or none.

must only panic explicitly

// Each requirement has one of its own options or nothing, and no break is used twice.
pub spec fn is_pairing(options: [List<Size>], pairing: [Size?]) -> Bool {
  pairing.size == options.size
    and (every r in 0..pairing.size {
      if pairing[r] is some(b) { options[r].has(b) }
    })
    and uses_no_break_twice(pairing)
}

pub spec fn uses_no_break_twice(pairing: [Size?]) -> Bool {
  every r in 0..pairing.size {
    every other in 0..pairing.size {
      if r != other and pairing[r] is not none { pairing[r] != pairing[other] }
    }
  }
}

pub spec fn paired_count(pairing: [Size?]) -> Int { pairing.count(b => b is not none) }

// The rival gives r a break only by leaving out an earlier requirement that `pairing` satisfies.
pub spec fn gives_up_earlier(pairing: [Size?], rival: [Size?], r: Int) -> Bool {
  0 <= r < pairing.size == rival.size
    and (rival[r] is none
      or any earlier in 0..r { pairing[earlier] is not none and rival[earlier] is none })
}

// Pairs as many requirements as possible. Where it has to choose, earlier requirements win.
pub fn best_pairing(options: [List<Size>]) -> List<Size?> {
  claim is_pairing(options, result)
  claim every rival: List<Size?> {
    if is_pairing(options, rival) { paired_count(rival) <= paired_count(result) }
  }

  claim every r in 0..options.size {
    if result[r] is none { is_crowded_out(options, result, r) }
  }

  var pairing: List<Size?> = List.filled(options.size, none)

  // The breaks that a failed search has tried. No later search can free one of them either.
  var stuck = Set<Size>()
  for r in 0..options.size {
    invariant every later in r..options.size { pairing[later] is none }
    invariant is_stuck(options, pairing, stuck, r)
    invariant every done in 0..r {
      if pairing[done] is none { is_crowded_out(options, pairing, done) }
    }

    var tried = copy stuck
    if not find_break(options, r, edit pairing, edit tried) {
      stuck = tried
      prove every rival: List<Size?> {
        if is_pairing(options, rival) { gives_up_earlier(pairing, rival, r) }
      } by {
        stuck_seeker_is_crowded_out(options, pairing, stuck, rival, r)
      }
    }
  }

  prove every rival: List<Size?> {
    if is_pairing(options, rival) { paired_count(rival) <= paired_count(pairing) }
  } by {
    stuck_pairing_is_best(options, pairing, stuck, rival)
  }

  pairing
}

spec fn is_crowded_out(options: [List<Size>], pairing: [Size?], r: Int) -> Bool {
  every rival: List<Size?> {
    if is_pairing(options, rival) { gives_up_earlier(pairing, rival, r) }
  }
}

// Gives `seeker` a break that hasn't been tried, moving that break's holder to another if it must.
fn find_break(
  options: [List<Size>],
  seeker: Size,
  edit pairing: List<Size?>,
  edit tried: Set<Size>,
) -> Bool {
  proved require seeker < options.size and is_pairing(options, pairing)
  proved require if pairing[seeker] is some(b) { tried.has(b) }
  claim is_pairing(options, pairing)
  claim every b: Size {
    if (old tried).has(b) { tried.has(b) }
  }

  claim if result { holds_untried(pairing[seeker], old tried) }
  claim if result {
    every r in 0..options.size {
      r == seeker
        or pairing[r] == (old pairing)[r]
        or (holds_untried((old pairing)[r], old tried) and holds_untried(pairing[r], old tried))
    }
  }

  claim if not result { pairing == old pairing and all_tried(options[seeker], tried) }
  claim if not result { were_dead_ends(options, pairing, old tried, tried) }

  for wanted in options[seeker] {
    invariant pairing == old pairing
    invariant every b: Size {
      if (old tried).has(b) { tried.has(b) }
    }

    invariant were_dead_ends(options, pairing, old tried, tried)

    if tried.has(wanted) { continue }
    tried.add(wanted)
    if pairing.find(wanted) is some(holder) {
      if not find_break(options, holder, edit pairing, edit tried) { continue }
    }

    prove every r in 0..options.size { pairing[r] != wanted }
    pairing[seeker] = wanted
    return true
  }

  false
}

spec fn holds_untried(held: Size?, tried: Set<Size>) -> Bool {
  held is some(b) and not tried.has(b)
}

spec fn all_tried(breaks: [Size], tried: Set<Size>) -> Bool {
  every b in breaks { tried.has(b) }
}

// Each newly tried break is held by a requirement whose options have all been tried.
spec fn were_dead_ends(
  options: [List<Size>],
  pairing: [Size?],
  before: Set<Size>,
  tried: Set<Size>,
) -> Bool {
  pairing.size == options.size
    and (every b: Size {
      if tried.has(b) and not before.has(b) { pairing.has(b) }
    })
    and every r in 0..options.size {
      if pairing[r] is some(b) and tried.has(b) and not before.has(b) {
        all_tried(options[r], tried)
      }
    }
}

// Every stuck break is held. Of the first `done` requirements, those that hold a stuck break or
// nothing have only stuck breaks to choose from.
spec fn is_stuck(options: [List<Size>], pairing: [Size?], stuck: Set<Size>, done: Int) -> Bool {
  done <= pairing.size == options.size
    and (every b: Size {
      if stuck.has(b) { pairing.has(b) }
    })
    and every r in 0..done {
      holds_untried(pairing[r], stuck) or all_tried(options[r], stuck)
    }
}

// König's argument. Each requirement that the rival pairs has a counterpart of its own that ours
// pairs, so the rival can't pair more.
proof fn stuck_pairing_is_best(
  options: [List<Size>],
  pairing: [Size?],
  stuck: Set<Size>,
  rival: [Size?],
) {
  require is_pairing(options, pairing), is_pairing(options, rival)
  require is_stuck(options, pairing, stuck, options.size)
  claim paired_count(rival) <= paired_count(pairing)

  pigeonhole(paired(rival), r => counterpart(pairing, stuck, rival, r), paired(pairing))
}

// A rival that paired r and gave up nothing earlier would beat us on the requirements so far.
proof fn stuck_seeker_is_crowded_out(
  options: [List<Size>],
  pairing: [Size?],
  stuck: Set<Size>,
  rival: [Size?],
  r: Int,
) {
  require is_pairing(options, pairing), is_pairing(options, rival), 0 <= r < options.size
  require every later in r..options.size { pairing[later] is none }
  require is_stuck(options, pairing, stuck, r + 1)
  claim gives_up_earlier(pairing, rival, r)

  stuck_pairing_is_best(options[..r + 1], pairing[..r + 1], stuck, rival[..r + 1])
}

// If the rival gives r a stuck break, this is whoever holds it in our pairing. Otherwise it's r.
spec fn counterpart(pairing: [Size?], stuck: Set<Size>, rival: [Size?], r: Int) -> Int {
  if 0 <= r < rival.size
      and rival[r] is some(b)
      and stuck.has(b)
      and pairing.find(b) is some(holder) {
    holder
  } else {
    r
  }
}

// The requirements that have a break, in order.
spec fn paired(pairing: [Size?]) -> [Int] {
  claim result.size == paired_count(pairing)
  claim every r in result { 0 <= r < pairing.size and pairing[r] is not none }
  claim every r in 0..pairing.size {
    if pairing[r] is not none { result.has(r) }
  }

  claim result.all_distinct(r => r)

  if pairing.size == 0 { return [] }
  last = pairing.size - 1
  if pairing[last] is none { paired(pairing[..last]) } else { paired(pairing[..last]) + [last] }
}
