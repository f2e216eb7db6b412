expect best_pairing([]) == []
expect best_pairing([[], [0]]) == [none, 0]

test "a break that two requirements want goes to the first" {
  expect best_pairing([[0], [0]]) == [0, none]
}

test "earlier requirements move over to make room for a later one" {
  expect best_pairing([[0, 1], [1, 2], [0]]) == [1, 2, 0]
}

// Tries every pairing.
fn most_pairs(options: [List<Size>], used: List<Size> = []) -> Int {
  first = options.first() else return 0
  var most = most_pairs(options[1..], used)
  for b in first {
    if not used.has(b) { most = max(most, 1 + most_pairs(options[1..], used + [b])) }
  }

  most
}

test "in every graph of four by four, no requirement loses out to a later one" {
  breaks: List<Size> = [0, 1, 2, 3]
  for edges in 0..1 << 16 {
    options = List.filled_by(4, r => breaks.filter(b => (edges >> (4 * r + b)) & 1 == 1))
    pairing = best_pairing(options)
    for size in 1..=4 {
      expect pairing[..size].count(b => b is not none) == most_pairs(options[..size])
    }
  }
}
