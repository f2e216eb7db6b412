import random { Rng }
import ./records { Shift, Waiver }
import ./samples { meal_waiver, minute, one_of_each, refusals, shift_of }

test "names that are easily taken for each other have one key" {
  typed = each(
    "JOSÉ RUIZ",
    "Jose\u{301} Ruiz",
    "José  Ruiz",
    "JoséRuiz",
    "José\u{a0}Ruiz",
    " José Ruiz\u{a0}",
    "\u{feff}José Ru\u{200b}iz",
  )
  expect name_key(typed) == name_key("José Ruiz")
}

test "names that differ in an accent or a word have different keys" {
  expect name_key(each("Jose Ruiz", "José Ruiz 2", "José")) != name_key("José Ruiz")
}

// Each row has the ways to type one character. The first two are digits.
const characters: List<List<Text>> = [
  ["0"],
  ["7"],
  ["٠"],
  ["i", "ı", "I", "İ", "I\u{307}", "i\u{307}", "İ\u{307}"],
  ["í", "Í", "i\u{301}", "ı\u{301}", "İ\u{301}", "İ \u{301}"],
  ["ị", "Ị", "ı\u{323}", "İ\u{323}", "Ị\u{307}"],
  ["í\u{307}", "I\u{301}\u{307}"],
  ["z", "Z"],
  ["ż", "Ż", "z\u{307}", "Z\u{200b}\u{307}"],
  ["ο", "Ο"],
  ["ό", "Ό", "ο\u{301}"],
  ["山"],
  ["'", "‘", "’", "ʼ"],
  ["`"],
  ["-"],
]

const fillers: List<Text> = ["", "", "", " ", "  ", "\t", "\u{a0}", "\u{3000}", "\u{200b}"]

// A name is a list of those rows' positions.
fn random_spelling(edit rng: Rng, name: [Int]) -> Text {
  var typed = fillers[rng.below(fillers.size)]
  for row in name {
    typed.add(characters[row][rng.below(characters[row].size)])
    typed.add(fillers[rng.below(fillers.size)])
  }

  typed
}

fn staff_number(name: [Int]) -> Int? {
  if name.is_empty() or name.any(row => row > 1) { return none }
  name.map(row => characters[row][0]).join("").to_int()
}

test "however two names are typed, one worker is never priced as two, nor two refused as one" {
  var rng = random.new(each(0..4000))
  rows = each(2, 3, characters.size)
  name = List.filled_by(rng.below(5), _ => rng.below(rows))
  var other = copy name
  if rng.below(3) == 0 { other.insert(rng.below(other.size + 1), rng.below(rows)) }
  if rng.below(3) == 0 and not other.is_empty() { other.remove(rng.below(other.size)) }
  is_one_worker =
    name == other or (staff_number(name) is some(number) and staff_number(other) == number)

  first = Shift { ..shift_of(360), worker: random_spelling(edit rng, name) }
  worker = random_spelling(edit rng, other)
  second = Shift { ..shift_of(840), id: "s2", worker, start: minute(480) }
  waiver = Waiver { ..meal_waiver, worker }
  is_accepted = not is_one_worker or worker == first.worker
  expect refusals(one_of_each, [first, second], [], minute(2000)).is_empty() == is_accepted
  expect refusals(one_of_each, [first], [waiver], minute(2000)).is_empty() == is_accepted
}
