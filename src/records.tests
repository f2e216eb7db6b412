test "names that are easily taken for each other have one key" {
  typed = each(
    "JOSÉ RUIZ",
    "Jose\u{301} Ruiz",
    "José  Ruiz",
    "José\u{a0}Ruiz",
    " José Ruiz\u{a0}",
    "\u{feff}José Ru\u{200b}iz",
  )
  expect name_key(typed) == name_key("José Ruiz")
}

test "other names don't" {
  expect name_key(each("Jose Ruiz", "JoséRuiz", "José Ruiz 2", "José")) != name_key("José Ruiz")
}
