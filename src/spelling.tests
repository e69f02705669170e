test "capitals, spacing and how an accent was typed don't matter" {
  expect is_same(" der  Garten ", "Der garten") and is_same("café", "CAFE\u{301}")
  expect is_same("l’eau", "l'eau") and is_same("ΟΔΟΣ", "οδος") and is_same("İyi", "iyi")
}

test "accents and letters do" {
  expect not is_same("schon", "schön") and not is_same("Maße", "Masse")
}
