test "capitals, spacing and how an accent was typed don't matter" {
  expect is_same(" der  Garten ", "Der garten") and is_same("café", "CAFE\u{301}")
  expect is_same("l’eau", "l'eau") and is_same("ΟΔΟΣ", "οδος") and is_same("İyi", "iyi")
}

test "accents and letters do" {
  expect not is_same("schon", "schön") and not is_same("Maße", "Masse")
}

test "a phrase is found only as whole words" {
  expect has_phrase("im gartenhaus im garten.", "garten") and has_phrase("l'eau", "eau")
  expect has_phrase("'der garten' - ja", "der garten") and has_phrase("ééé é", "é")
  expect not has_phrase("kindergarten gartenhaus garten2", "garten")
  expect not has_phrase("won't", "won") and not has_phrase("rendez-vous", each("rendez", "vous"))
  expect not has_phrase("किताबें", "किताब")
}

test "a script without spaces has an edge after each letter" {
  expect has_phrase("私は庭にいた", "庭") and not has_phrase("น้ำ", "น")
  expect has_phrase("コーヒー2杯", "コーヒー")
}

test "a phrase is always found between spaces" (before: Text, phrase: Text, after: Text) {
  expect has_phrase(key("{before} a{phrase} {after}"), key("a{phrase}"))
}
