test "accents add width only where they stand beside their letter" {
  weight = each(Weight.all)
  expect width("Nẵng", weight) == width("Nang", weight)
  expect width("Со\u{301}чи", weight) == width("Сочи", weight)
  expect width("Ơ", weight) > 860 and width("Ἒ", weight) > 970
}

test "accents and tails add height, and a second accent adds more" {
  expect ["Oslo", "État", "Ҫ", "NẴNG", "Nội", "Ǆ", "東京"].map(text => rise_and_drop(text))
    == [(0, 0), (200, 0), (200, 200), (400, 0), (200, 200), (200, 200), (0, 0)]
}

test "what isn't listed is guessed at as README.md says" {
  expect ["Ǆ", "ק", "ق", "東", "한", "த"].map(text => width(text, :regular))
    == [1450, 600, 600, 1050, 1050, 1050]
}
