fn is_named(text: Str) -> Bool {
  Names(Set.of<Text>(["Acme", "Birch Bros.", "Al", "McCoy", "Côté 2", "?"])).is_any_in(text)
}

test "a name is found whatever its case, spacing and punctuation" {
  expect is_named(
    each(
      "acme-0001",
      "ACME17",
      "27acme",
      "JanAcmeBill",
      "it was Acme's truck",
      "birch_bros/3",
      "BIRCHBROS7",
      "ask Al.",
      "mccoy-1",
      "CÔTÉ2",
      "Co\u{302}te\u{301} 2",
    )
  )
}

test "part of a name, or of a word, is no name" {
  expect not is_named(each("", "?", "a1", "birch-01", "Birch and Bros", "already", "Côté 21"))
}

test "any name with a letter is found between any other words" (
  before: Text,
  rest: Text,
  after: Text,
) {
  name = "A{rest}"
  expect Names(Set.of([name])).is_any_in("{before} {name} {after}")
}
