// The rule that rejoining rests on: appending a piece is the same as adding its items one by one.

test "a list that's cut anywhere and rejoined has the same items" (items: List<u8>, cut: u8) {
  var whole = Accumulator.empty(items), later = Accumulator.empty(items)
  for at, item in items {
    if at < cut { Accumulator.add(edit whole, item) } else { Accumulator.add(edit later, item) }
  }

  Accumulator.append(edit whole, later)
  expect whole == items
}

test "a text that's cut anywhere and rejoined has the same words" (words: List<Text>, cut: u8) {
  var whole = Accumulator.empty(Text("a")), later = Accumulator.empty(Text("b"))
  for at, word in words {
    if at < cut { Accumulator.add(edit whole, word) } else { Accumulator.add(edit later, word) }
  }

  Accumulator.append(edit whole, later)
  expect whole == words.join("")
}

test "a List and a Text have their pieces held back, so that each is copied once" {
  expect List<u8>.only_concatenates() and Text.only_concatenates()
}
