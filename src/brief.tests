import ./samples

test "a label is one line that can be seen, in any script" {
  expect is_label(each("Zoë O'Neill", "宮崎 葵", "é".repeat(200)))
  expect not is_label(each("", " ", "\u{3000}", "Ann\nDirected by Ann", "é".repeat(201)))
}

test "every other letter, digit, mark of punctuation and symbol can be seen" {
  blanks = Set.of(samples.blanks())
  for char in samples.chars_in_category(each("L", "N", "P", "S")) {
    expect can_be_seen(char) != blanks.has(char)
  }
}
