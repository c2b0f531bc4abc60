test "a label is one line that can be seen, in any script" {
  expect is_label(each("Zoë O'Neill", "宮崎 葵", "é".repeat(200)))
  expect not is_label(each("", " ", "\u{3000}", "Ann\nDirected by Ann", "é".repeat(201)))
}
