import ./samples { as_large_as, as_long_as, before, brief_of, min_frames, min_size, same_card_as }

fn on_cards(terms: [(Str, Term)]) -> Text {
  brief = brief_of("a b c d", terms)
  needs = Needs(brief)
  [0, 1, 2, 3].filter(at => needs.is_on_card(at)).map(at => copy brief.credits[at].id).join(" ")
}

test "a credit is on a card only if its conditions lead there" {
  expect on_cards([("a", before("b")), ("c", min_size(4)), ("d", min_frames(120))]) == ""
  expect on_cards([("d", min_frames(121))]) == "d"
  expect on_cards([("a", same_card_as("c"))]) == "a c"
  expect on_cards([("a", same_card_as("someone_absent"))]) == ""
  expect on_cards([("b", :alone), ("c", before("b")), ("b", before("d"))]) == "b c"
  expect on_cards([("b", :last), ("b", as_long_as("a")), ("d", as_long_as("a"))]) == "a b d"
}

test "large type passes to those who were promised as much, and the chain is kept" {
  needs = Needs(brief_of("a b c d", [
    ("b", min_size(2)),
    ("a", min_size(3)),
    ("b", as_large_as("a")),
    ("c", as_large_as("b")),
    ("b", as_large_as("c")),
    ("a", as_large_as("d")),
  ]))

  expect [0, 1, 2, 3].map(at => needs.size(at)) == [3, 3, 3, 1]
  expect needs.why_large([2]) == [3, 2, 1]
  expect needs.why_large([3]).is_empty()
}
