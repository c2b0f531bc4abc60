import ./brief { Term, Territory }
import ./samples { as_long_as, before, brief_of, min_frames, min_size, same_card_as }

// Writes each line as its name, its place, when it starts and how long it's seen.
fn shown(brief: Brief) -> Text {
  arrange(brief).map(line => "{line.credit.id} {line.place} {line.start}+{line.frames}").join(", ")
}

fn conflicts_in(brief: Brief) -> List<Conflict> {
  _ = arrange(brief) catch e { return e.found }
  []
}

test "a territory with no credits has an empty edition" {
  expect arrange(brief_of("", [], Territory { frames: 1 })).is_empty()
}

test "cards come first, and a large name takes longer to roll by" {
  brief = brief_of("a b c d", [("c", Term.alone), ("b", min_size(3))])
  expect shown(brief) == "c card 0+72, a roll 72+120, b roll 78+120, d roll 96+120"
}

test "equal time passes along ties, and through a shared card" {
  terms = [
    ("a", as_long_as("b")),
    ("b", same_card_as("c")),
    ("c", min_frames(200)),
    ("c", before("b")),
    ("d", :last),
  ]

  expect shown(brief_of("a b c d", terms))
    == "a card 0+200, c card 200+200, b card 200+200, d card 400+72"
}

test "an edition may take the last frame, and no more" {
  terms = [("a", Term.alone), ("b", min_size(2)), ("b", before("c"))]
  expect conflicts_in(brief_of("a b c", terms, Territory { frames: 210 })).is_empty()

  [found] = conflicts_in(brief_of("a b c", terms, Territory { frames: 209 })) else panic("one")
  expect (found.credits, found.conditions) == ([0, 1], [0, 1])
  expect found.reason.explain()
    == "The cards take 72 frames and the roll 138, which is 1 more than the 209 allotted."
}
