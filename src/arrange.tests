import ./brief { Term, Territory }
import ./samples { as_entered, as_long_as, before, brief_of, min_frames, min_size, same_card_as }

fn lines_of(brief: Brief, effort: Int = sharing.usual_effort) -> List<Line> {
  arrange(brief, as_entered(brief), effort).lines
}

// Writes each line as its name, its place, when it starts and how long it's seen.
fn shown(brief: Brief) -> Text {
  lines_of(brief).map(line => "{line.credit.id} {line.place} {line.start}+{line.frames}").join(", ")
}

fn conflicts_in(brief: Brief, effort: Int = sharing.usual_effort) -> List<Conflict> {
  _ = lines_of(brief, effort) catch e { return e.found }
  []
}

test "a territory with no credits has an empty edition" {
  expect lines_of(brief_of("", [], Territory { frames: 1 })).is_empty()
}

test "cards come first, and a large name takes longer to roll by" {
  brief = brief_of("a b c d", [("c", Term.alone), ("b", min_size(3))])
  expect shown(brief) == "c card 0+72, a roll 72+120, b roll 78+120, d roll 96+120"
}

test "equal time passes along ties, and through a shared card" {
  terms = [
    ("a", as_long_as("b")),
    ("b", same_card_as("c")),
    ("c", min_frames(200)),
    ("c", before("b")),
    ("d", :last),
  ]

  expect shown(brief_of("a b c d", terms))
    == "a card 0+200, c card 200+200, b card 200+200, d card 400+72"
}

test "an edition may take the last frame, and no more" {
  terms = [("a", Term.alone), ("b", min_size(2)), ("b", before("c"))]
  expect conflicts_in(brief_of("a b c", terms, Territory { frames: 210 })).is_empty()

  [found] = conflicts_in(brief_of("a b c", terms, Territory { frames: 209 })) else panic("one")
  expect (found.credits, found.conditions) == ([0, 1], [0, 1])
  expect found.reason.explain()
    == "The cards take 72 frames and the roll 138, which is 1 more than the 209 allotted."
}

// ## Sharing cards

test "cards are shared only when time is short, and never by someone who is alone" {
  terms = [("a", Term.on_card), ("b", :alone), ("c", :on_card)]
  expect shown(brief_of("a b c", terms, Territory { frames: 216 }))
    == "a card 0+72, b card 72+72, c card 144+72"
  expect shown(brief_of("a b c", terms, Territory { frames: 215 }))
    == "a card 0+72, c card 0+72, b card 72+72"
}

test "two names can't share a card if a solo card has to come between them" {
  terms = [("a", before("b")), ("b", :alone), ("b", before("c")), ("c", :on_card)]
  expect conflicts_in(brief_of("a b c", terms, Territory { frames: 215 }))[0].reason
    == :too_long(Overrun { allotted: 215, card_frames: 216, roll_frames: 0, fewest_frames: 216 })
}

// Taken in order, the sizes 1, 1, 3, 3 fill three cards. They fit on two.
fn awkward_brief() -> Brief {
  terms =
    ["a", "b", "c", "d"].map(id => (id, Term.on_card)) + [("c", min_size(3)), ("d", min_size(3))]
  brief_of("a b c d", terms, Territory { frames: 144 })
}

test "the search goes back on a choice that wastes a card" {
  expect shown(awkward_brief()) == "a card 0+72, c card 0+72, b card 72+72, d card 72+72"
}

test "a search that's cut short says so" {
  expect conflicts_in(awkward_brief(), effort: 300)[0].reason.explain()
    == "The cards take 216 frames and the roll 0, which is 72 more than the 144 allotted. "
      + "There were too many ways of sharing cards to try them all, "
      + "but none takes fewer than 144 frames in all."
}

test "three hundred names are packed onto full cards" {
  ids = List.filled_by(300, at => "{at}")
  terms = ids.map(id => (id[..], Term.on_card))
  expect lines_of(brief_of(ids.join(" "), terms, Territory { frames: 75 * 72 })).size == 300
}

fn all_on_cards(ids: Str, frames: Int, others: [(Str, Term)] = []) -> Brief {
  brief_of(ids, ids.words().map(id => (id, Term.on_card)) + others, Territory { frames })
}

fn cards_in(brief: Brief, effort: Int = sharing.usual_effort) -> List<Text> {
  lines = lines_of(brief, effort)
  lines.chunks_by(line => line.start).map(card => card.map(line => line.credit.id).join(""))
}

test "where cuttings are equally fair, the tightest is changed as little as it can be" {
  expect cards_in(all_on_cards("a b c d e f g", 144)) == ["abcd", "efg"]
  expect cards_in(all_on_cards("a b c d e f g", 216)) == ["a", "bcd", "efg"]
}

test "names that waited for a promised card follow it in the running order" {
  terms = [("a", same_card_as("e")), ("a", before("c")), ("d", before("b")), ("d", before("e"))]
  brief = brief_of("a b c d e", [("b", Term.on_card), ("c", :on_card)] + terms)
  expect cards_in(brief) == ["d", "ae", "b", "c"]
}

test "later names are packed more tightly so that an earlier one has its own card" {
  expect cards_in(all_on_cards("a b c d e", 144)) == ["a", "bcde"]
  expect cards_in(all_on_cards("a b c d e f", 216)) == ["a", "b", "cdef"]

  chain = [("a", before("b")), ("b", before("c")), ("c", before("d")), ("d", before("e"))]
  expect cards_in(all_on_cards("a b c d e", 144, chain)) == ["a", "bcde"]
}

test "the earliest names are those that would be shown first, so roles stay together" {
  var brief = all_on_cards("a b c d", 216)
  for at in [1, 3] { brief.credits[at].role = "Painter" }
  expect cards_in(brief) == ["a", "c", "bd"]
}

test "nobody leaves the order to get a card of their own" {
  long = [("a", min_frames(120)), ("c", min_frames(120))]
  expect cards_in(all_on_cards("a b c", 239, long)) == ["abc"]
}

test "once names have to move, one leaves the middle of a card, unless it comes between the others" {
  long = [("a", min_frames(120)), ("x", :alone), ("c", min_frames(120))]
  expect cards_in(all_on_cards("a x b c", 311, long)) == ["ac", "x", "b"]

  chain = [("a", before("b")), ("b", before("c"))]
  expect cards_in(all_on_cards("a x b c", 311, long[..] + chain)) == ["abc", "x"]
}

test "a tied name is held for longer if only that keeps the order" {
  terms = [("a", as_long_as("d")), ("b", min_frames(100)), ("c", :alone)]
  expect shown(all_on_cards("a b c d", 272, terms))
    == "a card 0+100, b card 0+100, c card 100+72, d card 172+100"
}

fn numbers_to(count: Int) -> Text { List.filled_by(count, at => "{at}").join(" ") }

test "a hundred names get as many cards of their own as there's time for" {
  count = each(25, 26, 27, 60, 99)
  cards = cards_in(all_on_cards(numbers_to(100), count * 72 + 71))
  own = (4 * count - 100) / 3
  expect cards.size == count and cards.join("") == numbers_to(100).replace(" ", "")
  expect cards[..own].join(" ") == numbers_to(own)
}

test "only the last two share if thousands of names are a frame too long" {
  count = each(101, 1_000, 10_000)
  cards = cards_in(all_on_cards(numbers_to(count), count * 72 - 1))
  expect cards.size == count - 1 and cards.last() == "{count - 2}{count - 1}"
}

test "a small name doesn't move up to fill a card" {
  large = [("W", min_size(2)), ("C", min_size(2))]
  expect cards_in(all_on_cards("Di W C E De", 144, large)) == ["DiW", "CEDe"]
}

test "thousands of names fill their cards in order, and are told just what they need" {
  lines = lines_of(all_on_cards(numbers_to(3_500), 63_000))
  expect lines.map(line => line.credit.id).join(" ") == numbers_to(3_500)
  expect lines.chunks_by(line => line.start).all(card => card.size == 4)
  expect conflicts_in(all_on_cards(numbers_to(3_500), 62_999))[0].reason == :too_long(Overrun {
    allotted: 62_999,
    card_frames: 63_000,
    roll_frames: 0,
    fewest_frames: 63_000,
  })
}

test "names move if no cutting of their order fits" {
  expect cards_in(all_on_cards("Ann Bob Cy", 144, [("Bob", :alone)])) == ["AnnCy", "Bob"]
}
