// The order of the title cards, and who shares one when time is short.
import server/scenarios
import /src/main { with_server }
import /src/samples { as_long_as, before, min_frames, same_card_as }
import ./helpers { credit_form, Crew, roll_of, start_film, usual_order, usual_roll, with_studios }

// Promises each name a card, and returns the credits' ids.
fn Crew.enter_on_cards(self, names: Str) -> List<Text> {
  ids = names.words().list().map(name => @enter(@nora, credit_form(name, "Painter")))
  for id in ids { _ = @promise(@nora, id, :on_card) }
  ids
}

// ## With time to spare

test "cards have no headings, and a department that's all on cards isn't shown" with scenarios {
  with_server(() => {
    crew = start_film()
    _ = crew.enter_usual()
    crew.set_order(usual_order)
    (vi, dee) = (crew.enter_waived("Vi Day", "Voice"), crew.enter_waived("Dee Fox", "Director"))
    for id in [vi, dee] { _ = crew.promise(crew.nora, id, :on_card) }
    expect crew.cards_within(2_400) == "Dee Fox Vi Day in 306"
    draft = crew.draft("FR")
    expect roll_of(draft) == "{usual_roll} in 306" and draft.int_at("edition.roll.start") == 144
    expect draft.json_at("unlisted_roles") == `["Caterer","Voice"]`

    lead = crew.promise(crew.sam, vi, :first)
    expect with_studios(crew.draft("FR"), "overrides", "id") == ["{lead} of South"]
    expect crew.cards_within(2_400) == "Vi Day Dee Fox in 306"
    expect crew.cards_within(305) == "Vi DayDee Fox in 234"
  })
}

test "a promised card waits for all of its names, which keep their order on it" with scenarios {
  with_server(() => {
    crew = start_film()
    crew.set_order(
      `{"departments":[{"heading":"Leads","roles":["Director","Co-Director","Producer"]}]}`
    )
    (ann, bob) = (crew.enter_waived("Ann", "Director"), crew.enter_waived("Bob", "Co-Director"))
    _ = crew.promise(crew.nora, ann, same_card_as(bob))
    _ = crew.promise(crew.nora, crew.enter_waived("Cy", "Producer"), before(ann))
    expect crew.cards_within(2_400) == "Cy AnnBob in 144"
  })
}

// ## Short of time

test "one frame too few costs just two people a card of their own" with scenarios {
  with_server(() => {
    crew = start_film()
    _ = crew.enter_on_cards("A B C D E F G H")
    expect crew.cards_within(576) == "A B C D E F G H in 576"
    expect crew.cards_within(575) == "A B C D E F GH in 504"
    expect crew.cards_within(504) == "A B C D E F GH in 504"
    expect crew.cards_within(503) == "A B C D E FGH in 432"
    expect crew.cards_within(144) == "ABCD EFGH in 144"

    crew.allot("FR", 143)
    expect crew.draft("FR").text_at("conflicts.0.kind") == "too_long"
    expect crew.draft("FR").int_at("conflicts.0.needed_frames") == 144
  })
}

test "a card is cut between later names if only that fits" with scenarios {
  with_server(() => {
    crew = start_film()
    ids = crew.enter_on_cards("A B C")
    for id in ids[..2] { _ = crew.promise(crew.nora, id, min_frames(120)) }
    expect crew.cards_within(239) == "AB C in 192"
    expect crew.cards_within(191) == "ABC in 120"
  })
}

test "a card isn't cut between names that were promised the same one" with scenarios {
  with_server(() => {
    crew = start_film()
    ids = crew.enter_on_cards("A B C D")
    _ = crew.promise(crew.nora, ids[2], same_card_as(ids[3]))
    expect crew.cards_within(216) == "A B CD in 216"
    expect crew.cards_within(215) == "A BCD in 144"
  })
}

test "names that last as long as others keep their order as they come to share" with scenarios {
  with_server(() => {
    crew = start_film()
    ids = ["A", "B", "C", "D"].map(name => crew.enter(crew.nora, credit_form(name, "Painter")))
    for at, term in [min_frames(200), :on_card, as_long_as(ids[0]), as_long_as(ids[1])] {
      _ = crew.promise(crew.nora, ids[at], term)
    }

    expect crew.cards_within(544) == "A B C D in 544"
    expect crew.cards_within(543) == "A BCD in 400"
    expect crew.cards_within(399) == "ABCD in 200"

    crew.allot("FR", 199)
    expect crew.draft("FR").text_at("conflicts.0.kind") == "too_long"
    expect crew.draft("FR").int_at("conflicts.0.needed_frames") == 200
  })
}

test "cards follow the running order, and so does the choice of who has their own" with scenarios {
  with_server(() => {
    crew = start_film()
    for (name, role) in [("Al", "Voice"), ("Bo", "Voice"), ("Dee", "Director")] {
      _ = crew.promise(crew.nora, crew.enter(crew.nora, credit_form(name, role)), :on_card)
    }

    expect crew.cards_within(144) == "Al BoDee in 144"
    crew.set_order(usual_order)
    expect crew.cards_within(144) == "Dee AlBo in 144"
    expect not crew.draft("FR").contains(`"roll"`)
  })
}

test "cards that are short of time keep the running order, if it can be cut to fit" with scenarios {
  with_server(() => {
    crew = start_film()
    crew.set_order(`{"departments":[{"heading":"Cast","roles":["Voice"],"alphabetical":true}]}`)
    var ids = Map<Text, Text>()
    for name in ["Gray", "Abe", "Bell", "Cole", "Dunn", "Eng", "Fox"] {
      ids[name] = crew.enter_waived(name, "Voice")
      _ = crew.promise(crew.nora, ids[name], if name == "Dunn" { :alone } else { :on_card })
    }

    expect crew.cards_within(216) == "AbeBellCole Dunn EngFoxGray in 216"
    expect crew.cards_within(288) == "Abe BellCole Dunn EngFoxGray in 288"
    _ = crew.promise(crew.nora, ids["Dunn"], before(ids["Eng"]))
    expect crew.cards_within(216) == "AbeBellCole Dunn EngFoxGray in 216"
  })
}
