// Releases random films, and has audience.tests judge the JSON that's sent.
import random
import server/scenarios
import /src/audience { Screening }
import /src/brief { Term }
import /src/main { with_server }
import /src/samples { random_term }
import ./helpers { credit_form, Crew, random_scope, start_film }

data Promised { credit: Text, term: Term, other: Text }

// What was entered for one territory.
data Ledger { credits: List<(Text, Text, Text)> = [], promises: List<Promised> = [] }

// Enters eight credits and some conditions, and returns what applies in France.
fn Crew.fill_at_random(self, edit rng: random.Rng) -> Ledger {
  var france = Ledger {}, entered = List<(Text, List<Text>?)>()
  for at in 0..8 {
    (name, role, codes) = ("Name {at}", "Role {rng.below(3)}", random_scope(edit rng))
    id = @enter(@nora, credit_form(name, role, territories: codes))
    @waive(id, name)
    if codes?.has("FR") else true { france.credits.push((id, name, role)) }
    entered.push((id, codes))
  }

  for _ in 0..4 + rng.below(6) {
    at = rng.below(8)
    ((credit, shown_in), (other, _)) = (entered[at], entered[(at + 1 + rng.below(7)) % 8])
    term = random_term(edit rng, other)
    codes = if shown_in is none { random_scope(edit rng) } else { none }
    _ = @promise(@sam, credit, term, codes)
    if codes?.has("FR") else true { france.promises.push(Promised { credit, term, other }) }
  }

  france
}

const two_departments = `{"departments":[{"heading":"Two","roles":["role 2"]},`
  + `{"heading":"Zero","roles":["Role 9","ROLE 0"]}],"others":"One"}`

test "what a release sends has each credit once, keeps each promise and fits" with scenarios {
  (seed, has_departments) = (each(0..6), each(false, true))
  with_server(() => {
    var rng = random.new(seed), crew = start_film(), released = 0
    for _ in 0..8 {
      crew.move_to_new_film("Sequel")
      ledger = crew.fill_at_random(edit rng)
      if has_departments { crew.set_order(two_departments) }

      // With too little time at first, it's given just what it asks for, and so shares cards.
      var frames = if rng.below(2) == 0 { 1 } else { 5_000 }
      crew.allot("FR", frames)
      if crew.draft("FR").contains("too_long") {
        frames = crew.draft("FR").int_at("conflicts.0.needed_frames")
        crew.allot("FR", frames)
      }

      draft = crew.draft("FR")
      if draft.text_at("status") == "in_conflict" {
        expect not draft.contains("too_long")
        continue
      }

      expect crew.release("FR", seen: draft).status() == 201
      release = crew.read_release("FR")
      expect release.json_at("edition") == draft.json_at("edition")
      expect release.json_at("is_current") == "true"

      screening = Screening(release.json_at("edition"))
      expect screening.credits() == ledger.credits
      screening.expect_to_fit(frames, card_rows: 4)
      screening.expect_headings(role => {
        if not has_departments { return none }
        some(if role == "Role 0" { "Zero" } else if role == "Role 1" { "One" } else { "Two" })
      })

      for Promised { credit, term, other } in ledger.promises {
        expect screening.honors(credit, term, other)
      }

      released += 1
    }

    expect released >= 4
  })
}
