// What a territory's draft has, and how it reports conflicts.
import random
import server/scenarios { TestClient }
import /src/main { with_server }
import /src/samples { before, min_frames, random_term, same_card_as }
import ./helpers { credit_form, Crew, random_scope, sign_up, spelled, start_film, with_studios }

// Has any of the studios enter each of six credits and some conditions, and returns their ids with
// their studios, as `with_studios` gives them. Now and then Pat's proof doubles a credit.
fn Crew.quarrel_at_random(self, studios: [(Str, TestClient)], edit rng: random.Rng) -> List<Text> {
  var ids = List<Text>(), entered = List<Text>()
  for at in 0..6 {
    (studio, by) = studios[rng.below(studios.size)]
    contributor: Str? = if at == 5 { "pat" } else { none }
    ids.push(@enter(by, credit_form("Name {at}", "Painter", contributor, random_scope(edit rng))))
    entered.push("{ids[at]} of {studio}")
  }

  for _ in 0..8 {
    ((studio, by), at) = (studios[rng.below(studios.size)], rng.below(6))
    term = random_term(edit rng, ids[(at + 1 + rng.below(5)) % 6])
    entered.push("{@promise(by, ids[at], term)} of {studio}")
    if rng.below(6) == 0 {
      entered.push("{@promise(by, ids[at], same_card_as(ids[(at + 1) % 6]))} of {studio}")
    }
  }

  if rng.below(6) == 0 {
    expect @pat.put("{@film}/my-credits/{ids[5]}/proof", spelled("Name 1")).status() == 200
  }

  entered
}

test "each territory gets the credits and conditions that apply to it" with scenarios {
  with_server(() => {
    crew = start_film()
    ann = crew.enter(crew.nora, credit_form("Ann", "Director"))
    bo = crew.enter(crew.sam, credit_form("Bo", "Director"))
    _ = crew.enter(crew.sam, credit_form("Cy", "Dubbing", territories: ["JP"]))
    _ = crew.promise(crew.nora, ann, :alone)
    _ = crew.promise(crew.sam, bo, before(ann), ["JP"])

    expect crew.draft("FR").json_at("edition").replace(ann, "A").replace(bo, "B")
      == `{"frames":198,"allotted_frames":1000,"cards":[{"start":0,"frames":72,"lines":[`
        + `{"credit":"A","name":"Ann","role":"Director","size":1,"start":0,"frames":72}]}],`
        + `"roll":{"start":72,"frames":126,"row_frames":6,"lines":[`
        + `{"credit":"B","name":"Bo","role":"Director","size":1,"start":72,"frames":120}]}}`

    japan = crew.draft("JP")
    expect japan.text_at("edition.cards.0.lines.0.name") == "Bo"
    expect japan.text_at("edition.cards.1.lines.0.name") == "Ann"
    expect japan.text_at("edition.roll.lines.0.name") == "Cy"
    expect crew.draft("DE").status() == 404
  })
}

// ## Conflicts

test "a conflict names its people and studios, and goes when a condition is withdrawn"
    with scenarios {
  with_server(() => {
    crew = start_film()
    ann = crew.enter(crew.nora, credit_form("Ann", "Director"))
    bo = crew.enter(crew.sam, credit_form("Bo", "Director"))
    _ = crew.promise(crew.nora, ann, :first)
    rival = crew.promise(crew.sam, bo, :first, ["FR"])

    france = crew.draft("FR")
    expect france.text_at("status") == "in_conflict"
    expect france.text_at("conflicts.0.kind") == "order_loop"
    expect france.text_at("conflicts.0.credits.1.name") == "Bo"
    expect france.text_at("conflicts.0.conditions.0.studio") == "North"
    expect france.text_at("conflicts.0.conditions.1.id") == rival
    expect crew.draft("JP").text_at("status") == "arranged"

    _ = crew.sam.delete("{crew.film}/conditions/{rival}")
    _ = crew.promise(crew.nora, ann, min_frames(400))
    expect crew.draft("FR").int_at("edition.frames") == 526
    expect crew.draft("JP").int_at("conflicts.0.needed_frames") == 526
  })
}

test "a doubled credit is listed with the studio of each entry" with scenarios {
  with_server(() => {
    (crew, ann) = (start_film(), sign_up("ann"))
    _ = crew.enter(crew.nora, credit_form("Ann Lee", "Painter"))
    hers = crew.enter(crew.sam, credit_form("A. Lee", "Painter", contributor: "ann"))
    expect ann.put("{crew.film}/my-credits/{hers}/proof", spelled("Ann Lee")).status() == 200
    expect crew.sole_conflict() == "credited_twice: Ann Lee of North, Ann Lee of South"
  })
}

test "a loop's credits have their own studios, and not that of its conditions" with scenarios {
  with_server(() => {
    crew = start_film()
    wes = crew.add_west()
    ann = crew.enter(crew.nora, credit_form("Ann", "Painter"))
    bob = crew.enter(crew.sam, credit_form("Bob", "Painter"))
    _ = (crew.promise(wes, ann, before(bob)), crew.promise(wes, bob, before(ann)))
    expect crew.sole_conflict()
      == "order_loop: Ann of North, Bob of South, before of West, before of West"
  })
}

test "an overrun lists its credits' studios, and an arranged draft has none" with scenarios {
  with_server(() => {
    crew = start_film()
    ann = crew.enter(crew.nora, credit_form("Ann", "Painter"))
    _ = crew.promise(crew.sam, ann, :on_card)
    crew.allot("FR", 71)
    expect crew.sole_conflict() == "too_long: Ann of North, on_card of South"
    expect crew.draft("FR").int_at("conflicts.0.needed_frames") == 72

    crew.allot("FR", 72)
    draft = crew.draft("FR")
    expect draft.text_at("status") == "arranged" and draft.int_at("awaiting_proof.size") == 1
    expect not draft.contains("studio")
  })
}

test "all that a conflict of any kind lists has the studio that entered it" with scenarios {
  with_server(() => {
    var rng = random.new(0), crew = start_film(), kinds = Set<Text>()
    studios: List<(Str, TestClient)> = [
      ("North", crew.nora),
      ("South", crew.sam),
      ("West", crew.add_west()),
    ]
    for _ in 0..19 {
      crew.move_to_new_film("Sequel")
      crew.appoint("wes", "West")
      entered = crew.quarrel_at_random(studios, edit rng)

      // A studio keeps its entries when their coordinator moves to another.
      crew.appoint("nora", "South")
      _ = crew.pat.put("{crew.film}/territories/FR", `{"frames":1,"card_rows":2}`)
      for draft in [crew.draft("FR"), crew.draft("JP")] {
        if draft.text_at("status") == "arranged" { continue }
        for at in 0..draft.int_at("conflicts.size") {
          kinds.add(draft.text_at("conflicts.{at}.kind"))
          for list in ["credits", "conditions"] {
            expect with_studios(draft, "conflicts.{at}.{list}", "id").all(it => entered.has(it))
          }
        }
      }
    }

    expect kinds.keys().sorted()
      == ["card_overfull", "credited_twice", "not_alone", "order_loop", "too_long"]
  })
}
