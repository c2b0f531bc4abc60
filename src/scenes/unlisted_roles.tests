// The film's one order for roles that no department lists.
import json
import random
import tasks
import server/scenarios { power_loss, start }
import /src/main { with_server }
import ./helpers { credit_form, Crew, random_scope, roll_of, start_film, usual_order }

fn Crew.enter_five(self) -> List<Text> {
  [
    ("Ann", "Director"),
    ("Wes", "Writer"),
    ("Bob", "Director"),
    ("Uma", "Painter"),
    ("Vic", "Painter"),
  ].map(((name, role)) => @enter_waived(name, role))
}

// A credit's name is the number of the step that entered it.
data Billed { id: Text, name: Int, role: Int, codes: List<Text>? }

// A film's credits, and its roles from the oldest on, each with the first credit to have had it.
data History { credits: List<Billed> = [], roles: List<(Int, Int)> = [] }

// Enters, changes or withdraws a credit.
fn Crew.change_at_random(self, edit history: History, step: Int, edit rng: random.Rng) {
  (role, codes) = (rng.below(4), random_scope(edit rng))
  typed = "{if rng.below(2) == 0 { "Işık" } else { "IŞIK" }} {role}"

  // Unlike `credit_form`, this sends null for all territories, which a PATCH needs.
  form = json.object().put("role", typed).put("territories", codes)
  var name = step
  if rng.below(6) >= history.credits.size {
    id = @enter(@nora, form.put("name", "{name}").finish())
    history.credits.push(Billed { id, name, role, codes })
  } else if rng.below(3) == 0 {
    @withdraw(history.credits.remove(rng.below(history.credits.size)).id)
  } else {
    edit credit = history.credits[rng.below(history.credits.size)]
    expect @nora.patch("{@film}/credits/{credit.id}", form.finish()).status() == 200
    credit = Billed { ..credit, role, codes }
    name = credit.name
  }

  if not history.roles.any(((known, _)) => known == role) { history.roles.push((role, name)) }
  held = history.credits.map(credit => credit.role)
  history.roles.retain(((known, _)) => held.has(known))
}

test "changing one credit's role moves nobody else" with scenarios {
  (role, roll) = each(
    ("Painter", "Bob, Wes, Ann, Uma, Vic in 150"),
    ("Producer", "Bob, Ann, Wes, Uma, Vic in 150"),
  )
  with_server(() => {
    crew = start_film()
    crew.change_role(crew.enter_five()[0], role)
    expect roll_of(crew.draft("FR")) == roll

    power_loss()
    start([])
    expect roll_of(crew.draft("FR")) == roll
  })
}

test "withdrawing one credit moves nobody else" with scenarios {
  with_server(() => {
    crew = start_film()
    ids = crew.enter_five()
    for id in ids[1..3] { _ = crew.promise(crew.nora, id, :alone) }
    crew.withdraw(ids[0])
    expect crew.cards_within(2_400) == "Bob Wes in 276"
  })
}

test "a role has one place in every territory, until nobody has it" with scenarios {
  with_server(() => {
    crew = start_film()
    crew.allot("BE", 2_400)
    fay = crew.enter(crew.nora, credit_form("Fay", "Voice", territories: ["FR"]))
    _ = crew.enter_waived("Mia", "Mixer")
    bea = crew.enter(crew.nora, credit_form("Bea", "Voice", territories: ["BE"]))
    expect roll_of(crew.draft("FR")) == "Fay, Mia in 132"
    expect roll_of(crew.draft("BE")) == "Bea, Mia in 132"

    for id in [fay, bea] { crew.withdraw(id) }
    _ = crew.enter_waived("Gus", "Voice")
    for code in ["FR", "BE"] { expect roll_of(crew.draft(code)) == "Mia, Gus in 132" }
  })
}

test "a listed role keeps its place among the others, and goes back to it" with scenarios {
  with_server(() => {
    crew = start_film()
    crew.allot("FR", 2_400)
    crew.set_order(`{"departments":[{"heading":"Story","roles":["Writer"]}]}`)
    ids = [("Ann", "Director"), ("Wes", "Writer"), ("Uma", "Painter"), ("Zed", "Writer")].map(
      ((name, role)) => crew.enter(crew.nora, credit_form(name, role))
    )
    crew.withdraw(ids[1])
    expect roll_of(crew.draft("FR")) == "[Story], Zed, [Additional Credits], Ann, Uma in 150"

    crew.set_order(`{"departments":[]}`)
    expect roll_of(crew.draft("FR")) == "Ann, Zed, Uma in 138"
  })
}

test "whatever is entered, changed or withdrawn, each role keeps its place in every territory"
    with scenarios {
  seed = each(0..6)
  with_server(() => {
    var rng = random.new(seed), history = History {}
    (crew, has_departments) = (start_film(), seed % 2 == 1)
    if has_departments { crew.set_order(usual_order) }
    for step in 0..80 {
      crew.change_at_random(edit history, step, edit rng)
      if step % 30 == 29 { start([]) }

      roles = history.roles.sorted_by(((_, first)) => first).map(((role, _)) => role)
      for code in ["FR", "JP"] {
        shown = roles.flat_map(role => {
          history.credits.filter(
            credit => credit.role == role and (credit.codes?.has(code) else true)
          )
        })

        (roll, _) = roll_of(crew.draft(code)).cut_text(" in ")
        expect roll.trim_prefix("[Additional Credits], ")
          == shown.map(credit => "{credit.name}").join(", ")
        if has_departments {
          unlisted = json.decode<List<Text>>(crew.draft(code).json_at("unlisted_roles"))
          expect unlisted.map(role => copy role.last_bytes(1))
            == Set.of(shown.map(credit => "{credit.role}")).keys()
        }
      }
    }
  })
}

test "when two studios change and withdraw a role's first credits at once, it keeps its place"
    with scenarios {
  with_server(() => {
    crew = start_film()
    ann = crew.enter(crew.nora, credit_form("Ann", "Director"))
    bob = crew.enter(crew.sam, credit_form("Bob", "Director"))
    _ = (crew.enter_waived("Wes", "Writer"), crew.enter_waived("Dee", "Director"))
    statuses = simulate(only: [], () => tasks.map_index(2, turn => {
      if turn == 0 { return crew.sam.delete("{crew.film}/credits/{bob}").status() }
      crew.nora.patch("{crew.film}/credits/{ann}", `{"role":"Writer"}`).status()
    }))

    expect statuses == [204, 200] and roll_of(crew.draft("FR")) == "Dee, Ann, Wes in 138"
  })
}
