import ./brief { Term }
import ./ranking
import ./samples { as_entered, as_large_as, brief_of, min_size, same_card_as }

fn order_of(brief: Brief) -> Order {
  find(brief, Needs(brief), ranking.ranks(brief, as_entered(brief)))
}

fn conflicts_in(terms: [(Str, Term)]) -> List<Conflict> {
  _ = order_of(brief_of("a b c d", terms)) catch e { return e.found }
  []
}

test "credits are grouped by role, in the order that they were entered" {
  var brief = brief_of("a b c d", [])
  brief.credits[1].role = "Painter"
  expect order_of(brief).sequence == [0, 2, 3, 1]
}

test "a role that two studios typed differently is still one group" {
  var brief = brief_of("a b c", [])
  for at, role in ["Painter", "Writer", "painter "] { brief.credits[at].role = role }
  expect order_of(brief).sequence == [0, 2, 1]
}

test "conditions come ahead of the order of entry, and cards ahead of the roll" {
  terms = [("b", Term.last), ("c", :on_card), ("d", :first), ("e", samples.before("a"))]
  expect order_of(brief_of("a b c d e", terms)).sequence == [3, 2, 1, 4, 0]
}

test "whoever comes between two names on a card joins them" {
  terms = [("a", same_card_as("c")), ("c", samples.before("d")), ("d", samples.before("a"))]
  expect order_of(brief_of("a b c d", terms)).groups == [[2, 3, 0]]
}

test "a loop is reported with just the conditions that make it" {
  found = conflicts_in([
    ("a", samples.before("b")),
    ("d", samples.before("a")),
    ("b", samples.before("c")),
    ("c", samples.before("a")),
  ])

  expect found == [Conflict(:order_loop, [0, 1, 2], [0, 2, 3])]
}

test "two credits can't both be first, or both last" {
  term = each(Term.first, Term.last)
  expect conflicts_in([("a", term), ("a", term)]).is_empty()
  expect conflicts_in([("a", term), ("c", term)]) == [Conflict(:order_loop, [0, 2], [0, 1])]
}

test "a credit can't be alone and share its card" {
  expect conflicts_in([("a", same_card_as("b")), ("c", :alone), ("b", :alone)])
    == [Conflict(:not_alone, [1, 0], [0, 2])]
}

test "an overfull card is traced to the conditions that enlarged its names" {
  found = conflicts_in([("a", same_card_as("b")), ("b", as_large_as("c")), ("c", min_size(4))])
  expect found == [Conflict(:card_overfull(Overfull { rows: 5, card_rows: 4 }), [0, 1], [0, 1, 2])]
}

test "separate conflicts are reported together" {
  found = conflicts_in([
    ("a", samples.before("b")),
    ("b", samples.before("a")),
    ("c", :alone),
    ("c", same_card_as("d")),
  ])

  expect found.map(conflict => conflict.reason) == [:order_loop, :not_alone]
}

// Twenty pairs of credits are each in conflict, and one chain of conditions leads to them all.
fn with_common_cause(length: Int, is_about_size: Bool) -> Brief {
  ids = List.filled_by(length + 40, at => "{at}")
  var terms: List<(Str, Term)> = [(ids[0], :on_card), (ids[0], min_size(4))]
  for at in 1..length + 20 {
    source = ids[min(at, length) - 1]
    terms.push((ids[at], if is_about_size { as_large_as(source) } else { samples.before(source) }))
  }

  for at in length..length + 20 {
    (one, other) = (ids[at], ids[at + 20])
    if is_about_size {
      terms.push((one, same_card_as(other)))
    } else {
      terms.extend([(one, samples.before(other)), (other, samples.before(one))])
    }
  }

  brief_of(ids.join(" "), terms)
}

test "a report cites at most twice the conditions that a film may have, and is whole if it's short" {
  length = each(1, 400, 1_100, 4_000, 9_900)
  var found = List<Conflict>()
  _ = order_of(with_common_cause(length, each(true, false))) catch e { found = e.found }

  expect found.sum(cited => cited.conditions.size) <= 20_000
  expect found.all(cited => cited.conditions.size > length)
  expect if length <= 400 { found.size == 20 } else { found.size >= 1 }
}
