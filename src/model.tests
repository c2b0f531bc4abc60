// Compares `arrange` with a model that tries every edition of a small brief. `edition.meets` keeps
// a wrong edition from getting out, so what this looks for is a conflict that isn't real, or one
// that's badly explained. The model follows README.md, and calls none of the program's code.
import random
import ./advice
import ./arrange { arrange, is_still_in_order }
import ./brief { Brief, Condition, Credit, Term, Territory }
import ./conflict { Conflict }
import ./departments { Department, RunningOrder }
import ./edition { Edition, Line }
import ./ranking { Sorting }
import ./samples { as_long_as, before, brief_of, min_frames, min_size, random_term, same_card_as }
import ./text_rules { Label }

// All that the arranger is given.
data Sample { brief: Brief, sorting: Sorting }

fn Sample.arranged(self) -> Edition { arrange(@brief, @sorting) }

// The credits' ids are their positions.
fn number(id: Str) -> Int { id.to_int() else panic("an id is a number") }

fn ids_in(lines: [Line]) -> List<Int> { lines.map(line => number(line.credit.id)) }

// Each credit's card is numbered by the frame at which it starts, and the roll is -1.
fn cards_of(lines: [Line]) -> List<Int> {
  by_entry = lines.sorted_by(line => number(line.credit.id))
  by_entry.map(line => if line.place is :card { Int(line.start) } else { -1 })
}

// However a role is typed, its last character says which it is.
fn role_of(credit: Credit) -> Str { credit.role.last_bytes(1) }

// Raises each credit to what its conditions ask for, until nothing changes.
fn least(brief: Brief, take levels: List<Int>, raise: fn(edit List<Int>, Int, Term)) -> List<Int> {
  loop {
    previous = copy levels
    for condition in brief.conditions {
      raise(edit levels, number(condition.credit), condition.term)
    }

    if levels == previous { return levels }
  }
}

fn equalize(edit levels: List<Int>, a: Int, b: Int) {
  levels[a] = max(levels[a], levels[b])
  levels[b] = levels[a]
}

fn on_cards(brief: Brief) -> List<Bool> {
  levels = least(brief, List.filled(brief.credits.size, 0), (is_on, at, term) => match term {
    :on_card | :alone | :first | :last => is_on[at] = 1
    :same_card_as(named) => {
      is_on[at] = 1
      is_on[number(named.other)] = 1
    }
    :min_frames(asked) => if asked.frames > brief.territory.roll_screen_frames { is_on[at] = 1 }
    :before(named) => is_on[at] = max(is_on[at], is_on[number(named.other)])
    :as_long_as(named) => equalize(edit is_on, at, number(named.other))
    else => {}
  })

  levels.map(level => level == 1)
}

fn sizes_in(brief: Brief) -> List<Int> {
  least(brief, List.filled(brief.credits.size, 1), (sizes, at, term) => match term {
    :min_size(asked) => sizes[at] = max(sizes[at], asked.size)
    :as_large_as(named) => sizes[at] = max(sizes[at], sizes[number(named.other)])
    else => {}
  })
}

// How long each credit's card is held. `card[credit]` is its card's number, or -1 for the roll.
fn hold_times(brief: Brief, card: [Int]) -> List<Int> {
  least(brief, List.filled(card.size, brief.territory.min_card_frames), (frames, at, term) => {
    if term is :min_frames(asked) { frames[at] = max(frames[at], asked.frames) }
    if term is :as_long_as(named) { equalize(edit frames, at, number(named.other)) }
    for other in 0..card.size {
      if card[other] == card[at] { equalize(edit frames, at, other) }
    }
  })
}

// Returns none if the film has no departments.
fn heading_for(brief: Brief, at: Int) -> Label? {
  RunningOrder { departments: listed, others } = brief.running_order
  if listed.is_empty() { return none }
  role = role_of(brief.credits[at])
  listed.first_where(it => it.roles.any(label => label.ends_with(role)))?.heading else others
}

// What's above each of the roll's names, apart from the name before it.
fn headings_in(brief: Brief, roll: [Int]) -> List<Label?> {
  roll.chunks_by(at => heading_for(brief, at)).flat_map(stretch => {
    List.filled_by(stretch.size, at => if at == 0 { heading_for(brief, stretch[0]) } else { none })
  })
}

// Returns none if these cards, in this order, break a rule.
fn length_of(brief: Brief, sizes: [Int], order: [Int], card: [Int]) -> Int? {
  place = List.filled_by(order.size, at => order.find(at) else panic("it's a permutation"))
  is_kept = brief.conditions.all(condition => {
    at = number(condition.credit)
    match condition.term {
      :alone => card.count(other => other == card[at]) == 1
      :first => place[at] == 0
      :last => place[at] == card.count(other => other >= 0) - 1
      :before(named) => place[at] < place[number(named.other)]
      :same_card_as(named) => card[at] == card[number(named.other)]
      else => true
    }
  })

  if not is_kept { return none }
  (territory, times) = (brief.territory, hold_times(brief, card))
  var total = 0
  for shared in order.chunks_by(at => card[at]) {
    rows = shared.sum(at => sizes[at])
    if card[shared[0]] < 0 {
      headings = headings_in(brief, shared).count(heading => heading is not none)
      total += territory.roll_screen_frames + (rows + headings) * territory.roll_row_frames
    } else {
      if rows > territory.card_rows { return none }
      total += times[shared[0]]
    }
  }

  total
}

// The ways that each of three words may be typed, in the order of the alphabet.
const spellings: List<List<Text>> = [["Ek", "ek", "ÉK"], ["Eng", "e\u{301}ng"], ["Fox", "FÖX"]]

fn word_rank(word: Str) -> Int {
  spellings.find_where(ways => ways.has(word)) else panic("it's one of the words")
}

// Roles come as listed, and then in the film's order. Within each, credits come by surname and
// whole name if its department is alphabetical, and then as they were entered.
fn rank_of(sample: Sample, at: Int) -> List<Int> {
  Sample { brief, sorting } = sample
  (credit, role) = (brief.credits[at], role_of(brief.credits[at]))
  for number, department in brief.running_order.departments {
    place = department.roles.find_where(label => label.ends_with(role)) else continue
    if not department.alphabetical { return [number, place, at] }
    words = credit.name.words().map(word => word_rank(word))
    surname = sorting.surnames.get(credit.id).map(word => word_rank(word)) else words[1]
    return [number, place, surname, words[0], words[1], at]
  }

  in_film = sorting.roles.find_where(key => key.ends_with(role)) else panic("it has a place")
  [brief.running_order.departments.size, in_film, at]
}

fn orders_of(count: Int) -> List<List<Int>> {
  if count == 0 { return [[]] }
  orders_of(count - 1).flat_map(order => {
    List.filled_by(count, at => order[..at] + [count - 1] + order[at..])
  })
}

// The length of the shortest edition, or none if there's no edition of any length. The roll isn't
// reordered to save time, so of the rolls that keep the terms, only that with the best ranks
// counts.
fn shortest_edition(sample: Sample) -> Int? {
  brief = sample.brief
  (is_on_card, sizes) = (on_cards(brief), sizes_in(brief))
  titled = is_on_card.count(is_on => is_on)
  ranks = List.filled_by(sizes.size, at => rank_of(sample, at))
  var editions = List<(List<List<Int>>, Int)>()
  for order in orders_of(brief.credits.size) {
    if not order[..titled].all(at => is_on_card[at]) { continue }

    // Each bit says whether a new card begins after one of the names.
    for cuts in 0..(1 << max(titled - 1, 0)) {
      var card = List.filled(order.size, -1), current = 0
      for at in 0..titled {
        card[order[at]] = current
        current += (cuts >> at) & 1
      }

      length = length_of(brief, sizes, order, card) else continue
      editions.push((order[titled..].map(at => ranks[at]), length))
    }
  }

  editions.min()?.1
}

// Half have no departments. In the rest, each role may be listed by any of three, or by none. One
// may be listed twice, as in an order that was saved when its spellings didn't match.
fn random_running_order(edit rng: random.Rng) -> RunningOrder {
  if rng.below(2) == 0 { return RunningOrder { departments: [] } }
  var listed = List.filled_by(3, at => Department {
    heading: "Department {at}",
    roles: [],
    alphabetical: rng.below(2) == 0,
  })

  var numbers: List<Int> = [0, 1, 2, 3]  // Nobody has the last.
  if rng.below(3) == 0 { numbers.push(rng.below(4)) }
  rng.shuffle(edit numbers)
  for role in numbers {
    if edit listed.get(rng.below(4)) is some(department) { department.roles.push("rOLE  {role}") }
  }

  RunningOrder { departments: listed }
}

fn random_word(edit rng: random.Rng) -> Text {
  ways = spellings[rng.below(3)]
  ways[rng.below(ways.size)]
}

// A film's credits come and go, so its roles may be in any order, whichever was entered first.
fn with_roles_shuffled(take brief: Brief, edit rng: random.Rng) -> Sample {
  var roles = Set.of(brief.credits.map(credit => "role {role_of(credit)}")).keys()
  rng.shuffle(edit roles)
  Sample { brief, sorting: Sorting { roles, surnames: Map() } }
}

fn named_at_random(take sample: Sample, edit rng: random.Rng) -> Sample {
  for edit credit in sample.brief.credits {
    credit.name = "{random_word(edit rng)} {random_word(edit rng)}"
    if rng.below(4) == 0 { sample.sorting.surnames[credit.id] = random_word(edit rng) }
  }

  sample
}

fn random_sample(edit rng: random.Rng) -> Sample {
  count = 2 + rng.below(4)
  ids = List.filled_by(count, at => "{at}")
  var terms = List<(Str, Term)>()
  for _ in 0..rng.below(10) {
    at = rng.below(count)
    other = ids[(at + 1 + rng.below(count - 1)) % count]
    terms.push((ids[at], random_term(edit rng, other)))
  }

  // Each time is sometimes below, at and above those that a term asks for.
  territory = Territory {
    frames: 1,
    min_card_frames: rng.choice([1, 72, 90, 120, 300]) else panic("there's a choice"),
    card_rows: 1 + rng.below(5),
    roll_row_frames: rng.choice([1, 6, 200]) else panic("there's a choice"),
    roll_screen_frames: rng.choice([1, 60, 120, 149, 150, 400]) else panic("there's a choice"),
  }

  var brief = brief_of(ids.join(" "), terms, territory)
  for edit credit in brief.credits {
    typed =
      rng.choice(["Role ", "role ", " ROLE\u{a0}", "Role\u{200b}  "]) else panic("there's a choice")
    credit.role = "{typed}{rng.below(3)}"
  }

  brief.running_order = random_running_order(edit rng)
  named_at_random(with_roles_shuffled(brief, edit rng), edit rng)
}

fn conflicts_within(take sample: Sample, frames: Int) -> List<Conflict> {
  sample.brief.territory.frames = frames
  _ = sample.arranged() catch e { return e.found }
  []
}

fn with_just(sample: Sample, cited: Conflict) -> Sample {
  conditions = cited.conditions.map(at => sample.brief.conditions[at])
  Sample { ..sample, brief: Brief { ..sample.brief, conditions } }
}

test "a conflict is reported only if no edition exists, and what it cites is enough to cause it" {
  set_time_limit(120s)
  var rng = random.new(2027), contradictory = 0
  for _ in 0..4_000 {
    sample = random_sample(edit rng)
    if shortest_edition(sample) is some(frames) {
      expect conflicts_within(sample, frames).is_empty()
      if frames == 1 { continue }  // No territory allots less.
      [found] = conflicts_within(sample, frames - 1) else panic("it's a frame too long")
      expect found.reason is :too_long(time)
        and time.needed() == frames
        and time.fewest_frames == frames
      expect shortest_edition(with_just(sample, found)) == frames
    } else {
      contradictory += 1
      found = conflicts_within(sample, 100_000)
      expect not found.is_empty()
      for cited in found { expect shortest_edition(with_just(sample, cited)) is none }
    }
  }

  expect 800 < contradictory < 3_200
}

// Of the orders that keep the terms with these cards, the one that puts the best ranks first.
fn best_order(sample: Sample, card: [Int]) -> List<Int>? {
  (titled, card_count) = (card.count(number => number >= 0), Set.of(card).size)
  orders_of(card.size)
    .filter(order => order[..titled].all(at => card[at] >= 0))
    .filter(order => order.chunks_by(at => card[at]).size == card_count)
    .filter(order => length_of(sample.brief, sizes_in(sample.brief), order, card) is not none)
    .min_by(order => order.map(at => rank_of(sample, at)))
}

test "an edition gives no more than the terms ask, and keeps the running order where they allow" {
  set_time_limit(120s)
  var rng = random.new(1928), checked = 0
  for _ in 0..3_000 {
    var sample = random_sample(edit rng)
    shortest = shortest_edition(sample) else continue
    is_roomy = rng.below(2) == 0
    sample.brief.territory.frames = if is_roomy { 100_000 } else { shortest }

    lines = sample.arranged().lines
    (order, card) = (ids_in(lines), cards_of(lines))
    by_entry = lines.sorted_by(line => number(line.credit.id))
    expect card.map(start => start >= 0) == on_cards(sample.brief)
    expect by_entry.map(line => Int(line.size)) == sizes_in(sample.brief)
    for at, frames in hold_times(sample.brief, card) {
      if card[at] >= 0 { expect by_entry[at].frames == frames }
    }

    roll = order.filter(at => card[at] < 0)
    expect best_order(sample, card)?.last_items(roll.size) == roll
    expect lines.last_items(roll.size).map(line => line.heading) == headings_in(sample.brief, roll)

    if is_roomy { expect best_order(sample, card) == order }
    if is_roomy
        and not sample.brief.conditions.any(condition => condition.term is :same_card_as(_)) {
      expect lines.all(line => line.row == 0)
      checked += 1
    }
  }

  expect checked > 400
}

test "around promised cards, each place goes to the earliest of those who may come next" {
  set_time_limit(120s)
  var rng = random.new(7), checked = 0
  for _ in 0..1_500 {
    var ids = List.filled_by(4 + rng.below(3), at => "{at}"), terms = List<(Str, Term)>()
    for _ in 0..1 + rng.below(2) {
      at = rng.below(ids.size)
      terms.push((ids[at], same_card_as(ids[(at + 1 + rng.below(ids.size - 1)) % ids.size])))
    }

    for id in ids {
      other = ids[rng.below(ids.size)]
      terms.push((id, if other == id or rng.below(3) == 0 { :on_card } else { before(other) }))
    }

    var brief = brief_of(ids.join(" "), terms)
    for edit credit in brief.credits { credit.role = "Role {rng.below(3)}" }
    sample = with_roles_shuffled(brief, edit rng)
    lines = (sample.arranged() catch _ { continue }).lines
    expect best_order(sample, cards_of(lines)) == ids_in(lines)
    checked += 1
  }

  expect checked > 500
}

fn frames_needed(sample: Sample) -> Int {
  :too_long(time) = conflicts_within(sample, 1)[0].reason else panic("its terms don't loop")
  time.needed()
}

test "in a long roll, an overrun cites enough conditions to split the departments as often" {
  var rng = random.new(826), split = 0
  for _ in 0..2_000 {
    var ids = List.filled_by(6 + rng.below(10), at => "{at}")
    var brief = brief_of(ids.join(" "), [])
    for edit credit in brief.credits { credit.role = "Role {rng.below(5)}" }
    brief.running_order = random_running_order(edit rng)
    var sample = with_roles_shuffled(brief, edit rng)
    unhindered = frames_needed(sample)

    rng.shuffle(edit ids)
    sample.brief.conditions = List.filled_by(rng.below(12), id => {
      at = 1 + rng.below(ids.size - 1)
      Condition { id: "{id}", credit: ids[rng.below(at)], term: before(ids[at]) }
    })

    cited = conflicts_within(sample, 1)[0]
    expect frames_needed(with_just(sample, cited)) == frames_needed(sample)
    expect cited.conditions.is_empty() == (frames_needed(sample) == unhindered)
    if not cited.conditions.is_empty() { split += 1 }
  }

  expect split > 400
}

test "the producer is told of just the unlisted roles, and the terms that beat the running order" {
  var rng = random.new(10), overridden = 0
  for _ in 0..3_000 {
    var sample = random_sample(edit rng)
    sample.brief.territory.frames = 100_000
    draft = sample.arranged() catch _ { continue }
    ranks = draft.ranks else continue
    brief = sample.brief

    (everyone, is_on_card) = (List.filled_by(ranks.size, at => Int(at)), on_cards(brief))
    by_rank = everyone.sorted_by(at => rank_of(sample, at))
    cards = by_rank.filter(at => is_on_card[at])
    unhindered = cards + by_rank.filter(at => not is_on_card[at])
    broken = brief.conditions.filter(condition => {
      at = number(condition.credit)
      match condition.term {
        :first => cards.first() != at
        :last => cards.last() != at
        :before(named) => unhindered.first_where(it => it == at or it == number(named.other)) != at
        else => false
      }
    })

    expect advice.overrides(brief, ranks).map(at => brief.conditions[at]) == broken
    if not broken.is_empty() { overridden += 1 }

    unlisted = by_rank.filter(at => heading_for(brief, at) == brief.running_order.others)
    by_role = unlisted.map(at => brief.credits[at]).group_by(credit => copy role_of(credit))
    expect advice.unlisted_roles(brief, ranks)
      == by_role.values().map(alike => copy alike[0].role[..])
  }

  expect overridden > 100
}

// Returns none if the brief is in conflict.
fn fingerprint_of(sample: Sample) -> Text? {
  (sample.arranged() catch _ { return none }).fingerprint()
}

fn order_in(sample: Sample) -> List<Credit>? {
  (sample.arranged() catch _ { return none }).credits()
}

fn is_current(sample: Sample, released: Edition) -> Bool {
  edition.meets(sample.brief, released.lines)
    and is_still_in_order(sample.brief, sample.sorting, released)
}

test "a release goes out of date just if a new running order or surname changes its draft" {
  set_time_limit(120s)
  var rng = random.new(38), outcomes = Map<(Bool, Bool), Int>()
  for _ in 0..3_000 {
    var sample = random_sample(edit rng)
    sample.brief.territory.frames = (shortest_edition(sample) else continue) + rng.below(2) * 10_000
    released = sample.arranged()

    // That alone never puts it out of date, though it may change the draft.
    is_withdrawn = rng.below(2) == 0 and sample.brief.conditions.pop() is not none
    expect is_current(sample, released)
    (was, old_order) = (fingerprint_of(sample) else continue, order_in(sample))

    match rng.below(3) {
      0 => sample.brief.running_order = random_running_order(edit rng)
      1 => rng.shuffle(edit sample.brief.running_order.departments)
      else => sample.sorting.surnames["0"] = random_word(edit rng)
    }

    now = fingerprint_of(sample)
    outcomes.increment((is_withdrawn, is_current(sample, released)))
    if now == released.fingerprint() {
      expect is_current(sample, released)  // or else it could never be replaced
    } else if not is_withdrawn {
      expect not is_current(sample, released)
    } else if now == was and edition.meets(sample.brief, released.lines) {
      expect is_current(sample, released)
    } else if order_in(sample) != old_order {
      expect not is_current(sample, released)
    }
  }

  expect outcomes.size == 4 and outcomes.values().all(count => count > 100)
}

// ## Sharing cards

// Most names have one of a few contracts, so that many are alike. Those name only the first few.
fn crowded_sample(edit rng: random.Rng, count: Int) -> Sample {
  (ids, named) = (List.filled_by(count, at => "{at}"), 1 + rng.below(min(count - 1, 4)))
  contracts = List.filled_by(1 + rng.below(4), _ => {
    List
      .filled_by(rng.below(3), _ => random_term(edit rng, ids[rng.below(named)]))
      .filter(term => term is not :first | :last | :same_card_as(_))
  })

  var terms = List<(Str, Term)>()
  for at, id in ids {
    terms.push((id, :on_card))
    if at >= named {
      terms += contracts[rng.below(contracts.size)].map(term => (id[..], term))
    }
  }

  for _ in 0..rng.below(2 + count / 3) {
    at = rng.below(count)
    term = random_term(edit rng, ids[(at + 1 + rng.below(count - 1)) % count])
    if count < 10 or term is not :first | :last { terms.push((ids[at], term)) }
  }

  // Neighbors who last equally long may have time for a card together, and not for one each.
  if rng.below(3) == 0 {
    for at in 1..count by 2 { terms.push((ids[at], as_long_as(ids[at - 1]))) }
  }

  var brief = brief_of(ids.join(" "), terms, Territory { frames: 1, card_rows: 3 + rng.below(6) })
  roles = 1 + rng.below(2)
  for edit credit in brief.credits { credit.role = "Role {rng.below(roles)}" }
  brief.running_order = random_running_order(edit rng)
  named_at_random(with_roles_shuffled(brief, edit rng), edit rng)
}

fn with_time_to_spare(take sample: Sample) -> List<Line> {
  sample.brief.territory.frames = 1_000_000
  sample.arranged().lines
}

// Allots anything from the least that fits to a frame less than a card for each name would take.
// Returns none if the terms contradict each other, or sharing saves no time.
fn short_of_time(edit rng: random.Rng, take sample: Sample) -> Sample? {
  :too_long(time) = conflicts_within(sample, 1)[0].reason else return none
  last = with_time_to_spare(sample).last() else panic("the brief has credits")
  spare = last.end(sample.brief.territory) - time.needed()
  if spare <= 0 { return none }
  sample.brief.territory.frames = time.needed()
    + if rng.below(4) == 0 { 0 } else { rng.below(spare) }
  sample
}

fn has_own_card(card: [Int], at: Int) -> Bool { card.count(other => other == card[at]) == 1 }

// What's promised to a credit, and what's promised to others about it.
fn terms_of(brief: Brief, id: Str) -> List<Text> {
  brief.conditions
    .filter(condition => condition.credit == id or condition.term.other() == id)
    .map(
      condition => "{if condition.credit == id { "" } else { condition.credit }}{condition.term}"
    )
    .map(said => said.replace("\"{id}\"", "it"))
    .sorted()
}

fn expect_no_needless_sharing(sample: Sample) {
  (brief, lines) = (sample.brief, sample.arranged().lines)
  (order, card) = (ids_in(lines), cards_of(lines))
  (sizes, times) = (sizes_in(brief), hold_times(brief, card))
  expect lines.all(line => line.frames == times[number(line.credit.id)])

  for gap in 1..order.size {
    if card[order[gap - 1]] != card[order[gap]] { continue }
    var cut = copy card
    for at in order[gap..] { cut[at] += 1 }  // No card starts a frame after another.
    if length_of(brief, sizes, order, cut) is some(length) {
      expect length > brief.territory.frames
    }
  }

  // Order comes before anyone's own card. So while it's kept, a name can only take the card of
  // one that's alike if there's nobody else in the way.
  if order == ids_in(with_time_to_spare(sample)) {
    cards = order.chunks_by(at => card[at])
    for turn in 1..cards.size {
      if cards[turn - 1].size == 1 or cards[turn].size > 1 { continue }
      expect cards[turn - 1].any(
        at => terms_of(brief, "{at}") != terms_of(brief, "{cards[turn][0]}")
      )
    }

    return
  }

  var have_to_share = Set<List<Text>>()
  for at in order.sorted_by(at => rank_of(sample, at)) {
    terms = terms_of(brief, "{at}")
    if has_own_card(card, at) {
      expect not have_to_share.has(terms)
    } else {
      have_to_share.add(terms)
    }
  }
}

test "no shared card could be cut in two, and of names that are alike the earliest don't share" {
  set_time_limit(5m)
  (fewest, most, tries) = each((2, 8, 3_000), (9, 30, 200), (95, 105, 25))
  var rng = random.new(most), checked = 0
  for _ in 0..tries {
    count = fewest + rng.below(most - fewest + 1)
    crowded = crowded_sample(edit rng, count)
    expect_no_needless_sharing(short_of_time(edit rng, crowded) else continue)
    checked += 1
  }

  expect checked > tries / 3
}

// For each name, in this order, whether its card has more names than it would with time to spare.
fn who_loses_out(order: [Int], card: [Int], roomy: [Int]) -> List<Bool> {
  order.map(at => card.count(it => it == card[at]) > roomy.count(it => it == roomy[at]))
}

// Each way to cut these names into cards that keep the terms, as its length and who loses out.
fn cuttings_of(brief: Brief, roomy: [Line]) -> List<(Int, List<Bool>)> {
  (order, sizes) = (ids_in(roomy), sizes_in(brief))
  var found = List<(Int, List<Bool>)>()
  for cuts in 0..(1 << (order.size - 1)) {
    var card = List.filled(order.size, 0), current = 0
    for place, at in order {
      card[at] = current
      current += (cuts >> place) & 1
    }

    length = length_of(brief, sizes, order, card) else continue
    found.push((length, who_loses_out(order, card, cards_of(roomy))))
  }

  found
}

test "names keep their order if any cutting of it fits, and then the earliest get their own cards" {
  set_time_limit(5m)
  (fewest, most, tries, most_ties) = each((2, 7, 1_500, 0), (4, 8, 1_000, 3), (9, 10, 100, 4))
  var rng = random.new(most), checked = 0
  for _ in 0..tries {
    count = fewest + rng.below(most - fewest + 1)
    var crowded = crowded_sample(edit rng, count)
    for _ in 0..rng.below(most_ties + 1) {
      (one, other) = (rng.below(count), rng.below(count))
      crowded.brief.conditions.extend([
        Condition { id: "tie", credit: "{one}", term: as_long_as("{other}") },
        Condition {
          id: "time",
          credit: "{rng.below(count)}",
          term: min_frames(80 + rng.below(99)),
        },
      ])
    }

    sample = short_of_time(edit rng, crowded) else continue
    (roomy, lines) = (with_time_to_spare(sample), sample.arranged().lines)
    brief = sample.brief
    fitting = cuttings_of(brief, roomy).filter(((length, _)) => length <= brief.territory.frames)
    best = fitting.map(((_, losers)) => losers).min() else continue
    expect ids_in(lines) == ids_in(roomy)
    expect who_loses_out(ids_in(lines), cards_of(lines), cards_of(roomy)) == best
    checked += 1
  }

  expect checked > tries / 3
}

// Deals the names out onto cards in order, and allots just the time that those take. Some of the
// names that set their card's time are tied to others that are held as long.
fn cut_to_fit(edit rng: random.Rng, count: Int) -> Brief {
  ids = List.filled_by(count, at => "{at}")
  var terms = List<(Str, Term)>(), leaders = Map<Int, Int>(), total = 0, at = 0
  card_rows = 2 + rng.below(7)
  while at < count {
    frames = 72 + 24 * rng.below(4)
    terms.extend([(ids[at], :on_card), (ids[at], min_frames(frames))])
    if leaders.get(frames) is some(other) and rng.below(4) == 0 {
      terms.push((ids[at], as_long_as(ids[other])))
    }

    leaders[frames] = at
    var rows = if rng.below(8) == 0 { 0 } else { rng.below(card_rows) }
    if rows == 0 { terms.push((ids[at], :alone)) }
    at += 1
    while rows > 0 and at < count {
      size = 1 + rng.below(min(rows, 3))
      terms.extend([(ids[at], :on_card), (ids[at], min_size(size))])
      terms.push((ids[at], min_frames(1 + rng.below(frames))))
      rows -= size
      at += 1
    }

    total += frames
  }

  brief_of(ids.join(" "), terms, Territory { frames: total, card_rows })
}

test "a long film that was made by cutting its order into cards is shown in that order" {
  set_time_limit(120s)
  (count, tries) = each((20, 200), (150, 10), (2_000, 1))
  var rng = random.new(count)
  for _ in 0..tries {
    brief = cut_to_fit(edit rng, count)
    lines = arrange(brief, samples.as_entered(brief), effort: 1_000_000).lines
    expect ids_in(lines) == List.filled_by(count, at => Int(at))
  }
}
