// Saves time by putting any groups on one title card, in any order that the terms allow. Finding
// the shortest way is as hard as bin packing, so this is a branch-and-bound search with a limit on
// its work.
import ./deck { Deck, Sharing }
import ./order

// No way of sharing the cards takes less than `fewest_frames`, which is how long the `best` takes
// unless the search ran out of effort.
pub data Packing { best: Sharing, fewest_frames: Int }

pub fn pack(deck: Deck, effort: Int) -> Packing {
  card_of = deck.unshared()
  hold_times = deck.hold_times(card_of)

  // Each group is placed after those that come before it, so no later choice could make up for a
  // card that's out of order. Taking the longest first makes the first try a good one.
  turns = order
    .topological(deck.card_graph(card_of), at => -hold_times[at])
    .filter(at => not deck.groups[at].is_alone)
  (best, floor) = (Sharing { card_of, frames: hold_times.sum() }, lower_bound(deck, hold_times))
  rows = deck.groups.map(group => group.rows)

  var packer = Packer { deck, turns, card_of, rows, best, floor, effort_left: effort }

  // Plain backtracking would spend all of its effort on the last few turns. So each pass allows
  // one more detour from the cheapest choice, at any turn, until a pass has missed nothing.
  var detours = 0
  while packer.has_missed_some and not packer.has_given_up {
    packer.has_missed_some = false
    packer.place(0, detours)
    detours += 1
  }

  Packing {
    fewest_frames: if packer.has_given_up { floor } else { packer.best.frames },
    best: packer.best,
  }
}

// How long the cards would take if order didn't matter, and a group could be cut between two cards.
fn lower_bound(deck: Deck, hold_times: [Int]) -> Int {
  var total = 0, rows = 0
  for at in deck.unshared().sorted_by(at => -hold_times[at]) {
    group = deck.groups[at]
    cards_before = rows.ceil_div(deck.card_rows)
    if not group.is_alone { rows += group.rows }
    if group.is_alone or rows.ceil_div(deck.card_rows) > cards_before { total += hold_times[at] }
  }

  total
}

// A group that hasn't had its turn has a card of its own, so `card_of` is always a whole answer.
type Packer {
  deck: read Deck,
  turns: List<Size>,
  card_of: List<Size>,
  rows: List<Int>,  // in use on each card
  best: Sharing,
  floor: Int,  // the `lower_bound`, at which it can stop
  effort_left: Int,
  has_missed_some: Bool = true,
  has_given_up: Bool = false,
}

fn Packer.place(edit self, turn: Size, detours: Int) {
  group = @turns.get(turn) else return
  var choices = List<(Int, Size)>()
  for card in @cards_open_to(turn) + [group] {
    if not @spend() { return }
    @card_of[group] = card
    choices.push((@measure(turn), card))
    @card_of[group] = group
  }

  for rank, (committed, card) in choices.sorted_by(choice => choice.0) {
    if committed >= @best.frames or @best.frames == @floor or @has_given_up { return }
    if rank > 0 and detours == 0 {
      @has_missed_some = true
      return
    }

    added = if card == group { 0 } else { @deck.groups[group].rows }
    @card_of[group] = card
    @rows[card] += added

    // allow(may-not-terminate): each level takes one turn, and spends effort
    @place(turn + 1, if rank > 0 { detours - 1 } else { detours })
    @rows[card] -= added
    @card_of[group] = group
  }
}

// The cards of earlier turns that have room for this turn's group, and aren't too early for it.
fn Packer.cards_open_to(self, turn: Size) -> List<Size> {
  group = @turns[turn]
  earlier = @deck.card_graph(@card_of).reversed()

  // It may go below a name that it has to follow, but not on a card that's shown before that one.
  var starts = List<Int>()
  for card in earlier.successors(group) {
    for next in earlier.successors(card) { starts.push(next) }
  }

  is_too_early = earlier.reached(starts)  // allow(slow-guard): the walk costs as much as its check

  room = @deck.card_rows - @deck.groups[group].rows
  @turns[..turn].filter(
    card => @card_of[card] == card and @rows[card] <= room and not is_too_early[card]
  )
}

// Keeps the current answer if it's the best so far. Returns the frames that its cards take without
// those that may yet be shared, which later turns can only add to.
fn Packer.measure(edit self, turn: Size) -> Int {
  hold_times = @deck.hold_times(@card_of)
  frames = @deck.total_frames(@card_of)
  if frames < @best.frames { @best = Sharing { card_of: @card_of, frames } }
  frames - @turns[turn + 1..].sum(group => Int(hold_times[group]))
}

fn Packer.spend(edit self) -> Bool {
  @effort_left -= @deck.effort_per_try()
  if @effort_left < 0 { @has_given_up = true }
  not @has_given_up
}
