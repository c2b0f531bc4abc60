// Saves time without moving any name, by choosing where each card ends. Where no cards are tied,
// each one's time depends only on its own names, so the best cutting is found outright. Ties make
// it a branch-and-bound search for how long each tied set is held, with a limit on its work.
import ./deck { Deck, Sharing, TiedSets, who_shares }
import ./divider { Divider }

// The cutting that takes the least time. This doesn't depend on the time allotted, so what a
// conflict says is needed will be enough.
pub fn shortest(deck: Deck, effort: Int) -> Sharing {
  best_for(deck, :shortest, deck.unshared(), effort)
}

// Of the cuttings that take at most `frames`, as `fitting` does, the one in which the earliest
// groups have their own cards.
pub fn fairest(deck: Deck, fitting: [Size], frames: Int, effort: Int) -> List<Size> {
  best_for(deck, :fairest_within(frames), fitting, effort).card_of
}

// Cuts between neighbors until no more cuts fit in `frames`. One cut can make room for another, by
// freeing cards that were tied to a long one.
pub fn cut_further(deck: Deck, fitting: [Size], frames: Int, effort: Int) -> List<Size> {
  var cards = Divider(deck, fitting, frames, effort)
  loop {
    var has_cut = false
    for group in 0..fitting.size {
      first = cards.card_of[group]
      if first < group and cards.split_off(List.filled_by(group - first, at => Size(first + at))) {
        has_cut = true
      }
    }

    if not has_cut { return cards.card_of }
  }
}

// ## The best cutting for a goal

type Goal = shortest | fairest_within(Int)

// Lower is better. A cutting that fits is judged by who shares a card, and beats any that's judged
// by its length.
fn Goal.score(self, cutting: Sharing) -> (Int, List<Bool>) {
  if self is :fairest_within(frames) and cutting.frames <= frames {
    return (0, who_shares(cutting.card_of))
  }

  (cutting.frames, [])
}

// Returns the `given` cutting unless it finds a better one.
fn best_for(deck: Deck, goal: Goal, given: [Size], effort: Int) -> Sharing {
  TiedSets { set_of, is_tied } = deck.tied_sets()
  var free = List.filled(set_of.size, Hold { least: 0, most: Int.max_value() })
  for group, set in set_of {
    free[set].least = max(free[set].least, deck.groups[group].frames)
  }

  // Whatever the effort, it tries holding no tied name for longer than it has to be.
  var tight = copy free
  for group, set in set_of {
    if is_tied[group] { tight[set].most = tight[set].least }
  }

  best = deck.shared_as(given)
  var search = HoldSearch { deck, goal, set_of, holds: tight, best, effort_left: effort }
  _ = search.try_holds()
  search.holds = free
  search.explore()
  search.best
}

// ## Choosing how long tied cards are held

// Bounds on how long the cards of one set are held.
data Hold { least: Int, most: Int }

type HoldSearch {
  deck: read Deck,
  goal: Goal,
  set_of: List<Size>,  // each group's tied set
  holds: List<Hold>,   // by set
  best: Sharing,
  effort_left: Int,
}

fn HoldSearch.explore(edit self) {
  if @effort_left < 0 { return }

  // A try here also goes through each card that each group could open.
  @effort_left -= @deck.effort_per_try() + @deck.groups.size * @deck.card_rows
  (set, frames) = @try_holds() else return

  // Either the set is held for less than this, or all of its cards are held for at least this.
  hold = @holds[set]
  for narrower in [Hold { ..hold, most: frames - 1 }, Hold { ..hold, least: frames }] {
    @holds[set] = narrower
    @explore()  // allow(may-not-terminate): each level spends effort
  }

  @holds[set] = hold
}

// Cuts the cards as if only `holds` tied them, and keeps the result if it's the best so far. If the
// ties spoil it, and a better one may remain, returns a set whose cards differ, and their longest.
fn HoldSearch.try_holds(edit self) -> (Size, Int)? {
  lengths = @card_lengths()
  hoped = cut(lengths, @goal, @best.card_of)
  real = @deck.shared_as(hoped.card_of)
  if @goal.score(real) < @goal.score(@best) { @best = real }
  if @goal.score(hoped) >= @goal.score(@best) { return none }

  var held = List<Int>(), longest = List.filled(@set_of.size, 0)
  for card in hoped.card_of.chunks_by(first => first) {
    held.grow_by(card.size, lengths[card[0]][card.size - 1])
  }

  for group, set in @set_of { longest[set] = max(longest[set], held[group]) }
  for group, set in @set_of {
    if held[group] < longest[set] { return (set, longest[set]) }
  }

  panic("only a tie makes cards take longer than was hoped")
}

// For each group, how long a card that it opens is held: by itself, with the next group, and so on
// for as many as may share it.
fn HoldSearch.card_lengths(self) -> List<List<Int>> {
  groups = @deck.groups
  List.filled_by(groups.size, first => {
    var lengths = List<Int>(), rows = 0, least = 0, most = Int.max_value()
    for last in first..groups.size {
      hold = @holds[@set_of[last]]
      rows += groups[last].rows
      least = max(least, hold.least)
      most = min(most, hold.most)
      is_barred = last > first and (groups[first].is_alone or groups[last].is_alone)
      if is_barred or rows > @deck.card_rows or least > most { break }
      lengths.push(least)
    }

    lengths
  })
}

// ## Cutting, once each card's length is known

// The best way found to show the groups up to some point, and the group that opens its last card.
data Prefix { frames: Int, new_cuts: Int, opener: Size }

fn Prefix.with_card(self, opener: Size, frames: Int, given: [Size]) -> Prefix {
  new_cuts = @new_cuts + if given[opener] == opener { 0 } else { 1 }
  Prefix { frames: @frames + frames, new_cuts, opener }
}

// For the fairest cutting, each group in turn gets a card of its own if everything can then still
// fit. Otherwise groups take the least time that they can. Where that leaves a choice, it keeps the
// cuts in `given`, and then fills the earlier cards.
fn cut(lengths: [List<Int>], goal: Goal, given: [Size]) -> Sharing {
  count = lengths.size
  var after = List.filled(count + 1, 0)  // the least time for the groups from each one on
  for first in reverse 0..count {
    after[first] = Int.max_value()
    for more, length in lengths[first] {
      after[first] = min(after[first], length + after[first + more + 1])
    }
  }

  var before: List<Prefix> = [Prefix { frames: 0, new_cuts: 0, opener: 0 }], earliest_opener = 0
  for last in 0..count {
    var best = before[last].with_card(last, lengths[last][0], given)
    if goal is :fairest_within(frames) and best.frames + after[last + 1] <= frames {
      earliest_opener = last + 1
    }

    for first in reverse earliest_opener..last {
      shared = before[first].with_card(first, lengths[first].get(last - first) else break, given)
      if (shared.frames, shared.new_cuts) < (best.frames, best.new_cuts) { best = shared }
    }

    before.push(best)
  }

  var card_of: List<Size> = List.filled(count, 0), opener = count
  for group in reverse 0..count {
    if group < opener { opener = before[group + 1].opener }
    card_of[group] = opener
  }

  Sharing { card_of, frames: before[count].frames }
}
