// Saves time without moving any name, by choosing where each card ends. Where no cards are tied,
// each one's time depends only on its own names, so the best cutting is found outright. Ties make
// it a branch-and-bound search for how long each tied set is held, with a limit on its work.
import graph { UnionFind }
import ./deck { Deck, who_shares }
import ./packing

// A `card_of` that keeps the groups in order, and how long its cards take.
pub data Cutting { card_of: List<Size>, frames: Int }

// This doesn't depend on the time allotted, so what a conflict says is needed will be enough.
pub fn shortest(deck: Deck, effort: Int) -> Cutting { improve(deck, deck.unshared(), 0, effort) }

// Of the cuttings that take at most `frames`, as `fitting` does, the one in which the earliest
// groups have their own cards.
pub fn fairest(deck: Deck, fitting: [Size], frames: Int, effort: Int) -> List<Size> {
  improve(deck, fitting, frames, effort).card_of
}

fn improve(deck: Deck, card_of: [Size], frames: Int, effort: Int) -> Cutting {
  var tied = UnionFind()
  for (a, b) in deck.ties { _ = tied.union(a, b) }
  set_of = tied.labels(deck.groups.size)

  var free = List.filled(set_of.size, Hold { least: 0, most: Int.max_value() })
  for group, set in set_of {
    free[set].least = max(free[set].least, deck.groups[group].frames)
  }

  // Whatever the effort, it tries holding no tied name for longer than it has to be.
  var tight = copy free
  for (a, b) in deck.ties {
    if a != b { tight[set_of[a]].most = tight[set_of[a]].least }
  }

  best = Cutting { card_of, frames: deck.total_frames(card_of) }
  var search = Search { deck, frames, set_of, holds: tight, best, effort_left: effort }
  _ = search.try_holds()
  search.holds = free
  search.explore()
  search.best
}

// Bounds on how long the cards of one set are held.
data Hold { least: Int, most: Int }

type Search {
  deck: read Deck,
  frames: Int,
  set_of: List<Size>,  // Groups that are tied, however indirectly, are in one set.
  holds: List<Hold>,   // by set
  best: Cutting,
  effort_left: Int,
}

fn Search.explore(edit self) {
  if @effort_left < 0 { return }
  @effort_left -= effort_per_try(@deck)
  (set, frames) = @try_holds() else return

  // Either the set is held for less than this, or all of its cards are held for at least this.
  hold = @holds[set]
  for narrower in [Hold { ..hold, most: frames - 1 }, Hold { ..hold, least: frames }] {
    @holds[set] = narrower
    @explore()  // allow(may-not-terminate): each level spends effort
  }

  @holds[set] = hold
}

fn effort_per_try(deck: Deck) -> Int {
  packing.effort_per_try(deck) + deck.groups.size * deck.card_rows
}

// Cuts the cards as if only `holds` tied them, and keeps the result if it's the best so far. If the
// ties spoil it, and a better one may remain, returns a set whose cards differ, and their longest.
fn Search.try_holds(edit self) -> (Size, Int)? {
  lengths = @card_lengths()
  hoped = cut(lengths, @frames, @best.card_of)
  real = Cutting { ..hoped, frames: @deck.total_frames(hoped.card_of) }
  if @score(real) < @score(@best) { @best = real }
  if @score(hoped) >= @score(@best) { return none }

  var held = List<Int>(), longest = List.filled(@set_of.size, 0)
  for card in hoped.card_of.chunks_by(first => first) {
    held.grow_by(card.size, lengths[card[0]][card.size - 1])
  }

  for group, set in @set_of { longest[set] = max(longest[set], held[group]) }
  for group, set in @set_of {
    if held[group] < longest[set] { return (set, longest[set]) }
  }

  panic("only a tie makes cards take longer than was hoped")
}

// Lower is better: first by how far it overruns, and then by who shares a card.
fn Search.score(self, cutting: Cutting) -> (Int, List<Bool>) {
  if cutting.frames > @frames { return (cutting.frames - @frames, []) }
  (0, who_shares(cutting.card_of))
}

// For each group, how long a card that it opens is held: by itself, with the next group, and so on
// for as many as may share it.
fn Search.card_lengths(self) -> List<List<Int>> {
  groups = @deck.groups
  List.filled_by(groups.size, first => {
    var lengths = List<Int>(), rows = 0, least = 0, most = Int.max_value()
    for last in first..groups.size {
      hold = @holds[@set_of[last]]
      rows += groups[last].rows
      least = max(least, hold.least)
      most = min(most, hold.most)
      is_barred = last > first and (groups[first].is_alone or groups[last].is_alone)
      if is_barred or rows > @deck.card_rows or least > most { break }
      lengths.push(least)
    }

    lengths
  })
}

// The best way found to show the groups up to some point, and the group that opens its last card.
data Prefix { frames: Int, new_cuts: Int, opener: Size }

fn Prefix.with_card(self, opener: Size, frames: Int, given: [Size]) -> Prefix {
  new_cuts = @new_cuts + if given[opener] == opener { 0 } else { 1 }
  Prefix { frames: @frames + frames, new_cuts, opener }
}

// Gives each group in turn a card of its own, if everything can then still fit in `frames`. The
// others take the least time that they can. Where that leaves a choice, it keeps the cuts in
// `given`, and then fills the earlier cards.
fn cut(lengths: [List<Int>], frames: Int, given: [Size]) -> Cutting {
  count = lengths.size
  var after = List.filled(count + 1, 0)  // the least time for the groups from each one on
  for first in reverse 0..count {
    after[first] = Int.max_value()
    for more, length in lengths[first] {
      after[first] = min(after[first], length + after[first + more + 1])
    }
  }

  var before: List<Prefix> = [Prefix { frames: 0, new_cuts: 0, opener: 0 }], earliest_opener = 0
  for last in 0..count {
    var best = before[last].with_card(last, lengths[last][0], given)
    if best.frames + after[last + 1] <= frames { earliest_opener = last + 1 }
    for first in reverse earliest_opener..last {
      shared = before[first].with_card(first, lengths[first].get(last - first) else break, given)
      if (shared.frames, shared.new_cuts) < (best.frames, best.new_cuts) { best = shared }
    }

    before.push(best)
  }

  var card_of: List<Size> = List.filled(count, 0), opener = count
  for group in reverse 0..count {
    if group < opener { opener = before[group + 1].opener }
    card_of[group] = opener
  }

  Cutting { card_of, frames: before[count].frames }
}
