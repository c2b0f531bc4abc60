// What the conditions require of each credit, once they've been followed from one credit to the
// next. Here credits and conditions are known by their positions in the brief.
import ./brief { Brief, Term, TypeSize }

// A condition that applies. If its term names no other credit, `other` is the same as `credit`.
pub data Promise { condition: Size, credit: Size, other: Size, term: Term }

// Two credits, and the condition that relates them.
pub data Link { from: Size, to: Size, condition: Size }

pub fn Promise.to_other(self) -> Link { Link { from: @credit, to: @other, condition: @condition } }

pub fn Promise.from_other(self) -> Link {
  Link { from: @other, to: @credit, condition: @condition }
}

pub type Needs { pub readonly promises: List<Promise>, cards: Levels, sizes: Levels }

pub fn Needs.new(brief: Brief) -> Needs {
  promises = promises_in(brief)
  Needs { cards: card_levels(brief, promises), sizes: size_levels(brief, promises), promises }
}

// Nobody gets a title card, or larger type, unless the conditions lead to it.
pub fn Needs.is_on_card(self, credit: Size) -> Bool { @cards.level(credit) > 0 }
pub fn Needs.size(self, credit: Size) -> TypeSize { @sizes.level(credit) }

// The conditions that put these credits on title cards.
pub fn Needs.why_on_cards(self, credits: [Size]) -> List<Size> { @cards.why(credits) }

// The conditions that make these credits larger than ordinary type.
pub fn Needs.why_large(self, credits: [Size]) -> List<Size> { @sizes.why(credits) }

fn promises_in(brief: Brief) -> List<Promise> {
  var positions = Map<Text, Size>(), promises = List<Promise>()
  for at, credit in brief.credits { positions[credit.id] = at }

  for at, condition in brief.conditions {
    credit = positions.get(condition.credit) else continue
    other = positions.get(condition.term.other() else condition.credit) else continue
    promises.push(Promise { condition: at, credit, other, term: condition.term })
  }

  promises
}

// A credit's level is 1 if it's on a title card.
fn card_levels(brief: Brief, promises: [Promise]) -> Levels {
  var demands = List<Demand>(), links = List<Link>()
  for promise in promises {
    demand = Demand { credit: promise.credit, level: 1, condition: promise.condition }
    match promise.term {
      :on_card | :alone | :first | :last => demands.push(demand)
      :same_card_as(_) => demands.extend([demand, Demand { ..demand, credit: promise.other }])
      :min_frames(least) => if least.frames > brief.territory.roll_screen_frames {
        demands.push(demand)
      }
      :before(_) => links.push(promise.from_other())  // The roll comes after every card.
      :as_long_as(_) => links.extend([promise.to_other(), promise.from_other()])
      :as_large_as(_) | :min_size(_) => {}
    }
  }

  spread(brief.credits.size, 0, demands, links)
}

fn size_levels(brief: Brief, promises: [Promise]) -> Levels {
  var demands = List<Demand>(), links = List<Link>()
  for promise in promises {
    if promise.term is :as_large_as(_) { links.push(promise.from_other()) }
    if promise.term is :min_size(least) {
      demands.push(Demand {
        credit: promise.credit,
        level: least.size,
        condition: promise.condition,
      })
    }
  }

  spread(brief.credits.size, 1, demands, links)
}

// ## Passing a demand along links

data Demand { credit: Size, level: Int, condition: Size, passed_from: Size? = none }

// For each credit, the demand that raised it above the floor.
type Levels { floor: Int, raised_by: List<Demand?> }

// Finds the lowest levels that meet the demands, such that each link's `to` is at least as high as
// its `from`.
fn spread(credit_count: Size, floor: Int, demands: [Demand], links: [Link]) -> Levels {
  var outgoing = List.filled(credit_count, List<Link>())
  for link in links { outgoing[link.from].push(link) }

  // With the highest demands first, no credit is raised twice.
  var levels = Levels { floor, raised_by: List.filled(credit_count, none) }
  for highest in demands.sorted_by(demand => -demand.level) {
    var waiting: List<Demand> = [highest]
    while waiting.pop() is some(demand) {
      if demand.level <= levels.level(demand.credit) { continue }
      levels.raised_by[demand.credit] = demand
      for Link { from, to, condition } in outgoing[demand.credit] {
        waiting.push(Demand { credit: to, level: demand.level, condition, passed_from: from })
      }
    }
  }

  levels
}

fn Levels.level(self, credit: Size) -> Int { @raised_by[credit]?.level else @floor }

fn Levels.why(self, credits: [Size]) -> List<Size> {
  var conditions = List<Size>(), explained = Set<Size>(), waiting = copy credits
  while waiting.pop() is some(credit) {
    demand = @raised_by[credit] else continue
    if explained.has(credit) { continue }
    explained.add(credit)
    conditions.push(demand.condition)
    if demand.passed_from is some(source) { waiting.push(source) }
  }

  conditions
}
