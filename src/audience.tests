// Judges the cards and the roll as someone who is sent their JSON would, by the words of README.md.
// It calls none of the program's code.
import json { Json }
import ./brief { Term }

data Sheet is Json { frames: Int, allotted_frames: Int, cards: List<Card>, roll: Roll? }
data Card { start: Int, frames: Int, lines: List<Name> }

data Roll {
  start: Int,
  frames: Int,
  row_frames: Int,
  lines: List<Name>,
  headings: List<Heading> = [],
}

data Heading { text: Text, start: Int, frames: Int }
data Name { credit: Text, name: Text, role: Text, size: Int, start: Int, frames: Int }

// Each name in the order that it's read, and the number of its card.
pub type Screening { sheet: Sheet, seen: List<(Name, Int?)> }

pub fn Screening.new(edition_json: Str) -> Screening {
  sheet = json.decode_strict<Sheet>(edition_json)
  var seen = List<(Name, Int?)>()
  for at, card in sheet.cards {
    for name in card.lines { seen.push((name, at)) }
  }

  if sheet.roll is some(roll) {
    for name in roll.lines { seen.push((name, none)) }
  }

  Screening { sheet, seen }
}

// Each credit's id, name and role, in the order of the ids.
pub fn Screening.credits(self) -> List<(Text, Text, Text)> {
  @seen.map(((name, _)) => (copy name.credit, copy name.name, copy name.role)).sorted()
}

// Plays it from frame 0 with a stopwatch, which has to agree with each time that it states.
pub fn Screening.expect_to_fit(self, frames: Int, card_rows: Int) {
  var clock = 0
  for card in @sheet.cards {
    expect card.start == clock and 1 <= card.lines.sum(name => name.size) <= card_rows
    expect card.lines.all(name => name.start == card.start and name.frames == card.frames)
    clock += card.frames
  }

  if @sheet.roll is some(roll) {
    expect roll.start == clock
    var headings_seen = 0
    for name in roll.lines {
      if roll.headings.get(headings_seen) is some(heading) and heading.start == clock {
        expect heading.frames == name.frames
        headings_seen += 1
        clock += roll.row_frames
      }

      expect name.start == clock and name.frames == roll.lines[0].frames
      clock += name.size * roll.row_frames
    }

    expect headings_seen == roll.headings.size  // So each has a name directly under it.
    clock += roll.lines[0].frames
    expect roll.start + roll.frames == clock
  }

  expect @sheet.frames == clock and clock <= frames and @sheet.allotted_frames == frames
}

// Each name in the roll has its role's heading as the nearest above, and none is given twice
// running.
pub fn Screening.expect_headings(self, heading_for: fn(Str) -> Text?) {
  roll = @sheet.roll else return
  for name in roll.lines {
    expect roll.headings.last_where(it => it.start < name.start)?.text == heading_for(name.role)
  }

  for at in 1..roll.headings.size { expect roll.headings[at].text != roll.headings[at - 1].text }
}

// The roll's headings, in brackets, and its names, as they go by.
pub fn Screening.roll(self) -> Text {
  roll = @sheet.roll else return ""
  rows = roll.headings.map(it => (it.start, "[{it.text}]"))
    + roll.lines.map(it => (it.start, copy it.name))
  rows.sorted().map(row => row.1).join(", ")
}

// A term asks for nothing unless both of its credits are shown.
pub fn Screening.honors(self, credit: Str, term: Term, other_credit: Str) -> Bool {
  at = @seen.find_where(((name, _)) => name.credit == credit) else return true
  (name, card) = @seen[at]
  match term {
    :on_card => return card is not none
    :alone => return card is some(number) and @sheet.cards[number].lines.size == 1
    :first => return card is not none and at == 0
    :last => return at == @seen.count(((_, number)) => number is not none) - 1
    :min_frames(least) => return name.frames >= least.frames
    :min_size(least) => return name.size >= least.size
    else => {}
  }

  other_at = @seen.find_where(((other, _)) => other.credit == other_credit) else return true
  (other, other_card) = @seen[other_at]
  match term {
    :before(_) => at < other_at
    :same_card_as(_) => card is not none and card == other_card
    :as_long_as(_) => name.frames == other.frames
    :as_large_as(_) => name.size >= other.size
    else => panic("the others name no credit")
  }
}
