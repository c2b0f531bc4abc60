// Judges the cards and the roll as someone who is sent their JSON would, by the words of README.md.
// It calls none of the program's code.
import json { Json }
import ./brief { Term }

data Sheet is Json { frames: Int, allotted_frames: Int, cards: List<Card>, roll: Roll? }
data Card { start: Int, frames: Int, lines: List<Name> }
data Roll { start: Int, frames: Int, row_frames: Int, lines: List<Name> }
data Name { credit: Text, name: Text, role: Text, size: Int, start: Int, frames: Int }

// Each name in the order that it's read, and the number of its card.
pub type Screening { sheet: Sheet, seen: List<(Name, Int?)> }

pub fn Screening.new(edition_json: Str) -> Screening {
  sheet = json.decode_strict<Sheet>(edition_json)
  var seen = List<(Name, Int?)>()
  for at, card in sheet.cards {
    for name in card.lines { seen.push((name, at)) }
  }

  if sheet.roll is some(roll) {
    for name in roll.lines { seen.push((name, none)) }
  }

  Screening { sheet, seen }
}

// Each credit's id, name and role, in the order of the ids.
pub fn Screening.credits(self) -> List<(Text, Text, Text)> {
  @seen.map(((name, _)) => (copy name.credit, copy name.name, copy name.role)).sorted()
}

// Plays it from frame 0 with a stopwatch, which has to agree with each time that it states.
pub fn Screening.expect_to_fit(self, frames: Int, card_rows: Int) {
  var clock = 0
  for card in @sheet.cards {
    expect card.start == clock and 1 <= card.lines.sum(name => name.size) <= card_rows
    expect card.lines.all(name => name.start == card.start and name.frames == card.frames)
    clock += card.frames
  }

  if @sheet.roll is some(roll) {
    expect roll.start == clock
    for name in roll.lines {
      expect name.start == clock and name.frames == roll.lines[0].frames
      clock += name.size * roll.row_frames
    }

    clock += roll.lines[0].frames
    expect roll.start + roll.frames == clock
  }

  expect @sheet.frames == clock and clock <= frames and @sheet.allotted_frames == frames
}

// A term asks for nothing unless both of its credits are shown.
pub fn Screening.honors(self, credit: Str, term: Term, other_credit: Str) -> Bool {
  at = @seen.find_where(((name, _)) => name.credit == credit) else return true
  (name, card) = @seen[at]
  match term {
    :on_card => return card is not none
    :alone => return card is some(number) and @sheet.cards[number].lines.size == 1
    :first => return card is not none and at == 0
    :last => return at == @seen.count(((_, number)) => number is not none) - 1
    :min_frames(least) => return name.frames >= least.frames
    :min_size(least) => return name.size >= least.size
    else => {}
  }

  other_at = @seen.find_where(((other, _)) => other.credit == other_credit) else return true
  (other, other_card) = @seen[other_at]
  match term {
    :before(_) => at < other_at
    :same_card_as(_) => card is not none and card == other_card
    :as_long_as(_) => name.frames == other.frames
    :as_large_as(_) => name.size >= other.size
    else => panic("the others name no credit")
  }
}
