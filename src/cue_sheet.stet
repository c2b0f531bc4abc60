// An edition as it's sent to clients, with its lines gathered into cards and a roll.
import json { Json }
import ./brief { Territory }
import ./edition { Edition, Line }

pub data CueSheet is Json { frames: Int, allotted_frames: Int, cards: List<Card>, roll: Roll? }
pub data Card { start: Int, frames: Int, lines: List<Cue> }
pub data Cue { credit: Text, name: Text, role: Text, size: Int, start: Int, frames: Int }
pub data Heading { text: Text, start: Int, frames: Int }

// Without departments, a roll has no `headings` at all, so older releases are sent as they were.
pub data Roll {
  start: Int,
  frames: Int,
  row_frames: Int,
  lines: List<Cue>,
  headings: List<Heading>?,
}

// ## What a sheet has to say

spec fn are_cues_for(cues: [Cue], lines: [Line]) -> Bool {
  cues.size == lines.size and every i in 0..lines.size {
    cues[i].credit == lines[i].credit.id
      and cues[i].name == lines[i].credit.name
      and cues[i].role == lines[i].credit.role
      and cues[i].size == lines[i].size
      and cues[i].start == lines[i].start
      and cues[i].frames == lines[i].frames
  }
}

// Each line's heading is listed, in order, one row above it, and there are no others.
spec fn are_headings_for(headings: [Heading], lines: [Line], row_frames: Int) -> Bool {
  headed = lines.filter(line => line.heading is not none)
  headings.size == headed.size and every i in 0..headed.size {
    headed[i].heading == headings[i].text
      and headings[i].start + row_frames == headed[i].start
      and headings[i].frames == headed[i].frames
  }
}

// Names are in one `Card` exactly if they're on the screen together.
spec fn are_cards_for(cards: [Card], lines: [Line]) -> Bool {
  are_cues_for(cards.flat_map(card => card.lines), lines)
    and every card in cards {
      card.lines.size > 0
        and every cue in card.lines { cue.start == card.start and cue.frames == card.frames }
    }
    and every i in 1..cards.size { cards[i].start == cards[i - 1].start + cards[i - 1].frames }
}

spec fn CueSheet.shows(self, shown: Edition) -> Bool {
  (territory, lines) = (shown.territory, shown.lines)
  roll_at = lines.size - (@roll?.lines.size else 0)
  if roll_at < 0 { return false }
  every i in 0..lines.size { (lines[i].place is :card) == (i < roll_at) }
    and are_cards_for(@cards, lines[..roll_at])
    and if @roll is some(roll) {
      roll_at < lines.size
        and are_cues_for(roll.lines, lines[roll_at..])
        and are_headings_for(roll.headings else [], lines[roll_at..], roll.row_frames)
        and roll.start == lines[roll_at].top(territory)
        and roll.start + roll.frames == @frames
        and roll.row_frames == territory.roll_row_frames
    }
    and @frames == (lines.last()?.end(territory) else 0)
    and every line in lines { line.end(territory) <= @frames }
    and @frames <= @allotted_frames
    and @allotted_frames == territory.frames
}

// A client that reads the JSON gets this very sheet.
pub proof fn reads_back(sheet: CueSheet) {
  claim json.try_decode<CueSheet>(json.encode(sheet)) == sheet
}

// ## Making one

pub fn CueSheet.new(shown: Edition) -> CueSheet {
  claim if edition.is_laid_out(shown.territory, shown.lines) { result.shows(shown) }

  Edition { territory, lines, .. } = shown
  frames = lines.last()?.end(territory) else 0
  roll_at = lines.find_where(line => line.place is :roll) else lines.size
  cards = cards_for(lines[..roll_at])
  roll = lines.get(roll_at).map(first => Roll {
    start: first.top(territory),
    frames: frames - first.top(territory),
    row_frames: territory.roll_row_frames,
    lines: lines[roll_at..].map(line => cue_for(line)),
    headings: headings_for(territory, lines[roll_at..]),
  })

  CueSheet { frames, allotted_frames: territory.frames, cards, roll }
}

// Each line is on the card before it, or starts as that one ends.
spec fn are_back_to_back(lines: [Line]) -> Bool {
  every i in 1..lines.size {
    (lines[i].start == lines[i - 1].start and lines[i].frames == lines[i - 1].frames)
      or lines[i].start == lines[i - 1].start + lines[i - 1].frames
  }
}

fn cards_for(lines: [Line]) -> List<Card> {
  claim if are_back_to_back(lines) { are_cards_for(result, lines) }

  var cards = List<Card>(), from = 0
  for at, line in lines {
    // The lines before `from` are on finished cards, and the rest so far belong on the next.
    invariant 0 <= from <= at
    invariant if are_back_to_back(lines) { are_cards_for(cards, lines[..from]) }
    invariant if are_back_to_back(lines) and from < lines.size {
      every i in from..=at {
        i == lines.size
          or (lines[i].start == lines[from].start and lines[i].frames == lines[from].frames)
      }
    }

    invariant if are_back_to_back(lines) and from < lines.size and cards.last() is some(last) {
      lines[from].start == last.start + last.frames
    }

    if lines.get(at + 1)?.start == line.start { continue }
    cues = lines[from..at + 1].map(each => cue_for(each))
    cards.push(Card { start: line.start, frames: line.frames, lines: cues })
    from = at + 1
  }

  cards
}

fn headings_for(territory: Territory, lines: [Line]) -> List<Heading>? {
  claim are_headings_for(result else [], lines, territory.roll_row_frames)

  headed = lines.filter(line => line.heading is not none)
  if headed.is_empty() { return none }
  headed.map(line => Heading {
    text: line.heading else panic("these lines have headings"),
    start: line.start - territory.roll_row_frames,
    frames: line.frames,
  })
}

fn cue_for(line: Line) -> Cue {
  Line { credit, size, start, frames, .. } = line
  Cue { credit: credit.id, name: credit.name, role: credit.role, size, start, frames }
}
