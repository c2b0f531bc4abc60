// An edition as it's sent to clients, with its lines gathered into cards and a roll.
import json { Json }
import ./edition { Edition, Line }

pub data CueSheet is Json { frames: Int, allotted_frames: Int, cards: List<Card>, roll: Roll? }
pub data Card { start: Int, frames: Int, lines: List<Cue> }
pub data Roll { start: Int, frames: Int, row_frames: Int, lines: List<Cue> }
pub data Cue { credit: Text, name: Text, role: Text, size: Int, start: Int, frames: Int }

pub fn CueSheet.new(shown: Edition) -> CueSheet {
  Edition { territory, lines } = shown
  frames = lines.last()?.end(territory) else 0
  roll_at = lines.partition_point(line => line.place is :card)
  cards = lines[..roll_at].chunks_by(line => line.start).map(card => {
    Card { start: card[0].start, frames: card[0].frames, lines: cues(card) }
  })

  roll = lines.get(roll_at).map(top => Roll {
    start: top.start,
    frames: frames - top.start,
    row_frames: territory.roll_row_frames,
    lines: cues(lines[roll_at..]),
  })

  CueSheet { frames, allotted_frames: territory.frames, cards, roll }
}

fn cues(lines: [Line]) -> List<Cue> {
  lines.map(line => {
    Line { credit, size, start, frames, .. } = line
    Cue { credit: credit.id, name: credit.name, role: credit.role, size, start, frames }
  })
}
