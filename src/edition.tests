import ./departments { Department }
import ./samples {
  as_large_as, as_long_as, before, brief_of, credit, min_frames, min_size, same_card_as,
}

const everyone = "ann bo cy di ed"

// Ann has a card, Bo and Cy share one, and Di and Ed are in the roll. It ends at frame 304.
fn sample_lines() -> List<Line> {
  [
    Line { credit: credit("ann"), place: :card, start: 0, frames: 100, row: 0, size: 2 },
    Line { credit: credit("bo"), place: :card, start: 100, frames: 72, row: 0, size: 1 },
    Line { credit: credit("cy"), place: :card, start: 100, frames: 72, row: 1, size: 3 },
    Line { credit: credit("di"), place: :roll, start: 172, frames: 120, row: 0, size: 1 },
    Line { credit: credit("ed"), place: :roll, start: 178, frames: 120, row: 0, size: 1 },
  ]
}

// Returns those who would be satisfied if they'd been promised this.
fn satisfied_by(term: Term) -> Text {
  everyone.words().filter(id => meets(brief_of(everyone, [(id, term)]), sample_lines())).join(" ")
}

test "each term is kept for just the right people" {
  expect satisfied_by(:on_card) == "ann bo cy"
  expect satisfied_by(:alone) == "ann"
  expect satisfied_by(:first) == "ann"
  expect satisfied_by(:last) == "cy"
  expect satisfied_by(before("cy")) == "ann bo"
  expect satisfied_by(same_card_as("bo")) == "bo cy"
  expect satisfied_by(as_long_as("ed")) == "di ed"
  expect satisfied_by(as_large_as("ann")) == "ann cy"
  expect satisfied_by(min_frames(100)) == "ann di ed"
  expect satisfied_by(min_size(3)) == "cy"
  expect satisfied_by(before("someone_absent")) == everyone
}

test "a credit can't be missing, added, repeated or misspelled" {
  expect not meets(brief_of("ann bo cy di ed flo", []), sample_lines())
  expect not meets(brief_of("ann bo cy di", []), sample_lines())

  var repeated = sample_lines(), misspelled = sample_lines()
  repeated[4].credit = credit("di")
  misspelled[4].credit.name = "Edd"
  expect not meets(brief_of("ann bo cy di", []), repeated)
  expect not meets(brief_of(everyone, []), misspelled)
}

test "an edition fits its territory to the frame" {
  expect meets(brief_of(everyone, [], Territory { frames: 304 }), sample_lines())
  territory = each(
    Territory { frames: 303 },
    Territory { frames: 304, min_card_frames: 73 },
    Territory { frames: 304, card_rows: 3 },
    Territory { frames: 999, roll_row_frames: 7 },
    Territory { frames: 999, roll_screen_frames: 121 },
  )

  expect not meets(brief_of(everyone, [], territory), sample_lines())
}

test "no name is drawn over another" {
  var lines = sample_lines()
  match each(0..3) {
    0 => lines[0].frames = 101
    1 => lines[2].row = 0
    else => lines[4].start = 177
  }

  expect not meets(brief_of(everyone, []), lines)
}

// Everyone is an Animator, apart from Ed, whose role is unlisted.
fn headed_brief(frames: Frames) -> Brief {
  var brief = brief_of(everyone, [], Territory { frames })
  brief.running_order.departments = [Department { heading: "Art", roles: ["ANIMATOR"] }]
  brief.credits[4].role = "Caterer"
  brief
}

// The sample with these headings over Di and Ed, and a row made for each.
fn headed_lines(over_di: Label?, over_ed: Label?) -> List<Line> {
  var lines = sample_lines()
  lines[4].credit.role = "Caterer"
  for (at, heading) in [(3, over_di), (4, over_ed)] {
    lines[at].heading = heading
    if heading is not none {
      for edit line in lines[at..] { line.start += 6 }
    }
  }

  lines
}

test "each stretch of the roll has to have its own department's heading" {
  headings: List<Label?> = [none, "Art", "art", "Additional Credits"]
  (over_di, over_ed) = (each(headings), each(headings))
  expect meets(headed_brief(999), headed_lines(over_di, over_ed))
    == (over_di == "Art" and over_ed == "Additional Credits")

  var one_department = headed_brief(999), undivided = headed_brief(999)
  one_department.running_order.departments[0].roles.push("Caterer")
  undivided.running_order.departments = []
  expect meets(one_department, headed_lines(over_di, over_ed))
    == (over_di == "Art" and over_ed is none)
  expect meets(undivided, headed_lines(over_di, over_ed)) == (over_di is none and over_ed is none)
}

test "a heading takes one row of the allotted time, and is never on a card" {
  var lines = headed_lines("Art", "Additional Credits")
  expect meets(headed_brief(316), lines) and not meets(headed_brief(315), lines)
  match each(0..4) {
    0 => lines[4].start -= 1
    1 => lines[4].start += 1
    2 => for edit line in lines[3..] { line.start -= 6 }
    else => lines[0].heading = "Art"
  }

  expect not meets(headed_brief(999), lines)
}

test "any change to an edition changes its fingerprint" {
  seen = Edition { territory: samples.roomy, lines: sample_lines() }
  var changed = copy seen
  match each(0..12) {
    0 => changed.territory.frames += 1
    1 => changed.territory.roll_row_frames += 1
    2 => changed.lines.swap(3, 4)
    3 => changed.lines.truncate(4)
    4 => changed.lines[4].credit.id = "flo"
    5 => changed.lines[4].credit.name = "Ed"
    6 => changed.lines[4].credit.role = "Director"
    7 => changed.lines[4].place = :card
    8 => changed.lines[4].start += 1
    9 => changed.lines[4].frames += 1
    10 => changed.lines[4].heading = "Story"
    else => changed.lines[4].size += 1
  }

  expect changed.fingerprint() != seen.fingerprint()
}

test "editions look alike whatever time they have to spare, but not if the roll's speed differs" {
  usual = Edition { territory: Territory { frames: 304 }, lines: sample_lines() }
  expect usual.looks_like(Edition { ..usual, territory: Territory { frames: 900, card_rows: 9 } })

  // The roll's only name starts at the same frame at any speed, but takes longer to leave.
  slower = Territory { frames: 304, roll_row_frames: 7 }
  (cards, with_di) = (copy sample_lines()[..3], copy sample_lines()[..4])
  expect Edition { ..usual, lines: cards }.looks_like(Edition { territory: slower, lines: cards })
  short_roll = Edition { ..usual, lines: with_di }
  expect not short_roll.looks_like(Edition { ..short_roll, territory: slower })
  expect not short_roll.looks_like(usual)
}
