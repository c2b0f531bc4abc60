// An edition of the credits, and the check that it meets its brief. The spec functions say what
// that means in terms of what's on the screen. `meets` is a fast check that's proved to agree
// with them, so the code that arranges an edition doesn't have to be trusted.
import codec
import json { Json }
import sha256
import server/store
import ./brief { Brief, Condition, Credit, Frames, Term, Territory, TypeSize }
import ./departments { RunningOrder }
import ./text_rules { Label }

pub type Frame = Int where 0 <= it <= 1_000_000
pub type Row = Int where 0 <= it < 100
pub type Place = card | roll

// One name on the screen. Lines on the same title card have the same `start` and `frames`, and
// `row` counts from the top of the card. In the roll, `start` and `frames` follow the top of the
// line as it crosses the screen.
pub data Line is Json {
  credit: Credit,
  place: Place,
  start: Frame,
  frames: Frames,
  row: Row,
  size: TypeSize,
  heading: Label? = none,  // in the row of the roll that's directly above this line
}

// The lines are in reading order. `ranks` are those that they were arranged by, if the film had
// departments. They're left out of the fingerprint, since other ranks may give the same lines.
pub data Edition { territory: Territory, lines: List<Line>, ranks: List<Size>? = none }
pub Edition is Json { skip ranks }
pub Edition is store.Row

// Names this very edition, so that the producer can say which draft they mean to release.
pub fn Edition.fingerprint(self) -> Text { codec.hex(sha256.sha256(json.encode(self))) }

pub fn Edition.credits(self) -> List<Credit> { @lines.map(line => line.credit) }

// Whether the two put just the same on the screen, whatever time their territories have to spare.
pub fn Edition.looks_like(self, other: Edition) -> Bool {
  @lines == other.lines
    and (@territory.roll_row_frames == other.territory.roll_row_frames
      or @lines.all(line => line.place is :card))
}

// The frame at which this line's heading appears, or the line itself if it has none.
pub fn Line.top(self, territory: Territory) -> Int {
  claim result == top_of(territory, self)

  if @place is :roll and @heading is not none { @start - territory.roll_row_frames } else { @start }
}

// The frame by which all of this line has left the screen.
pub fn Line.end(self, territory: Territory) -> Int {
  claim result >= @start + @frames

  match @place {
    :card => @start + @frames
    :roll => @start + @frames + @size * territory.roll_row_frames
  }
}

// ## What an edition has to be

pub spec fn is_good(brief: Brief, lines: [Line]) -> Bool {
  has_each_credit_once(brief.credits, lines)
    and is_laid_out(brief.territory, lines)
    and keeps_each_condition(brief.conditions, lines)
    and is_headed(brief.running_order, lines)
}

pub spec fn is_laid_out(territory: Territory, lines: [Line]) -> Bool {
  every line in lines { fits(territory, line) }
    and has_no_overlaps(territory, lines)
    and has_no_gaps(territory, lines)
}

spec fn has_each_credit_once(credits: [Credit], lines: [Line]) -> Bool {
  every credit in credits {
    any line in lines { line.credit == credit }
  }
    and every line in lines { credits.has(line.credit) }
    and has_no_repeats(lines)
}

pub spec fn has_no_repeats(lines: [Line]) -> Bool {
  every i in 0..lines.size {
    every j in 0..lines.size {
      if lines[i].credit.id == lines[j].credit.id { i == j }
    }
  }
}

// A heading takes one row.
spec fn top_of(territory: Territory, line: Line) -> Int {
  line.start
    - if line.place is :roll and line.heading is not none { territory.roll_row_frames } else { 0 }
}

spec fn fits(territory: Territory, line: Line) -> Bool {
  match line.place {
    :card => line.start + line.frames <= territory.frames
      and line.frames >= territory.min_card_frames
      and line.row + line.size <= territory.card_rows
    :roll => line.start + line.frames + line.size * territory.roll_row_frames <= territory.frames
      and line.frames == territory.roll_screen_frames
      and top_of(territory, line) >= 0
  }
}

// Whether `later` is read after `earlier`, and neither it nor its heading is drawn over that.
spec fn is_clear_of(territory: Territory, earlier: Line, later: Line) -> Bool {
  match earlier.place {
    :card => top_of(territory, later) >= earlier.start + earlier.frames
      or (is_same_card(earlier, later) and later.row >= earlier.row + earlier.size)
    :roll => later.place is :roll
      and top_of(territory, later) >= earlier.start + earlier.size * territory.roll_row_frames
  }
}

spec fn is_same_card(a: Line, b: Line) -> Bool {
  a.place is :card and b.place is :card and a.start == b.start and a.frames == b.frames
}

spec fn has_no_overlaps(territory: Territory, lines: [Line]) -> Bool {
  every j in 0..lines.size {
    every i in 0..j { is_clear_of(territory, lines[i], lines[j]) }
  }
}

// Whether `next` leaves no blank rows or frames after `line`.
spec fn is_close_behind(territory: Territory, line: Line, next: Line) -> Bool {
  if is_same_card(line, next) { return next.row <= line.row + line.size }
  match line.place {
    :card => top_of(territory, next) <= line.start + line.frames
    :roll => top_of(territory, next) <= line.start + line.size * territory.roll_row_frames
  }
}

spec fn has_no_gaps(territory: Territory, lines: [Line]) -> Bool {
  every i in 1..lines.size { is_close_behind(territory, lines[i - 1], lines[i]) }
}

// Whether the line at `at` begins an unbroken stretch of one department in the roll.
spec fn opens_a_stretch(order: RunningOrder, lines: [Line], at: Int) -> Bool {
  line = lines.get(at) else return false
  if order.departments.is_empty() or line.place is :card { return false }
  above = lines.get(at - 1) else return true
  above.place is :card
    or order.department_of(above.credit.role) != order.department_of(line.credit.role)
}

// Each stretch has its department's heading, and there are no others.
pub spec fn is_headed(order: RunningOrder, lines: [Line]) -> Bool {
  every at in 0..lines.size {
    if opens_a_stretch(order, lines, at) {
      lines[at].heading == order.heading_of(order.department_of(lines[at].credit.role))
    } else {
      lines[at].heading is none
    }
  }
}

// Rule 10 of NOTES.md, as the audience sees it: the nearest heading above a name is its own.
pub proof fn is_under_own_heading(order: RunningOrder, lines: [Line], at: Int) {
  require is_headed(order, lines) and not order.departments.is_empty()
  require 0 <= at < lines.size and lines[at].place is :roll
  claim any top in 0..=at {
    lines[top].heading == order.heading_of(order.department_of(lines[at].credit.role))
      and every i in top + 1..=at { lines[i].heading is none }
  }

  if not opens_a_stretch(order, lines, at) { is_under_own_heading(order, lines, at - 1) }
}

spec fn is_read_before(a: Line, b: Line) -> Bool {
  a.start < b.start or (a.start == b.start and a.row < b.row)
}

spec fn is_never_seen_with(a: Line, b: Line) -> Bool {
  a.start + a.frames <= b.start or b.start + b.frames <= a.start
}

// Whether the line at `at` gets what `term` promises it.
spec fn keeps(lines: [Line], at: Int, term: Term) -> Bool {
  line = lines.get(at) else return false
  match term {
    :on_card => line.place is :card
    :alone => line.place is :card
      and every i in 0..lines.size { i == at or is_never_seen_with(line, lines[i]) }
    :first => line.place is :card
      and every i in 0..lines.size { i == at or is_read_before(line, lines[i]) }
    :last => line.place is :card and every i in 0..lines.size {
      i == at or lines[i].place is :roll or is_read_before(lines[i], line)
    }
    :before(named) => every other in lines {
      if other.credit.id == named.other { is_read_before(line, other) }
    }
    :same_card_as(named) => every other in lines {
      if other.credit.id == named.other { is_same_card(line, other) }
    }
    :as_long_as(named) => every other in lines {
      if other.credit.id == named.other { line.frames == other.frames }
    }
    :as_large_as(named) => every other in lines {
      if other.credit.id == named.other { line.size >= other.size }
    }
    :min_frames(least) => line.frames >= least.frames
    :min_size(least) => line.size >= least.size
  }
}

pub spec fn gives(lines: [Line], credit: Str, term: Term) -> Bool {
  every at in 0..lines.size {
    if lines[at].credit.id == credit { keeps(lines, at, term) }
  }
}

spec fn keeps_each_condition(conditions: [Condition], lines: [Line]) -> Bool {
  every condition in conditions { gives(lines, condition.credit, condition.term) }
}

// ## The check

pub fn meets(brief: Brief, lines: [Line]) -> Bool {
  claim result == is_good(brief, lines)

  positions = positions_by_id(lines) else return false
  has_just(brief.credits, lines, positions)
    and lines.all(line => has_room(brief.territory, line))
    and is_in_sequence(brief.territory, lines)
    and keeps_all(brief, lines, positions)
    and has_its_headings(brief.running_order, lines)
}

spec fn locates(positions: Map<Text, Int>, lines: [Line]) -> Bool {
  every i in 0..lines.size { positions.get(lines[i].credit.id) == i }
    and every id, at in positions { 0 <= at < lines.size and lines[at].credit.id == id }
}

// Returns none if a credit has two lines.
fn positions_by_id(lines: [Line]) -> Map<Text, Int>? {
  claim if result is some(found) { locates(found, lines) } else { not has_no_repeats(lines) }

  var positions = Map<Text, Int>()
  for at, line in lines {
    // The map covers just the lines so far.
    invariant locates(positions, lines[..at])

    if positions.has(line.credit.id) { return none }
    positions[line.credit.id] = at
  }

  positions
}

fn has_just(credits: [Credit], lines: [Line], positions: Map<Text, Int>) -> Bool {
  proved require locates(positions, lines)
  claim result == has_each_credit_once(credits, lines)

  var is_promised = List.filled(lines.size, false)
  for done, credit in credits {
    invariant every i in 0..lines.size { is_promised[i] == credits[..done].has(lines[i].credit) }

    at = positions.get(credit.id) else return false
    if lines[at].credit != credit { return false }
    is_promised[at] = true
  }

  not is_promised.has(false)
}

fn has_room(territory: Territory, line: Line) -> Bool {
  claim result == fits(territory, line)

  if line.end(territory) > territory.frames { return false }
  match line.place {
    :card =>
      line.frames >= territory.min_card_frames and line.row + line.size <= territory.card_rows
    :roll => line.frames == territory.roll_screen_frames and line.top(territory) >= 0
  }
}

fn is_in_sequence(territory: Territory, lines: [Line]) -> Bool {
  claim result == (has_no_overlaps(territory, lines) and has_no_gaps(territory, lines))

  for at, line in lines {
    // Being clear of one another is transitive, so it's enough to compare neighbors.
    invariant has_no_overlaps(territory, lines[..at]) and has_no_gaps(territory, lines[..at])

    if at > 0 and not follows(territory, lines[at - 1], line) { return false }
  }

  true
}

fn follows(territory: Territory, previous: Line, line: Line) -> Bool {
  if share_a_card(previous, line) { return line.row == previous.row + previous.size }
  match previous.place {
    :card => line.top(territory) == previous.start + previous.frames
    :roll => line.place is :roll
      and line.top(territory) == previous.start + previous.size * territory.roll_row_frames
  }
}

fn share_a_card(a: Line, b: Line) -> Bool {
  a.place is :card and b.place is :card and a.start == b.start and a.frames == b.frames
}

fn has_its_headings(order: RunningOrder, lines: [Line]) -> Bool {
  claim result == is_headed(order, lines)

  if order.departments.is_empty() { return lines.all(line => line.heading is none) }
  department_of = order.departments_of(lines.map(line => line.credit.role[..]))
  for at, line in lines {
    goes_on = at > 0 and lines[at - 1].place is :roll and department_of[at - 1] == department_of[at]
    if line.place is :card or goes_on {
      if line.heading is not none { return false }
    } else if line.heading != order.heading_of(department_of[at]) {
      return false
    }
  }

  true
}

fn keeps_all(brief: Brief, lines: [Line], positions: Map<Text, Int>) -> Bool {
  proved require locates(positions, lines) and has_no_overlaps(brief.territory, lines)
  claim result == keeps_each_condition(brief.conditions, lines)

  for condition in brief.conditions {
    at = positions.get(condition.credit) else continue
    if not is_kept(brief.territory, lines, positions, at, condition.term) { return false }
  }

  true
}

// The lines are in sequence, so a line's neighbors stand for all of the others.
fn is_kept(
  territory: Territory,
  lines: [Line],
  positions: Map<Text, Int>,
  at: Int,
  term: Term,
) -> Bool {
  proved require 0 <= at < lines.size and locates(positions, lines)
  proved require has_no_overlaps(territory, lines)
  claim result == keeps(lines, at, term)

  line = lines[at]
  is_last = at == lines.size - 1
  match term {
    :on_card => line.place is :card
    :alone => line.place is :card
      and (at == 0 or not share_a_card(lines[at - 1], line))
      and (is_last or not share_a_card(line, lines[at + 1]))
    :first => line.place is :card and at == 0
    :last => line.place is :card and (is_last or lines[at + 1].place is :roll)
    :before(named) => at < (positions.get(named.other) else return true)
    :same_card_as(named) => share_a_card(line, lines[positions.get(named.other) else return true])
    :as_long_as(named) => line.frames == lines[positions.get(named.other) else return true].frames
    :as_large_as(named) => line.size >= lines[positions.get(named.other) else return true].size
    :min_frames(least) => line.frames >= least.frames
    :min_size(least) => line.size >= least.size
  }
}
