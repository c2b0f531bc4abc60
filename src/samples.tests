// Small briefs for tests, in which a credit's id is also its name.
import random
import unicode
import ./brief {
  Brief, Condition, Credit, Frames, MinFrames, MinSize, Other, Term, Territory, TypeSize,
}
import ./ranking { Sorting }
import ./text_rules { Label, label_key }

pub const roomy = Territory { frames: 10_000 }

pub fn credit(id: Str) -> Credit { Credit { id, name: id, role: "Animator" } }

// The conditions' ids are "0", "1" and so on.
pub fn brief_of(ids: Str, terms: [(Str, Term)], territory: Territory = roomy) -> Brief {
  var conditions = List<Condition>()
  for at, (id, term) in terms { conditions.push(Condition { id: "{at}", credit: id, term }) }
  Brief { territory, credits: ids.words().map(id => credit(id)), conditions }
}

// As in a film whose credits were entered in this order, with no surnames, and never changed.
pub fn as_entered(brief: Brief) -> Sorting {
  roles = Set.of(brief.credits.map(entered => label_key(entered.role)))
  Sorting { roles: roles.keys(), surnames: Map() }
}

pub fn before(other: Str) -> Term { :before(Other { other }) }
pub fn same_card_as(other: Str) -> Term { :same_card_as(Other { other }) }
pub fn as_long_as(other: Str) -> Term { :as_long_as(Other { other }) }
pub fn as_large_as(other: Str) -> Term { :as_large_as(Other { other }) }
pub fn min_frames(frames: Frames) -> Term { :min_frames(MinFrames { frames }) }
pub fn min_size(size: TypeSize) -> Term { :min_size(MinSize { size }) }

pub fn random_term(edit rng: random.Rng, other: Str) -> Term {
  match rng.below(16) {
    0..=2 => :on_card
    3 => :alone
    4 => :first
    5 => :last
    6..=8 => before(other)
    9 => same_card_as(other)
    10 => as_long_as(other)
    11 => as_large_as(other)
    12 => min_size(2 + rng.below(2))
    else => min_frames(60 + 30 * rng.below(6))
  }
}

// Each character that a label may have, in ranges that are given by their first and last.
fn chars_in(bounds: [Int]) -> List<Text> {
  var found = List<Text>()
  for range in bounds.chunks(2) {
    for code in range[0]..=range[1] {
      char = Char.of(u32(code)) else panic("it's a character")
      if Label.of("a{char}") is not none { found.push("{char}") }
    }
  }

  found
}

fn chars_that_are(property: Str) -> List<Text> {
  chars_in(unicode.property_ranges(property) else panic("Unicode has that property"))
}

pub fn chars_in_category(name: Str) -> List<Text> {
  chars_in(unicode.category_ranges(name) else panic("Unicode has that category"))
}

pub fn spaces() -> List<Text> { chars_that_are("White_Space") }
pub fn invisibles() -> List<Text> { chars_that_are("Default_Ignorable_Code_Point") }

// All that README.md says can't be seen, apart from spaces.
pub fn blanks() -> List<Text> { invisibles() + chars_in_category("M") + ["\u{2800}"] }

// The code points of the controls, the separators of lines and paragraphs, and all that changes the
// direction of text.
pub fn controls() -> List<Int> {
  bounds = (unicode.category_ranges("Cc") else panic("Unicode has that category"))
    + (unicode.property_ranges("Bidi_Control") else panic("Unicode has that property"))
    + [0x2028, 0x2029]
  bounds.chunks(2)
    .list()
    .flat_map(range => List.filled_by(range[1] - range[0] + 1, at => range[0] + at))
}
