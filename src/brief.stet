// What the studios have promised, and the room that a territory has for it.
import json { Json }
import unicode
import ./departments { no_departments, RunningOrder }

// Text that goes on the screen or in a list, such as a name or a role.
pub type Label = Printable where is_label(it), "must be one line of 1 to 200 characters"
type Printable = Text where is_printable(it), "must be one line, with no control characters"

// What a request may give as a title, a studio or a note.
pub type UnmarkedLabel = Label
  where not it.chars.any(char => is_direction_mark(char)),
    "must be one line, with no control characters"

fn is_label(text: Str) -> Bool {
  text.char_count() <= 200 and not unicode.trim(text).is_empty()
}

fn is_printable(text: Str) -> Bool {
  not text.chars.any(char => char.is_unsafe_to_print() and not is_direction_mark(char))
}

// Hebrew and Arabic text often has these. Unlike an override, they can't reverse a word's letters.
fn is_direction_mark(char: Char) -> Bool { char is '\u{200e}' | '\u{200f}' | '\u{61c}' }

// Labels with one key are the same name, role or heading. README.md lists the ways in which they
// may differ.
pub fn label_key(label: Str) -> Text {
  visible = unicode.split_where(label, char => unicode.is_default_ignorable(char)).join("")
  key_of_words(unicode.words(unicode.fold_full(unicode.nfd(visible))))
}

fn key_of_words(words: [Str]) -> Text {
  var key = "", wants_space = false
  for word in words {
    (first, _) = word.decode_char(0) else panic("a word isn't empty")
    if wants_space and needs_spaces(first) { key.push(' ') }

    var letter = first  // the one that an accent would be on
    for char in word.chars {
      if not is_accent(char) {
        letter = usual_form(char)
        key.push_char(letter)
      } else if not ignores_accent(letter, char) {
        key.push_char(char)
      }
    }

    wants_space = needs_spaces(letter)
  }

  key
}

// A mark that belongs to one script, such as a vowel sign in Hindi or Thai, is part of the
// spelling.
pub fn is_accent(char: Char) -> Bool { unicode.script(char) is :inherited }

// Turkish capitals put a dot on I, and Greek ones drop their accents.
fn ignores_accent(letter: Char, accent: Char) -> Bool {
  (letter == 'i' and accent == '\u{307}') or unicode.script(letter) is :greek
}

table usual_form(char: Char) -> Char {
  'ı'               => 'i'
  '’' or '‘' or 'ʼ' => '\''
  else              => char
}

// Unicode gives the Japanese letters that are listed here no script of their own.
fn needs_spaces(char: Char) -> Bool {
  unicode.script(char) is not :han | :hiragana | :katakana | :hangul
    and char is not 'ー' | 'ｰ' | 'ﾞ' | 'ﾟ' | '〆'
}

// `Label` doesn't ask for this, since labels that are already stored have to stay readable.
pub fn can_be_seen(label: Str) -> Bool { label.chars.any(char => not is_blank(char)) }

fn is_blank(char: Char) -> Bool {
  char.is_space()
    or unicode.is_default_ignorable(char)
    or char == '\u{2800}'  // the braille blank
    or unicode.category(char) is :nonspacing_mark | :spacing_mark | :enclosing_mark
}

// The limit is over eleven hours at 24 frames a second.
pub type Frames = Int where 1 <= it <= 1_000_000

// Prominence: how many rows of ordinary type a name is tall.
pub type TypeSize = Int where 1 <= it <= 4
pub type CardRows = Int where 1 <= it <= 100

// A territory's running time, and how fast its audience can be asked to read.
pub data Territory is Json {
  frames: Frames,                    // allotted to the whole of the credits
  min_card_frames: Frames = 72,      // the least time that a title card is held
  card_rows: CardRows = 4,           // the room on one title card
  roll_row_frames: Frames = 6,       // the time that the roll takes to move up by one row
  roll_screen_frames: Frames = 120,  // the time that a line of the roll takes to cross the screen
}

pub data Credit is Json { id: Text, name: Label, role: Label }

// What a contract says of one credit. README.md defines each term, as `edition.keeps` does.
pub type Term =
  | on_card
  | alone
  | first
  | last
  | before(Other)
  | same_card_as(Other)
  | as_long_as(Other)
  | as_large_as(Other)
  | min_frames(MinFrames)
  | min_size(MinSize)

pub Term is Json { tag = :member("kind") }

pub data Other { other: Text }  // the id of another credit
pub data MinFrames { frames: Frames }
pub data MinSize { size: TypeSize }

// The other credit that this term names.
pub fn Term.other(self) -> Str? {
  match self {
    :before(named) | :same_card_as(named) | :as_long_as(named) | :as_large_as(named) => named.other
    :on_card | :alone | :first | :last | :min_frames(_) | :min_size(_) => none
  }
}

pub data Condition { id: Text, credit: Text, term: Term }

// All that one territory's edition has to satisfy. A condition that names a credit which isn't in
// the brief asks for nothing.
pub data Brief {
  territory: Territory,
  credits: List<Credit>,
  conditions: List<Condition>,
  running_order: RunningOrder = no_departments,
  roles: List<Text> = [],  // the keys of the credits' roles, in the film's order for unlisted ones
  surnames: Map<Text, Text> = Map(),  // by id, for the credits that were given one
}
