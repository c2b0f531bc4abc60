// The rules for text: what a label may be, which spellings of it match, and whether it can be seen.
import unicode

// ## What a label may be

// Text that goes on the screen or in a list, such as a name or a role. It's two types so that each
// refusal has its own message.
pub type Label = Printable where has_allowed_length(it), "must be one line of 1 to 200 characters"
type Printable = Text where is_printable(it), "must be one line, with no control characters"

// What a request may give as a title, a studio or a note.
pub type UnmarkedLabel = Label
  where not it.chars.any(char => is_direction_mark(char)),
    "must be one line, with no control characters"

// A text of nothing but spaces counts as empty.
fn has_allowed_length(text: Str) -> Bool {
  text.char_count() <= 200 and not unicode.trim(text).is_empty()
}

fn is_printable(text: Str) -> Bool {
  not text.chars.any(char => char.is_unsafe_to_print() and not is_direction_mark(char))
}

// Hebrew and Arabic text often has these. Unlike an override, they can't reverse a word's letters.
fn is_direction_mark(char: Char) -> Bool { char is '\u{200e}' | '\u{200f}' | '\u{61c}' }

// ## Spellings that match

// Labels with one key are the same name, role or heading. README.md lists the ways in which they
// may differ.
pub fn label_key(label: Str) -> Text {
  visible = unicode.split_where(label, char => unicode.is_default_ignorable(char)).join("")
  key_of_words(unicode.words(unicode.fold_full(unicode.nfd(visible))))
}

fn key_of_words(words: [Str]) -> Text {
  var key = "", wants_space = false
  for word in words {
    (first, _) = word.decode_char(0) else panic("a word isn't empty")
    if wants_space and needs_spaces(first) { key.push(' ') }

    var letter = first  // the one that an accent would be on
    for char in word.chars {
      if not is_accent(char) {
        letter = usual_form(char)
        key.push_char(letter)
      } else if not ignores_accent(letter, char) {
        key.push_char(char)
      }
    }

    wants_space = needs_spaces(letter)
  }

  key
}

// A mark that belongs to one script, such as a vowel sign in Hindi or Thai, is part of the
// spelling.
pub fn is_accent(char: Char) -> Bool { unicode.script(char) is :inherited }

// Turkish capitals put a dot on I, and Greek ones drop their accents.
fn ignores_accent(letter: Char, accent: Char) -> Bool {
  (letter == 'i' and accent == '\u{307}') or unicode.script(letter) is :greek
}

table usual_form(char: Char) -> Char {
  'ı'               => 'i'
  '’' or '‘' or 'ʼ' => '\''
  else              => char
}

// Unicode gives the Japanese letters that are listed here no script of their own.
fn needs_spaces(char: Char) -> Bool {
  unicode.script(char) is not :han | :hiragana | :katakana | :hangul
    and char is not 'ー' | 'ｰ' | 'ﾞ' | 'ﾟ' | '〆'
}

// ## What can be seen

// `Label` doesn't ask for this, since labels that are already stored have to stay readable.
pub fn can_be_seen(label: Str) -> Bool { label.chars.any(char => not is_blank(char)) }

fn is_blank(char: Char) -> Bool {
  char.is_space()
    or unicode.is_default_ignorable(char)
    or char == '\u{2800}'  // the braille blank
    or unicode.category(char) is :nonspacing_mark | :spacing_mark | :enclosing_mark
}
