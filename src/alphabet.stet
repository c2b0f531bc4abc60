// The order of names in an alphabetical department. README.md gives its limits.
import unicode
import ./text_rules { is_accent }

// Names sort as these keys do: by surname, and then by the whole name.
pub fn sort_key(name: Str, surname: Str?) -> (Text, Text) {
  whole = plain(name)
  if surname is some(given) { return (plain(given), whole) }
  (before, last_word) = whole.cut_last(' ')
  (copy (last_word else before), whole)
}

// The label's words, with one space between them, and without case, accents or what can't be seen.
fn plain(label: Str) -> Text {
  var letters = ""
  for char in unicode.nfd(unicode.fold_full(label)).chars {
    if is_accent(char) or unicode.is_default_ignorable(char) { continue }
    letters.push_char(unstroked(char))
  }

  unicode.words(letters).join(" ")
}

// Unicode doesn't split these into a letter and a mark.
table unstroked(char: Char) -> Char {
  'đ'  => 'd'
  'ħ'  => 'h'
  'ı'  => 'i'
  'ł'  => 'l'
  'ø'  => 'o'
  else => char
}
