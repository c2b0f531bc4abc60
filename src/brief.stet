// What the studios have promised, and the room that a territory has for it.
import unicode

// Text that goes on the screen or in a list, such as a name or a role.
pub type Label = Text where is_label(it), "must be one line of 1 to 200 characters"

fn is_label(text: Str) -> Bool {
  text.char_count() <= 200
    and not unicode.trim(text).is_empty()
    and not text.chars.any(char => char.is_unsafe_to_print())
}
