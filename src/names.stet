// What can be a name, and which names count as the same.
import unicode

pub type Name = Text where it.chars.any(c => is_legible(c) and not c.is_space()), "can't be blank"

// The plan shows every character that's unsafe to print as U+FFFD, or not at all.
fn is_legible(c: Char) -> Bool {
  not (unicode.is_default_ignorable(c) or c.is_unsafe_to_print() or c == '\u{fffd}')
}

// Names that would look alike in the plan have the same key, as do those that differ only in case.
pub fn name_key(name: Str) -> Text {
  var visible = ""
  for c in name.chars {
    if is_legible(c) {
      visible.push_char(if c.is_space() { ' ' } else { c })
    }
  }

  unicode.name_key(visible)
}

pub fn is_same_name(name: Str, other: Str) -> Bool { name_key(name) == name_key(other) }
