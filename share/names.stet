// The names that people type. A form shows the message that follows a `where`.
import calls
import unicode

pub type Name = Text
  where not unicode.trim(it).is_empty() and it.char_count() <= 80,
    "Enter a name of up to 80 characters."

// Two names that differ only in case, spacing, their letters' width or invisible marks would be
// taken for the same by a reader.
pub fn are_alike(first: Str, second: Str) -> Bool { key_of(first) == key_of(second) }

// Whether a name would show as nothing. A Name may, since earlier releases saved some that do.
pub fn is_blank(name: Str) -> Bool {
  name.chars.all(c => is_unseen(c) or c == empty_braille_cell or is_control(c))
}

// Refuses a blank name in the words that an empty one gets, unless it's the one that's `saved`.
pub fn check_not_blank(name: Str, saved: Str? = none, field: Str = "name") {
  if name != saved and is_blank(name) {
    fail calls.invalid("Enter a name of up to 80 characters.", field: field)
  }
}

const empty_braille_cell: Char = '\u{2800}'

// unicode.category would add its tables to what the page downloads.
fn is_control(c: Char) -> Bool { c is '\u{0}'..='\u{1f}' | '\u{7f}'..='\u{9f}' }

fn is_unseen(c: Char) -> Bool { c.is_space() or unicode.is_default_ignorable(c) }

fn key_of(name: Str) -> Text {
  var visible = ""
  for c in unicode.nfkc(name).chars {
    if not is_unseen(c) { visible.push_char(c) }
  }

  unicode.name_key(visible)
}

expect are_alike("Hurricane Ada", " hurricane  ADA ")
expect not are_alike("Hurricane Ada", "Hurricane Adam")
expect Name.of("\u{a0}") is none
