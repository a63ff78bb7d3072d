// What names and numbers have in common, as people type them. The checks here aren't part of
// their types, since those have to accept whatever has been saved.
import calls
import unicode

// Puts a space for each blank, which is a control character or the empty Braille cell.
pub fn with_spaces(text: Str) -> Text {
  unicode.split_where(text, c => c == '\u{2800}' or unicode.category(c) is :control).join(" ")
}

pub fn visible_part(text: Str) -> Text {
  unicode.split_where(with_spaces(text), unicode.is_default_ignorable).join("")
}

pub fn is_visible(text: Str) -> Bool { not visible_part(text).is_blank() }

// Whether an approver will see a supplier's name or an invoice's number as it's filed.
pub fn is_legible(text: Str) -> Bool {
  not text.chars.list().any(c => reorders_text(c)) and is_visible(text)
}

fn reorders_text(c: Char) -> Bool { c is '\u{202a}'..='\u{202e}' | '\u{2066}'..='\u{2069}' }

pub fn check_is_visible(name: Str) {
  if not is_visible(name) { fail calls.invalid("Enter a name that can be seen.") }
}

pub fn check_is_legible(text: Str, field: Str, noun: Str = "name") {
  if not is_legible(text) {
    fail calls.invalid(
      "That {noun} has hidden characters. Type it again, without pasting.",
      field: field,
    )
  }
}

// Leaves out case. Turkish pairs i with İ and ı with I, so all four are one letter here. Other
// accents still count.
pub fn caseless(text: Str) -> Text {
  var key = "", letter = ' '
  for c in unicode.nfd(unicode.name_key(text)).replace("ı", "i").chars {
    if unicode.mark_category(c) is none { letter = c }
    if letter != 'i' or c != dot_above { key.push_char(c) }
  }

  unicode.nfc(key)
}

const dot_above = '\u{307}'
