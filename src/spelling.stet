// What names and numbers have in common, as people type them.
import unicode

// Leaves out case. Turkish pairs i with İ and ı with I, so all four are one letter here. Other
// accents still count.
pub fn caseless(text: Str) -> Text {
  var key = "", letter = ' '
  for c in unicode.nfd(unicode.name_key(text)).replace("ı", "i").chars {
    if unicode.mark_category(c) is none { letter = c }
    if letter != 'i' or c != dot_above { key.push_char(c) }
  }

  unicode.nfc(key)
}

const dot_above = '\u{307}'
