// Two spellings mean the same thing just if they have the same key. There are three kinds, and each
// leaves out case and whatever can't be seen.
//
// - A department's leaves out little else, since a director types it once.
// - An invoice number's leaves out spaces too, but keeps accents and punctuation.
// - A supplier's leaves out the most, since every asker types it, and it decides which total a
//   request joins. It's the only one that's saved, so see refiling.stet before changing it.
import text_search
import unicode
import ./spelling { caseless, visible_part, with_spaces }

// A run of spaces counts as one.
pub fn key_of_department(name: Str) -> Text {
  caseless(unicode.words(visible_part(name)).join(" "))
}

pub fn key_of_number(number: Str) -> Text { caseless(unicode.words(visible_part(number)).join("")) }

// ## Suppliers

pub const filler_words: [Str] = ["the", "and"]

pub const legal_forms: [Str] = [
  "ag", "bv", "co", "company", "corp", "corporation", "gmbh", "inc", "incorporated", "limited",
  "llc", "llp", "ltd", "plc", "pty", "sa",
]

// Leaves out accents, spaces, punctuation, the filler words, and a legal form at the end.
pub fn key_of_supplier(name: Str) -> Text {
  var words = words_of(name).filter(word => not filler_words.has(word))
  while legal_form_size(words) is some(size) { words.truncate(words.size - size) }

  if words.is_empty() { unicode.name_key(with_spaces(name)) } else { words.join("") }
}

fn words_of(name: Str) -> List<Text> {
  // NFKC would turn the two signs into letters. The third is a space with no width.
  spaced = unicode.split_where(name, c => c is '™' | '℠' | '\u{200b}').join(" ")
  folded = text_search.fold(unicode.nfkc(visible_part(spaced)))
  unicode
    .split_where(folded, c => c != '.' and not unicode.is_word_char(c))
    .flat_map(run => split_at_periods(run))
}

// A period ends a word, as in "Co.Ltd.", unless it's inside one that's left out, as in "S.A.".
fn split_at_periods(run: Str) -> List<Text> {
  parts = run.split('.').list().filter(part => not part.is_empty()).map(part => Text(part))
  joined = parts.join("")
  if legal_forms.has(joined) or filler_words.has(joined) { [joined] } else { parts }
}

// How many words at the end are a legal form, if it has one that isn't the whole name. It may be
// spelled out, as in "S. A.", but not as the end of "U. S. A.".
fn legal_form_size(words: [Text]) -> Int? {
  if words.size > 1 and legal_forms.has(words[words.size - 1]) { return 1 }

  for start in reverse 1..words.size {
    if not is_initial(words[start]) { break }
    size = words.size - start
    if legal_forms.has(words[start..].join("")) and (size > 2 or not is_initial(words[start - 1])) {
      return size
    }
  }

  none
}

fn is_initial(word: Str) -> Bool { word.char_count() == 1 }

// ## Suppliers' keys that were saved with a blank
// Before blanks counted as spaces, a name with no words, such as "&", could keep one in its key.
// Merging that key with today's could change a saved total, so refiling.stet leaves it apart. And
// likeness.stet compares it without its blanks, so that a buyer is held to one limit for both.

pub fn has_blanks(key: Str) -> Bool { with_spaces(key) != key }

pub fn without_blanks(key: Str) -> Text { unicode.trim(with_spaces(key)) }
