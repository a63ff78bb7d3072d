// A supplier, as it's saved. Askers type its name, so it's filed under a key that doesn't depend on
// how they spell that.
import text_search
import unicode
import server/store

pub type SupplierName = Text
  where not it.is_blank() and it.char_count() <= 80,
    "Enter the supplier's name, in up to 80 characters."

pub data Supplier {
  name: SupplierName,
  main_key: Text,  // its own key, unless it's been merged into another supplier
  added_at: Moment,
  is_suggested: Bool = false,
}

pub data SupplierIndexes { main_key: store.Index<Text> }

pub SupplierIndexes is store.Indexes<Text, Supplier> {
  fn add_keys(edit self, _key: Text, row: Supplier) { @main_key.add(row.main_key) }
}

const filler_words: [Str] = ["the", "and"]

const legal_forms: [Str] = [
  "ag", "bv", "co", "company", "corp", "corporation", "gmbh", "inc", "incorporated", "limited",
  "llc", "llp", "ltd", "plc", "pty", "sa",
]

// Leaves out case, accents, spaces, punctuation and a legal form at the end.
pub fn key_of(name: Str) -> Text {
  // Periods are dropped first, so that "L.L.C." is one word.
  folded = text_search.fold(unicode.nfkc(name)).replace(".", "")
  var words = unicode.split_where(folded, is_separator)
    .filter(word => not word.is_empty() and not filler_words.has(word))
  while words.size > 1 and legal_forms.has(words[words.size - 1]) { _ = words.pop() }

  if words.is_empty() { unicode.name_key(name) } else { words.join("") }
}

fn is_separator(c: Char) -> Bool {
  c == '_' or unicode.is_default_ignorable(c) or not unicode.is_word_char(c)
}

// Whether two keys may be one supplier's, because one begins with the other or is a typo of it.
// That's only a guess, so an approver has the last word.
pub fn look_alike(a: Str, b: Str) -> Bool {
  shorter = min(a.char_count(), b.char_count())
  if shorter < 4 { return false }

  max_typos = if shorter < 8 { 1 } else { 2 }
  a.starts_with(b) or b.starts_with(a) or typos_between(a, b) <= max_typos
}

// The fewest letters to add, drop or replace to turn one text into the other.
fn typos_between(a: Str, b: Str) -> Int {
  letters = b.chars.list()

  // costs[i] is the answer for as much of `a` as has been read, and the first i letters of `b`.
  var costs = List.filled_by(letters.size + 1, i => Int(i))
  for letter in a.chars {
    var next: List<Int> = [costs[0] + 1]
    for i, other in letters {
      replacing = if letter == other { costs[i] } else { costs[i] + 1 }
      next.push(min(replacing, min(next[i], costs[i + 1]) + 1))
    }

    costs = next
  }

  costs[letters.size]
}
