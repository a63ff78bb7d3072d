// A supplier, as it's saved. Askers type its name, so it's filed under a key that doesn't depend on
// how they spell that.
import calls
import text_search
import unicode
import server/store

pub type SupplierName = Text
  where not it.is_blank() and it.char_count() <= 80,
    "Enter the supplier's name, in up to 80 characters."

pub data Supplier {
  name: SupplierName,
  main_key: Text,  // its own key, unless it's been merged into another supplier
  added_at: Moment,
  is_suggested: Bool = false,
}

pub data SupplierIndexes { main_key: store.Index<Text> }

pub SupplierIndexes is store.Indexes<Text, Supplier> {
  fn add_keys(edit self, _key: Text, row: Supplier) { @main_key.add(row.main_key) }
}

// Whether an approver will see the name that it's filed under. This isn't part of `SupplierName`,
// since that has to accept whatever has been saved.
pub fn is_legible(name: Str) -> Bool {
  not name.chars.list().any(c => reorders_text(c)) and not visible_part(name).is_blank()
}

pub fn check_is_legible(name: Str, field: Str) {
  if not is_legible(name) {
    fail calls.invalid(
      "That name has hidden characters. Type it again, without pasting.",
      field: field,
    )
  }
}

fn reorders_text(c: Char) -> Bool { c is '\u{202a}'..='\u{202e}' | '\u{2066}'..='\u{2069}' }

pub fn visible_part(name: Str) -> Text {
  unicode.split_where(name, unicode.is_default_ignorable).join("")
}

const filler_words: [Str] = ["the", "and"]

const legal_forms: [Str] = [
  "ag", "bv", "co", "company", "corp", "corporation", "gmbh", "inc", "incorporated", "limited",
  "llc", "llp", "ltd", "plc", "pty", "sa",
]

// Leaves out case, accents, spaces, punctuation and a legal form at the end.
pub fn key_of(name: Str) -> Text {
  var words = words_of(name).filter(word => not filler_words.has(word))
  while legal_form_size(words) is some(size) { words.truncate(words.size - size) }

  if words.is_empty() { unicode.name_key(name) } else { words.join("") }
}

fn words_of(name: Str) -> List<Text> {
  // NFKC would turn the two signs into letters. The third is a space with no width.
  spaced = unicode.split_where(name, c => c is '™' | '℠' | '\u{200b}').join(" ")
  folded = text_search.fold(unicode.nfkc(visible_part(spaced)))
  unicode
    .split_where(folded, c => c != '.' and not unicode.is_word_char(c))
    .flat_map(run => split_at_periods(run))
}

// A period ends a word, as in "Co.Ltd.", unless it's inside one that's left out, as in "S.A.".
fn split_at_periods(run: Str) -> List<Text> {
  parts = run.split('.').list().filter(part => not part.is_empty()).map(part => Text(part))
  joined = parts.join("")
  if legal_forms.has(joined) or filler_words.has(joined) { [joined] } else { parts }
}

// How many words at the end are a legal form, if it has one that isn't the whole name. It may be
// spelled out, as in "S. A.", but not as the end of "U. S. A.".
fn legal_form_size(words: [Text]) -> Int? {
  if words.size > 1 and legal_forms.has(words[words.size - 1]) { return 1 }

  for start in reverse 1..words.size {
    if not is_initial(words[start]) { break }
    size = words.size - start
    if legal_forms.has(words[start..].join("")) and (size > 2 or not is_initial(words[start - 1])) {
      return size
    }
  }

  none
}

fn is_initial(word: Str) -> Bool { word.char_count() == 1 }

// A key that's ready to be compared, since the queue compares each with thousands of others.
pub type Look {
  shapes: List<Char>,
  core: Text,
  shape_bits: u64,  // has a bit set for each of the shapes
}

// With this many bits, no two Latin letters or digits share one.
const shape_bit_count = 39

pub fn Look.new(key: Str) -> Look {
  shapes = key.chars.list().map(letter => shape_of(letter))
  var shape_bits: u64 = 0
  for shape in shapes { shape_bits |= u64(1) << (Int(shape) % shape_bit_count) }
  Look { shapes, core: core_of(key), shape_bits }
}

// Whether two keys may be one supplier's, because one is drawn like the other, begins with it, is a
// typo of it, or is its name with the words run together. That's only a guess, so an approver has
// the last word.
fn Look.is_like(self, other: Look) -> Bool {
  (a, b) = (@shapes[..], other.shapes[..])
  if @core == other.core { return true }

  shorter = min(a.size, b.size)
  if shorter < 4 { return a == b }

  // A typo loses at most one shape and brings in at most one, which rules out most pairs quickly.
  lost = (@shape_bits & ~other.shape_bits).count_ones()
  gained = (other.shape_bits & ~@shape_bits).count_ones()
  max_typos = if shorter < 8 { 1 } else { 2 }
  (min(lost, gained) == 0 and a[..shorter] == b[..shorter])
    or (max(lost, gained) <= max_typos and is_within(max_typos, a, b))
}

pub fn any_look_alike(looks: [Look], others: [Look]) -> Bool {
  looks.any(look => others.any(other => look.is_like(other)))
}

// The Latin letter that a digit, or a Cyrillic or Greek letter, can pass for in one case or the
// other. A capital i passes for an l.
table shape_of(letter: Char) -> Char {
  'а' or 'α'                      => 'a'
  'в' or 'β'                      => 'b'
  'с'                             => 'c'
  'ԁ'                             => 'd'
  'е' or 'ε'                      => 'e'
  'н' or 'һ' or 'η'               => 'h'
  'ј' or 'ϳ'                      => 'j'
  'к' or 'κ'                      => 'k'
  'i' or '1' or 'і' or 'ӏ' or 'ι' => 'l'
  'м' or 'μ'                      => 'm'
  'ν'                             => 'n'
  '0' or 'о' or 'ο'               => 'o'
  'р' or 'ρ'                      => 'p'
  'ԛ'                             => 'q'
  'ѕ'                             => 's'
  'т' or 'τ'                      => 't'
  'ѵ'                             => 'v'
  'ԝ'                             => 'w'
  'х' or 'χ'                      => 'x'
  'у' or 'ү' or 'υ'               => 'y'
  'ζ'                             => 'z'
  else                            => letter
}

// A key without the words that `key_of` leaves out, even where they're inside another. That would
// go too far for a total, since it can't tell "PetCo" from "Costco".
fn core_of(key: Str) -> Text {
  var core = Text(key)
  for word in filler_words { core = core.replace(word, "") }
  while legal_forms.first_where(form => core.size > form.size and core.ends_with(form))
      is some(form) {
    core.truncate(core.size - form.size)
  }

  if core.is_empty() { key } else { core }
}

type Typos = Int where 0 <= it <= 2

// Whether this many typos can turn one name into the other. Each adds, drops or replaces a letter,
// or swaps two neighbors.
fn is_within(typos: Typos, a: [Char], b: [Char]) -> Bool {
  decreases typos

  var same = 0
  while same < min(a.size, b.size) and a[same] == b[same] { same += 1 }

  (left, right) = (a[same..], b[same..])
  if left.is_empty() or right.is_empty() { return left.size + right.size <= typos }
  if typos == 0 { return false }

  // The typos that are left have to make up the difference in length.
  (spare, gap) = (typos - 1, left.size - right.size)
  is_swap = left.get(1) == right[0] and right.get(1) == left[0]
  ((gap + 1).abs() <= spare and is_within(spare, left, right[1..]))
    or ((gap - 1).abs() <= spare and is_within(spare, left[1..], right))
    or (gap.abs() <= spare and is_within(spare, left[1..], right[1..]))
    or (is_swap and is_within(spare, left[2..], right[2..]))
}
