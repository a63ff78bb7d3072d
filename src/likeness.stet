// Guesses whether two suppliers are one. That only decides a warning, and with it whether a buyer
// has to count both totals. It's keys.stet that decides which total a request joins.
import ./keys { filler_words, legal_forms, without_blanks }

// A key that's ready to be compared, since the queue compares each with thousands of others.
pub type Look {
  shapes: List<Char>,  // what each letter can pass for
  core: List<Char>,    // those, without any filler word or legal form that's run into them
  shape_bits: u64,     // has a bit set for each of the shapes
  is_legal_form: Bool,
  is_filler_typo: Bool,
}

// With this many bits, no two Latin letters or digits share one.
const shape_bit_count = 39

pub fn Look.new(key: Str) -> Look {
  shapes = shapes_of(without_blanks(key))
  var shape_bits: u64 = 0
  for shape in shapes { shape_bits |= u64(1) << (Int(shape) % shape_bit_count) }
  Look {
    shapes,
    core: core_of(shapes),
    shape_bits,
    is_legal_form: legal_shapes.has(shapes),
    is_filler_typo: is_typo_of(filler_shapes, shapes),
  }
}

pub fn any_look_alike(looks: [Look], others: [Look]) -> Bool {
  looks.any(look => others.any(other => look.is_like(other)))
}

// There are four kinds of likeness, and two of them go one way.
fn Look.is_like(self, other: Look) -> Bool {
  @is_drawn_like(other)
    or @is_few_typos_from(other)
    or (@begins_with(other) or other.begins_with(self))
    or (@keeps_mistyped_word(other) or other.keeps_mistyped_word(self))
}

// As "lBM" is like "IBM", and "Petco" like "Pet Co".
fn Look.is_drawn_like(self, other: Look) -> Bool { @core == other.core }

// In a shorter name than this, one typo or the same start is likely to be chance.
const min_letters = 4

// As "Stapels" is from "Staples".
fn Look.is_few_typos_from(self, other: Look) -> Bool {
  shorter = min(@shapes.size, other.shapes.size)
  typos = if shorter < 8 { 1 } else { 2 }
  shorter >= min_letters
    and @may_be_within(typos, other)
    and is_within(typos, @shapes, other.shapes)
}

// As "Harbor Print" begins with "Harbor".
fn Look.begins_with(self, other: Look) -> Bool {
  @may_contain(other) and other.shapes.size >= min_letters and @shapes.starts_with(other.shapes)
}

// Whether this has kept a word that the other's key left out, as "Teh Home Depot" has.
fn Look.keeps_mistyped_word(self, other: Look) -> Bool {
  // "Teh Limited" is filed under just its first word, and "The Limited" under its second.
  if @is_filler_typo and other.is_legal_form { return true }
  @may_contain(other) and adds_mistyped_word(other.shapes, @shapes)
}

// ## Shortcuts
// These rule out most pairs by their bits alone, and never change an answer.

fn Look.may_contain(self, other: Look) -> Bool { other.shape_bits & ~@shape_bits == 0 }

// A typo loses at most one shape, and brings in at most one.
fn Look.may_be_within(self, typos: Typos, other: Look) -> Bool {
  (@shape_bits & ~other.shape_bits).count_ones() <= typos
    and (other.shape_bits & ~@shape_bits).count_ones() <= typos
}

// ## Shapes

fn shapes_of(key: Str) -> List<Char> { key.chars.list().map(letter => shape_of(letter)) }

const filler_shapes: List<List<Char>> = filler_words.map(word => shapes_of(word))
const legal_shapes: List<List<Char>> = legal_forms.map(form => shapes_of(form))

// The Latin letter or digit that a character can pass for, in one case or the other. A capital i
// passes for an l.
table shape_of(letter: Char) -> Char {
  'а' or 'α'                      => 'a'
  'в' or 'β'                      => 'b'
  'с'                             => 'c'
  'ԁ'                             => 'd'
  'е' or 'ε'                      => 'e'
  'н' or 'һ' or 'η'               => 'h'
  'ј' or 'ϳ'                      => 'j'
  'к' or 'κ'                      => 'k'
  'i' or '1' or 'і' or 'ӏ' or 'ι' => 'l'
  'м' or 'μ'                      => 'm'
  'ν'                             => 'n'
  '0' or 'о' or 'ο'               => 'o'
  'р' or 'ρ'                      => 'p'
  'ԛ'                             => 'q'
  'ѕ'                             => 's'
  'т' or 'τ'                      => 't'
  'ѵ'                             => 'v'
  'ԝ'                             => 'w'
  'х' or 'χ'                      => 'x'
  'у' or 'ү' or 'υ'               => 'y'
  'ζ'                             => 'z'
  'з'                             => '3'
  else                            => letter
}

// The shapes without the words that a key leaves out, even where they're inside another. That
// would go too far for a total, since it can't tell "PetCo" from "Costco".
fn core_of(shapes: [Char]) -> List<Char> {
  var core = List<Char>()

  // Leaving out one word can make another, as "Smith and Edwards" does.
  for shape in shapes {
    core.push(shape)
    if filler_shapes.first_where(word => core.ends_with(word)) is some(word) {
      core.truncate(core.size - word.size)
    }
  }

  while legal_shapes.first_where(form => core.size > form.size and core.ends_with(form))
      is some(form) {
    core.truncate(core.size - form.size)
  }

  if core.is_empty() { shapes } else { core }
}

// ## Typos

// Whether `long` is `short` with a word that `key_of_supplier` would have left out but for a typo.
// The word may begin anywhere, since a key has no spaces.
fn adds_mistyped_word(short: [Char], long: [Char]) -> Bool {
  extra = long.size - short.size
  if short.is_empty() or extra <= 0 { return false }

  same = shared_start(short, long)
  if same == short.size and is_mistyped_ending(long[same..]) { return true }

  for at in reverse 0..=same {
    if long[at + extra..] != short[at..] { break }
    if is_typo_of(filler_shapes, long[at..at + extra]) { return true }
  }

  false
}

// A mistyped word at the end also keeps the legal forms before it, as in "Co Ldt".
fn is_mistyped_ending(ending: [Char]) -> Bool {
  decreases ending.size

  if is_typo_of(filler_shapes, ending) or is_typo_of(legal_shapes, ending) { return true }

  // allow(deep-input): Each call takes off one legal form, and a name has at most 80 characters.
  legal_shapes.any(form => ending.starts_with(form) and is_mistyped_ending(ending[form.size..]))
}

fn is_typo_of(words: [List<Char>], typed: [Char]) -> Bool {
  words.any(word => (word.size - typed.size).abs() <= 1 and is_within(1, word, typed))
}

type Typos = Int where 0 <= it <= 2

// Whether this many typos can turn one name into the other. Each adds, drops or replaces a letter,
// or swaps two neighbors.
fn is_within(typos: Typos, a: [Char], b: [Char]) -> Bool {
  decreases typos

  same = shared_start(a, b)
  (left, right) = (a[same..], b[same..])
  if left.is_empty() or right.is_empty() { return left.size + right.size <= typos }
  if typos == 0 { return false }

  // The typos that are left have to make up the difference in length.
  (spare, gap) = (typos - 1, left.size - right.size)
  is_swap = left.get(1) == right[0] and right.get(1) == left[0]
  ((gap + 1).abs() <= spare and is_within(spare, left, right[1..]))
    or ((gap - 1).abs() <= spare and is_within(spare, left[1..], right))
    or (gap.abs() <= spare and is_within(spare, left[1..], right[1..]))
    or (is_swap and is_within(spare, left[2..], right[2..]))
}

// How many letters two names begin with that are the same.
fn shared_start(a: [Char], b: [Char]) -> Int {
  var same = 0
  while same < min(a.size, b.size) and a[same] == b[same] { same += 1 }
  same
}
