import sim
import ./keys { Form, Word, Words, key_of_supplier }

fn look_alike(key: Str, other: Str) -> Bool { Look(key).is_like(Look(other)) }

test "a typo or a longer form of a name looks like it, and a short name doesn't" {
  for other in ["harbourprint", "harbroprint", "harborprintshop", "harbor"] {
    expect look_alike("harborprint", other) and look_alike(other, "harborprint")
  }

  expect not look_alike("harborprint", "harborcafe")
  expect not look_alike("ups", "ubs") and not look_alike("ups", "upstairs")
}

// The fewest letters to add, drop, replace or swap to turn one text into the other.
fn typos_between(first: Str, second: Str) -> Int {
  (a, b) = (first.chars.list(), second.chars.list())

  // costs[i][j] is the answer for the first i letters of `a`, and the first j of `b`.
  var costs = List.filled_by(a.size + 1, i => List.filled_by(b.size + 1, j => Int(i + j)))
  for i, letter in a {
    for j, other in b {
      replacing = if letter == other { costs[i][j] } else { costs[i][j] + 1 }
      var best = min(replacing, min(costs[i + 1][j], costs[i][j + 1]) + 1)
      if i > 0 and j > 0 and letter == b[j - 1] and other == a[i - 1] {
        best = min(best, costs[i - 1][j - 1] + 1)
      }

      costs[i + 1][j + 1] = best
    }
  }

  costs[a.size][b.size]
}

test "typos are counted in letters" {
  expect typos_between("kitten", "sitting") == 3 and typos_between("sitting", "kitten") == 3
  expect typos_between("", "ink") == 3 and typos_between("ink", "ink") == 0
  expect typos_between("文具店", "家具店") == 1
}

type Letter = a | b | c
type Letters = List<Letter> where it.size <= 6

test "the quick test for typos agrees with counting them" (first: Letters, second: Letters) {
  (a, b) = (first.map(it => it.name).join(""), second.map(it => it.name).join(""))
  for typos in 0..=2 {
    expect is_within(typos, a.chars.list(), b.chars.list()) == (typos_between(a, b) <= typos)
  }
}

// The wrong letters that are typed. The last two share a bit with d and e.
type Stroke = Int where 0 <= it <= 7
const strokes: [Char] = ['a', 'b', 'x', 'y', 'z', '7', '\u{100}', '\u{101}']

// Whether leaving out a word that's a typo from "the", "and" or a final legal form makes the other.
fn has_mistyped_word(name: Str, other: Str) -> Bool {
  letters = name.chars.list().map(letter => "{letter}")
  for start in 0..letters.size {
    for end in start + 1..=letters.size {
      if letters[..start].join("") + letters[end..].join("") != other { continue }
      words = if end == letters.size { fillers + forms } else { fillers + [] }
      typed = letters[start..end].join("")
      if words.any(word => typos_between(word.lower_ascii(), typed) <= 1) { return true }
    }
  }

  false
}

test "a name gets a warning just if it's few typos away, begins the same, or has a mistyped word" (
  length: u8,
  slips: [(Slip, u8, Stroke)?; 3],
) {
  name = "abcdefghjkab"[..5 + length % 8]
  var letters = name.chars.list()
  for (slip, place, stroke) in slips.filter_map(it => it) {
    make_slip(edit letters, slip, place, strokes[stroke])
  }

  typed = letters.map(letter => "{letter}").join("")
  shorter = min(name.size, letters.size)
  is_near = name.starts_with(typed)
    or typed.starts_with(name)
    or typos_between(name, typed) <= if shorter < 8 { 1 } else { 2 }
  expected = core_of(shapes_of(name)) == core_of(shapes_of(typed))
    or (shorter >= 4 and is_near)
    or has_mistyped_word(name, typed)
    or has_mistyped_word(typed, name)
  expect look_alike(name, typed) == expected and look_alike(typed, name) == expected
}

// ## Names that are run together

test "a name that's run together looks like the same name with its spaces" (
  words: Words,
  has_the: Bool,
  form: Form?,
) {
  front = if has_the { "The " } else { "" }
  name = "{front}{words.map(typed => typed.spelling()).join("")}{form?.text else ""}"
  (spaced, run_together) = (key_of_supplier(name), key_of_supplier(name.replace(" ", "")))
  expect spaced == run_together
    or (look_alike(spaced, run_together) and look_alike(run_together, spaced))
}

test "even a short name looks like itself with a legal form run into it" {
  expect look_alike(key_of_supplier("Pet Co"), key_of_supplier("Petco"))
  expect not look_alike(key_of_supplier("Co"), key_of_supplier("SA"))
    and not look_alike(key_of_supplier("The"), key_of_supplier("And"))
}

// ## Names that a reader takes for another

test "swapped letters and letters from another alphabet get a warning" {
  (name, other) = each(
    ("Staples", "Stapels"),
    ("Acme", "\u{410}\u{441}m\u{435}"),
    ("UPS", "U\u{420}S"),
    ("IBM", "lBM"),
  )
  expect look_alike(key_of_supplier(name), key_of_supplier(other))
}

type Slip = double | drop | replace | swap

fn make_slip(edit letters: List<Char>, slip: Slip, place: Int, wrong: Char) {
  at = place % (letters.size - 1)
  match slip {
    :double => letters.insert(at, letters[at])
    :drop => _ = letters.remove(at)
    :replace => letters[at] = wrong
    :swap => letters.swap(at, at + 1)
  }
}

test "any one slip of the fingers gets a warning" (word: Word, slip: Slip, place: u8) {
  name = "{word.plain}ink"
  var letters = name.chars.list()
  make_slip(edit letters, slip, place, 'q')
  typed = letters.map(letter => "{letter}").join("")
  expect look_alike(name, typed) and look_alike(typed, name)
}

// Each row is one shape, as it's written in Latin, in Cyrillic, and in Greek or as a digit.
table Glyph | ways: Str {
  capital_a | "A\u{410}\u{391}"
  capital_b | "B\u{412}\u{392}"
  capital_c | "C\u{421}"
  capital_e | "E\u{415}\u{395}"
  capital_h | "H\u{41d}\u{397}"
  capital_i | "Il1\u{406}\u{4c0}\u{399}"
  capital_k | "K\u{41a}\u{39a}"
  capital_m | "M\u{41c}\u{39c}"
  capital_n | "N\u{39d}"
  capital_o | "O0\u{41e}\u{39f}"
  capital_p | "P\u{420}\u{3a1}"
  capital_t | "T\u{422}\u{3a4}"
  capital_x | "X\u{425}\u{3a7}"
  capital_y | "Y\u{4ae}\u{3a5}"
  capital_z | "Z\u{396}"
  small_d   | "d\u{501}"
  small_h   | "h\u{4bb}"
  small_j   | "j\u{458}\u{3f3}"
  small_q   | "q\u{51b}"
  small_s   | "s\u{455}"
  small_v   | "v\u{475}"
  small_w   | "w\u{51d}"
  small_y   | "y\u{443}"
  three     | "3\u{417}"
}

fn Glyph.written(self, way: Int) -> Text {
  choices = @ways.chars.list()
  "{choices[way % choices.size]}"
}

test "names that are drawn alike get a warning, however short" (letters: List<(Glyph, u8, u8)>) {
  first = letters.map(it => it.0.written(it.1)).join("")
  second = letters.map(it => it.0.written(it.2)).join("")
  expect look_alike(key_of_supplier(first), key_of_supplier(second))
}

// ## Slips in the words that are left out
// These make their slips in a name as it's typed, since its key has lost those words.

const fillers: [Str] = ["The", "And"]

const forms: [Str] = [
  "AG", "BV", "Co", "Company", "Corp", "Corporation", "GmbH", "Inc", "Incorporated", "Limited",
  "LLC", "LLP", "Ltd", "PLC", "Pty", "SA",
]

// Each has a star where the word goes. Some are too short for any other warning, and some have
// "the" or "co" among their own letters.
const filler_places: [Str] = [
  "* HP", "* Costco Inc", "* Limited", "B * Q", "Smith * Edwards", "HP * Co", "HP Co * Ltd",
]

const form_places: [Str] = ["HP *", "The HP Co *", "HP * Ltd", "Costco Pty Ltd *"]

// Every way to add, drop or replace a letter, or to swap two neighbors.
fn typos_of(word: Str) -> List<Text> {
  var typos = List<Text>()
  for at in 0..=word.size {
    (front, back) = (word[..at], word[at..])
    for stroke in "acehlostx0 ;".chars {
      typos.push("{front}{stroke}{back}")
      if back.size > 0 { typos.push("{front}{stroke}{back[1..]}") }
    }

    if back.size > 0 { typos.push("{front}{back[1..]}") }
    if back.size > 1 { typos.push("{front}{back[1..2]}{back[..1]}{back[2..]}") }
  }

  typos
}

fn share_a_limit(name: Str, other: Str) -> Bool {
  look_alike(key_of_supplier(name), key_of_supplier(other))
    and look_alike(key_of_supplier(other), key_of_supplier(name))
}

test "no typo in a filler word or a legal form gets a name a limit of its own" {
  (words, places) = each((fillers, filler_places), (forms, form_places))
  (word, place) = (each(words), each(places))
  typed = typos_of(word).map(typo => place.replace("*", typo))
  expect typed.filter(it => not share_a_limit(it, place.replace("*", word))) == []
}

// Writes each letter in one of the ways that `Glyph` has for it.
fn redrawn(word: Str, ways: [u8]) -> Text {
  var drawn = ""
  for at, letter in word.upper_ascii().chars.list() {
    glyph = Glyph.all.first_where(it => it.ways.upper_ascii().starts_with("{letter}"))
    drawn.add(glyph.map(it => it.written(ways[at % ways.size])) else "{letter}")
  }

  drawn
}

test "lookalike letters in a filler word or a legal form don't get a name a limit of its own" (
  ways: [[u8; 5]; 2],
  picks: [u8; 2],
) {
  for (front, back) in [("H", "P"), ("Smith", "Edwards"), ("Cost", "co")] {
    names = [0, 1].map(n => {
      form = redrawn(forms[picks[n] % forms.size], ways[n])
      "{redrawn("The", ways[n])} {front} {redrawn("And", ways[n])} {back} {form}"
    })

    expect share_a_limit(names[0], names[1]) and share_a_limit(names[0], "{front}{back}")
  }
}

test "sharing a filler word or a legal form doesn't make two names alike, even with a typo in it" {
  (word, place) = each(fillers.map(it => (it, "* _"[..])) + forms.map(it => (it, "_ *"[..])))
  (name, other) = each(("HP", "BP"), ("GE", "3M"), ("Home Depot", "Office Depot"))
  known = key_of_supplier(place.replace("*", word).replace("_", other))
  typed = (typos_of(word) + [Text(word)]).map(it => place.replace("*", it).replace("_", name))
  expect typed.filter(
    it => look_alike(key_of_supplier(it), known) or look_alike(known, key_of_supplier(it))
  ) == []
}

test "a short name isn't like one that adds a word, unless that's a filler or a legal form" {
  (name, other) = each(("UPS", "UPS (UK)"), ("HP", "HPE"), ("Costco", "Costa"), ("HP", "Ltd HP"))
  expect not look_alike(key_of_supplier(name), key_of_supplier(other))
    and not look_alike(key_of_supplier(other), key_of_supplier(name))
}

// ## The work of comparing

// This one character is 15 letters in a key.
test "the longest keys are cheap to compare" {
  (a, b) =
    (key_of_supplier("abc{"\u{fdfa}".repeat(77)}"), key_of_supplier("xyz{"\u{fdfa}".repeat(77)}"))
  expect sim.bytes_allocated(() => _ = look_alike(a, b)) < 200_000
}

test "the memory for comparing keys grows only with their length" (a: Word, b: Word, count: u8) {
  (first, second) = ("a{a.plain.repeat(count)}", "b{b.plain.repeat(count)}")
  expect sim.bytes_allocated(() => _ = look_alike(first, second))
    < 1_000 + 50 * (first.size + second.size)
}
