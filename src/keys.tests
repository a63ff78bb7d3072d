// A supplier's key. spelling.tests has the other two kinds, and blanks in all three.
import ./saved_supplier { SupplierName }

test "other spellings of a name have the same key" {
  spelling = each(
    " CAFÉ BEAN ",
    "Cafe-Bean",
    "cafebean",
    "The Café Bean Co., Ltd.",
    "Cafe & Bean",
    "Cafe and Bean L.L.C.",
    "Ca\u{200d}fe Bean",
    "Ｃafe Bean",
  )
  expect key_of_supplier(spelling) == key_of_supplier("Cafe Bean")
}

test "different names have different keys" {
  names: [Str] = [
    "Acme", "Acme 2", "Acme Print", "Co", "Co-op", "Op", "Costco", "Cost", "The", "&", "文具",
    "家具",
  ]
  expect Set.of(names.map(name => key_of_supplier(name))).size == names.size
}

// ## Generated spellings
// Names are built from these, so the key that each should have is known without `key_of_supplier`.

// Some of these begin or end like a word that's left out.
pub table Word | plain: Str | accented: Str | capitals: Str {
  cafe         | "cafe"     | "Café"        | "CAFE\u{301}"
  costco       | "costco"   | "Cóstco"      | "ＣＯＳＴＣＯ"
  theo         | "theo"     | "Théo"        | "THEO"
  andersen     | "andersen" | "Åndersen"    | "ANDERSEN"
  visa         | "visa"     | "Vi\u{ad}sa"  | "VISA"
  strasse      | "strasse"  | "Straße"      | "STRASSE"
  macys        | "macys"    | "Macy’s"      | "MACY'S"
  usa          | "usa"      | "U.S.A."      | "U. S. A."
  number       | "24"       | "２４"        | "2-4"
  greek        | "οδοσ"     | "Οδός"        | "ΟΔΟΣ"
  chinese      | "文具"     | "文具"        | "文 具"
}

pub table Gap | text: Str {
  space       | " "
  wide        | "\u{a0}\t "
  no_width    | "\u{200b}"
  comma       | ", "
  hyphen      | "-"
  period      | "."
  slash       | "/"
  underscore  | "_"
  ampersand   | " & "
  trademark   | "™ "
  registered  | "® "
}

pub table Form | text: Str {
  ltd          | "Ltd."
  limited      | "LIMITED"
  inc          | "inc"
  gmbh         | "G.m.b.H."
  llc          | "L.L.C."
  spaced_llc   | "L. L. C."
  sa           | "SA"
  co_ltd       | "Co.Ltd."
  and_co       | "and Co"
  pty_ltd      | "(Pty) Ltd"
}

pub type Style = plain | accented | capitals

pub data Typed { word: Word, style: Style, gap: Gap, has_and: Bool }
pub type Words = List<Typed> where 1 <= it.size <= 3

pub fn Typed.spelling(self) -> Text {
  letters = match @style {
    :plain => @word.plain
    :accented => @word.accented
    :capitals => @word.capitals
  }

  if @has_and { "{letters}{@gap.text}And{@gap.text}" } else { "{letters}{@gap.text}" }
}

test "however a name is typed, its key is just its words" (words: Words, the: Gap?, form: Form?) {
  front = the.map(gap => "The{gap.text}") else ""
  name = "{front}{words.map(typed => typed.spelling()).join("")}{form?.text else ""}"
  expect key_of_supplier(name) == words.map(typed => typed.word.plain).join("")
}

test "any name has a key, which the spaces around it don't change" (name: SupplierName) {
  expect key_of_supplier(" {name} ") == key_of_supplier(name)
}

// Each of these once had a total of its own.
test key_of_supplier {
  "Acme Co.Ltd."      => "acme"
  "Acme.Ltd"          => "acme"
  "The.Acme"          => "acme"
  "Acme S. A."        => "acme"
  "Acme S/A"          => "acme"
  "Acme L L C"        => "acme"
  "U. S. A..L. L. C." => "usa"
  "Acme™"             => "acme"
  "Acme℠ Ltd"         => "acme"
  "Acme L\u{200d}td"  => "acme"
  "Cost\u{ad}co"      => "costco"
  "Smith.and.Sons"    => "smithsons"
}

// Initials aren't taken for part of a legal form.
test key_of_supplier {
  "Acme U. S. A." => "acmeusa"
  "B&Q S.A."      => "bq"
  "B&Q P. L. C."  => "bq"
  "S. A."         => "sa"
  "L L C"         => "llc"
}
