import unicode
import ./keys { key_of_number }

// Each row is one letter, in all the ways that it's typed. No two rows are the same letter.
pub table Letter | ways: Str {
  i              | "i I ı İ I\u{307} i\u{307}"
  i_acute        | "í Í I\u{301} ı\u{301} İ\u{301}"
  i_dot_below    | "ị Ị ı\u{323} İ\u{323}"
  l              | "l L"
  e              | "e E"
  e_acute        | "é É E\u{301}"
  e_dot          | "ė Ė E\u{307}"
  s              | "s S"
  s_cedilla      | "ş Ş S\u{327}"
  sigma          | "σ ς Σ"
}

pub fn spelled(letters: [Letter], way: Int) -> Text {
  letters
    .map(letter => {
      choices = letter.ways.split(' ').list()
      Text(choices[way % choices.size])
    })
    .join("")
}

// Expects the same letters to have one key however they're typed, and other letters to have
// another.
pub fn check_letters_decide(key: fn(Str) -> Text, start: [Letter], ways: [u8; 2]) {
  for letter in Letter.all {
    for other in Letter.all {
      (a, b) = (spelled(start + [letter], ways[0]), spelled(start + [other], ways[1]))
      expect (key(a) == key(b)) == (letter == other)
    }
  }
}

test "two numbers are one just if they have the same letters" (start: List<Letter>, ways: [u8; 2]) {
  check_letters_decide(key_of_number, start, ways)
}

test "no letter of any alphabet makes another number by changing its case" {
  for code in 0..0x20000 {
    letter = Char.of(code) else continue
    if not unicode.is_upper(letter) and not unicode.is_lower(letter) { continue }
    for other in [unicode.upper("{letter}"), unicode.lower_simple("{letter}")] {
      expect key_of_number(other) == key_of_number("{letter}")
    }
  }
}
