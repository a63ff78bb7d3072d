import calls { Edit }
import server/scenarios { anonymous }
import ./account
import ./departments
import ./helpers { Office, approved_for, ask_for, bill_for, in_office, person_called }
import ./keys { key_of_department, key_of_number, key_of_supplier }
import ./people { Details }
import ./suppliers

// ## Letters

// Each row is one letter, in all the ways that it's typed. No two rows are the same letter.
table Letter  | ways: Str {
  i           | "i I ı İ I\u{307} i\u{307}"
  i_acute     | "í Í I\u{301} ı\u{301} İ\u{301}"
  i_dot_below | "ị Ị ı\u{323} İ\u{323}"
  l           | "l L"
  e           | "e E"
  e_acute     | "é É E\u{301}"
  e_dot       | "ė Ė E\u{307}"
  s           | "s S"
  s_cedilla   | "ş Ş S\u{327}"
  sigma       | "σ ς Σ"
}

fn spelled(letters: [Letter], way: Int) -> Text {
  letters
    .map(letter => {
      choices = letter.ways.split(' ').list()
      Text(choices[way % choices.size])
    })
    .join("")
}

// Expects the same letters to have one key however they're typed, and other letters to have
// another.
fn check_letters_decide(key: fn(Str) -> Text, start: [Letter], ways: [u8; 2]) {
  for letter in Letter.all {
    for other in Letter.all {
      (a, b) = (spelled(start + [letter], ways[0]), spelled(start + [other], ways[1]))
      expect (key(a) == key(b)) == (letter == other)
    }
  }
}

test "two numbers are one just if they have the same letters" (start: List<Letter>, ways: [u8; 2]) {
  check_letters_decide(key_of_number, start, ways)
}

test "no letter of any alphabet makes another number by changing its case" {
  for code in 0..0x20000 {
    letter = Char.of(code) else continue
    if not unicode.is_upper(letter) and not unicode.is_lower(letter) { continue }
    for other in [unicode.upper("{letter}"), unicode.lower_simple("{letter}")] {
      expect key_of_number(other) == key_of_number("{letter}")
    }
  }
}

test "two names are one department just if they have the same letters" (
  start: List<Letter>,
  ways: [u8; 2],
) {
  check_letters_decide(key_of_department, start, ways)
}

// ## Blanks and hidden characters

// The blank Braille cell, and all the control characters.
fn blanks() -> List<Text> {
  codes = [0x2800][..] + List.filled_by(0x20, n => Int(n)) + List.filled_by(0x21, n => 0x7f + n)
  codes.map(code => "{Char(code)}")
}

// Expects a name to have one key whether its spaces are typed as spaces or as blanks.
fn check_blanks_are_spaces(key: fn(Str) -> Text) {
  for name in ["A-1 ", " Front Desk", "The Acme Ltd", "& ", " + + ", "The "] {
    for blank in blanks() { expect key(name.replace(" ", blank)) == key(name) }
  }
}

test "a blank is a space in a supplier's name" { check_blanks_are_spaces(key_of_supplier) }

test "a blank is a space in an invoice's number" { check_blanks_are_spaces(key_of_number) }

test "a blank is a space in a department's name" { check_blanks_are_spaces(key_of_department) }

// Each place where a name or a number is typed.
type Form =
  | ask
  | add_supplier
  | record
  | add_department
  | rename_department
  | join
  | invite
  | update

fn submit(office: Office, form: Form, typed: Str) {
  Office { director, buyer, ann, design_id, .. } = office
  match form {
    :ask => _ = ask_for(ann, 5, typed)
    :add_supplier => buyer.send(Server.suppliers.add(typed))
    :record => _ = bill_for(buyer, approved_for(office, 5), typed, 5)
    :add_department => _ = director.send(Server.departments.add(typed))
    :rename_department =>
      _ = director.send(Server.departments.rename(design_id, Edit.of("Design", typed)))
    :join => anonymous().send(Server.account.join(typed, "di@example.com", "a-password", none))
    :invite => director.send(Server.people.invite("di@example.com", Details {
      name: typed,
      department_id: none,
    }))
    :update => {
      bo = person_called(director, "bo")
      change = Edit.of(bo.details, Details { ..bo.details, name: typed })
      _ = director.send(Server.people.update(bo.id, change))
    }
  }
}

test "no form takes a name or a number that shows as nothing" (picks: [u8; 3]) with scenarios {
  set_time_limit(3m)
  unseen = blanks() + [" ", "\u{ad}", "\u{3164}", "\u{200e}"]
  mixed = picks.map(pick => unseen[pick % unseen.size]).join("")
  in_office(office => {
    for form in Form.all {
      for typed in ["\u{2800}{mixed}", "{mixed}\u{1}", "\u{3164}"] {
        expect submit(office, form, typed) fails e and e.kind is :invalid
      }

      submit(office, form, "{mixed}{form.name}")
    }
  })
}

test "no supplier's name or invoice's number has a character that reverses text" with scenarios {
  in_office(office => {
    for c in "\u{202a}\u{202b}\u{202c}\u{202d}\u{202e}\u{2066}\u{2067}\u{2068}\u{2069}".chars {
      for form in [Form.ask, :add_supplier, :record] {
        expect submit(office, form, "1{c}2") fails e and e.message.contains("hidden characters")
      }
    }
  })
}
