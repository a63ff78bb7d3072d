import calls { Edit }
import server/scenarios { anonymous }
import ./account
import ./departments
import ./helpers { Office, approved_for, ask_for, bill_for, in_office, person_called }
import ./keys { key_of_number, key_of_supplier }
import ./people { Details }
import ./suppliers

// The blank Braille cell, and all the control characters.
pub fn blanks() -> List<Text> {
  codes = [0x2800][..] + List.filled_by(0x20, n => Int(n)) + List.filled_by(0x21, n => 0x7f + n)
  codes.map(code => "{Char(code)}")
}

// Expects a name to have one key whether its spaces are typed as spaces or as blanks.
pub fn check_blanks_are_spaces(key: fn(Str) -> Text) {
  for name in ["A-1 ", " Front Desk", "The Acme Ltd", "& ", " + + ", "The "] {
    for blank in blanks() { expect key(name.replace(" ", blank)) == key(name) }
  }
}

test "a blank is a space in a supplier's name" { check_blanks_are_spaces(key_of_supplier) }

test "a blank is a space in an invoice's number" { check_blanks_are_spaces(key_of_number) }

// Each place where a name or a number is typed.
type Form =
  | ask
  | add_supplier
  | record
  | add_department
  | rename_department
  | join
  | invite
  | update

fn submit(office: Office, form: Form, typed: Str) {
  Office { director, buyer, ann, design_id, .. } = office
  match form {
    :ask => _ = ask_for(ann, 5, typed)
    :add_supplier => buyer.send(Server.suppliers.add(typed))
    :record => _ = bill_for(buyer, approved_for(office, 5), typed, 5)
    :add_department => _ = director.send(Server.departments.add(typed))
    :rename_department =>
      _ = director.send(Server.departments.rename(design_id, Edit.of("Design", typed)))
    :join => anonymous().send(Server.account.join(typed, "di@example.com", "a-password", none))
    :invite => director.send(Server.people.invite("di@example.com", Details {
      name: typed,
      department_id: none,
    }))
    :update => {
      bo = person_called(director, "bo")
      change = Edit.of(bo.details, Details { ..bo.details, name: typed })
      _ = director.send(Server.people.update(bo.id, change))
    }
  }
}

test "no form takes a name or a number that shows as nothing" (picks: [u8; 3]) with scenarios {
  set_time_limit(3m)
  unseen = blanks() + [" ", "\u{ad}", "\u{3164}", "\u{200e}"]
  mixed = picks.map(pick => unseen[pick % unseen.size]).join("")
  in_office(office => {
    for form in Form.all {
      for typed in ["\u{2800}{mixed}", "{mixed}\u{1}", "\u{3164}"] {
        expect submit(office, form, typed) fails e and e.kind is :invalid
      }

      submit(office, form, "{mixed}{form.name}")
    }
  })
}

test "no supplier's name or invoice's number has a character that reverses text" with scenarios {
  in_office(office => {
    for c in "\u{202a}\u{202b}\u{202c}\u{202d}\u{202e}\u{2066}\u{2067}\u{2068}\u{2069}".chars {
      for form in [Form.ask, :add_supplier, :record] {
        expect submit(office, form, "1{c}2") fails e and e.message.contains("hidden characters")
      }
    }
  })
}
