// What finance directors do to people's accounts. They can demote or disable each other, but not
// themselves, so one is always left.
//
// Nothing here sets a password or an address, since whoever can do that can sign in as anyone, and
// read what's private to them. People choose their own passwords, by a link that's mailed to them.
import calls { Edit }
import server/backend { After, Staff, Tx }
import server/members
import server/password_reset
import ./account { UserName }
import ./account_mail
import ./departments
import ./loosening
import ./roles { Role }
import ./spelling { check_is_visible }
import ./state { State, database }

// If the role went to whoever joined first, a stranger could take over a new server. If no director
// can sign in, a new ADMIN_EMAIL adds another, who can then disable the old ones.
pub fn add_first_director() {
  members.add_admin_from_env_with(
    "ADMIN_EMAIL",
    "ADMIN_PASSWORD",
    database,
    Role.director.rank(),
    (draft, director) => { draft.state.names.insert(director.id, "Director") },
  )
}

pub data Details { name: UserName, department_id: Text?, role: Role = :employee }

pub data Person {
  key id: Text,
  email: Text,
  details: Details,
  department: Text?,
  is_invited: Bool,
  is_disabled: Bool,
  is_me: Bool,
}

fn details_of(db: State, member: members.Member) -> Details {
  Details {
    name: db.names.get(member.id) else panic("every account is saved with a name"),
    department_id: db.placements.get(member.id),
    role: roles.with_rank(member.role),
  }
}

export query list(staff: Staff) -> List<Person> {
  database.members().list().items.map(member => Person {
    id: member.id,
    email: member.name,
    details: details_of(database.state(), member),
    department: departments.of_person(database.state(), member.id),
    is_invited: member.invited,
    is_disabled: member.disabled,
    is_me: member.id == staff.id,
  })
}

export mutation update(
  staff: Staff,
  edit db: State,
  edit tx: Tx,
  id: Text,
  change: Edit<Details>,
) -> Details {
  member = tx.members.get(id) else fail calls.not_found("That account has been removed.")
  details = change.over(details_of(db, member))
  save_details(staff, edit db, edit tx, member, details)
  details
}

fn save_details(
  staff: Staff,
  edit db: State,
  edit tx: Tx,
  member: members.Member,
  details: Details,
) {
  // A name that an earlier release saved doesn't stop a change of role or department.
  if db.names.get(member.id) != details.name { check_is_visible(details.name) }

  if details.role.rank() != member.role {
    if member.id == staff.id { fail calls.forbidden("You can't change your own role.") }
    members.set_role(edit tx, member.id, details.role.rank(), members.as_staff(staff), database)
  }

  db.names.put(member.id, details.name)
  place(edit db, tx, member.id, details.department_id)
}

fn place(edit db: State, tx: Tx, user_id: Str, department_id: Text?) {
  if user_id == tx.user_id and db.placements.get(user_id) is some(was) and department_id != was {
    loosening.record(edit db, tx)
  }

  match department_id {
    some(id) if db.departments.has(id) => db.placements.put(user_id, id)
    some(_) => fail calls.invalid("There's no such department.")
    none => db.placements.remove(user_id)
  }
}

// Adds a member, and mails them a link. Until they've used it, inviting them again sends a new one.
// Checking the mail settings needs a port, which a transaction can't use. So this returns `After`,
// and Invitation's `save` is the transaction.
export mutation invite(_: Staff, email: Text, details: Details) -> After<Invitation, ()> {
  account_mail.check_can_send()
  After(Invitation { email, details })
}

data Invitation { email: Text, details: Details }

Invitation is backend.Change {
  fn save(self, staff: Staff, edit db: State, edit tx: Tx) {
    member = password_reset.invite(edit tx, @email, members.as_staff(staff), database)
    save_details(staff, edit db, edit tx, member, @details)
  }
}

// Removes someone who hasn't accepted, which ends their link and frees their address.
export mutation withdraw(staff: Staff, edit db: State, edit tx: Tx, id: Text) {
  members.withdraw_invitation(edit tx, id, members.as_staff(staff), database)
  db.names.remove(id)
  place(edit db, tx, id, none)
}

// For someone who has left. They're signed out and can't sign in, and their rows stay.
export mutation set_disabled(
  staff: Staff,
  edit _db: State,
  edit tx: Tx,
  id: Text,
  is_disabled: Bool,
) {
  if is_disabled {
    members.disable(edit tx, id, members.as_staff(staff), database)
  } else {
    members.enable(edit tx, id, members.as_staff(staff), database)
  }
}
