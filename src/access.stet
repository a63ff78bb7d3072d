// Who may see and do what. Queries and mutations get their rows from these functions, and don't
// test the user themselves.
import calls
import server/backend { User }
import server/private_rows { Private }
import ../share/money { Money }
import ./backlog { Weighed }
import ./bill { Bill }
import ./cap
import ./invoice { Invoice }
import ./pairs { Pair, Sums }
import ./referral { Referral }
import ./request { Request }
import ./roles
import ./rolling { Scope }
import ./saved_supplier { Supplier }
import ./state { Note, State, unsealed }

// ## Askers

// Anyone can join, so it's being given a department that lets someone in.
pub fn department_to_ask_for(db: State, user: User) -> Text {
  db.placements.get(user.id)
    else fail calls.forbidden("You can ask once a finance director has put you in a department.")
}

pub fn check_under_cap(db: State, user: User, now: Moment) {
  if cap.counted(db, user.id, now).size >= cap.max_requests {
    fail calls.forbidden(
      "You can make up to {cap.max_requests} requests in {cap.hours} hours. Try again later."
    )
  }
}

// Returns none if the request is someone else's.
pub fn read_own(user: User, stored: Private<Request>) -> Request? {
  claim if result is some(own) { own.asker_id == user.id }

  request = try stored.read(private_rows.read_as(user.id))
  if request.asker_id == user.id { request } else { none }
}

// Someone else's request is refused as if it didn't exist.
pub fn own_request(db: State, user: User, id: Str) -> Request {
  stored = db.requests.get(id) else fail calls.not_found()
  read_own(user, stored) else fail calls.not_found()
}

// Whether these are all of someone's requests and no others, with their ids, newest first.
pub spec fn are_requests_of(db: State, user_id: Str, rows: [(Text, Request)]) -> Bool {
  ids = rows.map(row => row.0)
  ids.strictly_sorted((a, b) => a > b)
    and rows.all(row => identical(db.request(row.0), some(row.1)))
    and every id: Text { ids.has(id) == (db.request(id)?.asker_id == user_id) }
}

pub fn own_requests(db: State, user: User) -> List<(Text, Request)> {
  claim are_requests_of(db, user.id, result)

  own_ids(db, user).map(id => {
    stored = db.requests.get(id) else panic("an index only has saved rows")
    (id, read_own(user, stored) else panic("a request is sealed for its asker"))
  })
}

fn own_ids(db: State, user: User) -> List<Text> {
  claim every id: Text { result.has(id) == (db.request(id)?.asker_id == user.id) }
  claim result.strictly_sorted((a, b) => a > b)

  db.requests.all_with_key(it => it.asker, user.id).keys().reversed()
}

// ## Approvers

// A buyer or a finance director. Only `approver` makes one, so a query can't skip that test.
pub check Approver { pub readonly id: Text, pub readonly rank: Int }

pub fn approver(user: User) -> Approver {
  if not roles.is_approver(user.role) {
    fail calls.forbidden("That's only for buyers and finance directors.")
  }

  Approver { id: user.id, rank: user.role }
}

// An approver may read every request and invoice, and so every total.
pub fn read_any(_: Approver, stored: Private<Request>) -> Request { unsealed(stored) }

pub fn read_invoice(_: Approver, stored: Private<Invoice>) -> Invoice { unsealed(stored) }

pub fn rolling_total(db: State, _: Approver, scope: Scope) -> Money { rolling.total(db, scope) }

pub fn counted_ids(db: State, _: Approver, scope: Scope) -> List<Text> {
  rolling.counted_ids(db, scope)
}

pub fn counted_invoice_ids(db: State, _: Approver, scope: Scope) -> List<Text> {
  rolling.counted_invoice_ids(db, scope)
}

pub fn any_request(db: State, reader: Approver, id: Str) -> Request {
  read_any(reader, db.requests.get(id) else fail calls.not_found("There's no such request."))
}

// The waiting requests and overruns, oldest first.
pub fn weighed_backlog(db: State, _: Approver, now: Moment) -> List<Weighed> {
  backlog.weigh_all(db, now)
}

pub fn sums_by_pair(db: State, _: Approver, since: Moment) -> Map<Pair, Sums> {
  pairs.approved_and_waiting_sums(db, since)
}

pub table Obstacle | message: Str {
  own_request      | "This is your own request, so someone else has to decide it."
  over_limit       | "This takes the total over the limit, so a finance director has to decide it."
  lookalikes       | "With the suppliers that look like this one, it's over the limit, so a finance director has to decide it."
  loosened         | "Its asker has loosened the rules in the last 30 days, so a finance director has to decide it."
}

// Why an approver may not decide a waiting request or an overrun on it, or none if they may. The
// screens ask this too, so they offer just what the server allows.
pub fn obstacle(
  user_id: Str,
  rank: Int,
  asked: Request,
  is_over_limit: Bool,
  referral: Referral,
) -> Obstacle? {
  if asked.asker_id == user_id { return :own_request }
  if roles.is_director(rank) { return none }
  if is_over_limit { return :over_limit }
  if referral.with_lookalikes is not none { return :lookalikes }
  if referral.held_until is not none { return :loosened }
  none
}

// Canceling an approval or voiding an invoice lowers a total, so a buyer may do neither.
pub fn may_take_back(user: Approver, approved: Request) -> Bool {
  roles.is_director(user.rank) and approved.asker_id != user.id
}

// ## Invoices

pub fn any_invoice(db: State, reader: Approver, id: Str) -> Invoice {
  read_invoice(reader, db.invoices.get(id) else fail calls.not_found("There's no such invoice."))
}

pub fn bill(db: State, reader: Approver, request_id: Str) -> Bill {
  Bill(db, request_id, any_request(db, reader, request_id))
}

// Why an approver may not record an invoice on a request, or none if they may.
pub fn obstacle_to_recording(recorder: Approver, billed: Bill) -> calls.CallError? {
  Request { asker_id, status, .. } = billed.request
  if asker_id == recorder.id {
    return calls.forbidden("You can't record an invoice on your own request.")
  }

  if status is not :approved(_) {
    return calls.invalid("That request is {status.stage().name}, so it can't be invoiced.")
  }

  if billed.has_waiting() {
    return calls.invalid("Another invoice on this request is waiting, and has to be decided first.")
  }

  none
}

// ## Notes

// A request's notes with their ids, or none if it's the reader's own.
pub fn notes_on(db: State, reader: Approver, request_id: Str) -> List<(Text, Note)>? {
  claim if db.requests.row(request_id) is some(stored) and unsealed(stored).asker_id == reader.id {
    result is none
  }

  if read_any(reader, try db.requests.get(request_id)).asker_id == reader.id { return none }
  db.notes.all().under(request_id).to_list().map(((key, stored)) => (key.1, unsealed(stored)))
}

pub fn check_may_add_note(db: State, author: Approver, request_id: Str) {
  if any_request(db, author, request_id).asker_id == author.id {
    fail calls.forbidden("You can't add a note to your own request.")
  }
}

// ## Suppliers

// Those that haven't been merged into another, with their keys.
pub fn main_suppliers(db: State, _: Approver) -> List<(Text, Supplier)> {
  db.suppliers.all().to_list().filter(((key, row)) => row.main_key == key)
}

// Askers are only shown the suppliers that an approver has chosen to suggest.
// Returns their keys and names.
pub fn suggested_suppliers(db: State, user: User) -> List<(Text, Text)> {
  claim are_suggested_to(db, user.id, result)

  if not db.placements.has(user.id) { return [] }
  suggested_keys(db).map(key => (key, db.suppliers.get(key)?.name else panic("it was just listed")))
}

fn suggested_keys(db: State) -> List<Text> {
  claim every key: Text { result.has(key) == (suggested_name(db, key) is not none) }
  claim result.strictly_sorted((a, b) => a < b)

  db.suppliers.all()
    .keys()
    .filter(key => db.suppliers.get(key) is some(row) and row.main_key == key and row.is_suggested)
}

pub spec fn suggested_name(db: State, key: Str) -> Text? {
  row = db.suppliers.row(key) else return none
  if row.is_suggested and row.main_key == key { row.name } else { none }
}

pub spec fn are_suggested_to(db: State, user_id: Str, rows: [(Text, Text)]) -> Bool {
  if db.placements.row(user_id) is none { return rows.is_empty() }
  keys = rows.map(row => row.0)
  keys.strictly_sorted((a, b) => a < b)
    and rows.all(row => suggested_name(db, row.0) == row.1)
    and every key: Text { keys.has(key) == (suggested_name(db, key) is not none) }
}
