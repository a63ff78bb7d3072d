// Proves that an employee learns no more than the status of their own requests. Nothing calls this
// code. Each proof makes a call on two desks that differ in any way but what the employee may know,
// and shows that the replies are the same. access.tests tries that on every route of the server.
import calls { Seen }
import extra/data_table { Query }
import server/backend { Tx, User }
import server/http
import ../share/money { Amount }
import ./access
import ./account
import ./asking
import ./cap
import ./deciding { Case }
import ./invoice { InvoiceReason, InvoiceNumber }
import ./invoices
import ./ledger
import ./notes
import ./overruns
import ./queue
import ./request { Explanation, Reason, Request, Stage, Status }
import ./review
import ./roles { Role }
import ./saved_supplier { SupplierName }
import ./state { NoteText, State }
import ./suppliers
import ./totals

type Outcome<T, E> = replied(T) | refused(E)

fn outcome<T, E>(call: fn() -> T fails E) -> Outcome<T, E> {
  :replied(call() catch refusal { return :refused(refusal) })
}

// ## The approvers' exports

// Add a case for each new one.
pub type ApproversCall =
  | approve(Seen<Case>)
  | refuse(Seen<Case>, Explanation)
  | cancel(id: Text, explanation: Explanation)
  | record_invoice(request_id: Text, number: InvoiceNumber, amount: Amount)
  | void_invoice(id: Text, reason: InvoiceReason)
  | accept(Seen<Case>)
  | reject(Seen<Case>, InvoiceReason)
  | ledger_page(Query)
  | department_choices
  | spreadsheet(Query)
  | add_note(id: Text, text: NoteText)
  | queue
  | review(id: Text)
  | review_invoice(id: Text)
  | is_asker_disabled(id: Text)
  | list_suppliers
  | add_supplier(SupplierName)
  | set_suggested(key: Text, is_suggested: Bool)
  | merge(key: Text, into: Text)
  | totals

fn make(call: ApproversCall, sent: http.Request, user: User, edit db: State, edit tx: Tx) {
  match call {
    :approve(seen) => deciding.approve(user, edit db, edit tx, seen)
    :refuse(seen, explanation) => deciding.refuse(user, edit db, edit tx, seen, explanation)
    :cancel(id, explanation) => deciding.cancel(user, edit db, edit tx, id, explanation)
    :record_invoice(id, number, amount) =>
      _ = invoices.record(user, edit db, edit tx, id, number, amount)
    :void_invoice(id, reason) => invoices.void(user, edit db, edit tx, id, reason)
    :accept(seen) => overruns.accept(user, edit db, edit tx, seen)
    :reject(seen, reason) => overruns.reject(user, edit db, edit tx, seen, reason)
    :ledger_page(query) => _ = ledger.page(user, db, query)
    :department_choices => _ = ledger.department_choices(user, db)
    :spreadsheet(query) => _ = ledger.spreadsheet(user, db, query)
    :add_note(id, text) => notes.add(user, edit db, edit tx, id, text)
    :queue => _ = queue.waiting(sent, user, tx.now)
    :review(id) => _ = review.one(user, db, tx.now, id)
    :review_invoice(id) => _ = review.one_invoice(user, db, tx.now, id)
    :is_asker_disabled(id) => _ = review.is_asker_disabled(sent, user, id)
    :list_suppliers => _ = suppliers.list(user, db)
    :add_supplier(name) => suppliers.add(user, edit db, tx.now, name)
    :set_suggested(key, is_suggested) => suppliers.set_suggested(user, edit db, key, is_suggested)
    :merge(key, into) => suppliers.merge(user, edit db, key, into)
    :totals => _ = totals.overview(user, db, tx.now)
  }
}

// Each refuses an employee, and in the same words whatever has been saved.
pub fn approvers_exports_tell_nothing(
  call: ApproversCall,
  sent: http.Request,
  user: User,
  edit db: State,
  edit other: State,
  edit tx: Tx,
) -> ProofOnly<Bool> fails nothing {
  claim result

  if user.role != Role.employee.rank() { return proof_only(true) }
  first = outcome(() => make(call, sent, user, edit db, edit tx))
  second = outcome(() => make(call, sent, user, edit other, edit tx))
  proof_only(first is :refused(_) and identical(first, second))
}

// ## What an employee may know

// A status without who decided it, the limit, the period or the requests that counted.
spec fn told_of(status: Status) -> (Stage, Moment?, Text) {
  match status {
    :waiting => (:waiting, none, "")
    :approved(decision) => (:approved, decision.at, decision.explanation)
    :refused(decision) => (:refused, decision.at, decision.explanation)
    :withdrawn(at) => (:withdrawn, at, "")
    :canceled(_, cancellation) => (:canceled, cancellation.at, cancellation.explanation)
  }
}

pub spec fn look_the_same(own: Request, twin: Request) -> Bool {
  identical(own, Request { ..twin, status: own.status })
    and told_of(own.status) == told_of(twin.status)
}

spec fn agree_on_request(db: State, other: State, user_id: Str, id: Str) -> Bool {
  if db.request(id)?.asker_id != user_id and other.request(id)?.asker_id != user_id { return true }
  (some(own), some(twin)) = (db.request(id), other.request(id)) else return false
  db.requests.row(id)?.owner == other.requests.row(id)?.owner and look_the_same(own, twin)
}

// Whether two desks agree on someone's department and on their own requests. Everything else may
// differ: colleagues' requests, the notes, the invoices, the suppliers, the limit and the period.
spec fn agree_for(db: State, other: State, user_id: Str) -> Bool {
  db.placements.row(user_id) == other.placements.row(user_id)
    and every id: Text { agree_on_request(db, other, user_id, id) }
}

// ## The askers' exports

pub fn mine_tells_nothing(user: User, db: State, other: State) -> ProofOnly<Bool> fails nothing {
  proved require agree_for(db, other, user.id)
  claim result

  (own, twins) = (access.own_requests(db, user), access.own_requests(other, user))
  proof lists_agree(db, other, user.id, own, twins)
  first = outcome(() => asking.mine(user, db))
  second = outcome(() => asking.mine(user, other))
  proof_only(identical(first, second))
}

proof fn lists_agree(
  db: State,
  other: State,
  user_id: Str,
  own: [(Text, Request)],
  twins: [(Text, Request)],
) {
  require agree_for(db, other, user_id)
  require access.are_requests_of(db, user_id, own) and access.are_requests_of(other, user_id, twins)
  claim own.size == twins.size
  claim every i in 0..own.size {
    own[i].0 == twins[i].0 and look_the_same(own[i].1, twins[i].1)
  }

  same_members_sorted(own.map(row => row.0), twins.map(row => row.0), (a, b) => a > b)
}

pub fn suggestions_tell_nothing(user: User, db: State, other: State) -> ProofOnly<Bool>
    fails nothing {
  proved require agree_for(db, other, user.id)
  proved require every key: Text {
    access.suggested_name(db, key) == access.suggested_name(other, key)
  }

  claim result

  (own, twins) = (access.own_requests(db, user), access.own_requests(other, user))
  proof lists_agree(db, other, user.id, own, twins)
  (offered, others) =
    (access.suggested_suppliers(db, user), access.suggested_suppliers(other, user))
  proof same_members_sorted(offered.map(row => row.0), others.map(row => row.0), (a, b) => a < b)
  prove identical(offered, others)
  first = outcome(() => asking.suggestions(user, db))
  second = outcome(() => asking.suggestions(user, other))
  proof_only(identical(first, second))
}

pub fn account_tells_nothing(user: User, db: State, other: State) -> ProofOnly<Bool> fails nothing {
  proved require agree_for(db, other, user.id)
  proved require db.names.row(user.id) == other.names.row(user.id)
  proved require identical(db.departments, other.departments)
  claim result

  first = outcome(() => account.me(user, db))
  second = outcome(() => account.me(user, other))
  proof_only(identical(first, second))
}

// After each of these changes the desks still agree, so no later reply tells either.
pub fn withdrawing_tells_nothing(
  user: User,
  edit db: State,
  edit other: State,
  edit tx: Tx,
  id: Text,
) -> ProofOnly<Bool> fails nothing {
  claim result

  first = outcome(() => asking.withdraw(user, edit db, edit tx, id))
  second = outcome(() => asking.withdraw(user, edit other, edit tx, id))
  proof_only(
    if agree_for(old db, old other, user.id) {
      identical(first, second) and agree_for(db, other, user.id)
    }
  )
}

pub fn asking_tells_nothing(
  user: User,
  edit db: State,
  edit other: State,
  edit tx: Tx,
  edit other_tx: Tx,
  supplier: SupplierName,
  amount: Amount,
  reason: Reason,
) -> ProofOnly<Bool> fails nothing {
  claim result

  (own, twins) = (cap.counted(db, user.id, tx.now), cap.counted(other, user.id, tx.now))
  proof if agree_for(db, other, user.id) {
    prove every id: Text { own.has(id) == twins.has(id) }
    prove own.size == twins.size
  }

  first = outcome(() => asking.ask(user, edit db, edit tx, supplier, amount, reason))
  second = outcome(() => asking.ask(user, edit other, edit other_tx, supplier, amount, reason))
  proof_only(
    if agree_for(old db, old other, user.id) and identical(old tx, old other_tx) {
      identical(first, second) and agree_for(db, other, user.id)
    }
  )
}
