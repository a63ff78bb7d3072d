// Proves that an employee learns no more than the status of their own requests. Nothing calls this
// code. Each proof makes a call on two desks that differ in any way but what the employee may know,
// and shows that the replies are the same. access.tests tries that on every route of the server.
import calls { Seen }
import extra/data_table { Query }
import server/backend { Tx, User }
import ./deciding { Case }
import ./ledger
import ./notes
import ./queue
import ./request { Explanation }
import ./review
import ./roles { Role }
import ./state { NoteText, State }
import ./supplier { SupplierName }
import ./suppliers
import ./totals

type Outcome<T, E> = replied(T) | refused(E)

fn outcome<T, E>(call: fn() -> T fails E) -> Outcome<T, E> {
  :replied(call() catch refusal { return :refused(refusal) })
}

// ## The approvers' exports

// Add a case for each new one.
pub type ApproversCall =
  | approve(Seen<Case>)
  | refuse(Seen<Case>, Explanation)
  | cancel(id: Text, explanation: Explanation)
  | ledger_page(Query)
  | department_choices
  | spreadsheet(Query)
  | add_note(id: Text, text: NoteText)
  | queue
  | review(id: Text)
  | list_suppliers
  | add_supplier(SupplierName)
  | set_suggested(key: Text, is_suggested: Bool)
  | merge(key: Text, into: Text)
  | totals

fn make(call: ApproversCall, user: User, edit db: State, edit tx: Tx) {
  match call {
    :approve(seen) => deciding.approve(user, edit db, edit tx, seen)
    :refuse(seen, explanation) => deciding.refuse(user, edit db, edit tx, seen, explanation)
    :cancel(id, explanation) => deciding.cancel(user, edit db, edit tx, id, explanation)
    :ledger_page(query) => _ = ledger.page(user, db, query)
    :department_choices => _ = ledger.department_choices(user, db)
    :spreadsheet(query) => _ = ledger.spreadsheet(user, db, query)
    :add_note(id, text) => notes.add(user, edit db, edit tx, id, text)
    :queue => _ = queue.waiting(user, db, tx.now)
    :review(id) => _ = review.one(user, db, tx.now, id)
    :list_suppliers => _ = suppliers.list(user, db)
    :add_supplier(name) => suppliers.add(user, edit db, tx.now, name)
    :set_suggested(key, is_suggested) => suppliers.set_suggested(user, edit db, key, is_suggested)
    :merge(key, into) => suppliers.merge(user, edit db, key, into)
    :totals => _ = totals.overview(user, db, tx.now)
  }
}

// Each refuses an employee, and in the same words whatever has been saved.
pub fn approvers_exports_tell_nothing(
  call: ApproversCall,
  user: User,
  edit db: State,
  edit other: State,
  edit tx: Tx,
) -> ProofOnly<Bool> fails nothing {
  claim result

  if user.role != Role.employee.rank() { return proof_only(true) }
  first = outcome(() => make(call, user, edit db, edit tx))
  second = outcome(() => make(call, user, edit other, edit tx))
  proof_only(first is :refused(_) and identical(first, second))
}
