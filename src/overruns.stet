// Accepting and rejecting an invoice that would raise its request's cost. It's decided as a waiting
// request of the same asker would be.
import calls { Seen }
import server/backend { Tx, User }
import ./access { Approver }
import ./deciding { Case }
import ./invoice { Grounds, Invoice, Ruling }
import ./state { State }

export mutation accept(user: User, edit db: State, edit tx: Tx, seen: Seen<Case>) {
  (invoice, ruling) = decide(db, access.approver(user), seen, tx.now)
  db.invoices.put(seen.value.id, Invoice { ..invoice, status: :accepted(ruling) }.sealed())
}

export mutation reject(user: User, edit db: State, edit tx: Tx, seen: Seen<Case>, reason: Grounds) {
  (invoice, ruling) = decide(db, access.approver(user), seen, tx.now)
  db.invoices.put(seen.value.id, Invoice { ..invoice, status: :rejected(ruling, reason) }.sealed())
}

// Returns the invoice and the ruling to save with it, or fails with the reason that the approver
// can't make one.
fn decide(db: State, approver: Approver, seen: Seen<Case>, now: Moment) -> (Invoice, Ruling) {
  invoice = access.any_invoice(db, approver, seen.value.id)
  if invoice.status is not :waiting {
    fail calls.invalid("That invoice has already been {invoice.status.stage().name}.")
  }

  bill = access.bill(db, approver, invoice.request_id)
  lapsed = bill.lapsed(now - db.policy.period())
  decision = deciding.judge(db, approver, bill.request, invoice.excess + lapsed, seen, now)
  (invoice, Ruling { decision, lapsed })
}
