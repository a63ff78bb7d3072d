// Accepting and rejecting an invoice that would raise its request's cost. It's decided as a waiting
// request of the same asker would be.
import calls { Seen }
import server/backend { Tx, User }
import ../share/money { Money }
import ./access { Approver }
import ./bill { Bill }
import ./deciding { Case }
import ./invoice { InvoiceReason, Invoice, Ruling }
import ./request { Request }
import ./roles { is_approver }
import ./rolling
import ./state { State }

// How much of the cost of an invoice's request has left the period.
pub spec fn lapsed_for(db: State, invoice: Invoice, request: Request, now: Moment) -> Money {
  Bill(db, invoice.request_id, request).lapsed(now - db.policy.period())
}

// Whether the user may decide this overrun, and has seen its figures as they are now.
spec fn may_decide(db: State, user_id: Str, rank: Int, case: Case, now: Moment) -> Bool {
  invoice = db.invoice(case.id) else return false
  request = db.request(invoice.request_id) else return false
  added = invoice.excess + lapsed_for(db, invoice, request, now)
  invoice.status is :waiting and deciding.may_judge(db, user_id, rank, request, added, case, now)
}

// Whether a ruling says who made it and when, and what the overrun was weighed against.
spec fn is_record_of(ruling: Ruling, db: State, user_id: Str, id: Str, now: Moment) -> Bool {
  invoice = db.invoice(id) else return false
  request = db.request(invoice.request_id) else return false
  ruling.lapsed == lapsed_for(db, invoice, request, now)
    and deciding.is_record_for(ruling.decision, db, user_id, request, now)
}

export mutation accept(user: User, edit db: State, edit tx: Tx, seen: Seen<Case>) {
  claim succeeds == may_decide(old db, user.id, user.role, seen.value, old tx.now)
  claim if succeeds {
    db.invoice(seen.value.id)?.status is some(:accepted(some(saved)))
      and is_record_of(saved, old db, user.id, seen.value.id, old tx.now)
      and db.has_only_settled(old db, seen.value.id, :accepted(saved))
  }

  // It raises each total that it counts toward by just its excess, and leaves the rest alone.
  claim every scope: rolling.Scope {
    if succeeds and db.invoices.row(seen.value.id) is some(stored) {
      rolling.cents_in(db, scope)
        == rolling.cents_in(old db, scope) + rolling.excess_added(scope, stored)
    }
  }

  (invoice, ruling) = decide(db, access.approver(user), seen, tx.now)
  db.invoices.put(seen.value.id, Invoice { ..invoice, status: :accepted(ruling) }.sealed())
}

export mutation reject(
  user: User,
  edit db: State,
  edit tx: Tx,
  seen: Seen<Case>,
  reason: InvoiceReason,
) {
  claim succeeds == may_decide(old db, user.id, user.role, seen.value, old tx.now)
  claim if succeeds {
    db.invoice(seen.value.id)?.status is some(:rejected(saved, _))
      and is_record_of(saved, old db, user.id, seen.value.id, old tx.now)
      and db.has_only_settled(old db, seen.value.id, :rejected(saved, reason))
  }

  claim every scope: rolling.Scope {
    rolling.cents_in(db, scope) == rolling.cents_in(old db, scope)
  }

  (invoice, ruling) = decide(db, access.approver(user), seen, tx.now)
  db.invoices.put(seen.value.id, Invoice { ..invoice, status: :rejected(ruling, reason) }.sealed())
}

// Returns the invoice and the ruling to save with it, or fails with the reason that the approver
// can't make one.
fn decide(db: State, approver: Approver, seen: Seen<Case>, now: Moment) -> (Invoice, Ruling) {
  proved require is_approver(approver.rank)
  claim succeeds == may_decide(db, approver.id, approver.rank, seen.value, now)
  claim if succeeds {
    identical(db.invoice(seen.value.id), some(result.0))
      and is_record_of(result.1, db, approver.id, seen.value.id, now)
  }

  invoice = access.any_invoice(db, approver, seen.value.id)
  if invoice.status is not :waiting {
    fail calls.invalid("That invoice has already been {invoice.status.stage().name}.")
  }

  bill = access.bill(db, approver, invoice.request_id)
  lapsed = bill.lapsed(now - db.policy.period())
  decision = deciding.judge(db, approver, bill.request, invoice.excess + lapsed, seen, now)
  (invoice, Ruling { decision, lapsed })
}
