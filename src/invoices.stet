// Showing, recording and voiding a request's invoices.
import calls
import server/backend { Tx, User }
import ../share/money { Amount, Money }
import ./access { Approver }
import ./account
import ./bill { Bill }
import ./invoice { InvoiceReason, Invoice, InvoiceNumber, InvoiceStage, Voiding }
import ./keys { key_of_number }
import ./roles { is_approver }
import ./spelling { check_is_legible, is_legible, is_visible }
import ./state { State }

// Who did something to an invoice and when, with their reason if it took one.
pub data Signature { by: Text, at: Moment, reason: Text }

fn Signature.new(db: State, user_id: Str, at: Moment, reason: Str = "") -> Signature {
  Signature { by: account.name_of(db, user_id), at, reason }
}

// An invoice as approvers see it.
pub data ShownInvoice {
  key id: Text,
  number: Text,
  amount: Money,
  excess: Money,
  stage: InvoiceStage,
  recorded: Signature,
  decided: Signature?,  // none if it's waiting, or was accepted at once
  voided: Signature?,
}

pub fn ShownInvoice.new(db: State, id: Str, invoice: Invoice) -> ShownInvoice {
  Invoice { number, amount, excess, recorder_id, recorded_at, status, .. } = invoice
  reason = if status is :rejected(_, why) { Text(why) } else { "" }
  ShownInvoice {
    id,
    number,
    amount,
    excess,
    stage: status.stage(),
    recorded: Signature(db, recorder_id, recorded_at),
    decided: status.ruling()
      .map(it => Signature(db, it.decision.decider_id, it.decision.at, reason)),
    voided: if status is :voided(_, it) {
      Signature(db, it.voider_id, it.at, it.reason)
    } else {
      none
    },
  }
}

// A request's invoices, oldest first, and what the reader may do about them.
pub data Invoicing {
  invoices: List<ShownInvoice>,
  invoiced: Money,
  cost: Money,
  may_record: Bool,
  voidable_id: Text?,
}

pub fn Invoicing.new(db: State, reader: Approver, bill: Bill) -> Invoicing {
  Invoicing {
    invoices: bill.invoices.map((id, invoice) => ShownInvoice(db, id, invoice)),
    invoiced: bill.invoiced(),
    cost: bill.cost(),
    may_record: access.obstacle_to_recording(reader, bill) is none,
    voidable_id: if access.may_take_back(reader, bill.request) { bill.voidable_id() } else { none },
  }
}

// Returns the new invoice's id.
export mutation record(
  user: User,
  edit db: State,
  edit tx: Tx,
  request_id: Text,
  number: InvoiceNumber,
  amount: Amount,
) -> Text {
  approver = access.approver(user)
  bill = access.bill(db, approver, request_id)
  if access.obstacle_to_recording(approver, bill) is some(refusal) { fail refusal }
  if not is_visible(number) { fail calls.invalid("Enter its number.", field: "number") }
  check_is_legible(number, field: "number", noun: "number")
  if bill.has_number(number) {
    fail calls.invalid("This request already has an invoice with that number.", field: "number")
  }

  (id, excess) = (tx.new_id(), bill.excess_of(amount))
  invoice = Invoice {
    request_id,
    department_id: bill.request.department_id,
    supplier_key: bill.request.supplier_key,
    number,
    amount,
    excess,
    recorder_id: user.id,
    recorded_at: tx.now,
    status: if excess > 0 { :waiting } else { :accepted(none) },
  }

  db.invoices.insert(id, invoice.sealed())
  id
}

// Nothing calls this. Its claims aren't on `record`, since other proofs would then know only those.
pub fn records_as_typed(
  user: User,
  edit db: State,
  edit tx: Tx,
  request_id: Text,
  number: InvoiceNumber,
  amount: Amount,
) -> Text {
  claim succeeds == may_record(old db, user, request_id, number)
  claim if succeeds {
    db.invoice(result) is some(saved)
      and saved.request_id == request_id
      and saved.number == number
      and saved.amount == amount
  }

  record(user, edit db, edit tx, request_id, number, amount)
}

spec fn may_record(db: State, user: User, request_id: Text, number: Str) -> Bool {
  request = db.request(request_id) else return false
  is_approver(user.role)
    and request.asker_id != user.id
    and request.status is :approved(_)
    and is_legible(number)
    and every id: Text {
      if db.invoice(id) is some(other) and other.request_id == request_id {
        other.status is not :waiting
          and (other.status is not :accepted(_)
            or key_of_number(other.number) != key_of_number(number))
      }
    }
}

export mutation void(user: User, edit db: State, edit tx: Tx, id: Text, reason: InvoiceReason) {
  approver = access.approver(user)
  invoice = access.any_invoice(db, approver, id)
  bill = access.bill(db, approver, invoice.request_id)
  if not access.may_take_back(approver, bill.request) {
    fail calls.forbidden(
      "Only a finance director who didn't make the request can void its invoice."
    )
  }

  :accepted(ruling) = invoice.status
    else fail calls.invalid("That invoice is {invoice.status.stage().name}, and not accepted.")
  if bill.voidable_id() != id {
    fail calls.invalid(
      "Only a request's latest accepted invoice can be voided, and not while one is waiting."
    )
  }

  voiding = Voiding { voider_id: user.id, at: tx.now, reason }
  db.invoices.put(id, Invoice { ..invoice, status: :voided(ruling, voiding) }.sealed())
}
