// Recording a request's invoices, and showing them.
import calls
import server/backend { Tx, User }
import ../share/money { Amount }
import ./access
import ./invoice { Invoice, InvoiceNumber, number_key }
import ./state { State }

// Returns the new invoice's id.
export mutation record(
  user: User,
  edit db: State,
  edit tx: Tx,
  request_id: Text,
  number: InvoiceNumber,
  amount: Amount,
) -> Text {
  approver = access.approver(user)
  bill = access.bill(db, approver, request_id)
  if access.obstacle_to_recording(approver, bill) is some(refusal) { fail refusal }
  if number_key(number).is_empty() { fail calls.invalid("Enter its number.", field: "number") }
  if bill.has_number(number) {
    fail calls.invalid("This request already has an invoice with that number.", field: "number")
  }

  (id, excess) = (tx.new_id(), bill.excess_of(amount))
  invoice = Invoice {
    request_id,
    department_id: bill.request.department_id,
    supplier_key: bill.request.supplier_key,
    number,
    amount,
    excess,
    recorder_id: user.id,
    recorded_at: tx.now,
    status: if excess > 0 { :waiting } else { :accepted(none) },
  }

  db.invoices.insert(id, invoice.sealed())
  id
}
