// An invoice, as it's saved.
import server/private_rows { Private }
import server/store
import ../share/money { Amount, Money }
import ./request { Decision }

// A form shows the message that follows each `where`.
pub type InvoiceNumber = Text
  where not it.is_blank() and it.char_count() <= 40, "Enter its number, in up to 40 characters."

// Why an invoice is rejected or voided.
pub type InvoiceReason = Text
  where not it.is_blank() and it.char_count() <= 500, "Say why, in up to 500 characters."

// What an invoice adds to its request's cost. It's zero unless the invoice is an overrun.
pub type Excess = Money where 0 <= it

// The decision on an overrun. `lapsed` is how much of its request's cost had left the period.
pub data Ruling { decision: Decision, lapsed: Money }

// A director's taking back of an accepted invoice.
pub data Voiding { voider_id: Text, at: Moment, reason: InvoiceReason }

// An invoice that's accepted at once has no ruling.
pub type InvoiceStatus =
  | waiting
  | accepted(Ruling?)
  | rejected(Ruling, InvoiceReason)
  | voided(Ruling?, Voiding)

pub fn InvoiceStatus.ruling(self) -> Ruling? {
  match self {
    :waiting => none
    :accepted(ruling) | :voided(ruling, _) => ruling
    :rejected(ruling, _) => ruling
  }
}

// A status without its details.
pub type InvoiceStage = waiting | accepted | rejected | voided

pub table InvoiceStatus.stage(self) -> InvoiceStage {
  :waiting        => :waiting
  :accepted(_)    => :accepted
  :rejected(_, _) => :rejected
  :voided(_, _)   => :voided
}

pub data Invoice {
  request_id: Text,

  // These two are the request's, so that a total needn't look it up.
  department_id: Text,
  supplier_key: Text,

  number: InvoiceNumber,
  amount: Amount,

  // This can't go out of date, since the request's other invoices don't change while it waits,
  // and once it's accepted, the earlier ones can only be voided after it.
  excess: Excess,

  recorder_id: Text,
  recorded_at: Moment,
  status: InvoiceStatus,
}

pub fn Invoice.is_accepted_or_waiting(self) -> Bool { @status is :waiting | :accepted(_) }

// When it was accepted, if it's an overrun that still is.
pub fn Invoice.excess_accepted_at(self) -> Moment? {
  if @status is :accepted(some(ruling)) { ruling.decision.at } else { none }
}

pub fn Invoice.has_excess_after(self, since: Moment) -> Bool {
  @status is :accepted(some(ruling)) and ruling.decision.at > since
}

// Wraps an invoice for saving. It can be opened again just where a request can.
pub fn Invoice.sealed(self) -> Private<Invoice> { Private(@recorder_id, self) }

pub data InvoiceIndexes {
  request: store.Index<Text>,
  waiting_since: store.Index<Moment>,
  excess_accepted_at: store.Index<Moment>,
}

pub InvoiceIndexes is store.Indexes<Text, Private<Invoice>> {
  fn add_keys(edit self, _id: Text, stored: Private<Invoice>) {
    invoice = stored.read_for_index(@request)
    @request.add(invoice.request_id)
    if invoice.status is :waiting { @waiting_since.add(invoice.recorded_at) }
    if invoice.excess_accepted_at() is some(at) { @excess_accepted_at.add(at) }
  }
}
