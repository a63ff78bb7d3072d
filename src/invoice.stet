// An invoice, as it's saved.
import unicode
import server/private_rows { Private }
import server/store
import ../share/money { Amount, Money }
import ./supplier { visible_part }

// A form shows the message that follows each `where`.
pub type InvoiceNumber = Text
  where not it.is_blank() and it.char_count() <= 40, "Enter its number, in up to 40 characters."

// What an invoice adds to its request's cost. It's zero unless the invoice is an overrun.
pub type Excess = Money where 0 <= it

pub type InvoiceStatus = waiting | accepted

pub data Invoice {
  request_id: Text,

  // These two are the request's, so that a total needn't look it up.
  department_id: Text,
  supplier_key: Text,

  number: InvoiceNumber,
  amount: Amount,

  // This can't go out of date, since the request's other invoices don't change while it waits,
  // and once it's accepted, the earlier ones can only be voided after it.
  excess: Excess,

  recorder_id: Text,
  recorded_at: Moment,
  status: InvoiceStatus,
}

// Whether it's accepted or waiting.
pub fn Invoice.stands(self) -> Bool { @status is :waiting | :accepted }

// Wraps an invoice for saving, so that only access.stet can open it again.
pub fn Invoice.sealed(self) -> Private<Invoice> { Private(@recorder_id, self) }

// Leaves out case, spaces and whatever can't be seen.
pub fn number_key(number: Str) -> Text {
  unicode.name_key(unicode.words(visible_part(number)).join(""))
}

pub data InvoiceIndexes { request: store.Index<Text> }

pub InvoiceIndexes is store.Indexes<Text, Private<Invoice>> {
  fn add_keys(edit self, _id: Text, stored: Private<Invoice>) {
    invoice = stored.read_for_index(@request)
    @request.add(invoice.request_id)
  }
}
