// A purchase request, as it's saved.
import server/private_rows { Private }
import server/store
import ../share/money { Amount }

// A form shows the message that follows each `where`.
pub type SupplierName = Text
  where not it.is_blank() and it.char_count() <= 80,
    "Enter the supplier's name, in up to 80 characters."

pub type Reason = Text
  where not it.is_blank() and it.char_count() <= 500, "Say what it's for, in up to 500 characters."

pub data Request {
  asker_id: Text,
  department_id: Text,     // the asker's, when they asked
  supplier: SupplierName,  // as the asker spelled it
  amount: Amount,
  reason: Reason,
  asked_at: Moment,
}

// Wraps a request for saving, so that only access.stet can open it again.
pub fn Request.sealed(self) -> Private<Request> { Private(@asker_id, self) }

pub data RequestIndexes { asker: store.Index<Text> }

pub RequestIndexes is store.Indexes<Text, Private<Request>> {
  fn add_keys(edit self, _id: Text, stored: Private<Request>) { @asker.add(stored.owner) }
}
