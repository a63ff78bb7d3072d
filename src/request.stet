// A purchase request, as it's saved.
import calls
import server/private_rows { Private }
import server/store
import ../share/money { Amount }
import ./supplier { SupplierName }

// A form shows the message that follows each `where`.
pub type Reason = Text
  where not it.is_blank() and it.char_count() <= 500, "Say what it's for, in up to 500 characters."

pub type Status = waiting | withdrawn(Moment)

// A status without its details.
pub type Stage = waiting | withdrawn

pub table Status.stage(self) -> Stage {
  :waiting      => :waiting
  :withdrawn(_) => :withdrawn
}

pub fn Status.settled_at(self) -> Moment? {
  match self {
    :waiting => none
    :withdrawn(at) => at
  }
}

pub data Request {
  asker_id: Text,
  department_id: Text,     // the asker's, when they asked
  supplier: SupplierName,  // as the asker spelled it
  supplier_key: Text,
  amount: Amount,
  reason: Reason,
  asked_at: Moment,
  status: Status = :waiting,
}

pub fn Request.check_is_waiting(self) {
  if @status is not :waiting {
    fail calls.invalid("That request has already been {@status.stage().name}.")
  }
}

// Wraps a request for saving, so that only access.stet can open it again.
pub fn Request.sealed(self) -> Private<Request> { Private(@asker_id, self) }

pub data RequestIndexes { asker: store.Index<Text> }

pub RequestIndexes is store.Indexes<Text, Private<Request>> {
  fn add_keys(edit self, _id: Text, stored: Private<Request>) { @asker.add(stored.owner) }
}
