// A purchase request, as it's saved.
import calls
import server/private_rows { Private }
import server/store
import ../share/money { Amount }
import ./policy { Policy }
import ./roles { Role }
import ./saved_supplier { SupplierName }

// A form shows the message that follows each `where`.
pub type Reason = Text
  where not it.is_blank() and it.char_count() <= 500, "Say what it's for, in up to 500 characters."

pub type Explanation = Text where it.char_count() <= 500, "Keep it to 500 characters."

// A decision on a request or an overrun, with what it was weighed against. That stays as it was
// when the policy changes, or what counted is taken back or leaves the period.
pub data Decision {
  decider_id: Text,
  at: Moment,
  policy: Policy,
  counted_ids: Frozen<List<Text>>,  // so that reading a request doesn't copy them
  explanation: Explanation = "",    // written for the asker
  counted_invoice_ids: Frozen<List<Text>> = Frozen.of([]),
}

// A director's taking back of an approval, as when an order falls through.
pub data Cancellation { canceler_id: Text, at: Moment, explanation: Explanation }

pub type Status =
  | waiting
  | approved(Decision)
  | refused(Decision)
  | withdrawn(Moment)
  | canceled(approval: Decision, cancellation: Cancellation)

// A status without its details.
pub type Stage = waiting | approved | refused | withdrawn | canceled

pub table Status.stage(self) -> Stage {
  :waiting        => :waiting
  :approved(_)    => :approved
  :refused(_)     => :refused
  :withdrawn(_)   => :withdrawn
  :canceled(_, _) => :canceled
}

pub fn Status.decision(self) -> Decision? {
  match self {
    :approved(decision) | :refused(decision) | :canceled(decision, _) => decision
    :waiting | :withdrawn(_) => none
  }
}

pub fn Status.settled_at(self) -> Moment? {
  match self {
    :waiting => none
    :approved(decision) | :refused(decision) => decision.at
    :withdrawn(at) => at
    :canceled(_, cancellation) => cancellation.at
  }
}

// The approver who gave the request this status, if one did.
pub fn Status.decider_id(self) -> Text? {
  if self is :canceled(_, cancellation) { return cancellation.canceler_id }
  @decision()?.decider_id
}

pub fn Status.explanation(self) -> Text {
  if self is :canceled(_, cancellation) { return cancellation.explanation }
  @decision()?.explanation else ""
}

pub data Request {
  asker_id: Text,

  // Their role when they asked. Nothing reads this, since whose turn it is goes by their role now.
  // It stays because earlier releases need it, so dropping it would make going back to one take a
  // backup.
  asker_role: Role,

  department_id: Text,     // when they asked
  supplier: SupplierName,  // as the asker spelled it
  supplier_key: Text,
  amount: Amount,
  reason: Reason,
  asked_at: Moment,
  status: Status = :waiting,
}

pub fn Request.approved_at(self) -> Moment? {
  if @status is :approved(approval) { approval.at } else { none }
}

pub fn Request.is_approved_after(self, since: Moment) -> Bool {
  @status is :approved(approval) and approval.at > since
}

pub fn Request.check_is_waiting(self) {
  if @status is not :waiting {
    fail calls.invalid("That request has already been {@status.stage().name}.")
  }
}

// Wraps a request for saving. Many files open one with `unsealed`, but a claim in main.stet lists
// the few functions through which the server may reach that.
pub fn Request.sealed(self) -> Private<Request> { Private(@asker_id, self) }

pub data RequestIndexes {
  asker: store.Index<Text>,
  asked: store.Index<(Text, Moment)>,  // by whom, and when
  waiting_since: store.Index<Moment>,
  approved_at: store.Index<Moment>,
}

pub RequestIndexes is store.Indexes<Text, Private<Request>> {
  fn add_keys(edit self, _id: Text, stored: Private<Request>) {
    request = stored.read_for_index(@asker)
    @asker.add(request.asker_id)
    @asked.add((request.asker_id, request.asked_at))
    if request.status is :waiting { @waiting_since.add(request.asked_at) }
    if request.approved_at() is some(at) { @approved_at.add(at) }
  }
}
