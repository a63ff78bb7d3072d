// The rules that every change has to keep. Each compares the state before a change with the state
// after it, and `State.rules` names them and has them proved.
import server/saved_state { Tx }
import ../share/money { Money }
import ./bill { Bill }
import ./cap
import ./invoice { Invoice }
import ./keys { key_of_supplier }
import ./request { Decision, Request }
import ./roles { is_approver, is_director }
import ./rolling { Scope }
import ./spelling { is_legible }
import ./state { State, unsealed }
import ./suppliers

pub fn office_is_run_by_director(before: State, after: State, tx: Tx) -> Bool {
  if is_director(tx.role) { return true }

  // Whoever joins gives their own name.
  after.names.all_changes(before.names, (id, _, _) => id == tx.user_id)
    and after.policy == before.policy
    and after.departments.all_changes(before.departments, (_, _, _) => false)
    and after.placements.all_changes(before.placements, (_, _, _) => false)
}

pub fn asked_honestly(before: State, after: State, tx: Tx) -> Bool {
  after.requests.all_changes(before.requests, (_, old_row, new_row) => {
    (none, some(stored)) = (old_row, new_row) else return true
    request = unsealed(stored)
    stored.owner == tx.user_id
      and request.asker_id == tx.user_id
      and before.placements.get(tx.user_id) == request.department_id
      and request.status is :waiting
  })
}

// This only looks at new requests, since an earlier release may have saved more.
pub fn asked_within_cap(before: State, after: State, tx: Tx) -> Bool {
  after.requests.all_changes(before.requests, (_, old_row, new_row) => {
    (none, some(stored)) = (old_row, new_row) else return true
    cap.counted(after, unsealed(stored).asker_id, tx.now).size <= 100
  })
}

// Totals go by the key, so a request that was filed under any other would get a limit of its own.
pub fn filed_by_name(before: State, after: State) -> Bool {
  after.requests.all_changes(before.requests, (_, old_row, new_row) => {
    (none, some(stored)) = (old_row, new_row) else return true
    request = unsealed(stored)
    is_legible(request.supplier)
      and request.supplier_key == key_of_supplier(request.supplier)
      and after.suppliers.has(request.supplier_key)
  })
}

pub fn only_status_changes(before: State, after: State) -> Bool {
  after.requests.all_changes(before.requests, (_, old_row, new_row) => {
    was = old_row else return true
    stored = new_row else return false
    request = unsealed(stored)
    stored.owner == request.asker_id
      and request == Request { ..unsealed(was), status: request.status }
  })
}

pub fn settled_once(before: State, after: State, tx: Tx) -> Bool {
  all_edits(before, after, (was, request) => {
    :canceled(approval, cancellation) = request.status else return was.status is :waiting
    was.status == :approved(approval)
      and is_director(tx.role)
      and request.asker_id != tx.user_id
      and cancellation.canceler_id == tx.user_id
  })
}

pub fn withdrawn_by_asker(before: State, after: State, tx: Tx) -> Bool {
  all_edits(
    before,
    after,
    (_, request) => request.status is not :withdrawn(_) or request.asker_id == tx.user_id,
  )
}

pub fn decided_by_another(before: State, after: State, tx: Tx) -> Bool {
  all_edits(before, after, (_, request) => {
    if request.status is not :approved(_) | :refused(_) { return true }
    decision = request.status.decision() else return false
    is_approver(tx.role)
      and request.asker_id != tx.user_id
      and decision.decider_id == tx.user_id
      and decision.at == tx.now
  })
}

pub fn dated_now(before: State, after: State, tx: Tx) -> Bool {
  after.requests.all_changes(before.requests, (_, _, new_row) => {
    request = unsealed(new_row else return true)
    match request.status {
      :waiting => request.asked_at == tx.now
      :withdrawn(at) => at == tx.now
      :canceled(_, cancellation) => cancellation.at == tx.now
      :approved(_) | :refused(_) => true  // `decided_by_another` dates these.
    }
  })
}

// This adds up the requests as they are after the change, so it would also stop a change that
// approved several at once.
pub fn buyer_keeps_to_limit(before: State, after: State, tx: Tx) -> Bool {
  if is_director(tx.role) { return true }

  all_edits(before, after, (_, request) => {
    request.status is not :approved(_)
      or rolling.total(after, rolling.scope_of(before, request, tx.now)) <= before.policy.limit
  })
}

// Otherwise a buyer could keep a request from ever reaching the director.
pub fn buyer_refuses_within_limit(before: State, after: State, tx: Tx) -> Bool {
  if is_director(tx.role) { return true }

  all_edits(before, after, (was, request) => {
    request.status is not :refused(_)
      or rolling.total(before, rolling.scope_of(before, was, tx.now)) + was.amount
        <= before.policy.limit
  })
}

// Otherwise a typo in a supplier's name would get a second limit.
pub fn buyer_counts_lookalikes(before: State, after: State, tx: Tx) -> Bool {
  if is_director(tx.role) { return true }

  all_edits(before, after, (was, request) => {
    if request.status is not :approved(_) | :refused(_) { return true }
    scope = rolling.scope_with_lookalikes(before, was, tx.now)
    if request.status is :approved(_) {
      rolling.total(after, scope) <= before.policy.limit
    } else {
      rolling.total(before, scope) + was.amount <= before.policy.limit
    }
  })
}

// Nothing else edits that record, so it can't be cleared, backdated or pinned on someone else.
pub fn loosening_is_recorded(before: State, after: State, tx: Tx) -> Bool {
  has_loosened = after.policy.limit > before.policy.limit
    or after.policy.period_days < before.policy.period_days
    or (before.placements.get(tx.user_id) is some(was) and after.placements.get(tx.user_id) != was)
  is_recorded = after.loosened_at.get(tx.user_id) is some(at) and at >= tx.now
  if has_loosened and not is_recorded { return false }

  after.loosened_at.all_changes(before.loosened_at, (id, old_time, new_time) => {
    has_loosened and id == tx.user_id and new_time == tx.now and (old_time else tx.now) <= tx.now
  })
}

pub fn buyer_waits_out_loosening(before: State, after: State, tx: Tx) -> Bool {
  if is_director(tx.role) { return true }

  all_edits(before, after, (was, request) => {
    request.status is not :approved(_) | :refused(_)
      or not has_lately_loosened(before, was.asker_id, tx.now)
  })
}

fn has_lately_loosened(db: State, user_id: Str, now: Moment) -> Bool {
  db.loosened_at.get(user_id) is some(at) and now < at + 24h * 30
}

// A decided request's screen is drawn from this record, long after the totals have moved on.
pub fn decision_records_its_grounds(before: State, after: State, tx: Tx) -> Bool {
  all_edits(before, after, (was, request) => {
    match request.status {
      :approved(decision) | :refused(decision) => has_true_grounds(decision, before, was, tx.now)
      else => true
    }
  })
}

fn has_true_grounds(decision: Decision, before: State, request: Request, now: Moment) -> Bool {
  scope = rolling.scope_of(before, request, now)
  decision.policy == before.policy
    and decision.counted_ids.value == rolling.counted_ids(before, scope)
    and decision.counted_invoice_ids.value == rolling.counted_invoice_ids(before, scope)
}

// This is about every department with every set of names, so it's proved and not run.
// `merged_stay_together` adds that no name leaves its supplier's set.
pub spec fn buyer_lowers_no_total(before: State, after: State, tx: Tx) -> Bool {
  is_director(tx.role) or every scope: Scope {
    rolling.cents_in(before, scope) <= rolling.cents_in(after, scope)
  }
}

pub fn merged_stay_together(before: State, after: State, tx: Tx) -> Bool {
  if is_director(tx.role) { return true }

  after.suppliers.all_changes(before.suppliers, (key, old_row, new_row) => {
    was = old_row else return true
    moved = new_row else return false
    moved.main_key == was.main_key
      or suppliers.all_keys(before, key)
        .all(other => suppliers.main_key(after, other) == moved.main_key)
  })
}

pub fn notes_are_fixed(before: State, after: State, tx: Tx) -> Bool {
  after.notes.all_changes(before.notes, ((request_id, _), old_row, new_row) => {
    (none, some(stored)) = (old_row, new_row) else return false
    request = after.requests.get(request_id) else return false
    note = unsealed(stored)
    is_approver(tx.role)
      and unsealed(request).asker_id != tx.user_id
      and note.author_id == tx.user_id
      and note.written_at == tx.now
  })
}

// Tests each request that the change has edited, as it was and as it is now.
fn all_edits(before: State, after: State, rule: fn(Request, Request) -> Bool) -> Bool {
  after.requests.all_changes(before.requests, (_, old_row, new_row) => {
    (some(was), some(stored)) = (old_row, new_row) else return true
    rule(unsealed(was), unsealed(stored))
  })
}

// ## Invoices

pub fn invoice_is_fixed(before: State, after: State) -> Bool {
  after.invoices.all_changes(before.invoices, (_, old_row, new_row) => {
    was = old_row else return true
    invoice = unsealed(new_row else return false)
    invoice == Invoice { ..unsealed(was), status: invoice.status }
  })
}

pub fn invoice_handled_by_another(before: State, after: State, tx: Tx) -> Bool {
  all_invoices(
    before,
    after,
    (_, _, bill) => is_approver(tx.role) and bill.request.asker_id != tx.user_id,
  )
}

// The other rules weigh an invoice against its request's others as they were before the change, and
// its excess is worked out when it's recorded. This keeps both of those true.
pub fn invoices_take_turns(before: State, after: State) -> Bool {
  all_invoices(before, after, (id, _, bill) => {
    after.invoices.all_changes(before.invoices, (other_id, _, _) => other_id == id)
      and (not bill.has_waiting() or bill.invoices.get(id)?.status is some(:waiting))
  })
}

pub fn recorded_honestly(before: State, after: State, tx: Tx) -> Bool {
  all_invoices(before, after, (id, invoice, bill) => {
    if before.invoices.has(id) { return true }
    invoice.department_id == bill.request.department_id
      and invoice.supplier_key == bill.request.supplier_key
      and invoice.recorder_id == tx.user_id
      and invoice.recorded_at == tx.now
      and is_legible(invoice.number)
      and not bill.has_number(invoice.number)
  })
}

pub fn overrun_waits(before: State, after: State) -> Bool {
  all_invoices(before, after, (id, invoice, bill) => {
    if before.invoices.has(id) { return true }
    invoice.excess == bill.excess_of(invoice.amount)
      and if invoice.excess > 0 {
        invoice.status is :waiting
      } else {
        invoice.status is :accepted(none)
      }
  })
}

pub fn invoiced_stays_approved(before: State, after: State) -> Bool {
  is_approved = after.invoices.all_changes(before.invoices, (_, old_row, new_row) => {
    (none, some(stored)) = (old_row, new_row) else return true
    request = after.requests.get(unsealed(stored).request_id) else return false
    unsealed(request).status is :approved(_)
  })

  is_approved and after.requests.all_changes(before.requests, (id, _, new_row) => {
    request = unsealed(new_row else return true)
    request.status is not :canceled(_, _) or not Bill(after, id, request).has_accepted_or_waiting()
  })
}

pub fn invoice_settled_once(before: State, after: State, tx: Tx) -> Bool {
  all_invoices(before, after, (id, invoice, bill) => {
    was = unsealed(before.invoices.get(id) else return true)
    :voided(ruling, voiding) = invoice.status else return was.status is :waiting
    was.status == :accepted(ruling)
      and is_director(tx.role)
      and bill.voidable_id() == id
      and voiding.voider_id == tx.user_id
      and voiding.at == tx.now
  })
}

pub fn ruling_records_its_grounds(before: State, after: State, tx: Tx) -> Bool {
  all_decided(before, after, (invoice, bill) => {
    ruling = invoice.status.ruling() else return false
    ruling.decision.decider_id == tx.user_id
      and ruling.decision.at == tx.now
      and ruling.lapsed == bill.lapsed(tx.now - before.policy.period())
      and has_true_grounds(ruling.decision, before, bill.request, tx.now)
  })
}

pub fn buyer_keeps_overruns_to_limit(before: State, after: State, tx: Tx) -> Bool {
  if is_director(tx.role) { return true }

  all_decided(before, after, (invoice, bill) => {
    room = before.policy.limit - bill.lapsed(tx.now - before.policy.period())
    own = rolling.scope_of(before, bill.request, tx.now)
    with_lookalikes = rolling.scope_with_lookalikes(before, bill.request, tx.now)
    fits(before, after, own, invoice.excess, room)
      and fits(before, after, with_lookalikes, invoice.excess, room)
  })
}

// This also adds up the total after the change, in case that approved a request too.
fn fits(before: State, after: State, scope: Scope, excess: Money, room: Money) -> Bool {
  rolling.total(before, scope) + excess <= room and rolling.total(after, scope) <= room
}

pub fn buyer_leaves_held_overruns(before: State, after: State, tx: Tx) -> Bool {
  is_director(tx.role)
    or all_decided(
      before,
      after,
      (_, bill) => not has_lately_loosened(before, bill.request.asker_id, tx.now),
    )
}

// Tests each invoice that the change has added or edited, with its request's bill as it was before.
fn all_invoices(before: State, after: State, rule: fn(Text, Invoice, Bill) -> Bool) -> Bool {
  after.invoices.all_changes(before.invoices, (id, _, new_row) => {
    invoice = unsealed(new_row else return true)
    request = before.requests.get(invoice.request_id) else return false
    rule(id, invoice, Bill(before, invoice.request_id, unsealed(request)))
  })
}

// The same for just the overruns that were waiting.
fn all_decided(before: State, after: State, rule: fn(Invoice, Bill) -> Bool) -> Bool {
  all_invoices(before, after, (id, invoice, bill) => {
    was = before.invoices.get(id) else return true
    unsealed(was).status is not :waiting or rule(invoice, bill)
  })
}
