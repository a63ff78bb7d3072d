// The rules that every change has to keep. Each compares the state before a change with the state
// after it, and `State.rules` names them and has them proved.
import server/saved_state { Tx }
import ./cap
import ./request { Request }
import ./roles { is_approver, is_director }
import ./rolling
import ./state { State, unsealed }
import ./supplier { is_legible, key_of }
import ./suppliers

pub fn office_is_run_by_director(before: State, after: State, tx: Tx) -> Bool {
  if is_director(tx.role) { return true }

  // Whoever joins gives their own name.
  after.names.all_changes(before.names, (id, _, _) => id == tx.user_id)
    and after.policy == before.policy
    and after.departments.all_changes(before.departments, (_, _, _) => false)
    and after.placements.all_changes(before.placements, (_, _, _) => false)
}

pub fn asked_honestly(before: State, after: State, tx: Tx) -> Bool {
  after.requests.all_changes(before.requests, (_, old_row, new_row) => {
    (none, some(stored)) = (old_row, new_row) else return true
    request = unsealed(stored)
    stored.owner == tx.user_id
      and request.asker_id == tx.user_id
      and before.placements.get(tx.user_id) == request.department_id
      and request.status is :waiting
  })
}

// This only looks at new requests, since an earlier release may have saved more.
pub fn asked_within_cap(before: State, after: State, tx: Tx) -> Bool {
  after.requests.all_changes(before.requests, (_, old_row, new_row) => {
    (none, some(stored)) = (old_row, new_row) else return true
    cap.counted(after, unsealed(stored).asker_id, tx.now).size <= 100
  })
}

// Totals go by the key, so a request that was filed under any other would get a limit of its own.
pub fn filed_by_name(before: State, after: State) -> Bool {
  after.requests.all_changes(before.requests, (_, old_row, new_row) => {
    (none, some(stored)) = (old_row, new_row) else return true
    request = unsealed(stored)
    is_legible(request.supplier)
      and request.supplier_key == key_of(request.supplier)
      and after.suppliers.has(request.supplier_key)
  })
}

pub fn only_status_changes(before: State, after: State) -> Bool {
  after.requests.all_changes(before.requests, (_, old_row, new_row) => {
    was = old_row else return true
    stored = new_row else return false
    request = unsealed(stored)
    stored.owner == request.asker_id
      and request == Request { ..unsealed(was), status: request.status }
  })
}

pub fn settled_once(before: State, after: State, tx: Tx) -> Bool {
  all_edits(before, after, (was, request) => {
    :canceled(approval, cancellation) = request.status else return was.status is :waiting
    was.status == :approved(approval)
      and is_director(tx.role)
      and request.asker_id != tx.user_id
      and cancellation.canceler_id == tx.user_id
  })
}

pub fn withdrawn_by_asker(before: State, after: State, tx: Tx) -> Bool {
  all_edits(
    before,
    after,
    (_, request) => request.status is not :withdrawn(_) or request.asker_id == tx.user_id,
  )
}

pub fn decided_by_another(before: State, after: State, tx: Tx) -> Bool {
  all_edits(before, after, (_, request) => {
    if request.status is not :approved(_) | :refused(_) { return true }
    decision = request.status.decision() else return false
    is_approver(tx.role)
      and request.asker_id != tx.user_id
      and decision.decider_id == tx.user_id
      and decision.at == tx.now
  })
}

pub fn dated_now(before: State, after: State, tx: Tx) -> Bool {
  after.requests.all_changes(before.requests, (_, _, new_row) => {
    request = unsealed(new_row else return true)
    match request.status {
      :waiting => request.asked_at == tx.now
      :withdrawn(at) => at == tx.now
      :canceled(_, cancellation) => cancellation.at == tx.now
      :approved(_) | :refused(_) => true  // `decided_by_another` dates these.
    }
  })
}

// This adds up the requests as they are after the change, so it would also stop a change that
// approved several at once.
pub fn buyer_keeps_to_limit(before: State, after: State, tx: Tx) -> Bool {
  if is_director(tx.role) { return true }

  all_edits(before, after, (_, request) => {
    request.status is not :approved(_)
      or rolling.total(after, rolling.scope_of(before, request, tx.now)) <= before.policy.limit
  })
}

// Otherwise a buyer could keep a request from ever reaching the director.
pub fn buyer_refuses_within_limit(before: State, after: State, tx: Tx) -> Bool {
  if is_director(tx.role) { return true }

  all_edits(before, after, (was, request) => {
    request.status is not :refused(_)
      or rolling.total(before, rolling.scope_of(before, was, tx.now)) + was.amount
        <= before.policy.limit
  })
}

// Otherwise a typo in a supplier's name would get a second limit.
pub fn buyer_counts_lookalikes(before: State, after: State, tx: Tx) -> Bool {
  if is_director(tx.role) { return true }

  all_edits(before, after, (was, request) => {
    if request.status is not :approved(_) | :refused(_) { return true }
    scope = rolling.scope_with_lookalikes(before, was, tx.now)
    if request.status is :approved(_) {
      rolling.total(after, scope) <= before.policy.limit
    } else {
      rolling.total(before, scope) + was.amount <= before.policy.limit
    }
  })
}

// Nothing else edits that record, so it can't be cleared, backdated or pinned on someone else.
pub fn loosening_is_recorded(before: State, after: State, tx: Tx) -> Bool {
  has_loosened = after.policy.limit > before.policy.limit
    or after.policy.period_days < before.policy.period_days
    or (before.placements.get(tx.user_id) is some(was) and after.placements.get(tx.user_id) != was)
  is_recorded = after.loosened_at.get(tx.user_id) is some(at) and at >= tx.now
  if has_loosened and not is_recorded { return false }

  after.loosened_at.all_changes(before.loosened_at, (id, old_time, new_time) => {
    has_loosened and id == tx.user_id and new_time == tx.now and (old_time else tx.now) <= tx.now
  })
}

pub fn buyer_waits_out_loosening(before: State, after: State, tx: Tx) -> Bool {
  if is_director(tx.role) { return true }

  all_edits(before, after, (was, request) => {
    if request.status is not :approved(_) | :refused(_) { return true }
    loosened_at = before.loosened_at.get(was.asker_id) else return true
    loosened_at + 24h * 30 <= tx.now
  })
}

// A decided request's screen is drawn from this record, long after the totals have moved on.
pub fn decision_records_its_grounds(before: State, after: State, tx: Tx) -> Bool {
  all_edits(before, after, (was, request) => {
    match request.status {
      :approved(decision) | :refused(decision) => decision.policy == before.policy
        and decision.counted_ids.value
          == rolling.counted_ids(before, rolling.scope_of(before, was, tx.now))
      else => true
    }
  })
}

pub fn merged_stay_together(before: State, after: State, tx: Tx) -> Bool {
  if is_director(tx.role) { return true }

  after.suppliers.all_changes(before.suppliers, (key, old_row, new_row) => {
    was = old_row else return true
    moved = new_row else return false
    moved.main_key == was.main_key
      or suppliers.all_keys(before, key)
        .all(other => suppliers.main_key(after, other) == moved.main_key)
  })
}

pub fn notes_are_fixed(before: State, after: State, tx: Tx) -> Bool {
  after.notes.all_changes(before.notes, ((request_id, _), old_row, new_row) => {
    (none, some(stored)) = (old_row, new_row) else return false
    request = after.requests.get(request_id) else return false
    note = unsealed(stored)
    is_approver(tx.role)
      and unsealed(request).asker_id != tx.user_id
      and note.author_id == tx.user_id
      and note.written_at == tx.now
  })
}

// Tests each request that the change has edited, as it was and as it is now.
fn all_edits(before: State, after: State, rule: fn(Request, Request) -> Bool) -> Bool {
  after.requests.all_changes(before.requests, (_, old_row, new_row) => {
    (some(was), some(stored)) = (old_row, new_row) else return true
    rule(unsealed(was), unsealed(stored))
  })
}
