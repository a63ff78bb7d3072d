// Approving and refusing. Changes are made one at a time, and each works out the total afresh, so
// the second of two approvals always sees the first.
import calls { Seen }
import server/backend { Tx, User }
import ../share/money { Money }
import ./access { Approver }
import ./letters
import ./referral { Referral }
import ./request { Cancellation, Decision, Explanation, Request }
import ./roles { is_approver, is_director }
import ./rolling
import ./state { State }

// What a decision depends on. `id` is a request's or an overrun's, and `total` includes it.
pub data Case { id: Text, total: Money, limit: Money }

pub fn Case.is_over_limit(self) -> Bool { @total > @limit }

// How a waiting request, or an overrun on an approved one, stands now. Here and below, `added` is
// what it's weighed at on top of the rolling total.
pub fn weigh(
  db: State,
  approver: Approver,
  id: Str,
  request: Request,
  added: Money,
  now: Moment,
) -> Case {
  claim result.id == id and result.limit == db.policy.limit
  claim result.total.units == rolling.cents_in(db, rolling.scope_of(db, request, now)) + added.units

  earlier = access.rolling_total(db, approver, rolling.scope_of(db, request, now))
  Case { id, total: earlier + added, limit: db.policy.limit }
}

pub fn referral_of(
  db: State,
  approver: Approver,
  request: Request,
  added: Money,
  now: Moment,
) -> Referral {
  claim result.is_for(db, request, added, now)

  scope = rolling.scope_with_lookalikes(db, request, now)
  Referral(db, request, access.rolling_total(db, approver, scope) + added, now)
}

// Whether the user may decide this case, and has seen its figures as they are now.
pub spec fn may_judge(
  db: State,
  user_id: Str,
  rank: Int,
  request: Request,
  added: Money,
  case: Case,
  now: Moment,
) -> Bool {
  request.asker_id != user_id
    and case.total.units == rolling.cents_in(db, rolling.scope_of(db, request, now)) + added.units
    and case.limit == db.policy.limit
    and (is_director(rank)
      or (is_approver(rank)
        and case.total <= case.limit
        and Referral {}.is_for(db, request, added, now)))
}

spec fn may_decide(db: State, user_id: Str, rank: Int, case: Case, now: Moment) -> Bool {
  request = db.request(case.id) else return false
  request.status is :waiting and may_judge(db, user_id, rank, request, request.amount, case, now)
}

// Whether a decision says who made it and when, and what made up the request's total.
pub spec fn is_record_for(
  decision: Decision,
  db: State,
  user_id: Str,
  request: Request,
  now: Moment,
) -> Bool {
  scope = rolling.scope_of(db, request, now)
  decision.decider_id == user_id
    and decision.at == now
    and decision.policy == db.policy
    and decision.counted_ids.value == rolling.counted_ids(db, scope)
    and decision.counted_invoice_ids.value == rolling.counted_invoice_ids(db, scope)
}

spec fn is_record_of(decision: Decision, db: State, user_id: Str, id: Str, now: Moment) -> Bool {
  db.request(id) is some(request) and is_record_for(decision, db, user_id, request, now)
}

export mutation approve(user: User, edit db: State, edit tx: Tx, seen: Seen<Case>) {
  claim succeeds == may_decide(old db, user.id, user.role, seen.value, old tx.now)
  claim if succeeds {
    db.request(seen.value.id)?.status is some(:approved(saved))
      and is_record_of(saved, old db, user.id, seen.value.id, old tx.now)
      and db.has_only_set(old db, seen.value.id, :approved(saved))
  }

  // It raises each total that it counts toward by just its amount.
  claim every scope: rolling.Scope {
    if succeeds and db.request(seen.value.id) is some(approved) and scope.counts(approved) {
      rolling.cents_in(db, scope) == rolling.cents_in(old db, scope) + approved.amount.units
    }
  }

  (request, decision) = decide(db, access.approver(user), seen, tx.now)
  settle(edit db, edit tx, seen.value.id, Request { ..request, status: :approved(decision) })
}

export mutation refuse(
  user: User,
  edit db: State,
  edit tx: Tx,
  seen: Seen<Case>,
  explanation: Explanation,
) {
  claim succeeds == may_decide(old db, user.id, user.role, seen.value, old tx.now)
  claim if succeeds {
    db.request(seen.value.id)?.status is some(:refused(saved))
      and is_record_of(saved, old db, user.id, seen.value.id, old tx.now)
      and saved.explanation == explanation
      and db.has_only_set(old db, seen.value.id, :refused(saved))
  }

  (request, decision) = decide(db, access.approver(user), seen, tx.now)
  refusal = Decision { ..decision, explanation }
  settle(edit db, edit tx, seen.value.id, Request { ..request, status: :refused(refusal) })
}

export mutation cancel(
  user: User,
  edit db: State,
  edit tx: Tx,
  id: Text,
  explanation: Explanation,
) {
  approver = access.approver(user)
  request = access.any_request(db, approver, id)
  if not access.may_take_back(approver, request) {
    fail calls.forbidden("Only a finance director who didn't ask for it can cancel an approval.")
  }

  :approved(approval) = request.status else fail calls.invalid(
    "That request is {request.status.stage().name}, so it has no approval to cancel."
  )
  if access.bill(db, approver, id).has_accepted_or_waiting() {
    fail calls.invalid("An approval can't be canceled while it has an accepted or waiting invoice.")
  }

  cancellation = Cancellation { canceler_id: user.id, at: tx.now, explanation }
  settle(edit db, edit tx, id, Request { ..request, status: :canceled(approval, cancellation) })
}

// Returns the request and the decision to save with it, or fails with the reason that the approver
// can't make one.
fn decide(db: State, approver: Approver, seen: Seen<Case>, now: Moment) -> (Request, Decision) {
  proved require is_approver(approver.rank)
  claim succeeds == may_decide(db, approver.id, approver.rank, seen.value, now)
  claim if succeeds {
    identical(db.request(seen.value.id), some(result.0))
      and is_record_of(result.1, db, approver.id, seen.value.id, now)
  }

  request = access.any_request(db, approver, seen.value.id)
  request.check_is_waiting()
  (request, judge(db, approver, request, request.amount, seen, now))
}

// The part of deciding that a request and an overrun share. The figures in `seen` come from the
// browser, so they're only compared.
pub fn judge(
  db: State,
  approver: Approver,
  request: Request,
  added: Money,
  seen: Seen<Case>,
  now: Moment,
) -> Decision {
  proved require is_approver(approver.rank)
  claim succeeds == may_judge(db, approver.id, approver.rank, request, added, seen.value, now)
  claim if succeeds { is_record_for(result, db, approver.id, request, now) }

  case = weigh(db, approver, seen.value.id, request, added, now)

  // Finding the lookalikes reads every supplier, and they can't stop a director.
  referral = if is_director(approver.rank) {
    Referral {}
  } else {
    referral_of(db, approver, request, added, now)
  }

  if access.obstacle(approver.id, approver.rank, request, case.is_over_limit(), referral)
      is some(obstacle) {
    fail calls.forbidden(obstacle.message)
  }

  seen.check_unchanged(
    case,
    "The total or the limit has changed since you saw it. Have another look, and then decide.",
  )
  scope = rolling.scope_of(db, request, now)
  Decision {
    decider_id: approver.id,
    at: now,
    policy: db.policy,
    counted_ids: Frozen.of(access.counted_ids(db, approver, scope)),
    counted_invoice_ids: Frozen.of(access.counted_invoice_ids(db, approver, scope)),
  }
}

fn settle(edit db: State, edit tx: Tx, id: Str, request: Request) {
  db.requests.put(id, request.sealed())
  letters.tell_asker(edit tx, request)
}
