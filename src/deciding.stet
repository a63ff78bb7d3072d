// Approving and refusing. Changes are made one at a time, and each works out the total afresh, so
// the second of two approvals always sees the first.
import calls { Seen }
import server/backend { Tx, User }
import ../share/money { Money }
import ./access { Approver }
import ./letters
import ./request { Cancellation, Decision, Explanation, Request }
import ./rolling
import ./state { State }

// What a decision depends on. `total` includes the request itself, which can't be edited.
pub data Case { id: Text, total: Money, limit: Money }

pub fn Case.is_over_limit(self) -> Bool { @total > @limit }

// How a waiting request stands now.
pub fn weigh(db: State, approver: Approver, id: Str, request: Request, now: Moment) -> Case {
  earlier = access.rolling_total(db, approver, rolling.scope_of(db, request, now))
  Case { id, total: earlier + request.amount, limit: db.policy.limit }
}

export mutation approve(user: User, edit db: State, edit tx: Tx, seen: Seen<Case>) {
  (request, decision) = decide(db, access.approver(user), seen, tx.now)
  settle(edit db, edit tx, seen.value.id, Request { ..request, status: :approved(decision) })
}

export mutation refuse(
  user: User,
  edit db: State,
  edit tx: Tx,
  seen: Seen<Case>,
  explanation: Explanation,
) {
  (request, decision) = decide(db, access.approver(user), seen, tx.now)
  refusal = Decision { ..decision, explanation }
  settle(edit db, edit tx, seen.value.id, Request { ..request, status: :refused(refusal) })
}

export mutation cancel(
  user: User,
  edit db: State,
  edit tx: Tx,
  id: Text,
  explanation: Explanation,
) {
  approver = access.approver(user)
  request = access.any_request(db, approver, id)
  if not access.may_cancel(approver, request) {
    fail calls.forbidden("Only a finance director who didn't ask for it can cancel an approval.")
  }

  :approved(approval) = request.status else fail calls.invalid(
    "That request is {request.status.stage().name}, so it has no approval to cancel."
  )
  cancellation = Cancellation { canceler_id: user.id, at: tx.now, explanation }
  settle(edit db, edit tx, id, Request { ..request, status: :canceled(approval, cancellation) })
}

// Returns the request and the decision to save with it, or fails with the reason that the approver
// can't make one. The figures in `seen` come from the browser, so they're only compared.
fn decide(db: State, approver: Approver, seen: Seen<Case>, now: Moment) -> (Request, Decision) {
  request = access.any_request(db, approver, seen.value.id)
  request.check_is_waiting()
  case = weigh(db, approver, seen.value.id, request, now)
  if access.obstacle(approver.id, approver.rank, request, case.is_over_limit()) is some(obstacle) {
    fail calls.forbidden(obstacle.message)
  }

  seen.check_unchanged(
    case,
    "The total or the limit has changed since you saw it. Have another look, and then decide.",
  )
  counted_ids = access.counted_ids(db, approver, rolling.scope_of(db, request, now))
  (request, Decision { decider_id: approver.id, at: now, policy: db.policy, counted_ids })
}

fn settle(edit db: State, edit tx: Tx, id: Str, request: Request) {
  db.requests.put(id, request.sealed())
  letters.tell_asker(edit tx, request)
}
