// What sends a waiting request or overrun to a director, even if its own total is within the limit.
import ../share/money { Money }
import ./loosening
import ./request { Request }
import ./rolling
import ./state { State }

pub data Referral {
  // Its total together with its lookalikes' totals, if that's over the limit.
  with_lookalikes: Money? = none,

  // If its asker has lately loosened the rules, when that stops counting.
  held_until: Moment? = none,
}

// `sum` is its figure with its supplier and all of its lookalikes.
pub fn Referral.new(db: State, request: Request, sum: Money, now: Moment) -> Referral {
  Referral {
    with_lookalikes: if sum > db.policy.limit { sum } else { none },
    held_until: loosening.held_until(db, request.asker_id, now),
  }
}

pub fn Referral.has_reason(self) -> Bool { self != Referral {} }

// Whether this has just the reasons that apply now, to adding `added` to the request's total.
pub spec fn Referral.is_for(self, db: State, request: Request, added: Money, now: Moment) -> Bool {
  cents = rolling.cents_in(db, rolling.scope_with_lookalikes(db, request, now)) + added.units
  if @held_until != loosening.held_until(db, request.asker_id, now) { return false }
  match @with_lookalikes {
    some(sum) => sum.units == cents and cents > db.policy.limit.units
    none => cents <= db.policy.limit.units
  }
}
