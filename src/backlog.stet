// Weighs all the waiting requests together, reading the period's approvals just once.
import ../share/money { Money }
import ./deciding { Case }
import ./request { Request }
import ./rolling
import ./state { State, unsealed }
import ./sums
import ./totals { Pair, cents_approved, pair_of, total_approved }

pub data Weighed { request: Request, case: Case }

// Oldest first.
pub fn weigh_all(db: State, now: Moment) -> List<Weighed> {
  claim every id: Text {
    result.any(it => it.case.id == id) == (db.request(id)?.status is some(:waiting))
  }

  // Each has the very figures that its approval would be held to.
  claim every it in result {
    identical(db.request(it.case.id), some(it.request))
      and it.case.limit == db.policy.limit
      and it.case.total.units
        == rolling.cents_in(db, rolling.scope_of(db, it.request, now)) + it.request.amount.units
  }

  approved = approved_by_pair(db, now - db.policy.period())
  db.requests.all_by(it => it.waiting_since).to_list().map(((id, stored)) => {
    request = unsealed(stored)
    proof totals.matches_rolling_total(db, request, now, rolling.scope_of(db, request, now))
    earlier = approved.get(pair_of(db, request)) else 0
    Weighed { request, case: Case { id, total: earlier + request.amount, limit: db.policy.limit } }
  })
}

fn approved_by_pair(db: State, since: Moment) -> Map<Pair, Money> {
  claim every pair: Pair {
    (result.get(pair)?.units else 0) == total_approved(db, pair, since)
  }

  recent = rolling.approved_since(db, since)
  prove every pair: Pair {
    recent.values().sum(stored => cents_approved(db, pair, since, stored))
      == total_approved(db, pair, since)
  } by {
    sums.sum_of_rows(db, recent, stored => cents_approved(db, pair, since, stored))
  }

  var approved = Map<Pair, Money>()
  rows = recent.values()
  for at, stored in rows {
    invariant every pair: Pair {
      (approved.get(pair)?.units else 0)
        == rows[..at].sum(row => cents_approved(db, pair, since, row))
    }

    request = unsealed(stored)
    if request.is_approved_after(since) {
      approved.get_or_insert(pair_of(db, request), 0) += request.amount
    }
  }

  approved
}
