// Weighs all the waiting requests and overruns together, reading the period's totals just once.
import ../share/money { Money }
import ./bill { Bill }
import ./deciding { Case }
import ./invoice { Invoice }
import ./likeness { Look, any_look_alike }
import ./overruns { lapsed_for }
import ./pairs { Pair, Sums, alike_among, cents_if_alike, pair_of }
import ./referral { Referral }
import ./request { Request }
import ./rolling
import ./state { State, unsealed }
import ./suppliers
import ./waiting { waiting_overruns, waiting_requests }

// If there's an overrun, it's that which waits, and `request` is the one that it's on.
pub data Weighed { request: Request, overrun: Invoice?, case: Case, referral: Referral }

// Oldest first.
pub fn weigh_all(db: State, now: Moment) -> List<Weighed> {
  claim every id: Text {
    result.any(it => it.overrun is none and it.case.id == id)
      == (db.request(id)?.status is some(:waiting))
  }

  claim every id: Text {
    result.any(it => it.overrun is not none and it.case.id == id)
      == (db.invoice(id)?.status is some(:waiting))
  }

  // Each has the very figures that its approval or acceptance would be held to.
  claim every it in result {
    added = added_by(db, it.request, it.overrun, now)
    are_saved(db, it.case.id, it.request, it.overrun)
      and it.case.limit == db.policy.limit
      and it.case.total.units
        == rolling.cents_in(db, rolling.scope_of(db, it.request, now)) + added.units
      and it.referral.is_for(db, it.request, added, now)
  }

  approved = pairs.approved_sums(db, now - db.policy.period())
  waiting = all_pending(db)
  with_lookalikes = add_lookalikes(db, approved, waiting.map(it => pair_of(db, it.request)))
  waiting.map(pending => {
    Pending { id, request, overrun } = pending
    proof pairs.matches_rolling_total(db, request, now, rolling.scope_of(db, request, now))
    proof pairs.matches_sum_with_lookalikes(
      db,
      request,
      now,
      rolling.scope_with_lookalikes(db, request, now),
    )
    (pair, added) = (pair_of(db, request), added_by(db, request, overrun, now))
    earlier = approved.get(pair)?.approved else 0
    Weighed {
      request,
      overrun,
      case: Case { id, total: earlier + added, limit: db.policy.limit },
      referral: Referral(db, request, with_lookalikes[pair] + added, now),
    }
  })
}

// What a waiting request or overrun is weighed at, on top of the rolling total.
fn added_by(db: State, request: Request, overrun: Invoice?, now: Moment) -> Money {
  // `weigh_all` and its claim both call this, so only this would notice a slip.
  claim match overrun {
    some(billed) => result.units == billed.excess.units + lapsed_for(db, billed, request, now).units
    none => result == request.amount
  }

  invoice = overrun else return request.amount
  invoice.excess + Bill(db, invoice.request_id, request).lapsed(now - db.policy.period())
}

data Pending { id: Text, request: Request, overrun: Invoice? }

fn all_pending(db: State) -> List<Pending> {
  claim every it in result { are_saved(db, it.id, it.request, it.overrun) }
  claim every id: Text {
    result.any(it => it.overrun is none and it.id == id)
      == (db.request(id)?.status is some(:waiting))
  }

  claim every id: Text {
    result.any(it => it.overrun is not none and it.id == id)
      == (db.invoice(id)?.status is some(:waiting))
  }

  var pending = waiting_requests(db)
    .map((id, stored) => { Pending { id, request: unsealed(stored), overrun: none } })

  pending.append(waiting_overruns(db).map((id, stored) => {
    invoice = unsealed(stored)
    billed = db.requests.get(invoice.request_id) else panic("a request is never deleted")
    Pending { id, request: unsealed(billed), overrun: invoice }
  }))

  pending.sort_by(it => it.overrun?.recorded_at else it.request.asked_at)
  pending
}

// What a department has had approved with one supplier.
data Spent { key: Text, looks: List<Look>, amount: Money }

// Each pair's total, together with its department's totals with the suppliers that look alike.
fn add_lookalikes(db: State, approved: Map<Pair, Sums>, wanted: [Pair]) -> Map<Pair, Money> {
  claim every pair, sum in result { sum.units == alike_among(db, approved, pair) }

  var by_department = Map<Text, List<Spent>>()
  entries = approved.entry_list()
  for at, entry in entries {
    invariant every pair: Pair {
      alike_spent(db, by_department.get(pair.0) else [], pair.1)
        == entries[..at].sum(it => cents_if_alike(db, pair, it.key, it.value.approved))
    }

    (department_id, key) = entry.key
    spent = Spent { key, looks: suppliers.looks_of(db, key), amount: entry.value.approved }
    by_department.get_or_insert(department_id, []).push(spent)
  }

  var found = Map<Pair, Money>()
  for pair in wanted {
    if not found.has(pair) {
      found[pair] = add_alike(db, by_department.get(pair.0) else [], pair.1)
    }
  }

  found
}

fn add_alike(db: State, spending: [Spent], key: Str) -> Money {
  claim result.units == alike_spent(db, spending, key)

  looks = suppliers.looks_of(db, key)
  Money.units(spending.sum(it => it.cents_if_like(key, looks)))
}

fn Spent.cents_if_like(self, key: Str, looks: [Look]) -> Int {
  if @key == key or any_look_alike(looks, @looks) { @amount.units } else { 0 }
}

// ## Words for claims

// Whether these are the saved request `id`, or the saved invoice `id` and the request that it's on.
spec fn are_saved(db: State, id: Str, request: Request, overrun: Invoice?) -> Bool {
  invoice = overrun else return identical(db.request(id), some(request))
  identical(db.invoice(id), overrun) and identical(db.request(invoice.request_id), some(request))
}

// The sum with the lookalikes, over one department's list.
spec fn alike_spent(db: State, spending: [Spent], key: Str) -> Int {
  spending.sum(it => it.cents_if_like(key, suppliers.looks_of(db, key)))
}
