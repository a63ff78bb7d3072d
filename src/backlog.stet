// Weighs all the waiting requests and overruns together, reading the period's totals just once.
import server/private_rows { Private }
import ../share/money { Money }
import ./bill { Bill }
import ./deciding { Case }
import ./invoice { Invoice }
import ./overruns { lapsed_for }
import ./referral { Referral }
import ./request { Request }
import ./rolling
import ./state { State, unsealed }
import ./sums
import ./supplier { Look, any_look_alike }
import ./suppliers
import ./totals { Pair, cents_approved, excess_accepted, pair_billed, pair_of, total_approved }
import ./waiting { waiting_overruns, waiting_requests }

// If there's an overrun, it's that which waits, and `request` is the one that it's on.
pub data Weighed { request: Request, overrun: Invoice?, case: Case, referral: Referral }

// Oldest first.
pub fn weigh_all(db: State, now: Moment) -> List<Weighed> {
  claim every id: Text {
    result.any(it => it.overrun is none and it.case.id == id)
      == (db.request(id)?.status is some(:waiting))
  }

  claim every id: Text {
    result.any(it => it.overrun is not none and it.case.id == id)
      == (db.invoice(id)?.status is some(:waiting))
  }

  // Each has the very figures that its approval or acceptance would be held to.
  claim every it in result {
    added = added_by(db, it.request, it.overrun, now)
    are_saved(db, it.case.id, it.request, it.overrun)
      and it.case.limit == db.policy.limit
      and it.case.total.units
        == rolling.cents_in(db, rolling.scope_of(db, it.request, now)) + added.units
      and it.referral.is_for(db, it.request, added, now)
  }

  approved = approved_by_pair(db, now - db.policy.period())
  waiting = all_pending(db)
  with_lookalikes = add_lookalikes(db, approved, waiting.map(it => pair_of(db, it.request)))
  waiting.map(pending => {
    Pending { id, request, overrun } = pending
    proof totals.matches_rolling_total(db, request, now, rolling.scope_of(db, request, now))
    proof matches_scope(db, request, now, rolling.scope_with_lookalikes(db, request, now))
    (pair, added) = (pair_of(db, request), added_by(db, request, overrun, now))
    earlier = approved.get(pair) else 0
    Weighed {
      request,
      overrun,
      case: Case { id, total: earlier + added, limit: db.policy.limit },
      referral: Referral(db, request, with_lookalikes[pair] + added, now),
    }
  })
}

// What a waiting request or overrun is weighed at, on top of the rolling total.
fn added_by(db: State, request: Request, overrun: Invoice?, now: Moment) -> Money {
  // `weigh_all` and its claim both call this, so only this would notice a slip.
  claim match overrun {
    some(billed) => result.units == billed.excess.units + lapsed_for(db, billed, request, now).units
    none => result == request.amount
  }

  invoice = overrun else return request.amount
  invoice.excess + Bill(db, invoice.request_id, request).lapsed(now - db.policy.period())
}

data Pending { id: Text, request: Request, overrun: Invoice? }

fn all_pending(db: State) -> List<Pending> {
  claim every it in result { are_saved(db, it.id, it.request, it.overrun) }
  claim every id: Text {
    result.any(it => it.overrun is none and it.id == id)
      == (db.request(id)?.status is some(:waiting))
  }

  claim every id: Text {
    result.any(it => it.overrun is not none and it.id == id)
      == (db.invoice(id)?.status is some(:waiting))
  }

  var pending = waiting_requests(db).map((id, stored) => {
    Pending { id, request: unsealed(stored), overrun: none }
  })

  pending.append(waiting_overruns(db).map((id, stored) => {
    invoice = unsealed(stored)
    billed = db.requests.get(invoice.request_id) else panic("a request is never deleted")
    Pending { id, request: unsealed(billed), overrun: invoice }
  }))

  pending.sort_by(it => it.overrun?.recorded_at else it.request.asked_at)
  pending
}

// What a department has had approved with one supplier.
data Spent { key: Text, looks: List<Look>, amount: Money }

// Each pair's total, together with its department's totals with the suppliers that look alike.
fn add_lookalikes(db: State, approved: Map<Pair, Money>, pairs: [Pair]) -> Map<Pair, Money> {
  claim every pair, sum in result { sum.units == alike_among(db, approved, pair) }

  var by_department = Map<Text, List<Spent>>()
  entries = approved.entry_list()
  for at, entry in entries {
    invariant every pair: Pair {
      alike_spent(db, by_department.get(pair.0) else [], pair.1)
        == entries[..at].sum(it => cents_if_alike(db, pair, it.key, it.value))
    }

    (department_id, key) = entry.key
    spent = Spent { key, looks: suppliers.looks_of(db, key), amount: entry.value }
    by_department.get_or_insert(department_id, []).push(spent)
  }

  var found = Map<Pair, Money>()
  for pair in pairs {
    if not found.has(pair) {
      found[pair] = add_alike(db, by_department.get(pair.0) else [], pair.1)
    }
  }

  found
}

fn add_alike(db: State, spending: [Spent], key: Str) -> Money {
  claim result.units == alike_spent(db, spending, key)

  looks = suppliers.looks_of(db, key)
  Money.units(spending.sum(it => it.cents_if_like(key, looks)))
}

fn Spent.cents_if_like(self, key: Str, looks: [Look]) -> Int {
  if @key == key or any_look_alike(looks, @looks) { @amount.units } else { 0 }
}

fn approved_by_pair(db: State, since: Moment) -> Map<Pair, Money> {
  claim every pair: Pair {
    (result.get(pair)?.units else 0) == total_approved(db, pair, since)
  }

  claim every pair: Pair {
    alike_among(db, result, pair) == total_alike(db, pair, since)
  }

  (recent, overruns) = (rolling.approved_since(db, since), rolling.accepted_since(db, since))
  prove every pair: Pair {
    recent.values().sum(stored => cents_alike(db, pair, since, stored))
        + overruns.values().sum(stored => excess_alike(db, pair, since, stored))
      == total_alike(db, pair, since)
  } by {
    sums.sum_of_rows(db.requests, recent, stored => cents_alike(db, pair, since, stored))
    sums.sum_of_rows(db.invoices, overruns, stored => excess_alike(db, pair, since, stored))
  }

  prove every pair: Pair {
    recent.values().sum(stored => cents_approved(db, pair, since, stored))
        + overruns.values().sum(stored => excess_accepted(db, pair, since, stored))
      == total_approved(db, pair, since)
  } by {
    sums.sum_of_rows(db.requests, recent, stored => cents_approved(db, pair, since, stored))
    sums.sum_of_rows(db.invoices, overruns, stored => excess_accepted(db, pair, since, stored))
  }

  var approved = Map<Pair, Money>()
  rows = recent.values()
  for at, stored in rows {
    invariant every pair: Pair {
      (approved.get(pair)?.units else 0)
        == rows[..at].sum(row => cents_approved(db, pair, since, row))
    }

    invariant every pair: Pair {
      alike_among(db, approved, pair) == rows[..at].sum(row => cents_alike(db, pair, since, row))
    }

    request = unsealed(stored)
    if request.is_approved_after(since) {
      approved.get_or_insert(pair_of(db, request), 0) += request.amount
    }
  }

  add_excesses(db, edit approved, overruns.values(), since)
  approved
}

fn add_excesses(
  db: State,
  edit approved: Map<Pair, Money>,
  rows: [Private<Invoice>],
  since: Moment,
) {
  claim every pair: Pair {
    (approved.get(pair)?.units else 0)
      == ((old approved).get(pair)?.units else 0)
        + rows.sum(row => excess_accepted(db, pair, since, row))
  }

  claim every pair: Pair {
    alike_among(db, approved, pair)
      == alike_among(db, old approved, pair) + rows.sum(row => excess_alike(db, pair, since, row))
  }

  for stored in rows {
    invoice = unsealed(stored)
    if invoice.has_excess_after(since) {
      approved.get_or_insert(pair_billed(db, invoice), 0) += invoice.excess
    }
  }
}

// ## Words for claims

// Whether these are the saved request `id`, or the saved invoice `id` and the request that it's on.
spec fn are_saved(db: State, id: Str, request: Request, overrun: Invoice?) -> Bool {
  invoice = overrun else return identical(db.request(id), some(request))
  identical(db.invoice(id), overrun) and identical(db.request(invoice.request_id), some(request))
}

// The sum with the lookalikes is the same whether it's over requests, pairs or a department's list.

spec fn cents_if_alike(db: State, own: Pair, other: Pair, amount: Money) -> Int {
  is_alike = other.1 == own.1 or suppliers.is_warned_of(db, own.1, other.1)
  if other.0 == own.0 and is_alike { amount.units } else { 0 }
}

spec fn cents_alike(db: State, pair: Pair, since: Moment, stored: Private<Request>) -> Int {
  request = unsealed(stored)
  if not request.is_approved_after(since) { return 0 }
  cents_if_alike(db, pair, pair_of(db, request), request.amount)
}

spec fn excess_alike(db: State, pair: Pair, since: Moment, stored: Private<Invoice>) -> Int {
  invoice = unsealed(stored)
  if not invoice.has_excess_after(since) { return 0 }
  cents_if_alike(db, pair, pair_billed(db, invoice), invoice.excess)
}

spec fn alike_among(db: State, approved: Map<Pair, Money>, pair: Pair) -> Int {
  approved.entry_list().sum(it => cents_if_alike(db, pair, it.key, it.value))
}

spec fn alike_spent(db: State, spending: [Spent], key: Str) -> Int {
  spending.sum(it => it.cents_if_like(key, suppliers.looks_of(db, key)))
}

spec fn total_alike(db: State, pair: Pair, since: Moment) -> Int {
  db.requests.sum(stored => cents_alike(db, pair, since, stored))
    + db.invoices.sum(stored => excess_alike(db, pair, since, stored))
}

proof fn matches_scope(db: State, asked: Request, now: Moment, scope: rolling.Scope) {
  require scope.is_with_lookalikes(db, asked, now)
  claim total_alike(db, pair_of(db, asked), scope.since) == rolling.cents_in(db, scope)

  spec pair = pair_of(db, asked)
  spec since = scope.since
  sums.same_sums(
    db.requests,
    stored => cents_alike(db, pair, since, stored),
    stored => rolling.cents_added(scope, stored),
  )
  sums.same_sums(
    db.invoices,
    stored => excess_alike(db, pair, since, stored),
    stored => rolling.excess_added(scope, stored),
  )
}
