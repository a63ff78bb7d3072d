// Weighs all the waiting requests together, reading the period's approvals just once.
import server/private_rows { Private }
import ../share/money { Money }
import ./deciding { Case }
import ./referral { Referral }
import ./request { Request }
import ./rolling
import ./state { State, unsealed }
import ./sums
import ./supplier { Look, any_look_alike }
import ./suppliers
import ./totals { Pair, cents_approved, pair_of, total_approved }

pub data Weighed { request: Request, case: Case, referral: Referral }

// Oldest first.
pub fn weigh_all(db: State, now: Moment) -> List<Weighed> {
  claim every id: Text {
    result.any(it => it.case.id == id) == (db.request(id)?.status is some(:waiting))
  }

  // Each has the very figures that its approval would be held to.
  claim every it in result {
    identical(db.request(it.case.id), some(it.request))
      and it.case.limit == db.policy.limit
      and it.case.total.units
        == rolling.cents_in(db, rolling.scope_of(db, it.request, now)) + it.request.amount.units
      and it.referral.is_for(db, it.request, it.request.amount, now)
  }

  approved = approved_by_pair(db, now - db.policy.period())
  waiting = db.requests.all_by(it => it.waiting_since).to_list()
  pairs = waiting.map(((_, stored)) => pair_of(db, unsealed(stored)))
  with_lookalikes = add_lookalikes(db, approved, pairs)
  waiting.map(((id, stored)) => {
    request = unsealed(stored)
    proof totals.matches_rolling_total(db, request, now, rolling.scope_of(db, request, now))
    proof matches_scope(db, request, now, rolling.scope_with_lookalikes(db, request, now))
    pair = pair_of(db, request)
    earlier = approved.get(pair) else 0
    Weighed {
      request,
      case: Case { id, total: earlier + request.amount, limit: db.policy.limit },
      referral: Referral(db, request, with_lookalikes[pair] + request.amount, now),
    }
  })
}

// What a department has had approved with one supplier.
data Spent { key: Text, looks: List<Look>, amount: Money }

// Each pair's total, together with its department's totals with the suppliers that look alike.
fn add_lookalikes(db: State, approved: Map<Pair, Money>, pairs: [Pair]) -> Map<Pair, Money> {
  claim every pair, sum in result { sum.units == alike_among(db, approved, pair) }

  var by_department = Map<Text, List<Spent>>()
  entries = approved.entry_list()
  for at, entry in entries {
    invariant every pair: Pair {
      alike_spent(db, by_department.get(pair.0) else [], pair.1)
        == entries[..at].sum(it => cents_if_alike(db, pair, it.key, it.value))
    }

    (department_id, key) = entry.key
    spent = Spent { key, looks: suppliers.looks_of(db, key), amount: entry.value }
    by_department.get_or_insert(department_id, []).push(spent)
  }

  var found = Map<Pair, Money>()
  for pair in pairs {
    if not found.has(pair) {
      found[pair] = add_alike(db, by_department.get(pair.0) else [], pair.1)
    }
  }

  found
}

fn add_alike(db: State, spending: [Spent], key: Str) -> Money {
  claim result.units == alike_spent(db, spending, key)

  looks = suppliers.looks_of(db, key)
  Money.units(spending.sum(it => it.cents_if_like(key, looks)))
}

fn Spent.cents_if_like(self, key: Str, looks: [Look]) -> Int {
  if @key == key or any_look_alike(looks, @looks) { @amount.units } else { 0 }
}

fn approved_by_pair(db: State, since: Moment) -> Map<Pair, Money> {
  claim every pair: Pair {
    (result.get(pair)?.units else 0) == total_approved(db, pair, since)
  }

  claim every pair: Pair {
    alike_among(db, result, pair) == total_alike(db, pair, since)
  }

  recent = rolling.approved_since(db, since)
  prove every pair: Pair {
    recent.values().sum(stored => cents_alike(db, pair, since, stored))
      == total_alike(db, pair, since)
  } by {
    sums.sum_of_rows(db.requests, recent, stored => cents_alike(db, pair, since, stored))
  }

  prove every pair: Pair {
    recent.values().sum(stored => cents_approved(db, pair, since, stored))
      == total_approved(db, pair, since)
  } by {
    sums.sum_of_rows(db.requests, recent, stored => cents_approved(db, pair, since, stored))
  }

  var approved = Map<Pair, Money>()
  rows = recent.values()
  for at, stored in rows {
    invariant every pair: Pair {
      (approved.get(pair)?.units else 0)
        == rows[..at].sum(row => cents_approved(db, pair, since, row))
    }

    invariant every pair: Pair {
      alike_among(db, approved, pair) == rows[..at].sum(row => cents_alike(db, pair, since, row))
    }

    request = unsealed(stored)
    if request.is_approved_after(since) {
      approved.get_or_insert(pair_of(db, request), 0) += request.amount
    }
  }

  approved
}

// ## Words for claims
// The sum with the lookalikes is the same whether it's over requests, pairs or a department's list.

spec fn cents_if_alike(db: State, own: Pair, other: Pair, amount: Money) -> Int {
  is_alike = other.1 == own.1 or suppliers.is_warned_of(db, own.1, other.1)
  if other.0 == own.0 and is_alike { amount.units } else { 0 }
}

spec fn cents_alike(db: State, pair: Pair, since: Moment, stored: Private<Request>) -> Int {
  request = unsealed(stored)
  if not request.is_approved_after(since) { return 0 }
  cents_if_alike(db, pair, pair_of(db, request), request.amount)
}

spec fn alike_among(db: State, approved: Map<Pair, Money>, pair: Pair) -> Int {
  approved.entry_list().sum(it => cents_if_alike(db, pair, it.key, it.value))
}

spec fn alike_spent(db: State, spending: [Spent], key: Str) -> Int {
  spending.sum(it => it.cents_if_like(key, suppliers.looks_of(db, key)))
}

spec fn total_alike(db: State, pair: Pair, since: Moment) -> Int {
  db.requests.sum(stored => cents_alike(db, pair, since, stored))
}

proof fn matches_scope(db: State, asked: Request, now: Moment, scope: rolling.Scope) {
  require scope.is_with_lookalikes(db, asked, now)
  claim total_alike(db, pair_of(db, asked), scope.since) == rolling.cents_in(db, scope)

  spec pair = pair_of(db, asked)
  spec since = scope.since
  sums.same_sums(
    db.requests,
    stored => cents_alike(db, pair, since, stored),
    stored => rolling.cents_added(scope, stored),
  )
}
