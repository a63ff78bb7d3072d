// Where each department stands with each supplier now.
import fields
import server/backend { Now, User }
import server/private_rows { Private }
import ../share/money { Money }
import ./access { Approver }
import ./departments
import ./invoice { Invoice }
import ./policy { Terms }
import ./request { Request }
import ./rolling { Scope }
import ./state { State, unsealed }
import ./sums
import ./suppliers

pub data Standing {
  department_id: Text,
  department: Text,
  supplier_key: Text,
  supplier: Text,
  approved: Money = 0,
  waiting: Money = 0,
}

pub Standing is fields.Fields

pub data Overview { terms: Terms, standings: List<Standing> }

// A department's id, and a supplier's main key.
pub type Pair = (Text, Text)

pub fn pair_of(db: State, request: Request) -> Pair {
  (request.department_id, suppliers.main_key(db, request.supplier_key))
}

pub fn pair_billed(db: State, invoice: Invoice) -> Pair {
  (invoice.department_id, suppliers.main_key(db, invoice.supplier_key))
}

export query overview(user: User, db: State, now: Now) -> Overview {
  spec start = now - 24h * db.policy.period_days
  claim if succeeds {
    every standing in result.standings {
      standing.approved.units == total_approved(db, standing.pair(), start)
        and standing.waiting.units == total_waiting(db, standing.pair())
    }
  }

  // No total is left out, and none is listed twice.
  claim every id: Text {
    if succeeds
        and db.request(id) is some(request)
        and (request.status is :waiting or request.is_approved_after(start)) {
      any standing in result.standings { standing.pair() == pair_of(db, request) }
    }
  }

  claim every id: Text {
    if succeeds
        and db.invoice(id) is some(invoice)
        and (invoice.status is :waiting or invoice.has_excess_after(start)) {
      any standing in result.standings { standing.pair() == pair_billed(db, invoice) }
    }
  }

  claim if succeeds {
    every i in 0..result.standings.size {
      every j in 0..i { result.standings[i].pair() != result.standings[j].pair() }
    }
  }

  approver = access.approver(user)
  since = now - db.policy.period()
  current = access.current_requests(db, approver, since)
  overruns = access.current_overruns(db, approver, since)
  standings = add_up(db, approver, current.values(), overruns.values(), since)
  prove every pair: Pair {
    current.values().sum(stored => cents_approved(db, pair, since, stored))
        + overruns.values().sum(stored => excess_accepted(db, pair, since, stored))
      == total_approved(db, pair, since)
  } by {
    sums.sum_of_rows(db.requests, current, stored => cents_approved(db, pair, since, stored))
    sums.sum_of_rows(db.invoices, overruns, stored => excess_accepted(db, pair, since, stored))
  }

  prove every pair: Pair {
    current.values().sum(stored => cents_waiting(db, pair, stored))
        + overruns.values().sum(stored => excess_waiting(db, pair, stored))
      == total_waiting(db, pair)
  } by {
    sums.sum_of_rows(db.requests, current, stored => cents_waiting(db, pair, stored))
    sums.sum_of_rows(db.invoices, overruns, stored => excess_waiting(db, pair, stored))
  }

  Overview { terms: db.policy.terms(), standings: standings.values() }
}

fn add_up(
  db: State,
  approver: Approver,
  rows: [Private<Request>],
  overruns: [Private<Invoice>],
  since: Moment,
) -> Map<Pair, Standing> {
  claim if succeeds {
    every pair, standing in result { (standing.department_id, standing.supplier_key) == pair }
  }

  claim if succeeds {
    every stored in rows { result.has(pair_of(db, unsealed(stored))) }
  }

  claim if succeeds {
    every stored in overruns { result.has(pair_billed(db, unsealed(stored))) }
  }

  claim if succeeds {
    every pair: Pair {
      (result.get(pair)?.approved.units else 0)
          == rows.sum(stored => cents_approved(db, pair, since, stored))
            + overruns.sum(stored => excess_accepted(db, pair, since, stored))
        and (result.get(pair)?.waiting.units else 0)
          == rows.sum(stored => cents_waiting(db, pair, stored))
            + overruns.sum(stored => excess_waiting(db, pair, stored))
    }
  }

  var standings = Map<Pair, Standing>()
  for at, stored in rows {
    invariant every pair: Pair {
      (standings.get(pair)?.approved.units else 0)
          == rows[..at].sum(row => cents_approved(db, pair, since, row))
        and (standings.get(pair)?.waiting.units else 0)
          == rows[..at].sum(row => cents_waiting(db, pair, row))
    }

    request = access.read_any(approver, stored)
    pair = pair_of(db, request)
    edit standing = standings.get_or_insert(pair, Standing(db, pair))
    if request.status is :waiting { standing.waiting += request.amount }
    if request.is_approved_after(since) { standing.approved += request.amount }
  }

  for at, stored in overruns {
    invariant every pair: Pair {
      (standings.get(pair)?.approved.units else 0)
          == rows.sum(row => cents_approved(db, pair, since, row))
            + overruns[..at].sum(row => excess_accepted(db, pair, since, row))
        and (standings.get(pair)?.waiting.units else 0)
          == rows.sum(row => cents_waiting(db, pair, row))
            + overruns[..at].sum(row => excess_waiting(db, pair, row))
    }

    invoice = access.read_invoice(approver, stored)
    pair = pair_billed(db, invoice)
    edit standing = standings.get_or_insert(pair, Standing(db, pair))
    if invoice.status is :waiting { standing.waiting += invoice.excess }
    if invoice.has_excess_after(since) { standing.approved += invoice.excess }
  }

  standings
}

fn Standing.new(db: State, pair: Pair) -> Standing {
  (department_id, supplier_key) = pair
  Standing {
    department_id,
    department: departments.name_of(db, department_id),
    supplier_key,
    supplier: suppliers.main_name(db, supplier_key),
  }
}

// ## What the sums should be

pub spec fn cents_approved(db: State, pair: Pair, since: Moment, stored: Private<Request>) -> Int {
  request = unsealed(stored)
  if pair_of(db, request) == pair and request.is_approved_after(since) {
    request.amount.units
  } else {
    0
  }
}

spec fn cents_waiting(db: State, pair: Pair, stored: Private<Request>) -> Int {
  request = unsealed(stored)
  if pair_of(db, request) == pair and request.status is :waiting { request.amount.units } else { 0 }
}

pub spec fn excess_accepted(db: State, pair: Pair, since: Moment, stored: Private<Invoice>) -> Int {
  invoice = unsealed(stored)
  if pair_billed(db, invoice) == pair and invoice.has_excess_after(since) {
    invoice.excess.units
  } else {
    0
  }
}

spec fn excess_waiting(db: State, pair: Pair, stored: Private<Invoice>) -> Int {
  invoice = unsealed(stored)
  if pair_billed(db, invoice) == pair and invoice.status is :waiting {
    invoice.excess.units
  } else {
    0
  }
}

spec fn Standing.pair(self) -> Pair { (@department_id, @supplier_key) }

pub spec fn total_approved(db: State, pair: Pair, since: Moment) -> Int {
  db.requests.sum(stored => cents_approved(db, pair, since, stored))
    + db.invoices.sum(stored => excess_accepted(db, pair, since, stored))
}

spec fn total_waiting(db: State, pair: Pair) -> Int {
  db.requests.sum(stored => cents_waiting(db, pair, stored))
    + db.invoices.sum(stored => excess_waiting(db, pair, stored))
}

// The screen's sum is the very total that a request would be weighed against.
pub proof fn matches_rolling_total(db: State, asked: Request, now: Moment, scope: Scope) {
  require scope.is_for(db, asked, now)
  claim total_approved(db, pair_of(db, asked), scope.since) == rolling.cents_in(db, scope)

  spec pair = pair_of(db, asked)
  spec since = scope.since
  sums.same_sums(
    db.requests,
    stored => cents_approved(db, pair, since, stored),
    stored => rolling.cents_added(scope, stored),
  )
  sums.same_sums(
    db.invoices,
    stored => excess_accepted(db, pair, since, stored),
    stored => rolling.excess_added(scope, stored),
  )
}
