// Where each department stands with each supplier now.
import fields
import server/backend { Now, User }
import server/private_rows { Private }
import ../share/money { Money }
import ./access { Approver }
import ./departments
import ./policy { Terms }
import ./request { Request }
import ./rolling { Scope }
import ./state { State, unsealed }
import ./sums
import ./suppliers

pub data Standing {
  department_id: Text,
  department: Text,
  supplier_key: Text,
  supplier: Text,
  approved: Money = 0,
  waiting: Money = 0,
}

pub Standing is fields.Fields

pub data Overview { terms: Terms, standings: List<Standing> }

// A department's id, and a supplier's main key.
pub type Pair = (Text, Text)

pub fn pair_of(db: State, request: Request) -> Pair {
  (request.department_id, suppliers.main_key(db, request.supplier_key))
}

export query overview(user: User, db: State, now: Now) -> Overview {
  spec start = now - 24h * db.policy.period_days
  claim if succeeds {
    every standing in result.standings {
      standing.approved.units == total_approved(db, standing.pair(), start)
        and standing.waiting.units == total_waiting(db, standing.pair())
    }
  }

  // No total is left out, and none is listed twice.
  claim every id: Text {
    if succeeds
        and db.request(id) is some(request)
        and (request.status is :waiting or request.is_approved_after(start)) {
      any standing in result.standings { standing.pair() == pair_of(db, request) }
    }
  }

  claim if succeeds {
    every i in 0..result.standings.size {
      every j in 0..i { result.standings[i].pair() != result.standings[j].pair() }
    }
  }

  approver = access.approver(user)
  since = now - db.policy.period()
  current = access.current_requests(db, approver, since)
  standings = add_up(db, approver, current.values(), since)
  prove every pair: Pair {
    current.values().sum(stored => cents_approved(db, pair, since, stored))
      == total_approved(db, pair, since)
  } by {
    sums.sum_of_rows(db.requests, current, stored => cents_approved(db, pair, since, stored))
  }

  prove every pair: Pair {
    current.values().sum(stored => cents_waiting(db, pair, stored)) == total_waiting(db, pair)
  } by {
    sums.sum_of_rows(db.requests, current, stored => cents_waiting(db, pair, stored))
  }

  Overview { terms: db.policy.terms(), standings: standings.values() }
}

fn add_up(
  db: State,
  approver: Approver,
  rows: [Private<Request>],
  since: Moment,
) -> Map<Pair, Standing> {
  claim if succeeds {
    every pair, standing in result { (standing.department_id, standing.supplier_key) == pair }
  }

  claim if succeeds {
    every stored in rows { result.has(pair_of(db, unsealed(stored))) }
  }

  claim if succeeds {
    every pair: Pair {
      (result.get(pair)?.approved.units else 0)
          == rows.sum(stored => cents_approved(db, pair, since, stored))
        and (result.get(pair)?.waiting.units else 0)
          == rows.sum(stored => cents_waiting(db, pair, stored))
    }
  }

  var standings = Map<Pair, Standing>()
  for stored in rows {
    request = access.read_any(approver, stored)
    (department_id, supplier_key) = pair_of(db, request)
    edit standing = standings.get_or_insert((department_id, supplier_key), Standing {
      department_id,
      department: departments.name_of(db, department_id),
      supplier_key,
      supplier: suppliers.main_name(db, supplier_key),
    })

    if request.status is :waiting { standing.waiting += request.amount }
    if request.is_approved_after(since) { standing.approved += request.amount }
  }

  standings
}

// ## What the sums should be

pub spec fn cents_approved(db: State, pair: Pair, since: Moment, stored: Private<Request>) -> Int {
  request = unsealed(stored)
  if pair_of(db, request) == pair and request.is_approved_after(since) {
    request.amount.units
  } else {
    0
  }
}

spec fn cents_waiting(db: State, pair: Pair, stored: Private<Request>) -> Int {
  request = unsealed(stored)
  if pair_of(db, request) == pair and request.status is :waiting { request.amount.units } else { 0 }
}

spec fn Standing.pair(self) -> Pair { (@department_id, @supplier_key) }

pub spec fn total_approved(db: State, pair: Pair, since: Moment) -> Int {
  db.requests.sum(stored => cents_approved(db, pair, since, stored))
}

spec fn total_waiting(db: State, pair: Pair) -> Int {
  db.requests.sum(stored => cents_waiting(db, pair, stored))
}

// The screen's sum is the very total that a request would be weighed against.
pub proof fn matches_rolling_total(db: State, asked: Request, now: Moment, scope: Scope) {
  require scope.is_for(db, asked, now)
  claim total_approved(db, pair_of(db, asked), scope.since) == rolling.cents_in(db, scope)

  spec pair = pair_of(db, asked)
  spec since = scope.since
  sums.same_sums(
    db.requests,
    stored => cents_approved(db, pair, since, stored),
    stored => rolling.cents_added(scope, stored),
  )
}
