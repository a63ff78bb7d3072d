// Where each department stands with each supplier now.
import fields
import server/backend { Now, User }
import ../share/money { Money }
import ./access
import ./departments
import ./pairs { Pair, Sums, pair_billed, pair_of, total_approved, total_waiting }
import ./policy { Terms }
import ./state { State }
import ./suppliers

pub data Standing {
  department_id: Text,
  department: Text,
  supplier_key: Text,
  supplier: Text,
  approved: Money,
  waiting: Money,
}

pub Standing is fields.Fields

pub data Overview { terms: Terms, standings: List<Standing> }

export query overview(user: User, db: State, now: Now) -> Overview {
  spec start = now - 24h * db.policy.period_days
  claim if succeeds {
    every standing in result.standings {
      standing.approved.units == total_approved(db, standing.pair(), start)
        and standing.waiting.units == total_waiting(db, standing.pair())
    }
  }

  // No total is left out, and none is listed twice.
  claim every id: Text {
    if succeeds
        and db.request(id) is some(request)
        and (request.status is :waiting or request.is_approved_after(start)) {
      any standing in result.standings { standing.pair() == pair_of(db, request) }
    }
  }

  claim every id: Text {
    if succeeds
        and db.invoice(id) is some(invoice)
        and (invoice.status is :waiting or invoice.has_excess_after(start)) {
      any standing in result.standings { standing.pair() == pair_billed(db, invoice) }
    }
  }

  claim if succeeds {
    every i in 0..result.standings.size {
      every j in 0..i { result.standings[i].pair() != result.standings[j].pair() }
    }
  }

  sums = access.sums_by_pair(db, access.approver(user), now - db.policy.period())
  Overview { terms: db.policy.terms(), standings: sums.map((pair, it) => Standing(db, pair, it)) }
}

fn Standing.new(db: State, pair: Pair, sums: Sums) -> Standing {
  (department_id, supplier_key) = pair
  Standing {
    department_id,
    department: departments.name_of(db, department_id),
    supplier_key,
    supplier: suppliers.main_name(db, supplier_key),
    approved: sums.approved,
    waiting: sums.waiting,
  }
}

// ## Words for claims

spec fn Standing.pair(self) -> Pair { (@department_id, @supplier_key) }
