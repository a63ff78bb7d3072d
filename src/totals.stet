// Where each department stands with each supplier now.
import fields
import server/backend { Now, User }
import ../share/money { Money }
import ./access
import ./departments
import ./policy { Terms }
import ./state { State }
import ./suppliers

pub data Standing {
  department_id: Text,
  department: Text,
  supplier_key: Text,
  supplier: Text,
  approved: Money = 0,
  waiting: Money = 0,
}

pub Standing is fields.Fields

pub data Overview { terms: Terms, standings: List<Standing> }

export query overview(user: User, db: State, now: Now) -> Overview {
  approver = access.approver(user)
  var standings = Map<(Text, Text), Standing>()
  for (_, request) in access.recent_approvals(db, approver, now)
      + access.waiting_requests(db, approver) {
    (department_id, supplier_key) =
      (request.department_id, suppliers.main_key(db, request.supplier_key))
    edit standing = standings.get_or_insert((department_id, supplier_key), Standing {
      department_id,
      department: departments.name_of(db, department_id),
      supplier_key,
      supplier: suppliers.main_name(db, supplier_key),
    })

    if request.status is :waiting {
      standing.waiting += request.amount
    } else {
      standing.approved += request.amount
    }
  }

  Overview { terms: db.policy.terms(), standings: standings.values() }
}
