// A request as approvers see it, with names in place of ids.
import fields
import ../share/money { Money }
import ./account
import ./departments
import ./request { Request, Stage }
import ./state { State }

pub data Summary {
  key id: Text,
  asker: Text,
  department: Text,
  supplier: Text,
  amount: Money,
  reason: Text,
  asked_at: Moment,
  stage: Stage,
  settled_at: Moment?,
  decider: Text?,
}

pub Summary is fields.Fields

pub fn Summary.new(db: State, id: Str, request: Request) -> Summary {
  Summary {
    id,
    asker: account.name_of(db, request.asker_id),
    department: departments.name_of(db, request.department_id),
    supplier: request.supplier,
    amount: request.amount,
    reason: request.reason,
    asked_at: request.asked_at,
    stage: request.status.stage(),
    settled_at: request.status.settled_at(),
    decider: request.status.decider_id().map(user_id => account.name_of(db, user_id)),
  }
}
