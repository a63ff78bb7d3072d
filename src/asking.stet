// What everyone does: asking for a purchase, and following their own requests.
import fields
import server/backend { Tx, User }
import ../share/money { Amount }
import ./access
import ./cap
import ./keys { key_of_supplier }
import ./request { Reason, Request, Stage }
import ./roles
import ./saved_supplier { SupplierName }
import ./spelling { check_is_legible, is_legible }
import ./state { State }
import ./suppliers

// All that an asker is told about their request.
pub data OwnRequest {
  key id: Text,
  supplier: Text,
  amount: Amount,
  reason: Text,
  asked_at: Moment,
  stage: Stage,
  settled_at: Moment?,
  explanation: Text,
}

pub OwnRequest is fields.Fields

fn OwnRequest.new(id: Str, request: Request) -> OwnRequest {
  Request { supplier, amount, reason, asked_at, status, .. } = request
  OwnRequest {
    id,
    supplier,
    amount,
    reason,
    asked_at,
    stage: status.stage(),
    settled_at: status.settled_at(),
    explanation: status.explanation(),
  }
}

export query mine(user: User, db: State) -> List<OwnRequest> {
  access.own_requests(db, user).map(((id, request)) => OwnRequest(id, request))
}

// The names to offer as the user types a supplier. One that only a colleague has used isn't among
// them, since it would give that request away.
export query suggestions(user: User, db: State) -> List<Text> {
  used = access.own_requests(db, user).map(row => key_and_name(row.1))
  one_name_each(used + access.suggested_suppliers(db, user))
}

fn key_and_name(request: Request) -> (Text, Text) { (request.supplier_key, request.supplier) }

// Keeps the last name for each key, and sorts them.
fn one_name_each(named: [(Text, Text)]) -> List<Text> {
  var names = Map<Text, Text>()
  for (key, name) in named { names[key] = name }
  names.values().sorted_by(name => key_of_supplier(name))
}

// Returns the new request's id.
export mutation ask(
  user: User,
  edit db: State,
  edit tx: Tx,
  supplier: SupplierName,
  amount: Amount,
  reason: Reason,
) -> Text {
  department_id = access.department_to_ask_for(db, user)
  access.check_under_cap(db, user, tx.now)
  check_is_legible(supplier, field: "supplier")
  supplier_key = suppliers.file_under(edit db, supplier, tx.now)
  id = tx.new_id()
  request = Request {
    asker_id: user.id,
    asker_role: roles.with_rank(user.role),
    department_id,
    supplier,
    supplier_key,
    amount,
    reason,
    asked_at: tx.now,
  }

  db.requests.insert(id, request.sealed())
  id
}

// Nothing calls this. Its claims aren't on `ask`, since other proofs would then know only those.
pub fn asks_as_typed(
  user: User,
  edit db: State,
  edit tx: Tx,
  supplier: SupplierName,
  amount: Amount,
  reason: Reason,
) -> Text {
  claim succeeds
    == ((old db).placements.row(user.id) is not none
      and is_legible(supplier)
      and cap.counted(old db, user.id, old tx.now).size < 100)
  claim if fails { identical(db, old db) }
  claim if succeeds {
    db.request(result) is some(saved)
      and saved.supplier == supplier
      and saved.amount == amount
      and saved.reason == reason
  }

  ask(user, edit db, edit tx, supplier, amount, reason)
}

export mutation withdraw(user: User, edit db: State, edit tx: Tx, id: Text) {
  request = access.own_request(db, user, id)
  request.check_is_waiting()
  db.requests.put(id, Request { ..request, status: :withdrawn(tx.now) }.sealed())
}
