// These tests break each rule in `State.rules` on purpose. The mutations never do, so nothing else
// would notice if a rule were weakened or removed. The same works for a rule that you add.
import server/saved_state
import ./request { Request }
import ./roles { Role }

// Returns whether the rules let `user_id` make this edit, starting from a State in which Ann has
// one request.
fn is_allowed(user_id: Str, role: Int = 0, make_edit: fn(edit State)) -> Bool {
  var before = State {}
  for id in ["ann", "bo"] { before.placements.put(id, "design") }
  before.requests.insert("1", request_by("ann").sealed())
  var after = copy before, tx = saved_state.fake_tx(user_id, Moment.epoch(), role)
  make_edit(edit after)
  saved_state.run_rules(before, after, edit tx)
  tx.broken_rule is none  // It's an Error, whose text() is the rule's message, or else its name.
}

test "only a director changes how the office is set up" {
  expect not is_allowed("ann", current => current.placements.put("ann", "sales"))
  expect not is_allowed("bo", Role.buyer.rank(), current => current.departments.put("1", "Sales"))
  expect is_allowed("ann", current => current.names.put("ann", "Ann"))
  expect not is_allowed("bo", current => current.names.put("ann", "Ann"))
  expect is_allowed("bo", Role.director.rank(), current => current.names.put("ann", "Ann"))
}

test "people ask in their own name, for their own department" {
  expect is_allowed("ann", current => current.requests.put("2", request_by("ann").sealed()))
  expect not is_allowed("bo", current => current.requests.put("2", request_by("ann").sealed()))

  for_sales = Request { ..request_by("ann"), department_id: "sales" }
  expect not is_allowed("ann", current => current.requests.put("2", for_sales.sealed()))
}

fn request_by(asker_id: Str) -> Request {
  Request {
    asker_id,
    department_id: "design",
    supplier: "Acme",
    amount: 400,
    reason: "Paper",
    asked_at: Moment.epoch(),
  }
}
