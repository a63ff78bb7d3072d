import server/access_test { Customer }
import server/scenarios { TestClient, anonymous }
import server/two_worlds
import ./departments
import ./helpers {
  Office, accepting, approved_for, approving, ask_for, bill_for, invited, joined, play, refusing,
  signed_in,
}
import ./invoices
import ./notes
import ./people { Details }
import ./suppliers

// This fails if a user can see or change what's another's, or use what's above their role. It finds
// each export by itself.
test "each route keeps users apart" with scenarios {
  set_time_limit(5m)
  access_test.run(play, set_up_users, [
    :shared("/_calls/account/join"),
    :shared("/_calls/reset/*"),
  ])
}

// Each of the next tests plays a scene twice, changing only a secret, and fails if any route then
// sends an outsider something different.
test "only a director can tell what a member's email address is" with scenarios {
  set_time_limit(5m)
  two_worlds.run(play, worlds => {
    (admin, (bo, _)) = (signed_in("admin"), invited("bo"))
    ann = Details { name: "Ann", department_id: none }
    _ = worlds.secretly_either(
      owner: admin,
      outsiders: [bo, anonymous()],
      () => admin.post_call(Server.people.invite("ann@example.com", ann)),
      () => admin.post_call(Server.people.invite("amy@example.com", ann)),
    )
  })
}

test "an asker can't tell that a colleague's purchase has sent theirs to the director"
    with scenarios {
  set_time_limit(5m)
  two_worlds.run(play, worlds => {
    office = Office()
    outsiders = [office.bo, joined("mal"), anonymous()]
    _ = worlds.secretly(
      owner: office.buyer,
      outsiders: outsiders,
      () => office.buyer.post_call(approving(ask_for(office.ann, 900, "ACME Ltd"), total: 900)),
    )
    id = ask_for(office.bo, 200)
    for outsider in outsiders {
      _ = outsider.post_call(refusing(id, total: 1_100))
      try_calls(outsider, id)
    }
  })
}

test "an asker can't tell who approved their request" with scenarios {
  set_time_limit(5m)
  two_worlds.run(play, worlds => {
    office = Office()
    id = ask_for(office.ann, 40)
    call = approving(id, total: 40)
    _ = worlds.secretly_either(
      owner: office.buyer,
      outsiders: [office.ann],
      () => office.buyer.post_call(call),
      () => office.director.post_call(call),
    )
    _ = office.ann.post_call(refusing(id, total: 40))
  })
}

test "an asker can't tell that their request has a note, even if they're the buyer" with scenarios {
  set_time_limit(5m)
  is_buyer = each(false, true)
  two_worlds.run(play, worlds => {
    office = Office()
    asker = if is_buyer { office.buyer } else { office.ann }
    id = ask_for(asker, 40)
    noting = Server.notes.add(id, "Is this needed?")
    _ = worlds.secretly(
      owner: office.director,
      outsiders: [asker],
      () => office.director.post_call(noting),
    )
    _ = asker.post_call(Server.invoices.record(id, "A-1", 5))
  })
}

test "an asker can't tell that their request has invoices, or what became of them" with scenarios {
  set_time_limit(5m)
  two_worlds.run(play, worlds => {
    office = Office()
    id = approved_for(office, 900)
    _ = worlds.secretly(owner: office.buyer, outsiders: [office.ann], () => {
      office.buyer.send(accepting(bill_for(office.buyer, id, "A-1", 950), total: 950))
      office.buyer.post_call(Server.invoices.record(id, "A-2", 500))
    })

    try_calls(office.ann, id)
  })
}

// two_worlds can't always find arguments for these.
fn try_calls(outsider: TestClient, id: Str) {
  _ = outsider.post_call(Server.invoices.record(id, "A-1", 5))
  _ = outsider.post_call(refusing(id, total: 5))
}

const for_approvers = """
  /_calls/deciding/* /_calls/notes/* /_calls/queue/* /_calls/review/* /_calls/suppliers/*
  /_calls/totals/* /_calls/ledger/* /_calls/invoices/* /_calls/overruns/*
  """

const for_directors =
  "/_calls/people/* /_calls/departments/* /_calls/policy/* /_calls/suppliers/separate"

// This is called for each of two users, on one server. If the test can't make an export work, it
// prints a line to add here, and a release waits for that.
fn set_up_users(name: Str) -> Customer {
  (signed_out, admin) = (joined("old-{name}"), signed_in("admin"))
  expect signed_out.post("/_calls/sign_out", "").status() == 204
  department_id = admin.send(Server.departments.add("{name}'s team"))
  (user, _) = invited(name, :employee, department_id)
  (buyer, _) = invited("buyer-{name}", :buyer, department_id)
  (leaver, leaver_id) = invited("left-{name}", :buyer, department_id)
  buyer.send(refusing(ask_for(user, 30, "{name}'s shop", "Gold leaf for {name}"), total: 30))
  ink = ask_for(user, 20, "{name}'s shop", "Ink for {name}")
  buyer.send(approving(ink, total: 20))
  _ = (bill_for(buyer, ink, "{name}-1", 5), bill_for(buyer, ink, "{name}-2", 25))
  buyer.send(Server.notes.add(ask_for(user, 10, "{name}'s shop", "Pens for {name}"), "Ask {name}."))
  for kind in ["inks", "pens", "pads"] { buyer.send(Server.suppliers.add("{name} {kind}")) }
  buyer.send(Server.suppliers.merge("{name}inks", "{name}pens"))
  for kind in ["pens", "pads"] {
    buyer.send(Server.suppliers.set_suggested("{name}{kind}", false))
  }

  Customer {
    people: [user],
    staff: [copy admin, copy buyer],  // They may see every employee's requests.
    staff_only: [for_approvers, for_directors],
    refused: [(signed_out, "/_calls/account/me"), (buyer, for_directors)],
    leavers: [(leaver, admin.new_call(Server.people.set_disabled(leaver_id, true)))],
  }
}
