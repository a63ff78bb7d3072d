import server/access_test { Customer }
import server/scenarios { anonymous }
import server/two_worlds
import ./account { joined, signed_in }
import ./departments
import ./helpers { approving, ask_for, refusing }
import ./main { play }
import ./notes
import ./people { Details, invited }
import ./suppliers

// This fails if a user can see or change what's another's, or use what's only for staff. It finds
// each export by itself, so keep it when you replace the example. If the app is meant to share
// something, list that here.
test "each route keeps users apart" with scenarios {
  set_time_limit(5m)
  access_test.run(play, set_up_users, [
    :shared("/_calls/account/join"),
    :shared("/_calls/reset/*"),
  ])
}

// The test above lets a `:shared` route send anything. This one plays a scene twice, changing only
// a secret, and fails if any route then sends an outsider something different. Copy it for each
// thing that your app hides, such as a private title or a bid.
test "only a director can tell what a member's email address is" with scenarios {
  set_time_limit(5m)
  two_worlds.run(play, worlds => {
    (admin, (bo, _)) = (signed_in("admin"), invited("bo"))
    ann = Details { name: "Ann", department_id: none }
    _ = worlds.secretly_either(
      owner: admin,
      outsiders: [bo, anonymous()],
      () => admin.post_call(Server.people.invite("ann@example.com", ann)),
      () => admin.post_call(Server.people.invite("amy@example.com", ann)),
    )
  })
}

const for_approvers = """
  /_calls/deciding/* /_calls/notes/* /_calls/queue/* /_calls/review/* /_calls/suppliers/*
  /_calls/totals/* /_calls/ledger/*
  """

const for_directors =
  "/_calls/people/* /_calls/departments/* /_calls/policy/* /_calls/suppliers/separate"

// This is called for each of two users, on one server. If the test can't make an export work, it
// prints a line to add here, and a release waits for that.
fn set_up_users(name: Str) -> Customer {
  (signed_out, admin) = (joined("old-{name}"), signed_in("admin"))
  expect signed_out.post("/_calls/sign_out", "").status() == 204
  department_id = admin.send(Server.departments.add("{name}'s team"))
  (user, _) = invited(name, :employee, department_id)
  (buyer, _) = invited("buyer-{name}", :buyer, department_id)
  (leaver, leaver_id) = invited("left-{name}", :buyer, department_id)
  buyer.send(refusing(ask_for(user, 30, "{name}'s shop", "Gold leaf for {name}"), total: 30))
  buyer.send(approving(ask_for(user, 20, "{name}'s shop", "Ink for {name}"), total: 20))
  buyer.send(Server.notes.add(ask_for(user, 10, "{name}'s shop", "Pens for {name}"), "Ask {name}."))
  for kind in ["inks", "pens", "pads"] { buyer.send(Server.suppliers.add("{name} {kind}")) }
  buyer.send(Server.suppliers.merge("{name}inks", "{name}pens"))
  for kind in ["pens", "pads"] {
    buyer.send(Server.suppliers.set_suggested("{name}{kind}", false))
  }

  Customer {
    people: [user],
    staff: [copy admin, copy buyer],  // They may see every employee's requests.
    staff_only: [for_approvers, for_directors],
    refused: [(signed_out, "/_calls/account/me"), (buyer, for_directors)],
    leavers: [(leaver, admin.new_call(Server.people.set_disabled(leaver_id, true)))],
  }
}
