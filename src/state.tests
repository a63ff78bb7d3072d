// How the work of reading the saved requests grows with their number.
import sim
import server/backend
import ./access
import ./backlog
import ./helpers { sample_request, sample_time }
import ./policy { first_policy }
import ./request { Decision, Request }
import ./rolling { Scope }

const now = sample_time

// One department has made this many purchases from one supplier, each counting toward the next.
fn regular_customer(count: Int) -> State {
  var db = State {}, earlier_ids = List<Text>()
  for n in 0..count {
    approval = Decision {
      decider_id: "bea",
      at: now,
      policy: first_policy,
      counted_ids: Frozen.of(earlier_ids),
    }

    request = Request { ..sample_request(0.25), status: :approved(approval) }
    db.requests.put(n.zero_pad(32), request.sealed())
    earlier_ids.push(n.zero_pad(32))
  }

  db
}

const scope = Scope { department_id: "design", supplier_keys: ["acme"], since: now - 1h }

test "adding up 500 purchases from one supplier takes little memory" {
  db = regular_customer(500)
  expect sim.bytes_allocated(() => _ = rolling.total(db, scope)) < 2_000_000
}

type Reading = total | counted | queue | own_list | one_request

fn bytes_for(reading: Reading, count: Int) -> Int {
  (db, ann) = (regular_customer(count), backend.fake_user("ann"))
  sim.bytes_allocated(() => match reading {
    :total => _ = rolling.total(db, scope)
    :counted => _ = rolling.counted_ids(db, scope)
    :queue => _ = backlog.weigh_all(db, now)
    :own_list => _ = access.own_requests(db, ann)
    :one_request => _ = access.own_request(db, ann, (count - 1).zero_pad(32))
  })
}

test "twice the purchases take about twice the memory to read" {
  reading = each(Reading.all)
  expect bytes_for(reading, 400) < bytes_for(reading, 200) * 5 / 2
}

// Every screen reads requests, so this covers those that aren't listed above.
test "reading a request costs the same, however many counted toward it" {
  expect bytes_for(:one_request, each(2, 40, 400)) == bytes_for(:one_request, 1)
}
