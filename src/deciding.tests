// These call the server directly, as anyone could. The limit is 1,000 over 30 days.
import tasks
import server/scenarios { anonymous, day }
import ./asking
import ./helpers {
  Delay, approving, ask_for, hesitate, in_office, invited, joined, pass_time, reassign, refusing,
  set_policy, signed_in, stages_of,
}

const over_limit = "This takes the total over the limit, so a finance director has to decide it."
const own_request = "This is your own request, so someone else has to decide it."

test "the buyer approves up to the limit, and a cent more needs the director" with scenarios {
  in_office(office => {
    office.buyer.send(approving(ask_for(office.ann, 600), total: 600))
    office.buyer.send(approving(ask_for(office.bo, 400, "ACME Ltd."), total: 1_000))
    id = ask_for(office.ann, 0.01)
    expect office.buyer.send(approving(id, total: 1_000.01)) fails e and e.message == over_limit
    expect office.buyer.send(refusing(id, total: 1_000.01)) fails e and e.message == over_limit
    office.director.send(approving(id, total: 1_000.01))
    expect stages_of(office.ann) == [:approved, :approved]
  })
}

test "the buyer can't get past the limit by sending other figures" with scenarios {
  in_office(office => {
    id = ask_for(office.ann, 1_500)
    made_up = each(Case { id, total: 10, limit: 1_000 }, Case { id, total: 1_500, limit: 9_000 })
    expect office.buyer.send(Server.deciding.approve(Seen.of(made_up))) fails e
      and e.message == over_limit
  })
}

test "of five requests that two buyers approve at once, only those that fit get through" (
  delays: [Delay; 5],
) with scenarios {
  set_time_limit(3m)
  in_office(office => {
    buyers = [office.buyer, invited("ben", :buyer).0]
    ids = List.filled_by(5, _ => ask_for(office.ann, 400))

    // Each buyer tries every total that they might have been shown.
    simulate(only: [], () => {
      _ = tasks.map_index(ids.size, i => {
        hesitate(delays[i])
        for times in 1..=5 {
          _ = buyers[i % 2].post_call(approving(ids[i], total: Money.units(40_000 * times)))
        }

        i
      })
    })

    expect stages_of(office.ann).count(stage => stage is :approved) == 2
  })
}

test "a request that's withdrawn as it's approved ends up as just one of the two" (
  delays: [Delay; 2],
) with scenarios {
  set_time_limit(3m)
  in_office(office => {
    id = ask_for(office.ann, 400)
    both = [
      office.ann.new_call(Server.asking.withdraw(id)),
      office.buyer.new_call(approving(id, total: 400)),
    ]
    worked = simulate(only: [], () => tasks.map_index(2, i => {
      hesitate(delays[i])
      both[i].send().status() == 200
    }))

    expect worked[0] != worked[1]
    expect stages_of(office.ann) == [if worked[0] { :withdrawn } else { :approved }]
  })
}

test "refused, withdrawn and waiting requests leave room, and so do other totals" with scenarios {
  in_office(office => {
    office.buyer.send(refusing(ask_for(office.ann, 900), total: 900))
    office.ann.send(Server.asking.withdraw(ask_for(office.ann, 900)))
    _ = ask_for(office.ann, 900)
    office.buyer.send(approving(ask_for(office.cy, 900), total: 900))
    office.buyer.send(approving(ask_for(office.ann, 900, "Inkwell"), total: 900))
    office.buyer.send(approving(ask_for(office.bo, 1_000), total: 1_000))
  })
}

test "an approval counts for the whole period, through a restart, and then stops" with scenarios {
  in_office(office => {
    office.director.send(approving(ask_for(office.ann, 1_200), total: 1_200))
    id = ask_for(office.bo, 100)
    pass_time(day * 30 - 1h)
    expect signed_in("bea").send(approving(id, total: 1_300)) fails e and e.message == over_limit
    pass_time(1h)
    signed_in("bea").send(approving(id, total: 100))
  })
}

test "a new limit applies to waiting requests at once" with scenarios {
  in_office(office => {
    id = ask_for(office.ann, 600)
    set_policy(office.director, 500, 30)
    expect office.buyer.send(approving(id, total: 600)) fails e and e.message == over_limit
  })
}

test "someone who moves leaves their requests with their old department" with scenarios {
  in_office(office => {
    office.buyer.send(approving(ask_for(office.ann, 900), total: 900))
    id = ask_for(office.ann, 200)
    reassign(office.director, "ann", :employee, office.sales_id)
    expect office.buyer.send(approving(id, total: 200)) fails e and e.message == over_limit
    office.buyer.send(approving(ask_for(office.ann, 300), total: 300))
  })
}

test "nobody decides their own request, not even a director" with scenarios {
  in_office(office => {
    reassign(office.director, "admin", :director, office.sales_id)
    for (asker, other) in [(office.buyer, office.director), (office.director, office.buyer)] {
      id = ask_for(asker, 10)
      expect asker.send(approving(id, total: 10)) fails e and e.message == own_request
      expect asker.send(refusing(id, total: 10)) fails e and e.message == own_request
      other.send(approving(id, total: 10))
    }

    large = approving(ask_for(office.director, 5_000), total: 5_010)
    expect office.director.send(large) fails e and e.message == own_request
    expect office.buyer.send(large) fails e and e.message == over_limit
    invited("dee", :director).0.send(large)
  })
}

test "employees, strangers and former buyers can't decide" with scenarios {
  in_office(office => {
    id = ask_for(office.ann, 10)
    reassign(office.director, "bea", :employee, office.design_id)
    expect anonymous().send(approving(id, total: 10)) fails e and e.kind is :signed_out
    for caller in [office.bo, office.buyer, joined("mal")] {
      expect caller.send(approving(id, total: 10)) fails e and e.kind is :forbidden
      expect caller.send(refusing(id, total: 10)) fails e and e.kind is :forbidden
    }
  })
}

test "a decision can't be made again, or withdrawn by the asker" with scenarios {
  in_office(office => {
    (approved, refused) = (ask_for(office.ann, 10), ask_for(office.ann, 20))
    office.buyer.send(approving(approved, total: 10))
    office.buyer.send(refusing(refused, total: 30))
    expect office.director.send(approving(refused, total: 30)) fails e
      and e.message == "That request has already been refused."
    expect office.ann.send(Server.asking.withdraw(approved)) fails e
      and e.message == "That request has already been approved."
  })
}

test "a director isn't held to a total that they haven't seen" with scenarios {
  in_office(office => {
    id = ask_for(office.ann, 1_200)
    office.buyer.send(approving(ask_for(office.bo, 900), total: 900))
    expect office.director.send(approving(id, total: 1_200)) fails e
      and e.code == "changed_elsewhere"
    office.director.send(approving(id, total: 2_100))
  })
}

test "an approval counts once, even if the server crashes or its disk fails" with scenarios {
  set_time_limit(3m)
  in_office(office => {
    call = approving(ask_for(office.ann, 600), total: 600)
    retrying = office.buyer.with_header("idempotency-key", "first-approval")
    _ = simulate(() => retrying.post_call(call))
    retrying.send(call)
    office.buyer.send(approving(ask_for(office.bo, 400), total: 1_000))
  })
}
