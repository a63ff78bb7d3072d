import server/scenarios { Checkpoint, checkpoint, day, last_as_reply, wait }
import ./helpers {
  accepting, approved_for, approving, ask_for, bill_for, in_office, invited, pass_time, reassign,
  rejecting, set_policy,
}

// The lines of the one letter that someone has been sent, or none if they've had no letter.
fn letter_to(name: Str, since: Checkpoint) -> List<Text> {
  sent = since.outgoing_calls("MAIL {name}@example.com")
  if sent.is_empty() { return [] }
  expect sent.size == 1
  last_as_reply(sent).body.lines().filter(line => not line.is_blank()).map(line => Text(line))
}

test "an asker is mailed a decision, but not who made it" with scenarios {
  in_office(office => {
    since = checkpoint()
    office.director.send(approving(ask_for(office.ann, 1_200), total: 1_200))
    wait(20s)
    expect letter_to("ann", since)
      == ["Your request for 1200.00 USD from Acme was approved.", "https://app.example/mine"]
    expect letter_to("bo", since).is_empty()
  })
}

test "each day, an approver is reminded of what's waiting for them, if anything is" with scenarios {
  in_office(office => {
    first = ask_for(office.ann, 600)
    _ = ask_for(office.bo, 600)
    var since = checkpoint()
    pass_time(day)
    wait(1m)
    expect letter_to("bea", since)[0] == "2 purchase requests are waiting for you."
    expect letter_to("admin", since).is_empty() and letter_to("cy", since).is_empty()

    office.buyer.send(approving(first, total: 600))
    since = checkpoint()
    pass_time(day)
    wait(1m)
    expect letter_to("admin", since)[0] == "1 purchase request is waiting for you."
    expect letter_to("bea", since).is_empty()
  })
}

test "the director is reminded of a request whose asker has become the only buyer" with scenarios {
  in_office(office => {
    _ = ask_for(office.ann, 40)
    reassign(office.director, "bea", :employee, none)
    reassign(office.director, "ann", :buyer, none)
    since = checkpoint()
    pass_time(day)
    wait(1m)
    expect letter_to("admin", since).first() == "1 purchase request is waiting for you."
  })
}

test "the director is reminded of a request that its lookalikes take over the limit"
    with scenarios {
  in_office(office => {
    office.buyer.send(approving(ask_for(office.bo, 600, "Staples"), total: 600))
    _ = ask_for(office.ann, 600, "Stapels")
    since = checkpoint()
    pass_time(day)
    wait(1m)
    expect letter_to("admin", since).first() == "1 purchase request is waiting for you."
    expect letter_to("bea", since).is_empty()
  })
}

test "only the other director is reminded of a request by one who has loosened the rules"
    with scenarios {
  in_office(office => {
    (dee, _) = invited("dee", :director, office.design_id)
    _ = ask_for(dee, 20)
    set_policy(dee, 2_000, 30)
    since = checkpoint()
    pass_time(day)
    wait(1m)
    expect letter_to("admin", since).first() == "1 purchase request is waiting for you."
    expect letter_to("bea", since).is_empty() and letter_to("dee", since).is_empty()
  })
}

test "approvers are reminded of the overruns that are their turn, and the asker is mailed nothing"
    with scenarios {
  in_office(office => {
    (large, small) = (approved_for(office, 900), approved_for(office, 10, "Zed"))
    wait(1m)
    since = checkpoint()
    over = bill_for(office.buyer, large, "A-1", 1_400)
    within = bill_for(office.buyer, small, "Z-1", 20)
    _ = (ask_for(office.bo, 5), ask_for(office.bo, 6))
    pass_time(day)
    wait(1m)
    expect letter_to("admin", since).first() == "1 invoice is waiting for you."
    expect letter_to("bea", since).first()
      == "2 purchase requests and 1 invoice are waiting for you."

    office.director.send(rejecting(over, total: 1_400))
    office.buyer.send(accepting(within, total: 20))
    _ = bill_for(office.buyer, large, "A-1", 900)
    wait(1m)
    expect letter_to("ann", since).is_empty()
  })
}
