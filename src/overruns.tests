import server/scenarios { day }
import ./account { signed_in }
import ./helpers {
  accepting, approved_for, approving, ask_for, bill_for, in_office, pass_time, rejecting,
}

test "a buyer accepts an overrun that's within the limit, and its excess then counts"
    with scenarios {
  in_office(office => {
    id = approved_for(office, 900)
    covered = bill_for(office.buyer, id, "A-1", 850)
    expect office.buyer.send(accepting(covered, total: 900)) fails e
      and e.message == "That invoice has already been accepted."

    overrun = bill_for(office.buyer, id, "A-2", 150)
    expect office.buyer.send(accepting(overrun, total: 1_000.01)) fails e
      and e.message.contains("Have another look")
    office.buyer.send(accepting(overrun, total: 1_000))

    penny = ask_for(office.ann, 0.01)
    expect office.buyer.send(approving(penny, total: 1_000.01)) fails e and e.kind is :forbidden
    office.director.send(approving(penny, total: 1_000.01))
  })
}

test "only a director decides an overrun that's over the limit, and a rejected one frees its number"
    with scenarios {
  in_office(office => {
    id = approved_for(office, 900)
    overrun = bill_for(office.buyer, id, "A-1", 1_400)
    for call in [accepting(overrun, total: 1_400), rejecting(overrun, total: 1_400)] {
      for caller in [office.buyer, office.ann] {
        expect caller.send(call) fails e and e.kind is :forbidden
      }
    }

    office.director.send(rejecting(overrun, total: 1_400))
    expect office.director.send(accepting(overrun, total: 1_400)) fails e
      and e.message == "That invoice has already been rejected."
    _ = bill_for(office.buyer, id, "A-1", 900)
    office.buyer.send(approving(ask_for(office.bo, 100), total: 1_000))
  })
}

test "an overrun is weighed with all of its request's cost that has left the period"
    with scenarios {
  in_office(office => {
    id = approved_for(office, 400)
    office.buyer.send(accepting(bill_for(office.buyer, id, "A-1", 600), total: 600))
    pass_time(day * 35)

    buyer = signed_in("bea")
    buyer.send(accepting(bill_for(buyer, id, "A-2", 400), total: 1_000))
    expect buyer.send(accepting(bill_for(buyer, id, "A-3", 0.01), total: 1_000.01)) fails e
      and e.kind is :forbidden

    // Only the new excess counts toward another request.
    buyer.send(approving(ask_for(signed_in("bo"), 600), total: 1_000))
  })
}
