import test_tabs { css }
import server/scenarios { becomes_true, day, wait }
import ./helpers {
  accepting, approved_for, approving, ask_for, bill_for, figures_for, in_office, invited, pass_time,
  person_called, reassign, rejecting, rows_of, set_policy, signed_in, totals_for, turns_for,
  write_notes,
}
import ./people
import ./suppliers
import ./queue
import ./review

test "a buyer accepts an overrun that's within the limit, and its excess then counts"
    with scenarios {
  in_office(office => {
    id = approved_for(office, 900)
    covered = bill_for(office.buyer, id, "A-1", 850)
    expect office.buyer.send(accepting(covered, total: 900)) fails e
      and e.message == "That invoice has already been accepted."

    overrun = bill_for(office.buyer, id, "A-2", 150)
    expect office.buyer.send(accepting(overrun, total: 1_000.01)) fails e
      and e.message.contains("Have another look")
    office.buyer.send(accepting(overrun, total: 1_000))

    penny = ask_for(office.ann, 0.01)
    expect office.buyer.send(approving(penny, total: 1_000.01)) fails e and e.kind is :forbidden
    office.director.send(approving(penny, total: 1_000.01))
  })
}

test "only a director decides an overrun that's over the limit, and a rejected one frees its number"
    with scenarios {
  in_office(office => {
    id = approved_for(office, 900)
    overrun = bill_for(office.buyer, id, "A-1", 1_400)
    for call in [accepting(overrun, total: 1_400), rejecting(overrun, total: 1_400)] {
      for caller in [office.buyer, office.ann] {
        expect caller.send(call) fails e and e.kind is :forbidden
      }
    }

    office.director.send(rejecting(overrun, total: 1_400))
    expect office.director.send(accepting(overrun, total: 1_400)) fails e
      and e.message == "That invoice has already been rejected."
    _ = bill_for(office.buyer, id, "A-1", 900)
    office.buyer.send(approving(ask_for(office.bo, 100), total: 1_000))
  })
}

test "an overrun is weighed with all of its request's cost that has left the period"
    with scenarios {
  in_office(office => {
    id = approved_for(office, 400)
    office.buyer.send(accepting(bill_for(office.buyer, id, "A-1", 600), total: 600))
    pass_time(day * 35)

    buyer = signed_in("bea")
    buyer.send(accepting(bill_for(buyer, id, "A-2", 400), total: 1_000))
    expect buyer.send(accepting(bill_for(buyer, id, "A-3", 0.01), total: 1_000.01)) fails e
      and e.kind is :forbidden

    // Only the new excess counts toward another request.
    buyer.send(approving(ask_for(signed_in("bo"), 600), total: 1_000))
  })
}

test "an overrun waits in the queue as an invoice, and its excess is under Waiting"
    with scenarios, test_tabs {
  in_office(office => {
    id = approved_for(office, 900)
    _ = ask_for(office.cy, 1_001, reason: "Banner")
    overrun = bill_for(office.buyer, id, "A-1", 1_400)
    _ = ask_for(office.cy, 1_002, reason: "Stand")
    expect turns_for(office.director) == [:yours, :yours, :yours]

    tab = office.buyer.open_tab("/queue")
    expect tab.texts(css(".tray-directors .what p"))
      == ["Banner", "Paper", "Invoice A-1 for $1,400.00 adds $500.00 to its cost.", "Stand"]
    expect tab.texts(css(".tray li:nth-child(2) :is(.amount, .standing small)"))
      == ["$500.00", "Makes $1,400.00 · $400.00 over the limit"]

    tab.click("Totals")
    expect rows_of(tab)[0] == "Acme | Design | $900.00 | $500.00"
    office.director.send(rejecting(overrun, total: 1_400))
    expect totals_for(office.buyer) == (900, 2_003) and figures_for(office.buyer) == [1_001, 1_002]
  })
}

test "an excess counts for a whole period from its acceptance" with scenarios {
  in_office(office => {
    ids = [approved_for(office, 500), approved_for(office, 500)]
    pass_time(day * 35)
    var buyer = signed_in("bea")
    overruns = ids.map(id => bill_for(buyer, id, "A-1", 1_000))
    expect figures_for(buyer) == [1_000, 1_000] and totals_for(buyer) == (0, 1_000)

    buyer.send(accepting(overruns[0], total: 1_000))
    accepted_at = Clock.now()
    expect figures_for(buyer) == [1_500] and turns_for(buyer) == [:directors]
    expect totals_for(buyer) == (500, 500)

    pass_time(day * 30 - 1m)
    buyer = signed_in("bea")
    wait(accepted_at + day * 30 - 1s - Clock.now())
    expect buyer.send(accepting(overruns[1], total: 1_500)) fails e and e.kind is :forbidden
    expect figures_for(buyer) == [1_500] and turns_for(buyer) == [:directors]
    wait(accepted_at + day * 30 - Clock.now())
    expect figures_for(buyer) == [1_000] and turns_for(buyer) == [:yours]
    buyer.send(accepting(overruns[1], total: 1_000))
  })
}

test "an overrun needs a director if its lookalikes take it over the limit" with scenarios {
  in_office(office => {
    _ = approved_for(office, 600, "Staples")
    overrun = bill_for(office.buyer, approved_for(office, 300, "Stapels"), "S-1", 400.01)
    expect figures_for(office.buyer) == [400.01] and turns_for(office.buyer) == [:directors]
    for call in [accepting(overrun, total: 400.01), rejecting(overrun, total: 400.01)] {
      expect office.buyer.send(call) fails e and e.message.contains("look like this one")
    }

    // Its excess then counts toward its lookalikes' sums, and goes with it in a merge.
    office.director.send(accepting(overrun, total: 400.01))
    _ = ask_for(office.bo, 1, "Staples")
    expect office.buyer.send(Server.queue.waiting())[0].referral.with_lookalikes == 1_001.01
    office.buyer.send(Server.suppliers.merge("stapels", "staples"))
    expect figures_for(office.buyer) == [1_001.01]
  })
}

test "an overrun on the request of a director who has loosened the rules needs another"
    with scenarios {
  in_office(office => {
    (dee, _) = invited("dee", :director, office.design_id)
    id = approved_for(office, 20, "Zed", asker: dee)
    set_policy(dee, 2_000, 30)
    _ = bill_for(office.buyer, id, "Z-1", 20)
    seen = Seen.of(Case { id: bill_for(office.buyer, id, "Z-2", 5), total: 25, limit: 2_000 })
    expect [office.buyer, dee, office.director].flat_map(it => turns_for(it))
      == [:directors, :own_request, :yours]
    for call in [Server.overruns.accept(seen), Server.overruns.reject(seen, "No")] {
      for caller in [office.buyer, dee] {
        expect caller.send(call) fails e and e.kind is :forbidden
      }
    }

    office.director.send(Server.overruns.accept(seen))
    expect totals_for(dee) == (25, 0)
  })
}

// ## An invoice's screen

test "an overrun's screen shows what it's weighed against, and keeps that once it's accepted"
    with scenarios, test_tabs {
  in_office(office => {
    old_id = approved_for(office, 500)
    pass_time(day * 35)
    (buyer, director) = (signed_in("bea"), signed_in("admin"))
    recent = ask_for(signed_in("bo"), 125, reason: "Lamp")
    buyer.send(approving(recent, total: 125))
    address = "/invoices/{bill_for(buyer, old_id, "A-1", 750)}"

    tab = buyer.open_tab("/queue")
    tab.click(css(".overrun"))
    expect tab.address() == address
    expect tab.texts(css("header hgroup"))
      == ["Invoice A-1 for $750.00 Waiting On ann's request for $500.00 from Acme"]
    foot: List<Text> = [
      "This request's cost from before the period $500.00",
      "This invoice's excess $250.00",
      "Weighed at $875.00",
    ]
    expect tab.texts(css(".receipt > li"))
      == ["Lamp For bo. Approved by bea on Apr 5, 2027. $125.00"] + foot

    tab.click("Accept")
    expect tab.address() == "/queue" and totals_for(buyer) == (375, 0)
    director.send(Server.deciding.cancel(recent, ""))
    set_policy(director, 100, 366)
    tab.visit(address)
    expect tab.texts(css(".receipt > li"))
      == ["Lamp For bo. Canceled by Director on Apr 5, 2027. It still counted at the time. $125.00"]
        + foot
    expect tab.is_visible("$125.00 under the limit of $1,000.00")
    expect tab.texts(css(".decision p"))
      == ["Recorded by bea on Apr 5, 2027.", "Accepted by bea on Apr 5, 2027."]
  })
}

test "the buyer has no buttons for an overrun that's over the limit, and the director gives a reason"
    with scenarios, test_tabs {
  in_office(office => {
    address = "/invoices/{bill_for(office.buyer, approved_for(office, 900), "A-1", 1_400)}"
    (buyers, directors) = (office.buyer.open_tab(address), office.director.open_tab(address))
    expect buyers.is_visible("$400.00 over the limit of $1,000.00")
    expect buyers.count(css(".decision button")) == 0
    expect directors.is_visible("Accept over the limit")

    directors.click("Reject…")
    directors.type("Reason", " ")
    directors.click("Reject invoice")
    expect directors.is_visible("Say why, in up to 500 characters.")
    directors.type("Reason", "We agreed on $900.")
    directors.click("Reject invoice")
    expect becomes_true(10s, () => buyers.is_visible("Rejected by Director on Mar 1, 2027."))
    expect buyers.is_visible("We agreed on $900.")
  })
}

test "an overrun's screen lists what its lookalikes add" with scenarios, test_tabs {
  in_office(office => {
    staples = approved_for(office, 550, "Staples")
    office.buyer.send(accepting(bill_for(office.buyer, staples, "S-1", 600), total: 600))
    overrun = bill_for(office.buyer, approved_for(office, 300, "Stapels"), "S-2", 400.01)
    tab = office.buyer.open_tab("/invoices/{overrun}")
    expect tab.texts(css(".verdict, .referral"))
      == ["Needs a director", "With Staples, it makes $1,000.01, which is $0.01 over the limit."]
    expect tab.texts(css(".alike > li")) == [
      "Paper From Staples. For ann. Approved by Director on Mar 1, 2027. $550.00",
      "Excess of invoice S-1 on Paper From Staples. For ann. Accepted by bea on Mar 1, 2027. $50.00",
      "The total above $400.01",
      "Together $1,000.01",
    ]
  })
}

test "a waiting overrun says when its asker's account is disabled" with scenarios, test_tabs {
  in_office(office => {
    overrun = bill_for(office.buyer, approved_for(office, 5), "A-1", 6)
    office.director.send(Server.people.set_disabled(person_called(office.director, "ann").id, true))
    tab = office.buyer.open_tab(each("/queue", "/invoices/{overrun}"))
    expect tab.is_visible("The asker's account is disabled.")
  })
}

test "an overrun's screen warns of a lookalike while it waits, and keeps its figure once rejected"
    with scenarios, test_tabs {
  in_office(office => {
    id = approved_for(office, 900)
    office.buyer.send(accepting(bill_for(office.buyer, id, "A-1", 950), total: 950))
    address = "/invoices/{bill_for(office.buyer, id, "A-2", 30)}"
    _ = ask_for(office.ann, 100, "Acne")

    tab = office.buyer.open_tab(address)
    expect tab.texts(css(".alert p, .tally hgroup p, .total")) == [
      "Is Acme the same supplier as Acne? Their totals are kept apart.",
      "The last 30 days",
      "Weighed at $980.00",
    ]
    tab.click("Reject…")
    tab.click("Go back")
    expect tab.texts(css("hgroup .badge, .decision button")) == ["Waiting", "Accept", "Reject…"]
    expect figures_for(office.buyer) == [980, 100]

    tab.click("Reject…")
    tab.type("Reason", "Too much")
    tab.click("Reject invoice")
    tab.visit(address)
    expect tab.count(css(".alert, .decision button")) == 0
    expect tab.texts(css(".tally hgroup p, .total, .decision :is(p, blockquote)")) == [
      "The 30 days up to the decision",
      "Weighed at $980.00",
      "Recorded by bea on Mar 1, 2027.",
      "Rejected by bea on Mar 1, 2027.",
      "Too much",
    ]
  })
}

test "an overrun on the buyer's own request shows her who has to decide it, and no notes"
    with scenarios, test_tabs {
  in_office(office => {
    id = approved_for(office, 1_200, asker: office.buyer)
    write_notes(office.director, id, ["Pricey"])
    tab = office.buyer.open_tab("/invoices/{bill_for(office.director, id, "B-1", 1_250)}")
    expect tab.texts(css(".decision > p")) == [
      "This is your own request, so someone else has to decide it.",
      "It's over the limit, so that has to be a finance director.",
    ]
    expect tab.count(css(".decision button, .notes, .earlier-note")) == 0
  })
}

test "a mistyped overrun on the only director's request waits for a second director"
    with scenarios {
  in_office(office => {
    reassign(office.director, "admin", :director, office.design_id)
    id = ask_for(office.director, 900)
    office.buyer.send(approving(id, total: 900))
    rejection = rejecting(bill_for(office.buyer, id, "A-1", 9_000), total: 9_000)
    for approver in [office.buyer, office.director] {
      expect approver.send(rejection) fails e and e.kind is :forbidden
    }

    expect bill_for(office.buyer, id, "A-2", 900) fails e and e.message.contains("is waiting")

    (fay, _) = invited("fay", :director)
    expect turns_for(fay) == [:yours]
    fay.send(rejection)
    _ = bill_for(office.buyer, id, "A-1", 900)
    expect fay.send(Server.review.one(id)).invoicing.invoices.map(it => it.stage)
      == [:rejected, :accepted]
  })
}
