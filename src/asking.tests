import tasks
import test_tabs { BrowserTab, css }
import server/scenarios { TestClient, anonymous, kill, start, wait }
import ./deciding
import ./helpers {
  Delay, approved_for, approving, ask_for, bill_for, hesitate, in_office, pass_time, reassign,
  refusing, rows_of,
}
import ./suppliers

fn fill_in(tab: BrowserTab, supplier: Str, amount: Str, reason: Str) {
  tab.type("Supplier", supplier)
  tab.type("Amount in USD", amount)
  tab.type("Reason", reason)
}

test "an employee asks for a purchase, and only they see it listed" with scenarios, test_tabs {
  in_office(office => {
    _ = ask_for(office.ann, 12, "Inkwell", "Pens")
    tab = office.ann.open_tab("/")
    fill_in(tab, "Acme", "1,249.5", "Two chairs")
    tab.click("Send request")
    expect rows_of(tab) == [
      "Acme Two chairs | Mar 1, 2027 | $1,249.50 | Waiting | Withdraw",
      "Inkwell Pens | Mar 1, 2027 | $12.00 | Waiting | Withdraw",
    ]
    expect tab.value("Supplier") == "" and tab.value("Reason") == ""
    expect office.bo.send(Server.asking.mine()).is_empty()
  })
}

test "an amount that makes no sense is explained, and what was typed stays"
    with scenarios, test_tabs {
  in_office(office => {
    tab = office.ann.open_tab("/")
    for amount in ["0", "-5", "ten", "1.005", "1000000000.01"] {
      fill_in(tab, "Acme", amount, "Chairs")
      tab.click("Send request")
      expect tab.count(css(".field-error")) == 1 and tab.value("Reason") == "Chairs"
      body = `{"supplier":"Acme","reason":"Chairs","amount":` + amount + "}"
      expect office.ann.post("/_calls/asking/ask", body).status() == 400
    }

    expect office.ann.send(Server.asking.mine()).is_empty()
  })
}

test "a request is made once, whatever the network does" with scenarios, test_tabs {
  in_office(office => {
    tab = office.ann.open_tab("/")
    fill_in(tab, "Acme", "40", "Paper")
    tab.set_network(each(:lost_request(1), :lost_reply(1), :repeat(5s)))
    tab.click("Send request")
    wait(45s)
    kill()
    start([])
    expect office.ann.send(Server.asking.mine()).size == 1
  })
}

test "only its asker withdraws a request, and only once" with scenarios, test_tabs {
  in_office(office => {
    withdrawing = Server.asking.withdraw(ask_for(office.ann, 40))
    expect anonymous().send(withdrawing) fails e and e.kind is :signed_out
    for other in [office.bo, office.buyer, office.director] {
      expect other.send(withdrawing) fails e and e.kind is :not_found
    }

    tab = office.ann.open_tab("/")
    tab.click("Withdraw Paper")
    tab.click("Withdraw it")
    expect rows_of(tab) == ["Acme Paper | Mar 1, 2027 | $40.00 | Withdrawn Mar 1, 2027"]
    expect office.ann.send(withdrawing) fails e
      and e.message == "That request has already been withdrawn."
  })
}

test "the form offers the suppliers that the asker has used, each once" with scenarios, test_tabs {
  in_office(office => {
    for name in ["Inkwell", "INKWELL Ltd", "Acme"] { _ = ask_for(office.ann, 5, name) }
    _ = ask_for(office.bo, 5, "Pink Paper")
    tab = office.ann.open_tab("/")
    tab.type("Supplier", "ink")
    expect tab.texts(css("[role=option]")) == ["Inkwell"]
    tab.click(css("[role=option]"))
    expect tab.value("Supplier") == "Inkwell"
  })
}

test "a supplier's name is refused if it can't be read as it was typed" with scenarios, test_tabs {
  in_office(office => {
    tab = office.ann.open_tab("/")

    // A browser draws the first as Acme, and the others as nothing.
    names: [Str] = [
      "\u{202e}emcA\u{202c}",
      "\u{ad}",
      "\u{3164} \u{200e}",
      "\u{2800}",
      "\u{1}",
      "\u{2800} \u{1}",
    ]
    for name in names {
      fill_in(tab, name, "200", "Paper")
      tab.click("Send request")
      expect office.ann.send(Server.asking.mine()).is_empty()
      expect tab.count(css(".field-error")) == 1 and tab.value("Reason") == "Paper"
      expect office.buyer.send(Server.suppliers.add(name)) fails e and e.kind is :invalid
    }

    expect office.buyer.send(Server.suppliers.list()).is_empty()
    for name in ["דפוס\u{200f} 24", "Cost\u{ad}co", "&"] { _ = ask_for(office.ann, 5, name) }
  })
}

// ## The cap on one person's requests

const too_many = "You can make up to 100 requests in 24 hours. Try again later."

fn expect_capped(asker: TestClient) { expect ask_for(asker, 5) fails e and e.message == too_many }

test "the 101st request in 24 hours is refused, and what was typed stays"
    with scenarios, test_tabs {
  in_office(office => {
    office.ann.send(Server.asking.withdraw(ask_for(office.ann, 5)))
    noon = Clock.now()
    pass_time(1h)
    for _ in 0..99 {
      office.ann.send(Server.asking.withdraw(ask_for(office.ann, 5)))
    }

    tab = office.ann.open_tab("/")
    fill_in(tab, "Newco", "12.50", "Pens")
    tab.click("Send request")
    expect tab.has_text(css("form.ask"), too_many)
    expect ["Supplier", "Amount in USD", "Reason"].map(field => tab.value(field))
      == ["Newco", "12.50", "Pens"]
    expect office.ann.send(Server.asking.mine()).size == 100
    expect office.buyer.send(Server.suppliers.list()).map(it => it.name) == ["Acme"]
    tab.close()

    reassign(office.director, "admin", :director, office.design_id)
    _ = ask_for(office.director, 5)

    pass_time(22h + 55m)
    wait(noon + 24h - 1s - Clock.now())
    expect_capped(office.ann)
    wait(noon + 24h - Clock.now())
    _ = ask_for(office.ann, 5)
    expect_capped(office.ann)
  })
}

test "an approver is held to 100 requests in 24 hours, whatever became of them" with scenarios {
  in_office(office => {
    reassign(office.director, "ann", each(:buyer, :director), office.design_id)
    ids = List.filled_by(100, _ => ask_for(office.ann, 5))
    office.buyer.send(refusing(ids[0], total: 5))
    office.buyer.send(approving(ids[1], total: 5))
    office.buyer.send(approving(ids[2], total: 10))
    office.director.send(Server.deciding.cancel(ids[2], ""))
    expect_capped(office.ann)
  })
}

test "invoices don't count toward the cap, for their recorder or the asker" with scenarios {
  in_office(office => {
    id = approved_for(office, 900)
    for n in 0..101 { _ = bill_for(office.buyer, id, "A-{n}", 1) }
    _ = (ask_for(office.ann, 5), ask_for(office.buyer, 5))
  })
}

test "of three requests that race for the last place under the cap, one gets it" (
  delays: [Delay; 3],
) with scenarios {
  set_time_limit(5m)
  in_office(office => {
    for _ in 0..99 { _ = ask_for(office.ann, 5) }
    statuses = simulate(only: [], () => tasks.map_index(3, i => {
      hesitate(delays[i])
      office.ann.post_call(Server.asking.ask("Acme", 5, "Paper")).status()
    }))

    expect statuses.sorted() == [200, 403, 403]
  })
}
