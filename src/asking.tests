import test_tabs { BrowserTab, css }
import server/scenarios { anonymous, kill, start, wait }
import ./helpers { ask_for, in_office, rows_of }
import ./suppliers

fn fill_in(tab: BrowserTab, supplier: Str, amount: Str, reason: Str) {
  tab.type("Supplier", supplier)
  tab.type("Amount in USD", amount)
  tab.type("Reason", reason)
}

test "an employee asks for a purchase, and only they see it listed" with scenarios, test_tabs {
  in_office(office => {
    _ = ask_for(office.ann, 12, "Inkwell", "Pens")
    tab = office.ann.open_tab("/")
    fill_in(tab, "Acme", "1,249.5", "Two chairs")
    tab.click("Send request")
    expect rows_of(tab) == [
      "Acme Two chairs | Mar 1, 2027 | $1,249.50 | Waiting | Withdraw",
      "Inkwell Pens | Mar 1, 2027 | $12.00 | Waiting | Withdraw",
    ]
    expect tab.value("Supplier") == "" and tab.value("Reason") == ""
    expect office.bo.send(Server.asking.mine()).is_empty()
  })
}

test "an amount that makes no sense is explained, and what was typed stays"
    with scenarios, test_tabs {
  in_office(office => {
    tab = office.ann.open_tab("/")
    for amount in ["0", "-5", "ten", "1.005", "1000000000.01"] {
      fill_in(tab, "Acme", amount, "Chairs")
      tab.click("Send request")
      expect tab.count(css(".field-error")) == 1 and tab.value("Reason") == "Chairs"
      body = `{"supplier":"Acme","reason":"Chairs","amount":` + amount + "}"
      expect office.ann.post("/_calls/asking/ask", body).status() == 400
    }

    expect office.ann.send(Server.asking.mine()).is_empty()
  })
}

test "a request is made once, whatever the network does" with scenarios, test_tabs {
  in_office(office => {
    tab = office.ann.open_tab("/")
    fill_in(tab, "Acme", "40", "Paper")
    tab.set_network(each(:lost_request(1), :lost_reply(1), :repeat(5s)))
    tab.click("Send request")
    wait(45s)
    kill()
    start([])
    expect office.ann.send(Server.asking.mine()).size == 1
  })
}

test "only its asker withdraws a request, and only once" with scenarios, test_tabs {
  in_office(office => {
    withdrawing = Server.asking.withdraw(ask_for(office.ann, 40))
    expect anonymous().send(withdrawing) fails e and e.kind is :signed_out
    for other in [office.bo, office.buyer, office.director] {
      expect other.send(withdrawing) fails e and e.kind is :not_found
    }

    tab = office.ann.open_tab("/")
    tab.click("Withdraw Paper")
    tab.click("Withdraw it")
    expect rows_of(tab) == ["Acme Paper | Mar 1, 2027 | $40.00 | Withdrawn Mar 1, 2027"]
    expect office.ann.send(withdrawing) fails e
      and e.message == "That request has already been withdrawn."
  })
}

test "the form offers the suppliers that the asker has used, each once" with scenarios, test_tabs {
  in_office(office => {
    for name in ["Inkwell", "INKWELL Ltd", "Acme"] { _ = ask_for(office.ann, 5, name) }
    _ = ask_for(office.bo, 5, "Pink Paper")
    tab = office.ann.open_tab("/")
    tab.type("Supplier", "ink")
    expect tab.texts(css("[role=option]")) == ["Inkwell"]
    tab.click(css("[role=option]"))
    expect tab.value("Supplier") == "Inkwell"
  })
}

test "a supplier's name is refused if it can't be read as it was typed" with scenarios, test_tabs {
  in_office(office => {
    tab = office.ann.open_tab("/")

    // A browser draws the first as Acme, and the others as nothing.
    for name in ["\u{202e}emcA\u{202c}", "\u{ad}", "\u{3164} \u{200e}"] {
      fill_in(tab, name, "200", "Paper")
      tab.click("Send request")
      expect office.ann.send(Server.asking.mine()).is_empty()
      expect tab.count(css(".field-error")) == 1 and tab.value("Reason") == "Paper"
      expect office.buyer.send(Server.suppliers.add(name)) fails e and e.kind is :invalid
    }

    for name in ["דפוס\u{200f} 24", "Cost\u{ad}co", "&"] { _ = ask_for(office.ann, 5, name) }
  })
}
