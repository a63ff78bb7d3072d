import test_tabs { BrowserTab, css }
import server/scenarios { TestClient, kill, start }
import ./deciding
import ./helpers {
  accepting, approved_for, approving, ask_for, bill_for, in_office, invited, refusing, rejecting,
  totals_for,
}
import ./asking
import ./review

fn refusal_of(
  caller: TestClient,
  request_id: Str,
  number: InvoiceNumber,
  amount: Amount = 1,
) -> Text {
  _ = caller.send(Server.invoices.record(request_id, number, amount)) catch e { return e.message }
  ""
}

fn invoiced_on(approver: TestClient, request_id: Str) -> Money {
  approver.send(Server.review.one(request_id)).invoicing.invoiced
}

const taken = "This request already has an invoice with that number."

test "a number isn't used twice on one request, whatever its case and spaces" with scenarios {
  in_office(office => {
    (id, other) = (approved_for(office, 900), approved_for(office, 50))
    _ = bill_for(office.buyer, id, "É-1 b", 500)
    for number in ["É-1 b", "é-1B", " E\u{301} - 1\u{a0}b ", "É-\u{200b}1\tb"] {
      expect refusal_of(office.director, id, number) == taken
    }

    expect refusal_of(office.buyer, id, "É1 b") == ""
      and refusal_of(office.buyer, other, "É-1 b") == ""
  })
}

test "an invoice's number in Turkish capitals is the same number, but other accents make a new one"
    with scenarios {
  in_office(office => {
    id = approved_for(office, 900)
    _ = bill_for(office.buyer, id, "Fiş-1", 400)
    for number in ["FİŞ-1", "FIŞ-1"] { expect refusal_of(office.buyer, id, number, 400) == taken }
    expect invoiced_on(office.buyer, id) == 400

    _ = bill_for(office.buyer, id, "Satış-1", 100)
    expect refusal_of(office.buyer, id, "SATIŞ-1", 100) == taken
    for number in ["É1", "E1"] { _ = bill_for(office.buyer, id, number, 1) }
    expect invoiced_on(office.buyer, id) == 502
  })
}

test "another dash or a wide letter makes a new number, and two requests may have one number"
    with scenarios {
  in_office(office => {
    (first, second) = (approved_for(office, 400), approved_for(office, 400))
    for number in ["A-1", "A\u{2013}1", "\u{ff21}-1"] {
      _ = bill_for(office.buyer, first, number, 100)
    }

    _ = bill_for(office.buyer, second, "A-1", 100)
    expect invoiced_on(office.buyer, first) == 300 and invoiced_on(office.buyer, second) == 100
  })
}

test "a number is refused if it's invisible, differs invisibly, or reverses text"
    with scenarios, test_tabs {
  in_office(office => {
    id = approved_for(office, 900)
    tab = office.buyer.open_tab("/requests/{id}")
    record_in(tab, "A-1", "100")
    for (number, message) in [
      ("\u{2800}", "Enter its number."),
      ("\u{1}", "Enter its number."),
      ("A-1\u{2800}", taken),
      ("A-1\u{1}", taken),
      ("\u{202e}12", "That number has hidden characters. Type it again, without pasting."),
    ] {
      record_in(tab, number, "5")
      expect tab.texts(css(".field-error")) == [message] and tab.value("Amount in USD") == "5"
    }

    expect invoiced_on(office.buyer, id) == 100 and tab.count(css(".invoice")) == 1
  })
}

test "only an approver who didn't ask records an invoice, and only on an approved request"
    with scenarios {
  in_office(office => {
    (id, own) = (approved_for(office, 90), approved_for(office, 20, asker: office.buyer))
    for (caller, request_id) in [(office.ann, id), (office.bo, id), (office.buyer, own)] {
      expect caller.send(Server.invoices.record(request_id, "A-1", 5)) fails e
        and e.kind is :forbidden
    }

    (refused, withdrawn) = (ask_for(office.ann, 1), ask_for(office.ann, 1))
    office.buyer.send(refusing(refused, total: 111))
    office.ann.send(Server.asking.withdraw(withdrawn))
    office.director.send(Server.deciding.cancel(id, ""))
    for (request_id, stage) in [
      (ask_for(office.ann, 1), "waiting"),
      (refused, "refused"),
      (withdrawn, "withdrawn"),
      (id, "canceled"),
    ] {
      expect refusal_of(office.director, request_id, "A-1")
        == "That request is {stage}, so it can't be invoiced."
    }

    expect refusal_of(office.director, "missing", "A-1") == "There's no such request."
    expect refusal_of(office.director, own, "\u{ad}\u{200e}") == "Enter its number."
    expect refusal_of(office.director, own, "A-1") == ""
  })
}

test "no other invoice is recorded on a request while its overrun waits" with scenarios {
  in_office(office => {
    id = approved_for(office, 900)
    _ = (bill_for(office.buyer, id, "A-1", 900), bill_for(office.buyer, id, "A-2", 0.01))
    expect refusal_of(office.director, id, "A-3")
      == "Another invoice on this request is waiting, and has to be decided first."
  })
}

test "an approval can't be canceled while it has an accepted or waiting invoice"
    with scenarios, test_tabs {
  in_office(office => {
    id = approved_for(office, 900)
    _ = bill_for(office.buyer, id, "A-1", each(900, 1_400))
    expect not office.director.send(Server.review.one(id)).may_cancel
    expect office.director.open_tab("/requests/{id}")
      .is_visible("It can't be canceled while it has an accepted or waiting invoice.")
    expect office.director.send(Server.deciding.cancel(id, "")) fails e
      and e.message.contains("accepted or waiting invoice")
  })
}

fn record_in(tab: BrowserTab, number: Str, amount: Str) {
  tab.type("Invoice number", number)
  tab.type("Amount in USD", amount)
  tab.click("Record invoice")
}

test "a buyer records invoices on a request's screen, and only an overrun waits"
    with scenarios, test_tabs {
  in_office(office => {
    tab = office.buyer.open_tab("/requests/{approved_for(office, 900)}")
    expect tab.is_visible("None has been accepted.")
    record_in(tab, "A-1", "500")
    record_in(tab, "A-2", "350")
    expect tab.is_visible("$850.00 has been accepted, and the request's cost is $900.00.")
    expect totals_for(office.buyer) == (900, 0)

    for (number, amount, message) in [
      ("a-1", "5", "This request already has an invoice with that number."),
      ("  ", "5", "Enter its number, in up to 40 characters."),
      (
        "1234567890123456789012345678901234567890x",
        "5",
        "Enter its number, in up to 40 characters.",
      ),
      ("A-3", "0", "Enter an amount from 0.01 to 1,000,000,000."),
      ("A-3", "1000000000.01", "Enter an amount from 0.01 to 1,000,000,000."),
    ] {
      record_in(tab, number, amount)
      expect tab.is_visible(message)
    }

    record_in(tab, "A-3", "150")
    expect tab.texts(css(".invoice")) == [
      "A-1 Accepted $500.00 Recorded and accepted by bea on Mar 1, 2027.",
      "A-2 Accepted $350.00 Recorded and accepted by bea on Mar 1, 2027.",
      "A-3 Waiting Excess of $100.00 $150.00 Recorded by bea on Mar 1, 2027.",
    ]
    expect not tab.is_visible("Record invoice")

    tab.click(each("A-3", "the overrun"))
    expect tab.texts(css(".total")) == ["Weighed at $1,000.00"]
    tab.click("Accept")
    expect totals_for(office.buyer) == (1_000, 0)
  })
}

test "there's no invoice form on one's own request, or on one that isn't approved"
    with scenarios, test_tabs {
  in_office(office => {
    for id in [approved_for(office, 20, asker: office.buyer), ask_for(office.ann, 5)] {
      expect not office.buyer.open_tab("/requests/{id}").is_visible("Record invoice")
    }
  })
}

// ## Voiding

fn void_in(tab: BrowserTab, number: Str, reason: Str) {
  tab.click("Void {number}")
  tab.type("Reason", reason)
  tab.click("Void this invoice")
}

test "a director voids invoices from the latest back, and earlier decisions keep their figures"
    with scenarios, test_tabs {
  in_office(office => {
    (dee, _) = invited("dee", :director, office.design_id)
    id = approved_for(office, 400)
    (first, second) =
      (bill_for(office.buyer, id, "B-1", 300), bill_for(office.buyer, id, "B-2", 300))
    office.buyer.send(accepting(second, total: 600))
    later = ask_for(office.ann, 100)
    office.buyer.send(approving(later, total: 700))
    for invoice_id in [first, second] {
      expect office.buyer.send(Server.invoices.void(invoice_id, "No")) fails e
        and e.kind is :forbidden
    }

    expect office.buyer.open_tab("/requests/{id}").count(css(".invoice button")) == 0
    expect dee.send(Server.invoices.void(first, "No")) fails e and e.message.contains("latest")

    tab = dee.open_tab("/requests/{id}")
    expect not tab.is_visible("Void B-1")
    void_in(tab, "B-2", "Sent twice")
    expect totals_for(dee) == (500, 0)
    expect dee.open_tab("/requests/{later}").texts(css(".receipt > li")) == [
      "Paper For ann. Approved by Director on Mar 1, 2027. $400.00",
      "Excess of invoice B-2 on Paper For ann. Accepted by bea on Mar 1, 2027. Voided by dee on Mar 1, 2027. It still counted at the time. $200.00",
      "This request $100.00",
      "Rolling total $700.00",
    ]

    void_in(tab, "B-1", "Wrong order")
    tab.click("Cancel approval…")
    tab.click("Cancel this approval")
    expect totals_for(dee) == (100, 0)

    kill()
    start([])
    expect office.buyer.open_tab("/requests/{id}").texts(css(".invoice")) == [
      "B-1 Voided $300.00 Recorded and accepted by bea on Mar 1, 2027. Voided by dee on Mar 1, 2027. Wrong order",
      "B-2 Voided Excess of $200.00 $300.00 Recorded by bea on Mar 1, 2027. Accepted by bea on Mar 1, 2027. Voided by dee on Mar 1, 2027. Sent twice",
    ]
  })
}

test "an invoice isn't voided while another waits, or twice, and voiding frees its number"
    with scenarios {
  in_office(office => {
    id = approved_for(office, 400)
    (first, second) =
      (bill_for(office.buyer, id, "B-1", 300), bill_for(office.buyer, id, "B-2", 300))
    voiding = Server.invoices.void(first, "Wrong order")
    expect office.director.send(voiding) fails e and e.message.contains("while one is waiting")
    expect office.director.send(Server.invoices.void(second, "No")) fails e
      and e.message == "That invoice is waiting, and not accepted."

    office.buyer.send(rejecting(second, total: 600))
    office.director.send(voiding)
    expect office.director.send(voiding) fails e
      and e.message == "That invoice is voided, and not accepted."
    _ = bill_for(office.buyer, id, "B-1", 400)
    expect totals_for(office.buyer) == (400, 0)
  })
}

test "a director can't void an invoice on their own request" with scenarios {
  in_office(office => {
    (dee, _) = invited("dee", :director, office.design_id)
    id = approved_for(office, 20, "Zed", asker: dee)
    (first, second) = (bill_for(office.buyer, id, "Z-1", 20), bill_for(office.buyer, id, "Z-2", 5))
    office.director.send(accepting(second, total: 25))
    expect dee.send(Server.review.one(id)).invoicing.voidable_id is none
    for invoice_id in [second, first] {
      expect dee.send(Server.invoices.void(invoice_id, "No")) fails e and e.kind is :forbidden
      office.director.send(Server.invoices.void(invoice_id, "No"))
    }
  })
}
