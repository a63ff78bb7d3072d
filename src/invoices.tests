import server/scenarios { TestClient }
import ./deciding
import ./helpers { approved_for, ask_for, bill_for, in_office, refusing }
import ./asking
import ./review

fn refusal_of(
  caller: TestClient,
  request_id: Str,
  number: InvoiceNumber,
  amount: Amount = 1,
) -> Text {
  _ = caller.send(Server.invoices.record(request_id, number, amount)) catch e { return e.message }
  ""
}

test "a number isn't used twice on one request, whatever its case and spaces" with scenarios {
  in_office(office => {
    (id, other) = (approved_for(office, 900), approved_for(office, 50))
    _ = bill_for(office.buyer, id, "É-1 b", 500)
    for number in ["É-1 b", "é-1B", " E\u{301} - 1\u{a0}b ", "É-\u{200b}1\tb"] {
      expect refusal_of(office.director, id, number)
        == "This request already has an invoice with that number."
    }

    expect refusal_of(office.buyer, id, "É1 b") == ""
      and refusal_of(office.buyer, other, "É-1 b") == ""
  })
}

test "only an approver who didn't ask records an invoice, and only on an approved request"
    with scenarios {
  in_office(office => {
    (id, own) = (approved_for(office, 90), approved_for(office, 20, asker: office.buyer))
    for (caller, request_id) in [(office.ann, id), (office.bo, id), (office.buyer, own)] {
      expect caller.send(Server.invoices.record(request_id, "A-1", 5)) fails e
        and e.kind is :forbidden
    }

    (refused, withdrawn) = (ask_for(office.ann, 1), ask_for(office.ann, 1))
    office.buyer.send(refusing(refused, total: 111))
    office.ann.send(Server.asking.withdraw(withdrawn))
    office.director.send(Server.deciding.cancel(id, ""))
    for (request_id, stage) in [
      (ask_for(office.ann, 1), "waiting"),
      (refused, "refused"),
      (withdrawn, "withdrawn"),
      (id, "canceled"),
    ] {
      expect refusal_of(office.director, request_id, "A-1")
        == "That request is {stage}, so it can't be invoiced."
    }

    expect refusal_of(office.director, "missing", "A-1") == "There's no such request."
    expect refusal_of(office.director, own, "\u{ad}\u{200e}") == "Enter its number."
    expect refusal_of(office.director, own, "A-1") == ""
  })
}

test "nothing more is recorded while an overrun waits" with scenarios {
  in_office(office => {
    id = approved_for(office, 900)
    _ = (bill_for(office.buyer, id, "A-1", 900), bill_for(office.buyer, id, "A-2", 0.01))
    expect refusal_of(office.director, id, "A-3")
      == "Another invoice on this request is waiting, and has to be decided first."
  })
}

test "an approval can't be canceled while it has an accepted or waiting invoice" with scenarios {
  in_office(office => {
    id = approved_for(office, 900)
    _ = bill_for(office.buyer, id, "A-1", each(900, 1_400))
    expect not office.director.send(Server.review.one(id)).may_cancel
    expect office.director.send(Server.deciding.cancel(id, "")) fails e
      and e.message.contains("accepted or waiting invoice")
  })
}
