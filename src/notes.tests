import test_tabs { css }
import server/scenarios { becomes_true }
import ./helpers { approving, ask_for, in_office }

test "approvers read each other's notes, on a request and on those that count toward it"
    with scenarios, test_tabs {
  in_office(office => {
    earlier = ask_for(office.bo, 900)
    office.buyer.send(approving(earlier, total: 900))
    office.buyer.send(Server.notes.add(earlier, "The first of three."))

    address = "/requests/{ask_for(office.ann, 200)}"
    (buyers, directors) = (office.buyer.open_tab(address), office.director.open_tab(address))
    buyers.type("New note", "Is this one order?")
    buyers.click("Add note")
    directors.type("New note", "I'll ask.")
    directors.click("Add note")

    expect becomes_true(
      10s,
      () => buyers.texts(css(".note p")) == ["Is this one order?", "I'll ask."],
    )
    expect directors.texts(css(".note strong")) == ["bea", "Director"]
    expect directors.texts(css(".earlier-note")) == ["bea: The first of three."]
  })
}

test "a buyer can't read or add notes on their own request, even where it counts toward another"
    with scenarios, test_tabs {
  in_office(office => {
    own = ask_for(office.buyer, 50)
    office.director.send(Server.notes.add(own, "Keep an eye on this."))
    office.director.send(approving(own, total: 50))
    expect office.buyer.send(Server.notes.add(own, "Please!")) fails e and e.kind is :forbidden
    expect office.ann.send(Server.notes.add(own, "Please!")) fails e and e.kind is :forbidden

    tab = office.buyer.open_tab("/requests/{own}")
    expect tab.count(css(".notes")) == 0
    tab.visit("/requests/{ask_for(office.ann, 10)}")
    expect tab.has_text(css(".total"), "$60.00") and not tab.screen().contains("Keep an eye")
  })
}

test "a note that's typed but not added isn't lost when the request is approved"
    with scenarios, test_tabs {
  in_office(office => {
    tab = office.buyer.open_tab("/requests/{ask_for(office.ann, 40)}")
    tab.type("New note", "The third this week.")
    tab.click("Approve")
    expect tab.address() == "/queue" and tab.has_text(css("#notices"), "The third this week.")
  })
}

test "no button on a request's screen loses a note that's being typed" with scenarios, test_tabs {
  set_time_limit(3m)
  presses = each(
    "Approve",
    "Refuse…, Refuse request",
    "Refuse…, Go back",
    "Merge with Acne, Merge them",
    "Cancel approval…, Cancel this approval",
  )
  in_office(office => {
    (_, id) = (ask_for(office.bo, 5, "Acne"), ask_for(office.ann, 40))
    if presses.starts_with("Cancel") { office.buyer.send(approving(id, total: 40)) }
    tab = office.director.open_tab("/requests/{id}")
    tab.type("New note", "Is it needed?")
    for label in presses.split_text(", ") { tab.click(label) }
    if tab.address() == "/queue" {
      expect tab.has_text(css("#notices"), "Is it needed?")
    } else {
      expect tab.value("New note") == "Is it needed?"
    }
  })
}

// ## Shortening

expect shortened("Call\n\nthem") == "Call them"
expect shortened(" \r\nCall \t\u{a0}them\u{2028}now\n") == "Call them now"

test "spaces are joined up before a note is measured" {
  half = "x".repeat(40)
  expect shortened("{half}{" ".repeat(100)}{half[1..]}\n") == "{half} {half[1..]}"
  expect shortened("{half}\n\n{half}") == "{half} {half[1..]}…"
}

test "a note is cut after 80 characters, however they're encoded" {
  character = each("x", "é", "e\u{301}", "紙", "🇫🇷", "👩\u{200d}💻")
  eighty = character.repeat(80)
  expect shortened(eighty) == eighty and shortened("{eighty}{character}") == "{eighty}…"
}
