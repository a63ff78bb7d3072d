import test_tabs { BrowserTab, css }
import server/scenarios { TestClient, becomes_true, day }
import ./asking
import ./helpers {
  accept, accepting, approve, approved_for, approving, ask_for, bill_for, in_office, meter_in,
  pass_time, refusing, rows_of, set_policy, signed_in, stages_of,
}
import ./notes

test "an approver sees the requests that make up the total, and a bar of them"
    with scenarios, test_tabs {
  in_office(office => {
    office.buyer.send(approving(ask_for(office.ann, 250, reason: "Toner"), total: 250))
    office.buyer.send(refusing(ask_for(office.ann, 70), total: 320))
    office.buyer.send(approving(ask_for(office.cy, 90), total: 90))
    office.director.send(approving(ask_for(office.bo, 500, reason: "Desk"), total: 750))

    tab = office.buyer.open_tab("/requests/{ask_for(office.ann, 125)}")
    expect tab.texts(css("header hgroup, .reason, .tally hgroup")) == [
      "$125.00 from Acme Waiting ann of Design asked on Mar 1, 2027",
      "Paper",
      "Design with Acme The last 30 days",
    ]
    expect tab.texts(css(".receipt > li")) == [
      "Toner For ann. Approved by bea on Mar 1, 2027. $250.00",
      "Desk For bo. Approved by Director on Mar 1, 2027. $500.00",
      "This request $125.00",
      "Rolling total $875.00",
    ]
    expect tab.is_visible("$125.00 under the limit of $1,000.00")
    expect meter_in(tab, ".tally")
      == ["width: 20%;", "width: 40%;", "width: 10%;", "inset-inline-start: 80%;"]

    tab.click("Approve")
    expect stages_of(office.ann)[0] is :approved
  })
}

test "the buyer has no buttons for a request that's over the limit, and the director has"
    with scenarios, test_tabs {
  in_office(office => {
    address = "/requests/{ask_for(office.ann, 1_200)}"
    (buyers, directors) = (office.buyer.open_tab(address), office.director.open_tab(address))
    expect buyers.is_visible("$200.00 over the limit of $1,000.00")
    expect buyers.count(css(".decision button")) == 0 and buyers.count(css(".meter.over")) == 1
    directors.click("Approve over the limit")
    expect becomes_true(10s, () => buyers.is_visible("Approved by Director on Mar 1, 2027."))
  })
}

test "a buyer whose approval is overtaken by another is told why it was stopped"
    with scenarios, test_tabs {
  in_office(office => {
    (first, second) = (ask_for(office.ann, 600), ask_for(office.bo, 600))
    tab = office.buyer.open_tab("/requests/{second}")
    tab.set_network(:late_request(2s))
    tab.click("Approve")
    office.director.send(approving(first, total: 600))
    expect becomes_true(
      10s,
      () => tab.has_text(css("#notices"), "a finance director has to decide it"),
    )
    expect stages_of(office.bo) == [:waiting]
  })
}

test "a refusal's explanation reaches the asker" with scenarios, test_tabs {
  in_office(office => {
    address = "/requests/{ask_for(office.ann, 40)}"
    tab = office.buyer.open_tab(address)
    tab.click("Refuse…")
    tab.type("Message for ann (optional)", "We have plenty.")
    tab.click("Refuse request")
    tab.visit(address)
    expect tab.texts(css(".total")) == ["It would have made $40.00"]
    expect rows_of(office.ann.open_tab("/"))
      == ["Acme Paper | Mar 1, 2027 | $40.00 | Refused Mar 1, 2027 We have plenty."]
  })
}

test "a decided request keeps the figures that it was decided on" with scenarios {
  in_office(office => {
    (first, second) = (ask_for(office.ann, 300), ask_for(office.bo, 200))
    office.buyer.send(approving(first, total: 300))
    office.buyer.send(approving(second, total: 500))
    office.buyer.send(approving(ask_for(office.bo, 50), total: 550))
    set_policy(office.director, 100, 1)
    pass_time(day * 2)

    tally =
      signed_in("bea").send(Server.review.one(second)).review.tally else panic("it was decided")
    expect tally.case == Case { id: second, total: 500, limit: 1_000 } and tally.period_days == 30
    expect tally.counted.map(earlier => earlier.id) == [first]
  })
}

test "an approval that a director cancels stops counting, and its history stays"
    with scenarios, test_tabs {
  in_office(office => {
    id = ask_for(office.ann, 900)
    office.buyer.send(approving(id, total: 900))
    canceling = Server.deciding.cancel(id, "")
    expect not office.buyer.send(Server.review.one(id)).may_cancel
    for caller in [office.buyer, office.ann] {
      expect caller.send(canceling) fails e and e.kind is :forbidden
    }

    tab = office.director.open_tab("/requests/{id}")
    tab.click("Cancel approval…")
    tab.type("Message for ann (optional)", "It's out of stock.")
    tab.click("Cancel this approval")
    expect tab.texts(css(".decision p"))
      == ["Approved by bea on Mar 1, 2027.", "Canceled by Director on Mar 1, 2027."]
    expect office.ann.send(Server.asking.mine())[0].explanation == "It's out of stock."
    expect office.director.send(canceling) fails e and e.message.contains("no approval to cancel")
    office.buyer.send(approving(ask_for(office.bo, 1_000), total: 1_000))
  })
}

test "each excess that counts has a line of its own, and a request's notes are shown once"
    with scenarios, test_tabs {
  in_office(office => {
    id = approved_for(office, 900)
    office.director.send(Server.notes.add(id, "Urgent"))
    _ = bill_for(office.buyer, id, "A-1", 850)
    pass_time(day * 2)
    office.buyer.send(accepting(bill_for(office.buyer, id, "A-2", 110), total: 960))
    office.buyer.send(accepting(bill_for(office.buyer, id, "A-3", 40), total: 1_000))

    address = "/requests/{ask_for(office.bo, 0.01)}"
    tab = office.buyer.open_tab(address)
    expect tab.texts(css(".receipt > li")) == [
      "Paper For ann. Approved by Director on Mar 1, 2027. Director: Urgent $900.00",
      "Excess of invoice A-2 on Paper For ann. Accepted by bea on Mar 3, 2027. $60.00",
      "Excess of invoice A-3 on Paper For ann. Accepted by bea on Mar 3, 2027. $40.00",
      "This request $0.01",
      "Rolling total $1,000.01",
    ]
    expect tab.count(css(".decision button")) == 0 and tab.count(css(".meter .approved")) == 3

    set_policy(office.director, 1_000, 1)
    tab.reload()
    expect tab.texts(css(".receipt > li")) == [
      "Excess of invoice A-2 on Paper For ann. Accepted by bea on Mar 3, 2027. Director: Urgent $60.00",
      "Excess of invoice A-3 on Paper For ann. Accepted by bea on Mar 3, 2027. $40.00",
      "This request $0.01",
      "Rolling total $100.01",
    ]
  })
}

// ## Many notes and many excesses

// Opens a screen in a new browser, and expects each note to be on it once.
fn open_with_notes(reader: TestClient, address: Str, texts: [Text]) -> BrowserTab {
  tab = reader.open_tab(address, browser: "opened at {Clock.now()}")
  expect tab.texts(css(".earlier-note, .note p")).map(it => it.replace("bea: ", "")).sorted()
    == texts.sorted()
  expect tab.received_text().size < 3_000_000
  tab
}

test "screens open with 200 excesses and 500 long notes on one request" with scenarios, test_tabs {
  set_time_limit(5m)
  in_office(office => {
    id = approved_for(office, 10)
    var last = bill_for(office.buyer, id, "Deposit", 10)
    for n in 1..=200 {
      last = bill_for(office.buyer, id, "Part {n}", 1)
      office.buyer.send(accepting(last, total: Money.units(100 * (10 + n))))
    }

    texts = List.filled_by(500, n => "{n}".pad_end(2_000, 'x'))
    for text in texts { office.buyer.send(Server.notes.add(id, text)) }
    (small, alike) = (ask_for(office.ann, 5), ask_for(office.ann, 900, "Acne"))
    for (reader, address, excesses, totals) in [
      (office.buyer, "/requests/{small}", 200, "Rolling total $215.00"),
      (office.director, "/requests/{small}", 200, "Rolling total $215.00"),
      (office.buyer, "/invoices/{last}", 199, "Weighed at $210.00"),
      (office.buyer, "/requests/{alike}", 200, "Rolling total $900.00 Together $1,110.00"),
    ] {
      tab = open_with_notes(reader, address, texts)
      expect tab.texts(css(".total")).join(" ") == totals
      expect tab.count(css(".receipt a[href^='/invoices/']")) == excesses
      tab.close()
    }

    office.buyer.open_tab("/requests/{small}").click("Approve")
    expect stages_of(office.ann) == [:waiting, :approved, :approved]
  })
}

type Few = Int where 0 <= it <= 2

// An old one was approved before the period began, so that only its excesses count.
data Purchase { is_alike: Bool, is_old: Bool, is_readers: Bool, overruns: Few }

fn times_in(text: Str, part: Str) -> Int { text.split_text(part).size - 1 }

test "a screen fetches and shows the notes of each request that's on it once, and no others" (
  purchases: [Purchase; 3],
) with scenarios, test_tabs {
  set_time_limit(5m)
  in_office(office => {
    set_policy(office.director, 1_000, 1)
    var ids = List.filled(purchases.size, Text(""))
    for is_old in [true, false] {
      for n, purchase in purchases {
        if purchase.is_old != is_old { continue }
        asker = if purchase.is_readers { office.buyer } else { office.ann }
        ids[n] = ask_for(asker, 400, if purchase.is_alike { "Acne" } else { "Acme" }, "Item {n}")
        approve(office.director, ids[n])
      }

      if is_old { pass_time(day * 2) }
    }

    var addresses = (ids + [ask_for(office.bo, 700)]).map(id => "/requests/{id}")
    for n, purchase in purchases {
      // The mark is past the part of a note that the queue fetches.
      office.director.send(Server.notes.add(ids[n], "{"x".repeat(80)} Mark {n}"))
      _ = bill_for(office.director, ids[n], "Deposit", 400)
      for nth in 0..=purchase.overruns {
        id = bill_for(office.director, ids[n], "Part {nth}", 1)
        addresses.push("/invoices/{id}")
        if nth == purchase.overruns { break }  // The last is left waiting.
        accept(office.director, id)
      }
    }

    for address in addresses {
      tab = office.buyer.open_tab(address, browser: address)
      (shown, fetched) = (tab.screen(), tab.received_text())
      for n, purchase in purchases {
        expected = if shown.contains("Item {n}") and not purchase.is_readers { 1 } else { 0 }
        expect times_in(shown, "Mark {n}") == expected and times_in(fetched, "Mark {n}") == expected
      }

      tab.close()
    }
  })
}
