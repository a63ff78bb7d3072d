import test_tabs { BrowserTab, css }
import server/scenarios { becomes_true }
import ./departments
import ./helpers {
  Office, approved_for, approving, ask_for, bill_for, in_office, joined, meter_in, person_called,
  play, reassign, signed_in, write_notes,
}
import ./people { Details }
import ./review

fn tray(tab: BrowserTab, turn: Turn) -> List<Text> { tab.texts(css(".tray-{turn.name} .what p")) }

test "each approver starts at their queue, which says whose turn it is" with scenarios, test_tabs {
  in_office(office => {
    office.buyer.send(approving(ask_for(office.ann, 700), total: 700))
    _ = ask_for(office.bo, 350, reason: "Desk")
    _ = ask_for(office.ann, 300, reason: "Lamp")
    _ = ask_for(office.cy, 350, reason: "Banner")
    _ = ask_for(office.buyer, 20, reason: "Stamps")

    buyers = office.buyer.open_tab("/")
    expect tray(buyers, :yours) == ["Lamp", "Banner"]
    expect tray(buyers, :directors) == ["Desk"] and tray(buyers, :own_request) == ["Stamps"]
    expect buyers.texts(css("nav .badge")) == ["2"]
    expect meter_in(buyers, ".tray-directors")
      == ["width: 56%;", "width: 28%;", "inset-inline-start: 80%;"]
    expect buyers.texts(css(".amount")) == ["$300.00", "$350.00", "$350.00", "$20.00"]
    expect buyers.texts(css(".standing small")) == [
      "Makes $1,000.00 · Exactly at the limit",
      "Makes $350.00 · $650.00 under the limit",
      "Makes $1,050.00 · $50.00 over the limit",
      "Makes $720.00 · $280.00 under the limit",
    ]

    directors = office.director.open_tab("/")
    expect tray(directors, :yours) == ["Desk", "Stamps"]
    expect tray(directors, :buyers) == ["Lamp", "Banner"]
  })
}

test "approving one small request sends the next to the director" with scenarios, test_tabs {
  in_office(office => {
    _ = ask_for(office.ann, 600, reason: "Desk")
    _ = ask_for(office.bo, 500, reason: "Chair")
    (buyers, directors) = (office.buyer.open_tab("/"), office.director.open_tab("/"))
    expect directors.is_visible("Nothing is waiting for you.")

    buyers.click(css(".what p", text: "Desk"))
    buyers.click("Approve")
    expect buyers.address() == "/queue" and buyers.is_visible("Nothing is waiting for you.")
    expect becomes_true(10s, () => tray(directors, :yours) == ["Chair"])
  })
}

test "an employee starts at their own requests, and can't open the queue"
    with scenarios, test_tabs {
  in_office(office => {
    tab = office.ann.open_tab("/")
    expect tab.address() == "/mine" and tab.texts(css("nav a")) == ["My requests"]
    tab.visit("/queue")
    expect tab.is_visible("That's only for buyers and finance directors.")
  })
}

test "a new desk leads its director through setting it up" with scenarios, test_tabs {
  play(() => {
    director = signed_in("admin")
    expect hints_for(director) == ["Start by choosing the limit and adding your departments."]
    (sales_id, _) = (director.send(Server.departments.add("Sales")), joined("bea"))
    expect hints_for(director) == [
      "There's no buyer, so only you can decide small requests.",
      "1 person needs a department before they can ask.",
    ]
    reassign(director, "bea", :buyer, sales_id)
    expect hints_for(director).is_empty()
  })
}

fn hints_for(director: scenarios.TestClient) -> List<Text> {
  director.open_tab("/").texts(css(".alert p"))
}

test "a small request is the director's turn if no buyer can decide it" with scenarios {
  in_office(office => {
    _ = ask_for(office.ann, 40)
    office.director.send(Server.people.set_disabled(person_called(office.director, "bea").id, true))
    if each(false, true) { reassign(office.director, "ann", :buyer, office.design_id) }
    expect office.director.send(Server.queue.waiting()).map(it => it.turn) == [:yours]
  })
}

test "a buyer who hasn't accepted their invitation has no requests" with scenarios, test_tabs {
  in_office(office => {
    _ = ask_for(office.ann, 40)
    reassign(office.director, "bea", :employee, office.design_id)
    details = Details { name: "di", department_id: none, role: :buyer }
    office.director.send(Server.people.invite("di@example.com", details))
    expect tray(office.director.open_tab("/"), :yours) == ["Paper"]
    expect hints_for(office.director)
      == ["There's no buyer, so only you can decide small requests."]
  })
}

test "an employee is refused the queue in the same words, whether or not anything waits"
    with scenarios {
  in_office(office => {
    if each(false, true) { _ = ask_for(office.bo, 40) }
    expect office.ann.send(Server.queue.waiting()) fails e
      and e.kind is :forbidden
      and e.message == "That's only for buyers and finance directors."
  })
}

// ## Askers who have left

const has_left = "The asker's account is disabled."

fn set_disabled(office: Office, name: Str, is_disabled: Bool) {
  id = person_called(office.director, name).id
  office.director.send(Server.people.set_disabled(id, is_disabled))
}

test "a waiting request says that its asker is disabled, and can still be approved"
    with scenarios, test_tabs {
  in_office(office => {
    address = "/requests/{ask_for(office.ann, 100)}"
    (listing, screen) = (office.buyer.open_tab("/queue"), office.buyer.open_tab(address))
    set_disabled(office, "ann", true)
    for tab in [listing, screen] { expect becomes_true(10s, () => tab.is_visible(has_left)) }

    if each(false, true) {
      set_disabled(office, "ann", false)
      for tab in [listing, screen] { expect becomes_true(10s, () => not tab.is_visible(has_left)) }
    }

    screen.click("Approve")
    screen.visit(address)
    expect screen.is_visible("Approved by bea on Mar 1, 2027.") and not screen.is_visible(has_left)
  })
}

type Asker = ann | bo | bea

test "a waiting request says that its asker is disabled just while they are" (
  changes: [(Asker, Bool); 4],
) with scenarios, test_tabs {
  set_time_limit(5m)
  in_office(office => {
    // Bo's is over the limit, so the director sees them in both of their trays.
    ids = [ask_for(office.ann, 10), ask_for(office.bo, 2_000), ask_for(office.buyer, 10)]
    var is_disabled = [false; 3]
    for (asker, is_now) in changes {
      set_disabled(office, asker.name, is_now)
      is_disabled[Int(asker)] = is_now
    }

    tab = office.director.open_tab("/queue")
    for at, id in ids {
      expect tab.has_text(css(".tray a[href$='{id}']"), has_left) == is_disabled[at]
    }

    for at, id in ids {
      tab.visit("/requests/{id}")
      expect tab.is_visible(has_left) == is_disabled[at]
    }
  })
}

// ## Notes

// What the row of this request or overrun says about notes, if anything.
fn note_line(tab: BrowserTab, id: Str) -> Text? {
  expect tab.count(css(".tray a[href$='{id}']")) == 1
  tab.texts(css(".tray a[href$='{id}'] .note-line")).first()
}

test "a row counts its request's notes and shows the latest, and keeps its place and its turn"
    with scenarios, test_tabs {
  in_office(office => {
    (first, second) = (ask_for(office.ann, 100), ask_for(office.ann, 200))
    (buyers, directors) = (office.buyer.open_tab("/queue"), office.director.open_tab("/queue"))
    write_notes(office.buyer, first, ["Hold this for a second quote"])
    write_notes(office.director, first, ["The quote came in"])

    for (tab, turn) in [(buyers, Turn.yours), (directors, Turn.buyers)] {
      expect becomes_true(10s, () => note_line(tab, first) == "2 notes Director: The quote came in")
      expect note_line(tab, second) is none
      expect tab.texts(css(".tray-{turn.name} .amount")) == ["$100.00", "$200.00"]
    }
  })
}

test "a row's note is shortened, is shown as typed, and fits a phone" with scenarios, test_tabs {
  set_time_limit(2m)
  in_office(office => {
    (id, eighty) = (ask_for(office.ann, 100), "x".repeat(80))
    tab = office.buyer.open_tab("/queue")
    tab.resize(390, 800)
    for (text, line) in [
      (Text("Call\n\nthem"), Text("1 note bea: Call them")),
      (eighty, "2 notes bea: {eighty}"),
      ("{eighty}x", "3 notes bea: {eighty}…"),
      ("<b>Stop</b>", "4 notes bea: <b>Stop</b>"),
    ] {
      write_notes(office.buyer, id, [text])
      expect becomes_true(10s, () => note_line(tab, id) == line)
      expect not tab.overflows_horizontally(css("html, .tray, .note-line"))
    }

    tab.visit("/requests/{id}")
    expect tab.texts(css(".note p")) == ["Call them", eighty, "{eighty}x", "<b>Stop</b>"]
    written = office.buyer.send(Server.review.one(id)).review.notes else []
    expect written[0].text == "Call\n\nthem"
  })
}

test "an overrun's row has its request's notes, and another in the same total doesn't"
    with scenarios, test_tabs {
  in_office(office => {
    approved = approved_for(office, 600)
    write_notes(office.buyer, approved, ["Freight is extra"])
    (overrun, other) = (bill_for(office.buyer, approved, "A-1", 650), ask_for(office.ann, 50))

    tab = office.buyer.open_tab("/queue")
    expect note_line(tab, overrun) == "1 note bea: Freight is extra"
    expect note_line(tab, other) is none
  })
}

test "an approver's own request and its overrun look as if they had no notes"
    with scenarios, test_tabs {
  in_office(office => {
    (waiting, approved) = (ask_for(office.buyer, 10), approved_for(office, 20, asker: office.buyer))
    overrun = bill_for(office.director, approved, "A-1", 30)
    for id in [waiting, approved] { write_notes(office.director, id, ["Keep an eye on this"]) }

    (buyers, directors) = (office.buyer.open_tab("/queue"), office.director.open_tab("/queue"))
    for id in [waiting, overrun] { expect note_line(buyers, id) is none }
    expect not buyers.received_text().contains("Keep an eye")
    for id in [waiting, overrun] {
      expect note_line(directors, id) == "1 note Director: Keep an eye on this"
    }
  })
}
