import test_tabs { BrowserTab, css }
import server/scenarios { becomes_true }
import ./account { joined, signed_in }
import ./departments
import ./helpers { Office, approving, ask_for, in_office, meter_in }
import ./main { play }
import ./people { Details, person_called, reassign }

fn tray(tab: BrowserTab, turn: Turn) -> List<Text> { tab.texts(css(".tray-{turn.name} .what p")) }

test "each approver starts at their queue, which says whose turn it is" with scenarios, test_tabs {
  in_office(office => {
    office.buyer.send(approving(ask_for(office.ann, 700), total: 700))
    _ = ask_for(office.bo, 350, reason: "Desk")
    _ = ask_for(office.ann, 300, reason: "Lamp")
    _ = ask_for(office.cy, 350, reason: "Banner")
    _ = ask_for(office.buyer, 20, reason: "Stamps")

    buyers = office.buyer.open_tab("/")
    expect tray(buyers, :yours) == ["Lamp", "Banner"]
    expect tray(buyers, :directors) == ["Desk"] and tray(buyers, :own_request) == ["Stamps"]
    expect buyers.texts(css("nav .badge")) == ["2"]
    expect meter_in(buyers, ".tray-directors")
      == ["width: 56%;", "width: 28%;", "inset-inline-start: 80%;"]
    expect buyers.texts(css(".amount")) == ["$300.00", "$350.00", "$350.00", "$20.00"]
    expect buyers.texts(css(".standing small")) == [
      "Makes $1,000.00 · Exactly at the limit",
      "Makes $350.00 · $650.00 under the limit",
      "Makes $1,050.00 · $50.00 over the limit",
      "Makes $720.00 · $280.00 under the limit",
    ]

    directors = office.director.open_tab("/")
    expect tray(directors, :yours) == ["Desk", "Stamps"]
    expect tray(directors, :buyers) == ["Lamp", "Banner"]
  })
}

test "approving one small request sends the next to the director" with scenarios, test_tabs {
  in_office(office => {
    _ = ask_for(office.ann, 600, reason: "Desk")
    _ = ask_for(office.bo, 500, reason: "Chair")
    (buyers, directors) = (office.buyer.open_tab("/"), office.director.open_tab("/"))
    expect directors.is_visible("Nothing is waiting for you.")

    buyers.click(css(".what p", text: "Desk"))
    buyers.click("Approve")
    expect buyers.address() == "/queue" and buyers.is_visible("Nothing is waiting for you.")
    expect becomes_true(10s, () => tray(directors, :yours) == ["Chair"])
  })
}

test "an employee starts at their own requests, and can't open the queue"
    with scenarios, test_tabs {
  in_office(office => {
    tab = office.ann.open_tab("/")
    expect tab.address() == "/mine" and tab.texts(css("nav a")) == ["My requests"]
    tab.visit("/queue")
    expect tab.is_visible("That's only for buyers and finance directors.")
  })
}

test "a new desk leads its director through setting it up" with scenarios, test_tabs {
  play(() => {
    director = signed_in("admin")
    expect hints_for(director) == ["Start by choosing the limit and adding your departments."]
    (sales_id, _) = (director.send(Server.departments.add("Sales")), joined("bea"))
    expect hints_for(director) == [
      "There's no buyer, so only you can decide small requests.",
      "1 person needs a department before they can ask.",
    ]
    reassign(director, "bea", :buyer, sales_id)
    expect hints_for(director).is_empty()
  })
}

fn hints_for(director: scenarios.TestClient) -> List<Text> {
  director.open_tab("/").texts(css(".alert p"))
}

test "a small request is the director's turn if no buyer can decide it" with scenarios {
  in_office(office => {
    _ = ask_for(office.ann, 40)
    office.director.send(Server.people.set_disabled(person_called(office.director, "bea").id, true))
    if each(false, true) { reassign(office.director, "ann", :buyer, office.design_id) }
    expect office.director.send(Server.queue.waiting()).map(it => it.turn) == [:yours]
  })
}

test "a buyer who hasn't accepted their invitation has no requests" with scenarios, test_tabs {
  in_office(office => {
    _ = ask_for(office.ann, 40)
    reassign(office.director, "bea", :employee, office.design_id)
    details = Details { name: "di", department_id: none, role: :buyer }
    office.director.send(Server.people.invite("di@example.com", details))
    expect tray(office.director.open_tab("/"), :yours) == ["Paper"]
    expect hints_for(office.director)
      == ["There's no buyer, so only you can decide small requests."]
  })
}

test "an employee is refused the queue in the same words, whether or not anything waits"
    with scenarios {
  in_office(office => {
    if each(false, true) { _ = ask_for(office.bo, 40) }
    expect office.ann.send(Server.queue.waiting()) fails e
      and e.kind is :forbidden
      and e.message == "That's only for buyers and finance directors."
  })
}

// ## Askers who have left

const has_left = "The asker's account is disabled."

fn set_disabled(office: Office, name: Str, is_disabled: Bool) {
  id = person_called(office.director, name).id
  office.director.send(Server.people.set_disabled(id, is_disabled))
}

test "a waiting request says that its asker is disabled, and can still be approved"
    with scenarios, test_tabs {
  in_office(office => {
    address = "/requests/{ask_for(office.ann, 100)}"
    (listing, screen) = (office.buyer.open_tab("/queue"), office.buyer.open_tab(address))
    set_disabled(office, "ann", true)
    for tab in [listing, screen] { expect becomes_true(10s, () => tab.is_visible(has_left)) }

    if each(false, true) {
      set_disabled(office, "ann", false)
      for tab in [listing, screen] { expect becomes_true(10s, () => not tab.is_visible(has_left)) }
    }

    screen.click("Approve")
    screen.visit(address)
    expect screen.is_visible("Approved by bea on Mar 1, 2027.") and not screen.is_visible(has_left)
  })
}

type Asker = ann | bo | bea

test "just the requests of those who are disabled now say so" (changes: [(Asker, Bool); 4])
    with scenarios, test_tabs {
  set_time_limit(5m)
  in_office(office => {
    // Bo's is over the limit, so the director sees them in both of their trays.
    ids = [ask_for(office.ann, 10), ask_for(office.bo, 2_000), ask_for(office.buyer, 10)]
    var is_disabled = [false; 3]
    for (asker, is_now) in changes {
      set_disabled(office, asker.name, is_now)
      is_disabled[Int(asker)] = is_now
    }

    tab = office.director.open_tab("/queue")
    for at, id in ids {
      expect tab.has_text(css(".tray a[href$='{id}']"), has_left) == is_disabled[at]
    }

    for at, id in ids {
      tab.visit("/requests/{id}")
      expect tab.is_visible(has_left) == is_disabled[at]
    }
  })
}
