import test_tabs { BrowserTab, css }
import server/scenarios { becomes_true }
import ../share/money { Amount }
import ./asking
import ./deciding
import ./helpers {
  Office, accepting, approved_for, approving, ask_for, bill_for, in_office, invited, pass_time,
  refusing, rejecting, rows_of, write_notes,
}
import ./invoices
import ./suppliers

fn fill_ledger(office: Office) {
  office.buyer.send(approving(ask_for(office.ann, 90, "Acme", "Toner"), total: 90))
  _ = ask_for(office.cy, 200, "Acme", "Banner")
  _ = ask_for(office.bo, 5, "Inkwell", "=1+1")
}

test "the ledger lists every request, and a total links to its own" with scenarios, test_tabs {
  in_office(office => {
    fill_ledger(office)
    tab = office.buyer.open_tab("/requests")
    everything = rows_of(tab)
    expect everything == [
      "Inkwell =1+1 | Design bo | Mar 1, 2027 | $5.00 | Waiting",
      "Acme Banner | Sales cy | Mar 1, 2027 | $200.00 | Waiting",
      "Acme Toner | Design ann | Mar 1, 2027 | $90.00 | Approved by bea",
    ]

    tab.click("Totals")
    tab.click(css("tbody tr:first-child a"))
    expect rows_of(tab) == everything[2..]
  })
}

test "the ledger can be searched, filtered, sorted and paged" with scenarios {
  in_office(office => {
    fill_ledger(office)
    for (query, askers) in [
      (Query { search: "acme SALES" }, "cy"),
      (Query { filter: "stage:waiting" }, "bo cy"),
      (Query { sort: "amount" }, "bo ann cy"),
      (Query { page: 2, page_size: 2 }, "ann"),
    ] {
      expect office.buyer.send(Server.ledger.page(query)).rows.map(it => it.asker).join(" ")
        == askers
    }
  })
}

test "the ledger and its download sort by department or status, and descending is the reverse"
    with scenarios, test_tabs {
  in_office(office => {
    (di, _) = invited("di", :employee, office.director.send(Server.departments.add("art")))
    askers = [office.cy, office.ann, di, office.ann, office.cy, di]
    ids = List.filled_by(askers.size, n => ask_for(askers[n], Money.units(100 * (n + 1))))
    office.buyer.send(approving(ids[0], total: 1))
    office.director.send(Server.deciding.cancel(ids[0], ""))
    office.ann.send(Server.asking.withdraw(ids[1]))
    office.buyer.send(refusing(ids[2], total: 3))
    office.buyer.send(approving(ids[3], total: 4))

    for (sort, dollars) in [
      ("department", [3, 6, 2, 4, 1, 5]),
      ("-department", [5, 1, 4, 2, 6, 3]),
      ("stage", [5, 6, 4, 3, 2, 1]),
      ("-stage", [1, 2, 3, 4, 6, 5]),
    ] {
      tab = office.buyer.open_tab("/requests?sort={sort}")
      expect amounts_in(tab) == dollars.map(it => "${it}.00")
      tab.click("Download CSV")
      expect csv.decode<SheetRow>(tab.downloads().last()?.text() else "", ',').map(it => it.amount)
        == dollars.map(it => "{it}.00")
    }
  })
}

test "a search finds a merged supplier's requests by the name typed, and its filter finds them all"
    with scenarios {
  in_office(office => {
    _ = bill_for(office.buyer, approved_for(office, 1_250, "Big Shop"), "A-1", 1_199.50)
    _ = approved_for(office, 5, "Megastore")
    office.buyer.send(Server.suppliers.merge("bigshop", "megastore"))
    for (query, amounts) in [
      (Query { search: "megastore" }, "5.00"),
      (Query { search: "big shop" }, "1250.00"),
      (Query { search: "1199.50" }, ""),
      (Query { search: "1.250,00" }, ""),
      (Query { filter: "supplier:megastore" }, "5.00 1250.00"),
    ] {
      found = office.buyer.send(Server.ledger.page(query)).rows
      expect found.map(it => "{it.amount}").join(" ") == amounts
    }
  })
}

test "the search and the download find an amount as it's shown" with scenarios, test_tabs {
  in_office(office => {
    for amount in [1_250, 11_250, 250] { _ = ask_for(office.ann, Money.units(100 * amount)) }
    tab = office.buyer.open_tab("/requests?sort=asked_at")
    for (search, amounts) in [
      ("$1,250.00", "$1,250.00"),
      ("acme $1,250", "$1,250.00"),
      ("1,250", "$1,250.00 $11,250.00"),
      ("1250", "$1,250.00 $11,250.00"),
      ("$250", "$250.00"),
      ("250", "$1,250.00 $11,250.00 $250.00"),
      ("$1,250.01", ""),
    ] {
      tab.type(css("input[type=search]"), search)
      expect becomes_true(10s, () => amounts_in(tab).join(" ") == amounts)
      tab.click("Download CSV")
      saved = csv.decode<SheetRow>(tab.downloads().last()?.text() else "", ',')
      expect saved.map(it => it.amount).join(" ") == amounts.replace("$", "").replace(",", "")
    }
  })
}

// This reads each amount off the page, so it also fails if the page comes to show them another way.
test "each part of an amount, shown or plain, finds just the requests that have it" (
  amounts: [Amount; 2],
) with scenarios, test_tabs {
  set_time_limit(3m)
  in_office(office => {
    asked = amounts[..] + [1_234_567.89]
    ids = asked.map(amount => ask_for(office.ann, amount))
    shown = amounts_in(office.buyer.open_tab("/requests?sort=asked_at"))
    forms = List.filled_by(asked.size, n => "{shown[n]} {asked[n]}")
    for search in Set.of(forms.flat_map(both => both.split_text(" ").flat_map(parts_of))) {
      found = office.buyer.send(Server.ledger.page(Query { search })).rows.map(it => it.id)
      for n, id in ids { expect found.has(id) == forms[n].contains(search) }
    }
  })
}

fn parts_of(text: Str) -> List<Text> {
  var parts = List<Text>()
  for start in 0..text.size {
    for end in start + 1..=text.size { parts.push(text[start..end]) }
  }

  parts
}

fn amounts_in(tab: BrowserTab) -> List<Text> {
  tab.texts(css("tbody td")).filter(cell => cell.starts_with("$"))
}

data SheetRow { reason: Text, amount: Text, status: Text, by: Text }

SheetRow is csv.Csv {
  reason as "Reason", amount as "Amount", status as "Status", by as "By"
}

test "the download has the rows that match, and no formula that could run"
    with scenarios, test_tabs {
  in_office(office => {
    fill_ledger(office)
    tab = office.director.open_tab("/requests?search=design")
    tab.click("Download CSV")
    expect csv.decode<SheetRow>(tab.downloads()[0].text(), ',') == [
      SheetRow { reason: "'=1+1", amount: "5.00", status: "waiting", by: "" },
      SheetRow { reason: "Toner", amount: "90.00", status: "approved", by: "bea" },
    ]
  })
}

// Acme's is invoiced, Bolt's has only a rejected and a voided invoice, Cove's has one waiting, and
// Dune's isn't approved.
fn fill_with_invoices(office: Office) {
  (acme, bolt) = (approved_for(office, 900), approved_for(office, 50, "Bolt"))
  _ = (bill_for(office.buyer, acme, "A-1", 500), bill_for(office.buyer, acme, "A-2", 350))
  office.buyer.send(rejecting(bill_for(office.buyer, acme, "A-3", 60), total: 910))
  office.buyer.send(rejecting(bill_for(office.buyer, bolt, "INV 77", 60), total: 60))
  office.director.send(Server.invoices.void(bill_for(office.buyer, bolt, "B-2", 50), "Wrong"))
  _ = bill_for(office.buyer, approved_for(office, 5, "Cove"), "C-1", 6)
  _ = ask_for(office.ann, 1, "Dune")
}

test "the ledger shows what's invoiced, and can show just the approvals that aren't"
    with scenarios, test_tabs {
  in_office(office => {
    fill_with_invoices(office)
    tab = office.buyer.open_tab("/requests")
    everything = rows_of(tab)
    expect everything == [
      "Dune Paper | Design ann | Mar 1, 2027 | $1.00 | Waiting",
      "Cove Paper | Design ann | Mar 1, 2027 | $5.00 | Invoice waiting | Approved by Director",
      "Bolt Paper | Design ann | Mar 1, 2027 | $50.00 | Approved by Director",
      "Acme Paper | Design ann | Mar 1, 2027 | $900.00 | $850.00 | Approved by Director",
    ]

    tab.click("Approved, with no accepted invoice")
    expect rows_of(tab) == everything[1..3]
    tab.reload()
    expect rows_of(tab) == everything[1..3] and tab.is_checked("Approved, with no accepted invoice")
    tab.click("Download CSV")
    expect tab.downloads()[0].text().lines().size == 3
    tab.click("Approved, with no accepted invoice")
    expect rows_of(tab) == everything
  })
}

test "the ledger finds a request by any of its invoices' numbers" with scenarios {
  in_office(office => {
    fill_with_invoices(office)
    for (query, found) in [
      (Query { search: "A-2" }, "Acme"),
      (Query { search: "a-3 paper" }, "Acme"),
      (Query { search: "INV 77" }, "Bolt"),
      (Query { search: "inv77" }, "Bolt"),
      (Query { search: "B-2" }, "Bolt"),
      (Query { search: "C-1" }, "Cove"),
      (Query { search: "A-4" }, ""),
      (Query { sort: "-invoiced", page_size: 1 }, "Acme"),
    ] {
      expect office.buyer.send(Server.ledger.page(query)).rows.map(it => it.supplier).join(" ")
        == found
    }
  })
}

test "the download ends with what's invoiced, and the accepted numbers in order" with scenarios {
  in_office(office => {
    fill_with_invoices(office)
    for (supplier, number) in [("Echo", "=1+1"), ("Fern", "007")] {
      id = approved_for(office, 5, supplier)
      office.buyer.send(accepting(bill_for(office.buyer, id, number, 6), total: 6))
    }

    lines = office.buyer.send(Server.ledger.spreadsheet(Query { sort: "supplier" })).lines()
    expect lines.map(line => line.replace("\"", "").split(',').list()[9..].join("|"))
      == ["Invoiced|Invoices", "850.00|A-1; A-2", "|", "|", "|", "6.00|'=1+1", "6.00|'007"]
  })
}

test "a request is marked just while an overrun on it waits, beside any sum"
    with scenarios, test_tabs {
  in_office(office => {
    id = approved_for(office, 600)
    first = bill_for(office.buyer, id, "A-1", 650)
    tab = office.buyer.open_tab("/requests")
    expect_invoiced(tab, "Invoice waiting")
    office.buyer.send(accepting(first, total: 650))
    expect_invoiced(tab, "$650.00")
    second = bill_for(office.buyer, id, "A-2", 10)
    expect_invoiced(tab, "$650.00 Invoice waiting")
    office.buyer.send(rejecting(second, total: 660))
    expect_invoiced(tab, "$650.00")
  })
}

fn expect_invoiced(tab: BrowserTab, cell: Str) {
  row = "Acme Paper | Design ann | Mar 1, 2027 | $600.00 | {cell} | Approved by Director"
  expect becomes_true(10s, () => rows_of(tab) == [row])
}

test "at 1,280 pixels, Columns is beside the other controls, even with every filter on"
    with scenarios, test_tabs {
  set_time_limit(2m)
  in_office(office => {
    fill_ledger(office)
    tab = office.buyer.open_tab("/requests")
    tab.resize(1_280, 800)
    filtered = Query {}
      .with_filter("stage", "approved", true)
      .with_filter("supplier", "acme", true)
      .with_filter("department", office.design_id, true)
      .with_filter_value("uninvoiced", "yes")

    for address in [Text("/requests"), "/requests?search=toner&filter={filtered.filter}"] {
      tab.visit(address)
      (search, columns) = (tab.bounding_box(css("input[type=search]")), tab.bounding_box("Columns"))
      expect (columns.y - search.y).abs() < 4.0 and search.width >= 96.0
      expect not tab.overflows_horizontally(css("html"))
    }

    expect tab.is_visible("Reset") and rows_of(tab).size == 1
  })
}

// ## Notes

test "a row counts its own request's notes, beside a waiting invoice" with scenarios, test_tabs {
  in_office(office => {
    id = approved_for(office, 600)
    write_notes(office.buyer, id, ["Freight is extra"])
    _ = (bill_for(office.buyer, id, "A-1", 650), ask_for(office.ann, 50))
    expect rows_of(office.buyer.open_tab("/requests")) == [
      "Acme Paper | Design ann | Mar 1, 2027 | $50.00 | Waiting",
      "Acme Paper 1 note | Design ann | Mar 1, 2027 | $600.00 | Invoice waiting | Approved by Director",
    ]
  })
}

// Each row's amount, and what it says about notes.
fn search_for(tab: BrowserTab, words: Str) -> List<Text> {
  tab.visit("/requests?search={words.replace(" ", "+")}")
  rows_of(tab).map(row => {
    cells = row.split_text(" | ")
    "{cells[3]}{cells[0].strip_prefix("Acme Paper") else panic("each is for Acme's paper")}"
  })
}

test "the search looks in every note, and a row shows the latest that has one of its words"
    with scenarios, test_tabs {
  in_office(office => {
    (first, second) = (ask_for(office.ann, 100), ask_for(office.ann, 200))
    office.buyer.send(refusing(second, total: 200))
    office.buyer.send(approving(first, total: 100))
    office.ann.send(Server.asking.withdraw(ask_for(office.ann, 300)))
    write_notes(office.buyer, first, ["Café discount", "Discount ends in June"])
    write_notes(office.buyer, second, ["No discount here"])

    tab = office.director.open_tab("/requests")
    latest = "$100.00 2 notes bea: Discount ends in June"
    expect search_for(tab, "DISCOUNT") == ["$200.00 1 note bea: No discount here", latest]
    expect search_for(tab, "cafe acme") == ["$100.00 2 notes bea: Café discount"]
    expect search_for(tab, "cafe june") == [latest]
    for words in ["june here", "Bea", "discountdiscount"] {
      expect office.director.send(Server.ledger.page(Query { search: words })).total == 0
    }

    expect search_for(tab, "paper") == ["$300.00", "$200.00 1 note", "$100.00 2 notes"]
  })
}

test "a search finds a word past the part of a note that's shown, or in both a note and a field"
    with scenarios, test_tabs {
  in_office(office => {
    long = "x".repeat(80)
    write_notes(office.buyer, ask_for(office.ann, 5), ["Recycled\npaper", "{long} rebate", "Later"])
    tab = office.buyer.open_tab("/requests")
    expect search_for(tab, "rebate") == ["$5.00 3 notes bea: {long}…"]
    expect search_for(tab, "paper") == ["$5.00 3 notes bea: Recycled paper"]
  })
}

test "the search matches a note just as it does a reason" with scenarios {
  in_office(office => {
    text = "İstanbul's ΟΔΟΣ, Straße 5\u{a0}km, cafe\u{301} 10%"
    (with_reason, with_note) = (ask_for(office.ann, 1, reason: text), ask_for(office.ann, 1))
    write_notes(office.buyer, with_note, [text])
    for search in ["istanbul", "οδος", "οδοσ", "STRASSE", "straße", "5 km", "CAFÉ", "0%", "x"] {
      ids = office.buyer.send(Server.ledger.page(Query { search })).rows.map(it => it.id)
      expect ids.has(with_note) == ids.has(with_reason)
    }
  })
}

test "a long note doesn't make the ledger scroll sideways" with scenarios, test_tabs {
  set_time_limit(2m)
  in_office(office => {
    write_notes(office.buyer, ask_for(office.ann, 5), ["W".repeat(2_000)])
    tab = office.buyer.open_tab("/requests?search=ww")
    for width in [390, 1_280] {
      tab.resize(width, 800)
      expect tab.count(css(".excerpt")) == 1
      expect not tab.overflows_horizontally(css("html, .ledger, .note-line"))
    }
  })
}

test "the count, the pages, the filters and the download follow a search of the notes"
    with scenarios, test_tabs {
  set_time_limit(2m)
  in_office(office => {
    ids = List.filled_by(30, _ => ask_for(office.ann, 10))
    for id in ids[..27] { write_notes(office.buyer, id, ["Tender", "Tender"]) }
    check_tenders(office)
    office.buyer.send(refusing(ids[4], total: 10))
    if each(false, true) { pass_time(1s) }

    check_tenders(office)
    refused = Query { search: "tender", filter: "stage:refused" }
    expect office.director.send(Server.ledger.page(refused)).rows.map(it => it.id) == [ids[4]]
    expect office.director.send(Server.ledger.spreadsheet(refused)).lines().size == 2
  })
}

fn check_tenders(office: Office) {
  tab = office.director.open_tab("/requests?search=tender")
  expect tab.texts(css(".note-line")) == List.filled(25, Text("2 notes bea: Tender"))
  expect tab.screen().contains("1–25 of 27")
  tab.click("Next page")
  expect rows_of(tab).size == 2 and tab.screen().contains("26–27 of 27")

  tab.click("Download CSV")
  lines = tab.downloads().last()?.text().lines() else []
  expect lines.size == 1 + 27 and not lines.any(line => line.contains("Tender"))
  expect lines[0].replace("\"", "")
    == "Asked,Asker,Department,Supplier,Reason,Amount,Status,By,On,Invoiced,Invoices"
}

test "an approver can't count, search or download by the notes on their own request"
    with scenarios, test_tabs {
  in_office(office => {
    write_notes(office.director, ask_for(office.buyer, 10), ["Suspicious paper"])
    tab = office.buyer.open_tab("/requests")
    expect search_for(tab, "paper") == ["$10.00"]
    expect not tab.received_text().contains("Suspicious")

    guess = Query { search: "suspicious" }
    for (approver, count) in [(office.buyer, 0), (office.director, 1)] {
      expect approver.send(Server.ledger.page(guess)).total == count
      expect approver.send(Server.ledger.spreadsheet(guess)).lines().size == 1 + count
    }
  })
}
