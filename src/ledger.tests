import test_tabs { BrowserTab, css }
import server/scenarios { becomes_true }
import ./helpers {
  Office, accepting, approved_for, approving, ask_for, bill_for, in_office, rejecting, rows_of,
}
import ./invoices

fn fill_ledger(office: Office) {
  office.buyer.send(approving(ask_for(office.ann, 90, "Acme", "Toner"), total: 90))
  _ = ask_for(office.cy, 200, "Acme", "Banner")
  _ = ask_for(office.bo, 5, "Inkwell", "=1+1")
}

test "the ledger lists every request, and a total links to its own" with scenarios, test_tabs {
  in_office(office => {
    fill_ledger(office)
    tab = office.buyer.open_tab("/requests")
    everything = rows_of(tab)
    expect everything == [
      "Inkwell =1+1 | Design bo | Mar 1, 2027 | $5.00 | Waiting",
      "Acme Banner | Sales cy | Mar 1, 2027 | $200.00 | Waiting",
      "Acme Toner | Design ann | Mar 1, 2027 | $90.00 | Approved by bea",
    ]

    tab.click("Totals")
    tab.click(css("tbody tr:first-child a"))
    expect rows_of(tab) == everything[2..]
  })
}

test "the ledger can be searched, filtered, sorted and paged" with scenarios {
  in_office(office => {
    fill_ledger(office)
    for (query, askers) in [
      (Query { search: "acme SALES" }, "cy"),
      (Query { filter: "stage:waiting" }, "bo cy"),
      (Query { sort: "amount" }, "bo ann cy"),
      (Query { page: 2, page_size: 2 }, "ann"),
    ] {
      expect office.buyer.send(Server.ledger.page(query)).rows.map(it => it.asker).join(" ")
        == askers
    }
  })
}

data SheetRow { reason: Text, amount: Text, status: Text, by: Text }

SheetRow is csv.Csv {
  reason as "Reason", amount as "Amount", status as "Status", by as "By"
}

test "the download has the rows that match, and no formula that could run"
    with scenarios, test_tabs {
  in_office(office => {
    fill_ledger(office)
    tab = office.director.open_tab("/requests?search=design")
    tab.click("Download CSV")
    expect csv.decode<SheetRow>(tab.downloads()[0].text(), ',') == [
      SheetRow { reason: "'=1+1", amount: "5.00", status: "waiting", by: "" },
      SheetRow { reason: "Toner", amount: "90.00", status: "approved", by: "bea" },
    ]
  })
}

// Acme's is invoiced, Bolt's has only a rejected and a voided invoice, Cove's has one waiting, and
// Dune's isn't approved.
fn fill_with_invoices(office: Office) {
  (acme, bolt) = (approved_for(office, 900), approved_for(office, 50, "Bolt"))
  _ = (bill_for(office.buyer, acme, "A-1", 500), bill_for(office.buyer, acme, "A-2", 350))
  office.buyer.send(rejecting(bill_for(office.buyer, acme, "A-3", 60), total: 910))
  office.buyer.send(rejecting(bill_for(office.buyer, bolt, "INV 77", 60), total: 60))
  office.director.send(Server.invoices.void(bill_for(office.buyer, bolt, "B-2", 50), "Wrong"))
  _ = bill_for(office.buyer, approved_for(office, 5, "Cove"), "C-1", 6)
  _ = ask_for(office.ann, 1, "Dune")
}

test "the ledger shows what's invoiced, and can show just the approvals that aren't"
    with scenarios, test_tabs {
  in_office(office => {
    fill_with_invoices(office)
    tab = office.buyer.open_tab("/requests")
    everything = rows_of(tab)
    expect everything == [
      "Dune Paper | Design ann | Mar 1, 2027 | $1.00 | Waiting",
      "Cove Paper | Design ann | Mar 1, 2027 | $5.00 | Invoice waiting | Approved by Director",
      "Bolt Paper | Design ann | Mar 1, 2027 | $50.00 | Approved by Director",
      "Acme Paper | Design ann | Mar 1, 2027 | $900.00 | $850.00 | Approved by Director",
    ]

    tab.click("Approved, with no accepted invoice")
    expect rows_of(tab) == everything[1..3]
    tab.reload()
    expect rows_of(tab) == everything[1..3] and tab.is_checked("Approved, with no accepted invoice")
    tab.click("Download CSV")
    expect tab.downloads()[0].text().lines().size == 3
    tab.click("Approved, with no accepted invoice")
    expect rows_of(tab) == everything
  })
}

test "the ledger finds a request by any of its invoices' numbers" with scenarios {
  in_office(office => {
    fill_with_invoices(office)
    for (query, found) in [
      (Query { search: "A-2" }, "Acme"),
      (Query { search: "a-3 paper" }, "Acme"),
      (Query { search: "INV 77" }, "Bolt"),
      (Query { search: "inv77" }, "Bolt"),
      (Query { search: "B-2" }, "Bolt"),
      (Query { search: "C-1" }, "Cove"),
      (Query { search: "A-4" }, ""),
      (Query { sort: "-invoiced", page_size: 1 }, "Acme"),
    ] {
      expect office.buyer.send(Server.ledger.page(query)).rows.map(it => it.supplier).join(" ")
        == found
    }
  })
}

test "the download ends with what's invoiced, and the accepted numbers in order" with scenarios {
  in_office(office => {
    fill_with_invoices(office)
    for (supplier, number) in [("Echo", "=1+1"), ("Fern", "007")] {
      id = approved_for(office, 5, supplier)
      office.buyer.send(accepting(bill_for(office.buyer, id, number, 6), total: 6))
    }

    lines = office.buyer.send(Server.ledger.spreadsheet(Query { sort: "supplier" })).lines()
    expect lines.map(line => line.replace("\"", "").split(',').list()[9..].join("|"))
      == ["Invoiced|Invoices", "850.00|A-1; A-2", "|", "|", "|", "6.00|'=1+1", "6.00|'007"]
  })
}

test "a request is marked just while an overrun on it waits, beside any sum"
    with scenarios, test_tabs {
  in_office(office => {
    id = approved_for(office, 600)
    first = bill_for(office.buyer, id, "A-1", 650)
    tab = office.buyer.open_tab("/requests")
    expect_invoiced(tab, "Invoice waiting")
    office.buyer.send(accepting(first, total: 650))
    expect_invoiced(tab, "$650.00")
    second = bill_for(office.buyer, id, "A-2", 10)
    expect_invoiced(tab, "$650.00 Invoice waiting")
    office.buyer.send(rejecting(second, total: 660))
    expect_invoiced(tab, "$650.00")
  })
}

fn expect_invoiced(tab: BrowserTab, cell: Str) {
  row = "Acme Paper | Design ann | Mar 1, 2027 | $600.00 | {cell} | Approved by Director"
  expect becomes_true(10s, () => rows_of(tab) == [row])
}
