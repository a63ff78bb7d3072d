import test_tabs { css }
import server/scenarios
import ./helpers { Office, approving, ask_for, in_office, rows_of }

fn fill_ledger(office: Office) {
  office.buyer.send(approving(ask_for(office.ann, 90, "Acme", "Toner"), total: 90))
  _ = ask_for(office.cy, 200, "Acme", "Banner")
  _ = ask_for(office.bo, 5, "Inkwell", "=1+1")
}

test "the ledger lists every request, and a total links to its own" with scenarios, test_tabs {
  in_office(office => {
    fill_ledger(office)
    tab = office.buyer.open_tab("/requests")
    everything = rows_of(tab)
    expect everything == [
      "Inkwell =1+1 | Design bo | Mar 1, 2027 | $5.00 | Waiting",
      "Acme Banner | Sales cy | Mar 1, 2027 | $200.00 | Waiting",
      "Acme Toner | Design ann | Mar 1, 2027 | $90.00 | Approved by bea",
    ]

    tab.click("Totals")
    tab.click(css("tbody tr:first-child a"))
    expect rows_of(tab) == everything[2..]
  })
}

test "the ledger can be searched, filtered, sorted and paged" with scenarios {
  in_office(office => {
    fill_ledger(office)
    for (query, askers) in [
      (Query { search: "acme SALES" }, "cy"),
      (Query { filter: "stage:waiting" }, "bo cy"),
      (Query { sort: "amount" }, "bo ann cy"),
      (Query { page: 2, page_size: 2 }, "ann"),
    ] {
      expect office.buyer.send(Server.ledger.page(query)).rows.map(it => it.asker).join(" ")
        == askers
    }
  })
}

data SheetRow { reason: Text, amount: Text, status: Text, by: Text }

SheetRow is csv.Csv {
  reason as "Reason", amount as "Amount", status as "Status", by as "By"
}

test "the download has the rows that match, and no formula that could run"
    with scenarios, test_tabs {
  in_office(office => {
    fill_ledger(office)
    tab = office.director.open_tab("/requests?search=design")
    tab.click("Download CSV")
    expect csv.decode<SheetRow>(tab.downloads()[0].text(), ',') == [
      SheetRow { reason: "'=1+1", amount: "5.00", status: "waiting", by: "" },
      SheetRow { reason: "Toner", amount: "90.00", status: "approved", by: "bea" },
    ]
  })
}
