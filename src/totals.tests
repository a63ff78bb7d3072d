import test_tabs { css }
import server/scenarios { day }
import ./asking
import ./helpers {
  approving, ask_for, in_office, meter_in, pass_time, refusing, rows_of, set_policy,
}

test "the totals show recent approvals and what's waiting, and nothing else"
    with scenarios, test_tabs {
  in_office(office => {
    set_policy(office.director, 1_000, 2)
    office.buyer.send(approving(ask_for(office.ann, 800), total: 800))
    pass_time(day * 2)

    office.buyer.send(approving(ask_for(office.ann, 600), total: 600))
    office.buyer.send(approving(ask_for(office.bo, 400, "Roadrunner"), total: 400))
    office.buyer.send(refusing(ask_for(office.ann, 7), total: 607))
    office.buyer.send(Server.suppliers.merge("roadrunner", "acme"))
    office.director.send(approving(ask_for(office.cy, 1_500), total: 1_500))
    office.cy.send(Server.asking.withdraw(ask_for(office.cy, 9)))
    _ = (ask_for(office.ann, 50), ask_for(office.bo, 25, "Inkwell"))

    tab = office.buyer.open_tab("/totals")
    expect tab.texts(css(".stats dd")) == ["$2,500.00", "$75.00", "1"]
    expect rows_of(tab) == [
      "Acme | Sales | $1,500.00 | $0.00",
      "Acme | Design | $1,000.00 | $50.00",
      "Inkwell | Design | $0.00 | $25.00",
    ]
    expect tab.count(css(".meter.over")) == 2
    expect meter_in(tab, "tbody tr:nth-child(1)")[0] == "width: 100%;"
    expect meter_in(tab, "tbody tr:nth-child(2)")
      == ["width: 80%;", "width: 4%;", "inset-inline-start: 80%;"]
  })
}
