import test_tabs
import server/scenarios { kill, start }
import ./helpers { in_office }

test "a director sets the limit and the period, and they outlast a restart"
    with scenarios, test_tabs {
  in_office(office => {
    tab = office.director.open_tab("/settings")
    tab.type("Limit in USD", "750")
    tab.type("Rolling period in days", "0")
    tab.click("Save limit")
    expect tab.is_visible("Choose a period from 1 to 366 days.")
    tab.type("Rolling period in days", "90")
    tab.click("Save limit")
    kill()
    start([])
    expect office.director.send(Server.policy.current()) == Terms { limit: 750, period_days: 90 }
  })
}

test "a buyer can't raise their own limit" with scenarios {
  in_office(office => {
    raising = Edit.of(first_policy.terms(), Terms { limit: 9_000, period_days: 30 })
    expect office.buyer.send(Server.policy.update(raising)) fails e and e.kind is :forbidden
  })
}
