import test_tabs { css }
import server/scenarios { TestClient, day, wait }
import ./deciding
import ./helpers {
  Office, approve, ask_for, in_office, invited, pass_time, reassign, rows_of, seen_by, set_policy,
  signed_in, turns_for,
}
import ./policy

fn dee_joins(office: Office) -> TestClient { invited("dee", :director, office.design_id).0 }

fn expect_cannot_decide(buyer: TestClient, id: Str) {
  seen = seen_by(buyer, id)
  expect buyer.send(Server.deciding.approve(seen)) fails e and e.kind is :forbidden
  expect buyer.send(Server.deciding.refuse(seen, "")) fails e and e.kind is :forbidden
}

test "a director who raises the limit needs another director for 30 days" with scenarios {
  in_office(office => {
    dee = dee_joins(office)
    earlier = ask_for(dee, 9_000, "Apple")
    set_policy(dee, 10_000, 30)
    raised_at = Clock.now()
    ids = [earlier, ask_for(dee, 20, "Zed")]
    for id in ids { expect_cannot_decide(office.buyer, id) }
    expect turns_for(office.director) == [:yours, :yours]
    expect turns_for(office.buyer) == [:directors, :directors]
    approve(office.buyer, ask_for(office.ann, 9_000, "Lenovo"))

    pass_time(day * 30 - 1m)
    buyer = signed_in("bea")
    wait(raised_at + day * 30 - 1s - Clock.now())
    for id in ids { expect_cannot_decide(buyer, id) }
    wait(raised_at + day * 30 - Clock.now())
    for id in ids { approve(buyer, id) }
  })
}

test "approvers are told that an asker loosened the rules, and the asker only that it's waiting"
    with scenarios, test_tabs {
  in_office(office => {
    dee = dee_joins(office)
    id = ask_for(dee, 20)
    set_policy(dee, 500, 7)
    reassign(office.director, "dee", :employee, office.design_id)

    why = "Its asker loosened the rules, so it needs another director until Mar 31, 2027, 9:00 AM."
    tab = office.buyer.open_tab("/queue")
    expect tab.texts(css(".tray-directors .standing small"))
      == ["Makes $20.00 · Needs a director", why]
    tab.visit("/requests/{id}")
    expect tab.texts(css(".verdict, .referral")) == ["Needs a director", why]
    expect tab.count(css(".decision button")) == 0
    expect rows_of(dee.open_tab("/")) == ["Acme Paper | Mar 1, 2027 | $20.00 | Waiting | Withdraw"]
  })
}

type Way = raise_and_undo | shorten_and_lower | move_and_return | leave_and_return

test "each way of loosening the rules counts, even if it's undone or the director is demoted"
    with scenarios {
  in_office(office => {
    dee = dee_joins(office)
    id = ask_for(dee, 20)
    match each(Way.all) {
      :raise_and_undo => {
        set_policy(dee, 1_000.01, 30)
        set_policy(dee, 1_000, 30)
      }
      :shorten_and_lower => set_policy(dee, 500, 7)
      :move_and_return => reassign(dee, "dee", :director, office.sales_id)
      :leave_and_return => reassign(dee, "dee", :director, none)
    }

    reassign(dee, "dee", :director, office.design_id)
    expect_cannot_decide(office.buyer, id)
    reassign(office.director, "dee", :employee, office.design_id)
    expect_cannot_decide(office.buyer, id)
    approve(office.director, id)
  })
}

test "each loosening starts the 30 days again" with scenarios {
  in_office(office => {
    dee = dee_joins(office)
    id = ask_for(dee, 20)
    set_policy(dee, 1_000, 2)
    pass_time(day * 20)
    set_policy(dee, 1_000, 1)
    pass_time(day * 30 - 1m)
    expect_cannot_decide(signed_in("bea"), id)
    pass_time(1m)
    approve(signed_in("bea"), id)
  })
}

type Harmless = lower | lengthen | keep | move_another | raised_by_other | moved_by_other

test "a buyer decides a director's small request after any change that isn't their own loosening"
    with scenarios {
  in_office(office => {
    dee = dee_joins(office)
    id = ask_for(dee, 20)
    match each(Harmless.all) {
      :lower => set_policy(dee, 999, 30)
      :lengthen => set_policy(dee, 1_000, 31)
      :keep => {
        set_policy(dee, 1_000, 30)
        reassign(dee, "dee", :director, office.design_id)
      }
      :move_another => reassign(dee, "ann", :employee, office.sales_id)
      :raised_by_other => set_policy(office.director, 10_000, 30)
      :moved_by_other => reassign(office.director, "dee", :director, office.sales_id)
    }

    approve(office.buyer, id)
  })
}

test "a director may give themselves their first department" with scenarios {
  in_office(office => {
    reassign(office.director, "admin", :director, office.sales_id)
    approve(office.buyer, ask_for(office.director, 20))
  })
}

const warning = "This loosens the rules. If you save it, your own requests will need another director for 30 days."

test "a director is told of the 30 days before saving a higher limit or a shorter period"
    with scenarios, test_tabs {
  in_office(office => {
    tab = office.director.open_tab("/settings")
    for (limit, days, is_loosening) in [
      ("1000", "30", false),
      ("1000.01", "30", true),
      ("999", "31", false),
      ("500", "29", true),
      ("", "30", false),
      ("2000", "90", true),
    ] {
      tab.type("Limit in USD", limit)
      tab.type("Rolling period in days", days)
      expect tab.is_visible(warning) == is_loosening
    }

    expect office.director.send(Server.policy.current()).limit == 1_000
    tab.click("Save limit")
    expect office.director.send(Server.policy.current()).limit == 2_000
    expect not tab.is_visible(warning)
  })
}

test "a director is told of the 30 days before leaving their own department"
    with scenarios, test_tabs {
  in_office(office => {
    tab = dee_joins(office).open_tab("/people")
    name = each("dee", "ann")
    tab.click("Manage {name}@example.com")
    tab.click("Edit")
    for department in ["Sales", "Design", "No department"] {
      tab.type("Their department", department)
      expect tab.is_visible(warning) == (name == "dee" and department != "Design")
    }

    // Joining a first department isn't a loosening.
    first = office.director.open_tab("/people")
    first.click("Manage admin@example.com")
    first.click("Edit")
    first.type("Their department", "Sales")
    expect not first.is_visible(warning)
  })
}
