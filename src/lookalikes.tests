// A request is weighed together with the suppliers that it's warned of.
import tasks
import test_tabs { css }
import server/scenarios
import ../share/money { Money }
import ./deciding
import ./helpers {
  Delay, accepting, approved_for, approving, ask_for, bill_for, hesitate, in_office, invited,
  refusing, rejecting, stages_of, turns_for,
}
import ./queue
import ./review
import ./suppliers
import ./totals

test "a mistyped supplier doesn't get a second limit, though its total stays apart" with scenarios {
  in_office(office => {
    staples = ask_for(office.bo, 600, "Staples")
    office.buyer.send(approving(staples, total: 600))
    fitting = ask_for(office.ann, 400, "Stapels")
    over = ask_for(office.ann, 400.01, "Stapels")
    _ = ask_for(office.cy, 600, "Stapels")
    for call in [approving(over, total: 400.01), refusing(over, total: 400.01)] {
      expect office.buyer.send(call) fails e and e.kind is :forbidden
    }

    expect turns_for(office.buyer) == [:yours, :directors, :yours]
    expect turns_for(office.director) == [:buyers, :yours, :buyers]

    office.director.send(approving(over, total: 400.01))
    standings = office.buyer.send(Server.totals.overview()).standings
    expect standings
        .filter(it => it.department == "Design")
        .map(it => "{it.supplier} {it.approved}")
      == ["Staples 600.00", "Stapels 400.01"]
    expect turns_for(office.buyer) == [:directors, :yours]

    office.director.send(Server.deciding.cancel(staples, ""))
    expect turns_for(office.buyer) == [:yours, :yours]
    office.buyer.send(approving(fitting, total: 800.01))
  })
}

test "the queue and the request's screen say what the lookalikes make" with scenarios, test_tabs {
  in_office(office => {
    office.buyer.send(approving(ask_for(office.bo, 600, "Staples"), total: 600))
    _ = ask_for(office.ann, 400, "Stapels")
    address = "/requests/{ask_for(office.ann, 400.01, "Stapels")}"
    tab = office.buyer.open_tab("/queue")
    expect tab.texts(css(".standing small")) == [
      "Makes $400.00 · $600.00 under the limit",
      "Makes $400.01 · Needs a director",
      "With suppliers that look alike, it makes $1,000.01, which is $0.01 over the limit.",
    ]

    tab.visit(address)
    expect tab.texts(css(".verdict, .referral"))
      == ["Needs a director", "With Staples, it makes $1,000.01, which is $0.01 over the limit."]
    expect tab.count(css(".decision button")) == 0

    tab.visit("/requests/{ask_for(office.buyer, 500, "Stapels")}")
    expect tab.is_visible("That has to be a finance director.")

    directors = office.director.open_tab(address)
    directors.click("Approve")
    directors.visit(address)
    expect stages_of(office.ann)[0] is :approved and directors.count(css(".referral")) == 0
  })
}

test "a request's screen lists what its lookalikes add, apart from its own total"
    with scenarios, test_tabs {
  in_office(office => {
    office.buyer.send(approving(ask_for(office.bo, 600, "Staples", "Desk"), total: 600))
    office.buyer.send(approving(ask_for(office.cy, 70, "Staples"), total: 70))
    tab = office.buyer.open_tab("/requests/{ask_for(office.ann, 400, "Stapels")}")
    expect tab.is_visible("No earlier approvals count.") and tab.count(css(".alike")) == 0

    tab.visit("/requests/{ask_for(office.ann, 400.01, "Stapels")}")
    expect not tab.is_visible("No earlier approvals count.")

    office.buyer.send(approving(ask_for(office.ann, 300, "Stapels", "Lamp"), total: 300))
    tab.visit("/requests/{ask_for(office.ann, 100.01, "Stapels")}")
    expect tab.texts(css(".receipt:not(.alike) > li")) == [
      "Lamp For ann. Approved by bea on Mar 1, 2027. $300.00",
      "This request $100.01",
      "Rolling total $400.01",
    ]
    expect tab.texts(css(".alike > li")) == [
      "Desk From Staples. For bo. Approved by bea on Mar 1, 2027. $600.00",
      "The total above $400.01",
      "Together $1,000.01",
    ]

    tab.visit("/requests/{ask_for(office.ann, 1_200, "Inkwell")}")
    expect tab.count(css(".alike")) == 0
  })
}

// Each amount is a power of two, so that no two mistakes can cancel out.
test "each lookalike counts once with all its names, and its own lookalikes don't" with scenarios {
  in_office(office => {
    for n, name in ["Acme", "Acne", "Acre", "Acmes", "Roadrunner", "Anne"] {
      amount = Money.units(100 << n)
      office.buyer.send(approving(ask_for(office.bo, amount, name), total: amount))
    }

    for key in ["acre", "roadrunner"] { office.buyer.send(Server.suppliers.merge(key, "acne")) }
    id = ask_for(office.ann, 990, "Acme")
    shown = office.buyer.send(Server.review.one(id)).review
    expect shown.referral.with_lookalikes == 1_021
    expect shown.with_lookalikes.map(alike => alike.counted.map(it => it.supplier).join(" "))
      == "Acne Acre Acmes Roadrunner"
    expect office.buyer.send(Server.queue.waiting())[0].referral.with_lookalikes == 1_021
  })
}

test "of two lookalikes that two buyers approve at once, one waits for the director" (
  delays: [Delay; 2],
) with scenarios {
  set_time_limit(3m)
  in_office(office => {
    buyers = [office.buyer, invited("ben", :buyer).0]
    ids = ["Staples", "Stapels"].map(name => ask_for(office.ann, 600, name))
    statuses = simulate(only: [], () => tasks.map_index(2, i => {
      hesitate(delays[i])
      buyers[i].post_call(approving(ids[i], total: 600)).status()
    }))

    if statuses[0] == 200 {
      expect statuses[1] == 403 and stages_of(office.ann) == [:waiting, :approved]
    } else {
      expect statuses == [403, 200] and stages_of(office.ann) == [:approved, :waiting]
    }

    expect turns_for(office.director) == [:yours]
  })
}

// ## Slips in "the", "and" or a legal form

const slips: [(Str, Str)] = [
  ("The Home Depot", "Teh Home Depot"),
  ("The Home Depot", "Thw Home Depot"),
  ("The Home Depot", "\u{422}he Home Depot"),
  ("Home Depot", "Teh Home Depot"),
  ("Barnes and Noble", "Barnes adn Noble"),
  ("Barnes and Noble", "Barnes \u{430}nd Noble"),
  ("IBM Corporation", "IBM Corporaton"),
  ("IBM Corp", "IBM C0rp"),
  ("CDW Inc", "CDW lnc"),
  ("3M", "\u{417}M"),
]

test "a slip in a word that's left out of a name doesn't get a second limit" with scenarios {
  set_time_limit(2m)
  (right, wrong) = each(slips)
  (first, second) = each((right, wrong), (wrong, right))
  in_office(office => {
    office.buyer.send(approving(ask_for(office.ann, 900, first), total: 900))
    (over, fitting) = (ask_for(office.ann, 900, second), ask_for(office.ann, 100, second))
    for id in [over, fitting] {
      expect office.buyer.send(Server.review.one(id)).review.lookalikes.map(it => it.name)
        == [first]
    }

    shown = office.buyer.send(Server.review.one(over)).review
    expect shown.tally?.case.total == 900 and shown.referral.with_lookalikes == 1_800
    expect turns_for(office.buyer) == [:directors, :yours]
    for call in [approving(over, total: 900), refusing(over, total: 900)] {
      expect office.buyer.send(call) fails e and e.kind is :forbidden
    }

    office.buyer.send(approving(fitting, total: 100))
    office.director.send(approving(over, total: 1_000))
  })
}

test "a slip in a word that's left out of a name doesn't get an overrun a second limit"
    with scenarios {
  in_office(office => {
    _ = approved_for(office, 900, "The Home Depot")
    id = bill_for(office.buyer, approved_for(office, 100, "Teh Home Depot"), "A-1", 100.01)
    for call in [accepting(id, total: 100.01), rejecting(id, total: 100.01)] {
      expect office.buyer.send(call) fails e and e.kind is :forbidden
    }

    office.director.send(accepting(id, total: 100.01))
  })
}

test "two suppliers that only share a legal form or a filler word each get a limit" with scenarios {
  names =
    each(["HP Inc", "BP Inc"], ["GE Company", "3M Company"], ["The Home Depot", "The Office Depot"])
  in_office(office => {
    for name in names {
      id = ask_for(office.ann, 900, name)
      expect office.buyer.send(Server.review.one(id)).review.lookalikes.is_empty()
      office.buyer.send(approving(id, total: 900))
    }
  })
}

test "a short name is warned of one that could add a mistyped legal form, but not another word"
    with scenarios {
  (first, second, is_warned) =
    each(("GE", "GEO", true), ("SAP", "SAP SE", true), ("HP", "HP Store", false))
  in_office(office => {
    _ = approved_for(office, 900, first)
    id = ask_for(office.ann, 900, second)
    warnings = office.buyer.send(Server.review.one(id)).review.lookalikes.map(it => it.name)
    if is_warned {
      expect warnings == [first]
      expect office.buyer.send(approving(id, total: 900)) fails e and e.kind is :forbidden
    } else {
      expect warnings.is_empty()
      office.buyer.send(approving(id, total: 900))
    }
  })
}
