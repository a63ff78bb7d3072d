import test_tabs { css }
import server/scenarios
import ./asking
import ./helpers { Office, approving, ask_for, in_office, joined, rows_of }
import ./review

test "merged names share a total, until a director separates them" with scenarios, test_tabs {
  in_office(office => {
    office.buyer.send(approving(ask_for(office.ann, 900, "Acme"), total: 900))
    id = ask_for(office.bo, 200, "Roadrunner Supplies")

    tab = office.buyer.open_tab("/suppliers")
    tab.click("Merge Roadrunner Supplies")
    tab.type("It's the same supplier as", "Acme")
    tab.click(css("[role=option]"))
    tab.click("Merge them")
    expect rows_of(tab) == ["Acme | Roadrunner Supplies | Merge…"]
    expect office.buyer.send(approving(id, total: 1_100)) fails e and e.kind is :forbidden

    expect not tab.is_visible("Separate Roadrunner Supplies")
    expect office.buyer.send(Server.suppliers.separate("roadrunnersupplies")) fails e
      and e.kind is :forbidden
    office.director.open_tab("/suppliers").click("Separate Roadrunner Supplies")
    office.buyer.send(approving(id, total: 200))
  })
}

test "a merged supplier brings its other names along, and a stale merge is refused" with scenarios {
  in_office(office => {
    for name in ["x", "y", "z"] {
      office.buyer.send(approving(ask_for(office.ann, 100, name), total: 100))
    }

    office.buyer.send(Server.suppliers.merge("x", "y"))
    expect office.director.send(Server.suppliers.merge("y", "x")) fails e
      and e.message.contains("just been merged")
    office.buyer.send(Server.suppliers.merge("y", "z"))
    office.buyer.send(approving(ask_for(office.ann, 5, each("x", "y", "z")), total: 305))
  })
}

test "a suggested supplier is offered to every asker, but not to a stranger"
    with scenarios, test_tabs {
  in_office(office => {
    tab = office.buyer.open_tab("/suppliers")
    tab.type("New supplier", "Inkwell")
    tab.click("Add")
    expect office.cy.send(Server.asking.suggestions()) == ["Inkwell"]
    expect joined("mal").send(Server.asking.suggestions()).is_empty()
    tab.click("Suggest Inkwell")
    expect office.cy.send(Server.asking.suggestions()).is_empty()
  })
}

test "the buyer is warned of a misspelled supplier, and merges it on the spot"
    with scenarios, test_tabs {
  in_office(office => {
    office.buyer.send(approving(ask_for(office.ann, 900, "Harbor Print"), total: 900))
    _ = ask_for(office.ann, 10, "Acme")
    tab = office.buyer.open_tab("/requests/{ask_for(office.ann, 200, "Harbour Print")}")
    expect tab.texts(css(".total")) == ["Rolling total $200.00", "Together $1,100.00"]
    expect tab.count(css(".alert")) == 1

    tab.click("Merge with Harbor Print")
    tab.click("Merge them")
    expect tab.texts(css(".total")) == ["Rolling total $1,100.00"] and tab.count(css(".alert")) == 0
    expect not tab.is_visible("Approve")
  })
}

test "merging a lookalike keeps the name that came first" with scenarios, test_tabs {
  in_office(office => {
    ids = ["Harbor Print", "Harbro Print"].map(name => ask_for(office.ann, 10, name))
    tab = office.buyer.open_tab("/requests/{ids[each(0, 1)]}")
    tab.click(css(".alert button"))
    tab.click("Merge them")
    expect office.buyer.send(Server.suppliers.list()).map(it => it.name) == ["Harbor Print"]
  })
}

test "a lookalike warning covers every name that the request's supplier has" with scenarios {
  in_office(office => {
    office.buyer.send(approving(ask_for(office.ann, 900, "Harbour Print"), total: 900))
    _ = ask_for(office.cy, 10, "Harbor Print")
    id = ask_for(office.ann, 200, "HPS")
    office.buyer.send(Server.suppliers.merge("hps", "harborprint"))
    expect warnings_on(office, id) == ["Harbour Print"]
  })
}

fn warnings_on(office: Office, id: Str) -> List<Text> {
  office.buyer.send(Server.review.one(id)).review.lookalikes.map(it => it.name)
}

test "a suggested supplier stays suggested when it's merged with a typo" with scenarios {
  in_office(office => {
    _ = ask_for(office.ann, 10, "Harbro Print")
    office.buyer.send(Server.suppliers.add("Harbor Print"))
    office.buyer.send(Server.suppliers.merge("harborprint", "harbroprint"))
    expect office.cy.send(Server.asking.suggestions()) == ["Harbor Print"]
  })
}

test "adding a supplier never suggests a name that only a colleague typed" with scenarios {
  in_office(office => {
    for name in ["Acme (Cy's leaving gift)", "Acme"] { _ = ask_for(office.ann, 10, name) }
    office.buyer.send(Server.suppliers.merge("acme", "acmecysleavinggift"))
    office.buyer.send(Server.suppliers.add("Acme"))
    expect office.cy.send(Server.asking.suggestions()) == ["Acme"]
  })
}

// ## Generated merges

// Two of these look alike just if they're in the same family.
table Shop | family: Int {
  harbor   | 1
  harbour  | 1
  inkwell  | 2
  inkwel   | 2
  acme     | 3
  hps      | 4
}

fn listing_of(listed: [Listed], shop: Shop) -> Listed {
  listed.first_where(it => it.id == shop.name or it.other_names.any(other => other.id == shop.name))
    else panic("each shop has been asked for")
}

fn merge_shops(office: Office, shop: Shop, into: Shop) {
  listed = office.buyer.send(Server.suppliers.list())
  office.buyer.send(
    Server.suppliers.merge(listing_of(listed, shop).id, listing_of(listed, into).id)
  )
}

test "a request warns of just the suppliers that have a name like one of its own" (
  merges: [(Shop, Shop); 3],
) with scenarios {
  set_time_limit(3m)
  in_office(office => {
    ids = Shop.all.map(shop => ask_for(office.ann, 1, shop.name))
    for (shop, into) in merges { merge_shops(office, shop, into) }

    listed = office.buyer.send(Server.suppliers.list())
    for shop in Shop.all {
      own = Shop.all.filter(it => listing_of(listed, it) == listing_of(listed, shop))
      alike = Shop.all.filter(it => not own.has(it) and own.any(name => name.family == it.family))
      expected = Set.of(alike.map(it => listing_of(listed, it).name))
      expect warnings_on(office, ids[Int(shop)]).sorted() == expected.keys().sorted()
    }
  })
}

type Upkeep = add(Shop) | merge(Shop, into: Shop) | stop_suggesting(Shop)

test "askers are offered each suggested supplier once, by a name that an approver typed" (
  steps: [Upkeep; 8],
) with scenarios {
  set_time_limit(3m)
  in_office(office => {
    for shop in Shop.all { _ = ask_for(office.ann, 1, "{shop.name} Ltd") }

    var added = List<Shop>(), listed = office.buyer.send(Server.suppliers.list())
    for step in steps {
      match step {
        :add(shop) => {
          office.buyer.send(Server.suppliers.add(shop.name))
          added.push(shop)
        }
        :merge(shop, into) => merge_shops(office, shop, into)
        :stop_suggesting(shop) => {
          office.buyer.send(Server.suppliers.set_suggested(listing_of(listed, shop).id, false))
          added.retain(it => listing_of(listed, it) != listing_of(listed, shop))
        }
      }

      listed = office.buyer.send(Server.suppliers.list())
      offered = office.cy.send(Server.asking.suggestions())
      expect offered == Set.of(added.map(it => listing_of(listed, it).name)).keys().sorted()
      expect offered.all(name => added.any(it => it.name == name))
    }
  })
}
