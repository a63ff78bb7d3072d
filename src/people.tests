import tasks
import test_tabs { css }
import server/scenarios { TestClient, anonymous, checkpoint }
import ./account
import ./asking
import ./helpers {
  Delay, ask_for, hesitate, id_of, in_office, invited, joined, mailed_code, person_called, play,
  reassign, signed_in,
}
import ./people
import ./reset

test "a director invites another, demotes them, and disables them" with scenarios, test_tabs {
  play(() => {
    (office, since) = (signed_in("admin").open_tab("/account"), checkpoint())
    office.click("People")
    office.click("Invite someone")
    office.type("Their name", "ann")
    office.type("Their email", "ann@example.com")
    office.type("Their role", "director")
    office.click("Invite")
    anonymous().send(Server.reset.set_password(mailed_code("ann", since), "a-password"))

    ann = signed_in("ann")
    expect ann.send(Server.people.list()).size == 2
    office.click("Manage ann@example.com")
    office.click("Edit")
    office.type("Their role", "employee")
    office.click("Save")
    expect ann.send(Server.people.list()) fails e and e.kind is :forbidden
    office.click("Manage ann@example.com")
    office.click("Disable")
    expect ann.send(Server.people.list()) fails e and e.kind is :signed_out
  })
}

test "a director can withdraw an invitation until it's accepted, which frees its address"
    with scenarios, test_tabs {
  in_office(office => {
    details = Details { name: "eve", department_id: office.design_id, role: :buyer }
    first = checkpoint()
    office.director.send(Server.people.invite("eve@example.com", details))
    old_code = mailed_code("eve", first)
    expect office.buyer.send(Server.people.withdraw(id_of(office.director, "eve"))) fails e
      and e.kind is :forbidden

    tab = office.director.open_tab("/people")
    tab.click("Manage eve@example.com")
    tab.click("Withdraw invitation")
    expect tab.is_visible("ann@example.com") and not tab.is_visible("eve@example.com")
    expect anonymous().send(Server.reset.set_password(old_code, "a-password")) fails e
      and e.message == "This link has been used or has expired."

    second = checkpoint()
    office.director.send(Server.people.invite("eve@example.com", Details {
      ..details,
      name: "ann",
    }))

    anonymous().send(Server.reset.set_password(mailed_code("eve", second), "a-password"))
    expect office.director.send(Server.people.withdraw(id_of(office.director, "eve"))) fails e
      and e.message == "That account may be in use, so it can't be withdrawn."
    me = signed_in("eve").send(Server.account.me())
    expect me.name == "ann" and me.role is :buyer and me.department == "Design"
  })
}

test "a buyer can't invite anyone, or change an account" with scenarios {
  play(() => {
    ((ann, _), _) = (invited("ann", :buyer), invited("bo", :buyer))
    inviting = Server.people.invite("cy@example.com", Details { name: "cy", department_id: none })
    expect ann.send(inviting) fails e and e.kind is :forbidden
    for person in signed_in("admin").send(Server.people.list()) {
      expect ann.send(Server.people.set_disabled(person.id, true)) fails e and e.kind is :forbidden
    }
  })
}

test "a director can disable another, even the first, but not themselves" with scenarios {
  play(() => {
    ((ann, ann_id), first) = (invited("ann", :director), signed_in("admin"))
    ann.send(Server.people.set_disabled(id_of(ann, "admin"), true))
    expect first.send(Server.people.list()) fails e and e.kind is :signed_out
    expect ann.send(Server.people.set_disabled(ann_id, true)) fails e and e.kind is :forbidden
  })
}

test "someone who joins can't ask until a director gives them a department"
    with scenarios, test_tabs {
  in_office(office => {
    di = joined("di")
    expect di.send(Server.asking.ask("Acme", 10, "Pens")) fails e
      and e.message.contains("put you in a department")

    tab = office.director.open_tab("/people")
    expect tab.texts(css("td .badge")) == ["No department", "No department"]
    tab.click("Manage di@example.com")
    tab.click("Edit")
    tab.type("Their department", "Sales")
    tab.click("Save")
    expect di.send(Server.account.me()).department == "Sales"
    _ = ask_for(di, 10)
  })
}

test "a director can choose their own department, but not their own role" with scenarios {
  in_office(office => {
    reassign(office.director, "admin", :director, office.sales_id)
    Person { id, details, department, .. } = person_called(office.director, "admin")
    expect department == "Sales"
    demoting = Server.people.update(id, Edit.of(details, Details { ..details, role: :buyer }))
    expect office.director.send(demoting) fails e and e.message == "You can't change your own role."
  })
}

test "when two directors remove each other at once, one is left" (
  delays: [Delay; 2],
  disables: [Bool; 2],
) with scenarios {
  set_time_limit(3m)
  play(() => {
    directors = [signed_in("admin"), invited("ann", :director).0]
    others = ["ann", "admin"].map(name => person_called(directors[0], name))
    statuses = simulate(only: [], () => tasks.map_index(2, i => {
      Person { id, details, .. } = others[i]
      demotion = Edit.of(details, Details { ..details, role: :employee })
      hesitate(delays[i])
      if disables[i] {
        directors[i].post_call(Server.people.set_disabled(id, true)).status()
      } else {
        directors[i].post_call(Server.people.update(id, demotion)).status()
      }
    }))

    expect statuses.all(status => status < 500) and statuses.count(status => status == 200) == 1
    expect directors.count(it => it.post_call(Server.people.list()).status() == 200) == 1
  })
}
