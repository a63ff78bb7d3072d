import test_tabs { css }
import server/scenarios
import ./helpers { play, signed_in }

test "a director adds and renames departments, and no two share a name" with scenarios, test_tabs {
  play(() => {
    tab = signed_in("admin").open_tab("/settings")
    for name in ["Sales", "Design", " sales"] {
      tab.type("New department", name)
      tab.click("Add department")
    }

    expect tab.is_visible("There's already a department called Sales.")
    tab.click("Rename Sales")
    tab.type("Department's name", "DESIGN")
    tab.click("Save")
    expect tab.is_visible("There's already a department called Design.")
    tab.type("Department's name", "Accounts")
    tab.click("Save")
    expect tab.texts(css("li p")) == ["Accounts", "Design"]
  })
}

test "extra spaces don't make another department" with scenarios {
  play(() => {
    director = signed_in("admin")
    _ = director.send(Server.departments.add("Front Desk"))
    for name in ["Front  Desk", "Front\u{a0}Desk", "Front\tDesk", "Front Desk\u{200b}"] {
      expect director.send(Server.departments.add(name)) fails e
        and e.message == "There's already a department called Front Desk."
    }
  })
}

test "a name in Turkish capitals doesn't make another department" with scenarios {
  play(() => {
    director = signed_in("admin")
    design_id = director.send(Server.departments.add("Design"))
    sales_id = director.send(Server.departments.add("Satış"))
    taken = "There's already a department called Satış."
    expect director.send(Server.departments.add("SATIŞ")) fails e and e.message == taken
    expect director.send(Server.departments.rename(design_id, Edit.of("Design", "SATIŞ"))) fails e
      and e.message == taken
    expect director.send(Server.departments.rename(sales_id, Edit.of("Satış", "SATIŞ"))) == "SATIŞ"
  })
}
