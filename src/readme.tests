// The example in README.md, step by step, in one browser. The scene's first director is "admin".
import test_tabs { BrowserTab, css, open_tab }
import server/scenarios { checkpoint }
import ./helpers { mailed_code, play, rows_of, sign_in_by_form }

// Returns the code in the mailed link.
fn invite(tab: BrowserTab, name: Str, role: Str) -> Text {
  since = checkpoint()
  tab.click("Invite someone")
  tab.type("Their email", "{name.lower_ascii()}@example.com")
  tab.type("Their name", name)
  tab.type("Their department", "Design")
  tab.type("Their role", role)
  tab.click("Invite")
  mailed_code(name, since)
}

fn switch_to(tab: BrowserTab, name: Str) {
  tab.click("Account menu")
  tab.click("Sign out")
  sign_in_by_form(tab, name, "a-password")
}

test "README.md's example goes from an empty desk to a request that needs the director"
    with scenarios, test_tabs {
  play(() => {
    tab = open_tab("/")
    sign_in_by_form(tab, "admin", "a-password")
    expect tab.is_visible("Start by choosing the limit and adding your departments.")
    tab.click("Open Settings")
    tab.type("New department", "Design")
    tab.click("Add department")

    tab.click(css("nav a", text: "People"))
    for code in [invite(tab, "Bea", "Buyer"), invite(tab, "Ann", "Employee")] {
      tab.visit("/reset#{code}")
      tab.type("Password", "a-password")
      tab.click("Set password")
      tab.click("Sign in with it")
    }

    sign_in_by_form(tab, "ann", "a-password")
    for (amount, reason) in [("600", "Paper"), ("500", "Toner")] {
      tab.type("Supplier", "Acme")
      tab.type("Amount in USD", amount)
      tab.type("Reason", reason)
      tab.click("Send request")
    }

    expect tab.texts(css("td .badge")) == ["Waiting", "Waiting"]

    switch_to(tab, "bea")
    expect tab.texts(css(".tray-yours :is(h2, .what p)")) == ["Waiting for you", "Paper", "Toner"]
    tab.click(css(".what p", text: "Paper"))
    expect tab.is_visible("$400.00 under the limit of $1,000.00")
    tab.click("Approve")
    expect tab.texts(css(".tray-directors :is(h2, .what p, .standing small)"))
      == ["With the finance director", "Toner", "Makes $1,100.00 · $100.00 over the limit"]
    tab.click(css(".what p", text: "Toner"))
    expect tab.texts(css(".decision :is(p, button)"))
      == ["This takes the total over the limit, so a finance director has to decide it."]

    switch_to(tab, "admin")
    tab.click(css(".what p", text: "Toner"))
    expect tab.texts(css(".receipt > li")) == [
      "Paper For Ann. Approved by Bea on Mar 1, 2027. $600.00",
      "This request $500.00",
      "Rolling total $1,100.00",
    ]
    tab.click("Approve over the limit")

    switch_to(tab, "ann")
    expect tab.texts(css("td .badge")) == ["Approved", "Approved"]
  })
}
