import test_tabs { css }
import server/scenarios
import ./helpers { in_office }

test "an employee asks for a purchase, and only they see it listed" with scenarios, test_tabs {
  in_office(office => {
    tab = office.ann.open_tab("/")
    tab.type("Supplier", "Acme")
    tab.type("Amount", "1249.5")
    tab.type("Reason", "Two chairs")
    tab.click("Send request")
    expect tab.texts(css("li")) == ["Acme, $1,249.50: Two chairs"]
    expect office.bo.send(Server.asking.mine()).is_empty()
  })
}
