import test_tabs { css }
import server/scenarios
import ./account { joined }
import ./main { play }

test "an employee asks for a purchase, and only they see it listed" with scenarios, test_tabs {
  play(() => {
    tab = joined("ann").open_tab("/")
    tab.type("Supplier", "Acme")
    tab.type("Amount", "1249.5")
    tab.type("Reason", "Two chairs")
    tab.click("Send request")
    expect tab.texts(css("li")) == ["Acme, $1,249.50: Two chairs"]
    expect joined("bo").send(Server.asking.mine()).is_empty()
  })
}
