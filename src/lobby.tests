import test_tabs { css }
import server/scenarios
import ./account { joined }
import ./main { play }

test "a host opens a lake, which only they find listed" with scenarios, test_tabs {
  play(() => {
    tab = joined("ann").open_tab("/")
    tab.click("Open a lake")
    tab.type("Name", " ")
    tab.click("Open the lake")
    expect tab.is_visible("Enter a name of up to 40 characters.")

    tab.type("Name", "Etna")
    tab.type("Columns", "5")
    tab.click("Open the lake")
    expect tab.texts(css("main li")) == ["Etna, 5 × 6"]
    expect joined("bo").open_tab("/").count(css("main li")) == 0
  })
}
