import test_tabs { css }
import server/scenarios
import ./account { signed_in }
import ./main { play }

test "an agent adds importers, but not two with one name" with scenarios, test_tabs {
  play(() => {
    tab = signed_in("admin").open_tab("/importers")
    for name in ["Zenith", "Acme", " ACME "] {
      tab.click("Add importer")
      tab.type("Company name", name)
      tab.click("Add")
    }

    expect tab.is_visible("There's already an importer with that name.")
    tab.click("Cancel")
    expect tab.texts(css("main li")) == ["Acme", "Zenith"]
  })
}
