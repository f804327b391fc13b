import test_tabs { css }
import server/scenarios
import ../share/terms { usual_terms }
import ./account { signed_in }
import ./firms { acme_firm, invited }
import ./harbor
import ./importers
import ./main { play }
import ./port_settings { PortSettings }

test "an agent sets terms whose rates rise, and the importer reads them" with scenarios, test_tabs {
  play(() => {
    (ann, _) = invited("ann")
    tab = signed_in("admin").open_tab("/importers")
    tab.click("ann Ltd")
    tab.click("Set terms for Reefer")
    tab.type("Free days", "2")
    tab.click("Add a step")
    tab.type("Step 2 charge a day", "150.50")
    tab.type("Days at step 2", "1")
    tab.click("Save terms")
    expect tab.has_text(css("dialog"), "Each step has to cost more a day than the one before.")
    tab.type("Charge a day after that", "300")
    tab.click("Save terms")

    own = ann.open_tab("/terms")
    expect own.texts(css("[aria-label=Reefer] li")) == [
      "Days 1–2 Free",
      "Days 3–7 $75.00 a day",
      "Day 8 $150.50 a day",
      "From day 9 $300.00 a day",
    ]
    expect own.attribute(css(".tier-1 i"), "style") is some(style) and style.contains("25%")
    expect own.count(css("p", text: "No terms yet.")) == 3 and own.count(css("main button")) == 0
    expect own.has_text(css("main"), "the terms that were in force on the day it landed")
  })
}

test "the form for new terms adds steps until there are six" with scenarios, test_tabs {
  play(() => {
    acme = acme_firm()
    tab = acme.agent.open_tab("/importers/{acme.id}")
    tab.click("Set terms for 20 ft dry")
    for _ in 0..4 {
      expect not tab.is_disabled("Add a step")
      tab.click("Add a step")
    }

    expect tab.is_disabled("Add a step") and tab.is_visible("Remove step 5")
  })
}

test "amounts are in the port's currency, which is fixed once there are terms"
    with scenarios, test_tabs {
  play(() => {
    (admin, in_euros) = (signed_in("admin"), PortSettings { currency: :eur })
    _ = admin.send(Server.harbor.change_settings(Edit.of(PortSettings {}, in_euros)))
    acme = admin.send(Server.importers.add("Acme"))
    _ = admin.send(Server.contracts.set_terms(acme, :reefer, Edit.of(none, some(usual_terms))))
    expect admin.open_tab("/importers/{acme}?tab=terms").is_visible("€50.00 a day")
    expect admin.send(Server.harbor.change_settings(Edit.of(in_euros, PortSettings {}))) fails e
      and e.message == "Terms have been set in this currency, so it can't change."
  })
}

test "terms from a screen that's out of date don't replace another agent's" with scenarios {
  play(() => {
    admin = signed_in("admin")
    acme = admin.send(Server.importers.add("Acme"))
    _ = admin.send(Server.contracts.set_terms(acme, :reefer, Edit.of(none, some(usual_terms))))
    late = Edit.of(none, some(Terms { ..usual_terms, free_days: 9 }))
    expect admin.send(Server.contracts.set_terms(acme, :reefer, late)) fails e
      and e.code == "changed_elsewhere"
  })
}
