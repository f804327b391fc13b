import test_tabs { css }
import server/scenarios { becomes_true, wait }
import ./closures
import ./container_numbers { numbered }
import ./dates { feb, march }
import ./firms { acme_firm, add_firm }
import ./main { play }

test "an agent records a landing, and is told of a typo first" with scenarios, test_tabs {
  play(() => {
    tab = acme_firm().agent.open_tab("/containers")
    expect tab.is_visible("No containers are out.")
    tab.click("Record a landing")
    tab.type("For importer", "Acme")
    tab.type("Kind", "Reefer")
    tab.type("Landed on", "2027-02-27")
    tab.type("Container numbers", "CSQU3054384 MSKU9070323")
    tab.click("Record")
    expect tab.has_text(css("dialog"), "CSQU3054384 looks mistyped.")
    tab.type("Container numbers", "CSQU3054383 MSKU9070323")
    tab.click("Record")
    expect tab.texts(css("tbody a")) == ["CSQU3054383", "MSKU9070323"]
    expect tab.texts(css("tbody tr:first-child td:nth-last-child(-n+6)"))
      == ["Acme", "To unload", "Sat, Feb 27", "Step 1 · 2 days late", "$300.00", "$240.00"]
  })
}

test "an importer's list and totals have only its own containers" with scenarios, test_tabs {
  play(() => {
    acme = acme_firm()
    _ = (acme.land(1, march(1)), acme.land(2, feb(27)), acme.land(3, feb(22)))
    _ = add_firm(acme.agent, "Rival", "bo").land(4, feb(26), kind: :reefer)

    tab = acme.clerk.open_tab("/containers")
    expect tab.texts(css("tbody a")) == [3, 2, 1].map(numbered)
    expect tab.texts(css("tbody .clock"))
      == ["Step 2 · 5 days late", "1 free day left", "3 free days left"]
    expect tab.texts(css(".stats dt + dd")) == ["3", "1", "$400.00", "$250.00"]
    expect not tab.is_visible("Record a landing")
    expect acme.agent.open_tab("/containers").texts(css(".stats dt + dd"))
      == ["4", "2", "$940.00", "$550.00"]
  })
}

test "an open list follows the days that an agent excuses" with scenarios, test_tabs {
  play(() => {
    acme = acme_firm()
    _ = acme.land(1, feb(26))
    tab = acme.clerk.open_tab("/containers")
    expect tab.texts(css(".stats dt + dd")) == ["1", "1", "$50.00", "$50.00"]
    acme.agent.send(Server.closures.excuse(march(1), march(2), "Strike"))
    expect becomes_true(3s, () => tab.is_visible("No free days left"))
    expect tab.texts(css(".stats dt + dd")) == ["1", "1", "$0.00", "$0.00"]
  })
}

test "charges grow at midnight" with scenarios {
  play(() => {
    acme = acme_firm()
    _ = acme.land(1, feb(27))
    wait(14h + 50m)
    expect acme.clerk.send(Server.containers.out())[0].charges == 0
    wait(10m)
    expect acme.clerk.send(Server.containers.out())[0].charges == 50
  })
}
