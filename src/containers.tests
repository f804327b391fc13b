import test_tabs { css }
import server/scenarios { becomes_true, wait }
import ../share/terms { Step, Terms }
import ./closures
import ./container_numbers { numbered }
import ./contracts
import ./dates { feb, march }
import ./firms { acme_firm, add_dry_firm, add_firm, flat_terms }
import ./main { play }

test "an agent records a landing, and is told of a typo first" with scenarios, test_tabs {
  play(() => {
    tab = acme_firm().agent.open_tab("/containers")
    expect tab.is_visible("No containers are out.")
    tab.click("Record a landing")
    tab.type("For importer", "Acme")
    tab.type("Kind", "Reefer")
    tab.type("Landed on", "2027-02-27")
    tab.type("Container numbers", "CSQU3054384 MSKU9070323")
    tab.click("Record")
    expect tab.has_text(css("dialog"), "CSQU3054384 looks mistyped.")
    tab.type("Container numbers", "CSQU3054383 MSKU9070323")
    tab.click("Record")
    expect tab.texts(css("tbody a")) == ["CSQU3054383", "MSKU9070323"]
    expect tab.texts(css("tbody tr:first-child td:nth-last-child(-n+6)"))
      == ["Acme", "To unload", "Sat, Feb 27", "Step 1 · 2 days late", "$300.00", "$240.00"]
  })
}

test "an importer's list and totals have only its own containers" with scenarios, test_tabs {
  play(() => {
    acme = acme_firm()
    _ = (acme.land(1, march(1)), acme.land(2, feb(27)), acme.land(3, feb(22)))
    _ = add_firm(acme.agent, "Rival", "bo").land(4, feb(26), kind: :reefer)

    tab = acme.clerk.open_tab("/containers")
    expect tab.texts(css("tbody a")) == [3, 2, 1].map(numbered)
    expect tab.texts(css("tbody .clock"))
      == ["Step 2 · 5 days late", "Free until tonight", "3 free days left"]
    expect tab.texts(css(".stats dt + dd")) == ["3", "1", "$400.00", "$250.00"]
    expect tab.is_visible("0 emptied") and not tab.is_visible("Record a landing")
    expect acme.agent.open_tab("/containers").texts(css(".stats dt + dd"))
      == ["4", "2", "$940.00", "$550.00"]
  })
}

test "an open list follows the days that an agent excuses" with scenarios, test_tabs {
  play(() => {
    acme = acme_firm()
    _ = acme.land(1, feb(26))
    tab = acme.clerk.open_tab("/containers")
    expect tab.texts(css(".stats dt + dd")) == ["1", "1", "$50.00", "$50.00"]
    acme.agent.send(Server.closures.excuse(march(1), march(2), "Strike"))
    expect becomes_true(3s, () => tab.is_visible("No free days left"))
    expect tab.texts(css(".stats dt + dd")) == ["1", "1", "$0.00", "$0.00"]
  })
}

test "charges grow at midnight" with scenarios {
  play(() => {
    acme = acme_firm()
    _ = acme.land(1, feb(27))
    wait(14h + 50m)
    expect acme.clerk.send(Server.containers.out())[0].charges == 0
    wait(10m)
    expect acme.clerk.send(Server.containers.out())[0].charges == 50
  })
}

test "a container's page shows each day, each step and the total" with scenarios, test_tabs {
  play(() => {
    acme = acme_firm()
    _ = acme.land(1, feb(20))
    for date in [feb(21), feb(25), march(3)] {
      acme.agent.send(Server.closures.excuse(date, none, "Fog"))
    }

    tab = acme.clerk.open_tab("/containers")
    tab.click(numbered(1))

    expect tab.texts(css(".stats dt + dd")) == ["Sat, Feb 20", "Tue, Feb 23", "$400.00", "$200.00"]
    expect tab.texts(css(".day-grid li:not(.ahead) b")).join(" ")
      == "Free Excused Free Free $50 Excused $50 $100 $100 $100"
    expect tab.texts(css(".ahead b"))[..3].join(" ") == "$200 Excused $200"
    expect tab.texts(css("[aria-current=date] small")) == ["Mar 1"]
    expect tab.attribute(css(".day-grid li:first-child"), "style") is some(style)
      and style.contains("6")
    expect tab.count(css(".day-grid .tier-2")) == 3
    expect tab.texts(css(".bill li"))
      == ["Step 1 2 days at $50.00 $100.00", "Step 2 3 days at $100.00 $300.00", "Total $400.00"]
  })
}

test "a container's calendar shows cents only for a day that has some" with scenarios, test_tabs {
  play(() => {
    acme = acme_firm()
    agreed = Terms { free_days: 1, steps: [Step { days: 1, rate: 50 }], last_rate: 75.25 }
    acme.set_terms(:dry_20, agreed)
    tab = acme.clerk.open_tab("/containers/{acme.land(1, feb(26), kind: :dry_20)}")
    expect tab.texts(css(".day-grid li:not(.ahead) b")) == ["Free", "$50", "$75.25", "$75.25"]
    expect tab.texts(css(".bill li")).last() == "Total $200.50"
  })
}

test "a container with no free days is late on the day that it lands" with scenarios, test_tabs {
  play(() => {
    dove = add_dry_firm(acme_firm().agent, "Dove", "di", flat_terms)
    tab = dove.clerk.open_tab("/containers/{dove.land(1, march(1))}")
    expect tab.texts(css(".stats dt + dd")) == ["Mon, Mar 1", "None", "$10.00", "$10.00"]
    expect tab.texts(css(".clock")) == ["Step 1 · 1 day late"]
  })
}

test "another importer's container looks like one that doesn't exist" with scenarios {
  play(() => {
    acme = acme_firm()
    (id, rival) = (acme.land(1, feb(20)), add_firm(acme.agent, "Rival", "bo"))
    for asked in [copy id, "nothing"] {
      expect rival.clerk.send(Server.containers.details(asked)) fails e
        and e.message == "There's no such container. It may have been removed."
    }

    expect rival.clerk.send(Server.contracts.terms_of(acme.id)) fails e and e.kind is :not_found
    expect scenarios.anonymous().send(Server.containers.details(id)) fails e
      and e.kind is :signed_out
  })
}

test "an excused day is counted as neither a free day nor a charged one" with scenarios {
  play(() => {
    acme = acme_firm()
    acme.agent.send(Server.closures.excuse(feb(28), none, "Fog"))
    expect acme.details(acme.land(1, feb(27))).summary.free_days_left == 2
    expect acme.details(acme.land(2, feb(24))).summary.charged_days == 2
  })
}

test "a returned container's calendar ends at its return" with scenarios {
  play(() => {
    acme = acme_firm()
    id = acme.land(1, feb(20))
    acme.give_back(id, feb(25))
    expect acme.details(id).days.map(day => day.date) == feb(20).through(feb(25))
  })
}

test "with no dates, the statement has the 30 days that end today" with scenarios {
  play(() => {
    statement = acme_firm().clerk.send(Server.containers.returned(none, none))
    expect "{statement.first} {statement.last}" == "2027-01-31 2027-03-01"
  })
}
