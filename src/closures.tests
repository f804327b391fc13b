import test_tabs { css }
import server/scenarios { wait }
import ./account { signed_in }
import ./dates { feb, march }
import ./firms { lenient_acme }
import ./main { play }
import ./people { invited }

test "an agent excuses days, which importers see, and makes one count again"
    with scenarios, test_tabs {
  play(() => {
    tab = invited("gus", :agent).0.open_tab("/closures")
    expect tab.is_visible("No days have been excused.")
    tab.click("Excuse days")
    tab.type("First day", "2027-02-27")
    tab.type("Last day, if several", "2027-02-28")
    tab.type("Why it was closed", "Storm")
    tab.click("Excuse")
    tab.click(css("tbody tr:first-child input"))
    tab.click("Count again")
    tab.click("Count them")

    own = invited("ann").0.open_tab("/closures")
    expect own.texts(css("tbody td")) == ["Saturday, February 27, 2027", "Storm", "gus"]
    expect not own.is_visible("Excuse days") and own.count(css("tbody input")) == 0
  })
}

test "closures may overlap, and each day is excused once" with scenarios {
  play(() => {
    admin = signed_in("admin")
    admin.send(Server.closures.excuse(march(3), none, "Holiday"))
    admin.send(Server.closures.excuse(march(2), march(4), "Strike"))
    expect admin.send(Server.closures.list()).map(day => day.reason)
      == ["Strike", "Holiday", "Strike"]
    expect admin.send(Server.closures.excuse(march(3), march(4), "Fog")) fails e
      and e.message == "That's already excused."
  })
}

test "dates that look mistyped are refused" with scenarios {
  play(() => {
    admin = signed_in("admin")
    expect admin.send(Server.closures.excuse(march(2), march(1), "Fog")) fails e
      and e.message == "The last day can't be before the first."
    expect admin.send(Server.closures.excuse(feb(1), march(4), "Fog")) fails e
      and e.message == "Excuse up to 31 days at a time."
    expect admin.send(Server.closures.excuse(Date { ..feb(1), year: 2072 }, none, "Fog")) fails e
      and e.message == "Choose a day that's within a year of today."
    admin.send(Server.closures.excuse(feb(1), march(3), "Fog"))
  })
}

test "an old screen can't undo a day that has been excused afresh" with scenarios {
  play(() => {
    admin = signed_in("admin")
    admin.send(Server.closures.excuse(march(3), none, "Holiday"))
    undoing = Server.closures.count_again(Seen.of(admin.send(Server.closures.list())))
    admin.send(undoing)
    admin.send(Server.closures.excuse(march(3), none, "Strike"))
    expect admin.send(undoing) fails e and e.code == "changed_elsewhere"
  })
}

test "everyone sees who counted a day again, even once it's excused afresh"
    with scenarios, test_tabs {
  play(() => {
    acme = lenient_acme()
    acme.wait_until(march(12))
    id = acme.land(1, march(3))
    acme.agent.send(Server.closures.excuse(march(11), none, "Storm"))
    expect acme.charges(id) == 200
    acme.agent.send(Server.closures.count_again(Seen.of(acme.agent.send(Server.closures.list()))))
    expect acme.charges(id) == 300

    trace: List<Text> = ["Thursday, March 11, 2027", "Storm", "gus", "Mar 12, 2027, 9:00 AM"]
    expect acme.clerk.open_tab("/closures").texts(css(".counted-again td")) == trace
    acme.agent.send(Server.closures.excuse(march(11), none, "Fog"))
    expect acme.clerk.open_tab("/closures").texts(css(".counted-again td")) == trace
  })
}

test "a day that's too old to be excused again stays excused" with scenarios {
  play(() => {
    admin = signed_in("admin")
    admin.send(Server.closures.excuse(Date { ..march(1), year: 2026 }, none, "Fog"))
    wait(24h)
    excused = admin.send(Server.closures.list())
    expect admin.send(Server.closures.count_again(Seen.of(excused))) fails e and e.kind is :invalid
    expect admin.send(Server.closures.list()) == excused
  })
}
