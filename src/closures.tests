import test_tabs { css }
import server/scenarios
import ./account { signed_in }
import ./dates { feb, march }
import ./main { play }
import ./people { invited }

test "an agent excuses days, which importers see, and makes one count again"
    with scenarios, test_tabs {
  play(() => {
    tab = invited("gus", :agent).0.open_tab("/closures")
    expect tab.is_visible("No days have been excused.")
    tab.click("Excuse days")
    tab.type("First day", "2027-02-27")
    tab.type("Last day, if several", "2027-02-28")
    tab.type("Why it was closed", "Storm")
    tab.click("Excuse")
    tab.click(css("tbody tr:first-child input"))
    tab.click("Count again")
    tab.click("Count them")

    own = invited("ann").0.open_tab("/closures")
    expect own.texts(css("tbody td")) == ["Saturday, February 27, 2027", "Storm", "gus"]
    expect not own.is_visible("Excuse days") and own.count(css("tbody input")) == 0
  })
}

test "closures may overlap, and each day is excused once" with scenarios {
  play(() => {
    admin = signed_in("admin")
    admin.send(Server.closures.excuse(march(3), none, "Holiday"))
    admin.send(Server.closures.excuse(march(2), march(4), "Strike"))
    expect admin.send(Server.closures.list()).map(day => day.reason)
      == ["Strike", "Holiday", "Strike"]
    expect admin.send(Server.closures.excuse(march(3), march(4), "Fog")) fails e
      and e.message == "That's already excused."
  })
}

test "dates that look mistyped are refused" with scenarios {
  play(() => {
    admin = signed_in("admin")
    expect admin.send(Server.closures.excuse(march(2), march(1), "Fog")) fails e
      and e.message == "The last day can't be before the first."
    expect admin.send(Server.closures.excuse(feb(1), march(4), "Fog")) fails e
      and e.message == "Excuse up to 31 days at a time."
    expect admin.send(Server.closures.excuse(Date { ..feb(1), year: 2072 }, none, "Fog")) fails e
      and e.message == "Choose a day that's within a year of today."
    admin.send(Server.closures.excuse(feb(1), march(3), "Fog"))
  })
}

test "an old screen can't undo a day that has been excused afresh" with scenarios {
  play(() => {
    admin = signed_in("admin")
    admin.send(Server.closures.excuse(march(3), none, "Holiday"))
    undoing = Server.closures.count_again(Seen.of(admin.send(Server.closures.list())))
    admin.send(undoing)
    admin.send(Server.closures.excuse(march(3), none, "Strike"))
    expect admin.send(undoing) fails e and e.code == "changed_elsewhere"
  })
}
