import tasks
import test_tabs { css }
import server/scenarios { wait }
import ./account { signed_in }
import ./dates { feb, march }
import ./firms { invited, lenient_acme }
import ./main { play }

test "an agent excuses days, which importers see, and makes one count again"
    with scenarios, test_tabs {
  play(() => {
    tab = invited("gus", :agent).0.open_tab("/closures")
    expect tab.is_visible("No days have been excused.")
    tab.click("Excuse days")
    tab.type("First day", "2027-02-27")
    tab.type("Last day, if several", "2027-02-28")
    tab.type("Why it was closed", "Storm")
    tab.click("Excuse")
    tab.click(css("tbody tr:first-child input"))
    tab.click("Count again")
    tab.click("Count them")

    own = invited("ann").0.open_tab("/closures")
    expect own.texts(css("tbody td")) == [
      "Saturday, February 27, 2027", "Storm", "gus",
      "Sunday, February 28, 2027", "Storm", "gus", "Mar 1, 2027, 9:00 AM",
    ]
    expect not own.is_visible("Excuse days") and own.count(css("tbody input")) == 0
  })
}

test "closures may overlap, and each day is excused once" with scenarios {
  play(() => {
    admin = signed_in("admin")
    admin.send(Server.closures.excuse(march(3), none, "Holiday"))
    admin.send(Server.closures.excuse(march(2), march(4), "Strike"))
    expect admin.send(Server.closures.list()).map(day => day.reason)
      == ["Strike", "Holiday", "Strike"]
    expect admin.send(Server.closures.excuse(march(3), march(4), "Fog")) fails e
      and e.message == "That's already excused."
  })
}

test "dates that look mistyped are refused" with scenarios {
  play(() => {
    admin = signed_in("admin")
    expect admin.send(Server.closures.excuse(march(2), march(1), "Fog")) fails e
      and e.message == "The last day can't be before the first."
    expect admin.send(Server.closures.excuse(feb(1), march(4), "Fog")) fails e
      and e.message == "Excuse up to 31 days at a time."
    expect admin.send(Server.closures.excuse(Date { ..feb(1), year: 2072 }, none, "Fog")) fails e
      and e.message == "Choose a day that's within a year of today."
    admin.send(Server.closures.excuse(feb(1), march(3), "Fog"))
  })
}

test "an old screen can't undo a day that has been excused afresh" with scenarios {
  play(() => {
    admin = signed_in("admin")
    admin.send(Server.closures.excuse(march(3), none, "Holiday"))
    undoing = Server.closures.count_again(Seen.of(admin.send(Server.closures.list())))
    admin.send(undoing)
    admin.send(Server.closures.excuse(march(3), none, "Strike"))
    expect admin.send(undoing) fails e and e.code == "changed_elsewhere"
  })
}

test "everyone sees who counted a day again, even once it's excused afresh"
    with scenarios, test_tabs {
  play(() => {
    acme = lenient_acme()
    acme.wait_until(march(12))
    id = acme.land(1, march(3))
    acme.agent.send(Server.closures.excuse(march(11), none, "Storm"))
    expect acme.charges(id) == 200
    acme.count_all_again()
    expect acme.charges(id) == 300

    trace: List<Text> = ["Thursday, March 11, 2027", "Storm", "gus", "Mar 12, 2027, 9:00 AM"]
    expect acme.clerk.open_tab("/closures").texts(css(".counted-again td")) == trace
    acme.agent.send(Server.closures.excuse(march(11), none, "Fog"))
    expect acme.clerk.open_tab("/closures").texts(css(".counted-again td")) == trace
  })
}

test "a day that's too old to be excused again stays excused" with scenarios {
  play(() => {
    admin = signed_in("admin")
    admin.send(Server.closures.excuse(Date { ..march(1), year: 2026 }, none, "Fog"))
    wait(24h)
    excused = admin.send(Server.closures.list())
    expect admin.send(Server.closures.count_again(Seen.of(excused))) fails e and e.kind is :invalid
    expect admin.send(Server.closures.list()) == excused
  })
}

test "a day can be counted again just while it could be excused, and a batch goes whole or not at all"
    with scenarios {
  play(() => {
    (admin, year_ago) = (signed_in("admin"), Date { ..march(1), year: 2026 })
    admin.send(Server.closures.excuse(year_ago, year_ago.with_day(2), "Fog"))
    admin.send(
      Server.closures.excuse(
        Date { ..feb(28), year: 2028 },
        Date { ..march(9), year: 2028 },
        "Works",
      )
    )
    wait(24h)
    excused = admin.send(Server.closures.list())
    expect admin.send(Server.closures.count_again(Seen.of(excused.reversed()))) fails e
      and e.message == "2026-03-01 is too long ago to be excused again, so it has to stay excused."
    expect admin.send(Server.closures.counted_again()).is_empty()

    admin.send(Server.closures.count_again(Seen.of(excused.filter(it => it.date != year_ago))))
    expect admin.send(Server.closures.list()).map(it => it.date) == [year_ago]
    admin.send(Server.closures.excuse(year_ago.with_day(2), none, "Fog"))
  })
}

test "each time that a day is counted again is listed once, whoever else tries at the same time"
    with scenarios {
  play(() => {
    names: List<Text> = ["gus", "hal"]
    agents = names.map(name => invited(name, :agent).0)
    agents[0].send(Server.closures.excuse(march(3), none, "Holiday"))
    excused = agents[0].send(Server.closures.list())
    agents[1].send(Server.closures.count_again(Seen.of(excused + excused)))

    agents[0].send(Server.closures.excuse(march(3), none, "Strike"))
    undoing = Server.closures.count_again(Seen.of(agents[0].send(Server.closures.list())))
    simulate(only: [], () => {
      replies = tasks.map_index(2, i => agents[i].post_call(undoing))
      statuses = replies.map(it => it.status())
      expect statuses.sorted() == [200, 400] and replies.any(it => it.contains("changed_elsewhere"))
      winner = names[statuses.find(200) else panic("one succeeded")]
      expect agents[0].send(Server.closures.counted_again()).map(it => "{it.reason} {it.agent}")
        == ["Holiday hal", "Strike {winner}"]
    })
  })
}
