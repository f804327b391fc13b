import test_tabs { css }
import server/scenarios
import ../share/terms
import ./closures
import ./container_numbers { numbered }
import ./contracts
import ./dates { feb, march }
import ./firms { Firm, acme_firm, add_firm, lenient_acme }
import ./main { play }

// Returns the day of the month that each container is planned for.
fn planned_days(firm: Firm) -> List<Int> {
  firm.clerk.send(Server.unloading.plan(firm.id)).suggestions.map(it => it.date.day)
}

test "a container that was emptied or returned today has used one of today's places"
    with scenarios {
  play(() => {
    acme = acme_firm()
    ids = [1, 2, 3, 4, 5].map(serial => acme.land(serial, feb(20)))
    two_a_day = Edit.of(none, some(Warehouse { by_weekday: List.filled(7, 2) }))
    _ = acme.clerk.send(Server.unloading.set_warehouse(acme.id, two_a_day))
    acme.give_back(ids[0], feb(28))
    expect planned_days(acme) == [1, 1, 2, 2]

    acme.clerk.send(Server.unloading.set_emptied(ids[1], true))
    expect planned_days(acme) == [1, 2, 2]
    acme.give_back(ids[2], march(1))
    expect planned_days(acme) == [2, 2]

    // Yesterday's empty goes back without taking a place.
    scenarios.wait(16h)
    acme.give_back(ids[1], march(2))
    expect planned_days(acme) == [2, 2]
  })
}

test "neither an agent nor a rival can speak for a warehouse" with scenarios {
  play(() => {
    acme = acme_firm()
    (id, rival) = (acme.land(1, feb(20)), add_firm(acme.agent, "Rival", "bo"))
    resizing = Server.unloading.set_warehouse(acme.id, Edit.of(none, some(Warehouse {})))
    expect acme.agent.send(resizing) fails e and e.kind is :forbidden
    expect acme.agent.send(Server.unloading.set_emptied(id, true)) fails e and e.kind is :forbidden
    expect rival.clerk.send(resizing) fails e and e.kind is :not_found
    expect rival.clerk.send(Server.unloading.set_emptied(id, true)) fails e and e.kind is :not_found
    expect rival.clerk.send(Server.unloading.plan(acme.id)) fails e and e.kind is :not_found
  })
}

test "a container that's back can't be marked" with scenarios {
  play(() => {
    acme = acme_firm()
    id = acme.land(1, feb(20))
    acme.give_back(id, feb(25))
    expect acme.clerk.send(Server.unloading.set_emptied(id, true)) fails e
      and e.message == "{numbered(1)} has already been returned."
  })
}

test "of containers that cost the same, the oldest is first, in the order and once emptied"
    with scenarios {
  play(() => {
    acme = acme_firm()
    ids = [(1, 10), (2, 5), (3, 8)].map(((serial, day)) => acme.land(serial, feb(day)))
    asking = Server.unloading.plan(acme.id)
    expect acme.clerk.send(asking).suggestions.map(it => it.summary.landed.day) == [5, 8, 10]
    for id in ids { acme.clerk.send(Server.unloading.set_emptied(id, true)) }
    expect acme.clerk.send(asking).emptied.map(it => it.summary.landed.day) == [5, 8, 10]
  })
}

test "the forecast charges an empty container until the port opens" with scenarios {
  play(() => {
    acme = acme_firm()
    acme.clerk.send(Server.unloading.set_emptied(acme.land(1, feb(24)), true))
    acme.agent.send(Server.closures.excuse(march(1), march(2), "Strike"))
    shown = acme.clerk.send(Server.unloading.plan(acme.id))
    expect shown.so_far == 100 and shown.if_followed == 200
  })
}

test "marking and unmarking a container can't go on forever" with scenarios {
  play(() => {
    acme = acme_firm()
    id = acme.land(1, feb(20))
    for i in 0..99 {
      acme.clerk.send(Server.unloading.set_emptied(id, i % 2 == 0))
    }

    expect acme.clerk.send(Server.unloading.set_emptied(id, false)) fails e
      and e.message == "{numbered(1)} has been changed too many times to be marked again."

    // A colleague's repeat changes nothing, and an agent can still stop the charges.
    acme.clerk.send(Server.unloading.set_emptied(id, true))
    acme.give_back(id, march(1))
    expect acme.details(id).history.size == 101
  })
}

// ## Through the page

// On Monday, container 1 is on its 6th day, the reefer 2 on its 3rd, and 3 on its 1st. They've cost
// 200, 240 and nothing. Tuesday costs 100, 300 and nothing, and so does Wednesday.
fn acme_with_three() -> Firm {
  acme = acme_firm()
  _ = (acme.land(3, march(1)), acme.land(2, feb(27), kind: :reefer), acme.land(1, feb(24)))
  acme
}

test "the plan shows the order, what each delay costs, and what it saves"
    with scenarios, test_tabs {
  play(() => {
    tab = acme_with_three().clerk.open_tab("/")
    expect tab.texts(css(".steel-box b")) == [numbered(2)]
    expect tab.is_visible("Empty it today. If it's still out tomorrow, that day costs $300.00.")
    expect tab.texts(css(".turns a")) == [2, 1, 3].map(numbered)
    expect tab.texts(css(".turns h3")) == ["Today · Mon, Mar 1", "Tue, Mar 2", "Wed, Mar 3"]
    expect tab.texts(css(".delay"))
      == ["$300.00 if out Tue", "$100.00 if out Wed", "$50.00 if out Thu"]
    expect tab.texts(css(".cost small")) == ["$240.00 so far", "$200.00 so far", "$0.00 so far"]
    expect tab.texts(css(".stats dt + dd")) == ["3", "$440.00", "$100.00"]
    expect tab.is_visible("The last on Wed, Mar 3")
      and tab.is_visible("$200.00 less than oldest first")
  })
}

test "the plan follows the capacity that the importer enters" with scenarios, test_tabs {
  play(() => {
    tab = acme_with_three().clerk.open_tab("/")
    for day in ["Mon", "Tue", "Wed", "Thu", "Fri"] { tab.type(day, "0") }
    tab.click("Update the plan")
    expect tab.has_text(css("form"), "The warehouse has to empty at least one container a week.")
    tab.type("Wed", "2")
    tab.type("Sat", "1")
    tab.click("Update the plan")
    expect tab.texts(css(".turns h3")) == ["Wed, Mar 3", "Sat, Mar 6"]
    expect tab.texts(css(".stats dt + dd")) == ["3", "$440.00", "$1,000.00"]
  })
}

test "an emptied container leaves the order, but is still charged" with scenarios, test_tabs {
  play(() => {
    tab = acme_with_three().clerk.open_tab("/")
    tab.click("Mark emptied: {numbered(1)}")
    expect tab.texts(css(".emptied a")) == [numbered(1)]
    expect tab.texts(css(".turns h3")) == ["Tue, Mar 2", "Wed, Mar 3"]
    expect tab.texts(css(".stats dt + dd")) == ["2", "$440.00", "$300.00"]
    expect tab.is_visible("The same as oldest first")
    tab.click("Undo emptying {numbered(1)}")
    expect tab.texts(css(".turns a")) == [2, 1, 3].map(numbered)
  })
}

test "the plan looks past a closure" with scenarios, test_tabs {
  play(() => {
    acme = acme_with_three()
    acme.agent.send(Server.closures.excuse(march(2), none, "Strike"))
    tab = acme.clerk.open_tab("/")
    expect tab.texts(css(".delay"))
      == ["$300.00 if out Wed", "$100.00 if out Wed", "$0.00 if out Thu"]
    expect tab.texts(css(".turns h3"))[1].contains("The port is closed")
  })
}

test "the plan says so when oldest first would be cheaper" with scenarios, test_tabs {
  play(() => {
    // Whichever misses Monday waits a week. That costs 950 for the dry container, though it's
    // dearer on Tuesday, and 3,000 for the special one.
    acme = acme_firm()
    steep = Edit.of(none, some(terms.Terms { free_days: 11, steps: [], last_rate: 500 }))
    _ = acme.agent.send(Server.contracts.set_terms(acme.id, :special, steep))
    _ = (acme.land(1, feb(20), kind: :special), acme.land(2, feb(26)))
    mondays = Edit.of(none, some(Warehouse { by_weekday: [1, 0, 0, 0, 0, 0, 0] }))
    _ = acme.clerk.send(Server.unloading.set_warehouse(acme.id, mondays))
    expect acme.clerk.open_tab("/").is_visible("$2,050.00 more than oldest first")
  })
}

test "an empty plan fills as containers land" with scenarios, test_tabs {
  play(() => {
    acme = acme_firm()
    tab = acme.clerk.open_tab("/")
    expect tab.texts(css(".stats dt + dd")) == ["0", "$0.00", "$0.00"]
    _ = acme.land(1, march(1))
    advice = "Empty it today. Its free days are the first to end, on Wed, Mar 3."
    expect scenarios.becomes_true(3s, () => tab.is_visible(advice))
  })
}

test "an agent sees an importer's plan, without its buttons" with scenarios, test_tabs {
  play(() => {
    acme = acme_with_three()
    tab = acme.agent.open_tab("/importers/{acme.id}")
    tab.click("Unloading plan")
    expect tab.texts(css(".turns a")) == [2, 1, 3].map(numbered)
    expect tab.count(css("[role=tabpanel] button")) == 0
  })
}

// On Tuesday, March 2, the reefer 1 costs 300 and the dry container 2 costs 200.
fn acme_with_two() -> Firm {
  acme = lenient_acme()
  _ = (acme.land(1, feb(24), kind: :reefer), acme.land(2, feb(15)))
  acme
}

test "an emptied container goes back first if none costs more" with scenarios, test_tabs {
  play(() => {
    tab = acme_with_two().clerk.open_tab("/")
    tab.click("Mark emptied: {numbered(1)}")
    expect tab.texts(css(".steel-box b")) == [numbered(1)]
    expect tab.is_visible("It's empty. If it's still out tomorrow, that day costs $300.00.")
    expect tab.texts(css(".turns a")) == [numbered(2)]

    tab.click("Mark emptied: {numbered(2)}")
    expect tab.texts(css(".steel-box b")) == [numbered(1)]
  })
}

test "a dearer full container still goes first, and the emptied one shows its next day's cost"
    with scenarios, test_tabs {
  play(() => {
    tab = acme_with_two().clerk.open_tab("/")
    tab.click("Mark emptied: {numbered(2)}")
    expect tab.texts(css(".steel-box b")) == [numbered(1)]
    expect tab.has_text(css(".first-container"), "Empty it tomorrow.")
    expect tab.texts(css(".emptied .next-day")) == ["$200.00 if out Tue, Mar 2"]
  })
}

test "an empty container goes ahead of a full one that costs the same, and the oldest is first"
    with scenarios {
  play(() => {
    acme = acme_firm()
    ids = [(1, 10), (2, 5), (3, 8), (4, 8)].map(((serial, day)) => acme.land(serial, feb(day)))
    _ = add_firm(acme.agent, "Rival", "bo").land(5, feb(1), kind: :reefer)
    for i in [0, 2, 3] { acme.clerk.send(Server.unloading.set_emptied(ids[i], true)) }
    asking = Server.unloading.plan(acme.id)
    expect acme.clerk.send(asking).urgent_empty?.summary.id == ids[2]
    acme.give_back(ids[2], march(1))
    expect acme.clerk.send(asking).urgent_empty?.summary.id == ids[3]
  })
}

test "an empty container is named once the next day that counts costs something"
    with scenarios, test_tabs {
  play(() => {
    acme = acme_firm()
    acme.clerk.send(Server.unloading.set_emptied(acme.land(1, feb(28)), true))
    tab = acme.clerk.open_tab("/")
    expect not tab.is_visible("Return this container first")
    expect tab.texts(css(".emptied .next-day")) == ["$0.00 if out Tue, Mar 2"]

    acme.agent.send(Server.closures.excuse(march(3), march(4), "Strike"))
    tab.close()
    acme.wait_until(march(2))
    later = acme.clerk.open_tab("/")
    expect later.is_visible("It's empty. If it's still out on Fri, Mar 5, that day costs $50.00.")
    expect later.texts(css(".emptied .next-day")) == ["$50.00 if out Fri, Mar 5"]
  })
}

test "a full container's free days aren't called the first to end if an emptied one's end sooner"
    with scenarios, test_tabs {
  play(() => {
    cole = lenient_acme()
    (x, _) = (cole.land(1, feb(24)), cole.land(2, march(1)))
    tab = cole.clerk.open_tab("/")
    tab.click("Mark emptied: {numbered(1)}")
    expect tab.texts(css(".steel-box b")) == [numbered(2)]
    expect tab.texts(css(".first-container p"))
      == ["Empty it tomorrow. Its free days end on Sun, Mar 7."]
    expect tab.texts(css(".emptied .clock")) == ["2 free days left"]

    cole.give_back(x, march(1))
    advice = "Empty it tomorrow. Its free days are the first to end, on Sun, Mar 7."
    expect scenarios.becomes_true(3s, () => tab.is_visible(advice))
  })
}

// One container is full and has just landed, so that the plan often speaks of free days. The
// other's end before, with or after its own, or have ended.
test "what the plan says about free days agrees with each container's own bill"
    with scenarios, test_tabs {
  set_time_limit(2m)
  play(() => {
    acme = lenient_acme()
    acme.set_terms(:dry_20, terms.usual_terms)
    if each(false, true) {
      acme.agent.send(Server.closures.excuse(march(2), none, "Fog"))
    }

    ids = [
      acme.land(1, march(1), kind: each(:dry_20, :dry_40)),
      acme.land(2, each(feb(21), feb(23), feb(24), feb(25), march(1))),
    ]
    acme.clerk.send(Server.unloading.set_emptied(ids[1], each(false, true)))

    tab = acme.clerk.open_tab("/")
    (named, advice) = (tab.texts(css(".steel-box b")), tab.texts(css(".first-container p")))
    if advice[0].contains("free days") {
      all = ids.map(id => acme.details(id))
      ends =
        all.map(it => it.days.last_where(day => day.tier is :free)?.date else panic("it has some"))
      own = ends[all.find_where(it => it.summary.number == named[0]) else panic("it's out")]
      expect advice[0].contains("the first to end") == (ends.min() == own)
    }

    // Full or emptied, each has the same badge as under Containers.
    badges = tab.texts(css(".turns .clock, .emptied .clock")).sorted()
    tab.click("Containers")
    expect badges == tab.texts(css("tbody .clock")).sorted()
  })
}
