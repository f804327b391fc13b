import test_tabs { css }
import server/scenarios
import ../share/terms { usual_terms }
import ./container_numbers { numbered }
import ./containers
import ./dates { feb, march }
import ./firms { acme_firm, add_firm, flat_terms }
import ./main { play }

test "a landing needs terms, and a date in the past year" with scenarios {
  play(() => {
    acme = acme_firm()
    for (date, kind, refusal) in [
      (march(2), Kind.dry_40, "A landing can't be recorded ahead of time."),
      (Date { ..feb(28), year: 2026 }, Kind.dry_40, "That's over a year ago. Check the date."),
      (march(1), Kind.dry_20, "Set Acme's terms for this kind first, under Importers."),
    ] {
      arrival = acme.arrival(numbered(1), date, kind: kind)
      expect acme.agent.send(Server.landings.record(arrival)) fails e and e.message == refusal
    }
  })
}

test "a container that's out can't land again, and nor does the rest of its batch" with scenarios {
  play(() => {
    acme = acme_firm()
    rival = add_firm(acme.agent, "Rival", "bo")
    _ = acme.land(2, feb(20))
    both = rival.arrival("{numbered(1)} {numbered(2)}", feb(each(10, 25)))
    expect rival.agent.send(Server.landings.record(both)) fails e
      and e.message == "{numbered(2)} is already recorded as out with Acme on some of those days."
    _ = rival.land(1, feb(25))
  })
}

test "a corrected date and kind change the bill" with scenarios, test_tabs {
  play(() => {
    acme = acme_firm()
    tab = acme.agent.open_tab("/containers/{acme.land(1, feb(28))}")
    tab.click("Correct")
    tab.type("Container number", "csqu 305438 3")
    tab.type("Kind", "Reefer")
    tab.type("Landed on", "2027-02-26")
    tab.click("Save")
    expect tab.texts(css("h1")) == ["CSQU3054383"]
    expect tab.texts(css(".bill li:last-child")) == ["Total $540.00"]
  })
}

test "a correction can't pass the return, or take a number that was out then" with scenarios {
  play(() => {
    acme = acme_firm()
    (id, _) = (acme.land(1, feb(10)), acme.land(2, feb(12)))
    acme.give_back(id, feb(12))
    expect acme.correct(id, :dry_40, feb(13)) fails e
      and e.message == "It had been returned by then."
    expect acme.renumber(id, 2) fails e and e.message.contains("already recorded as out")
  })
}

test "a container keeps its terms until an agent applies the new ones" with scenarios, test_tabs {
  play(() => {
    acme = acme_firm()
    id = acme.land(1, feb(25))
    acme.set_terms(:dry_40, flat_terms)
    tab = acme.agent.open_tab("/containers/{id}")
    expect tab.texts(css(".bill li:last-child")) == ["Total $100.00"]
    tab.click("Apply to this container")
    tab.click("Use them")
    expect tab.texts(css(".bill li:last-child")) == ["Total $50.00"]
    expect not tab.is_visible("Apply to this container")
  })
}

test "an agent removes a mistaken landing, but not one that's been returned"
    with scenarios, test_tabs {
  play(() => {
    acme = acme_firm()
    (mistake, real) = (acme.land(1, feb(25)), acme.land(2, feb(25)))
    stale = acme.seen(real)
    acme.give_back(real, feb(26))
    expect acme.agent.send(Server.landings.remove(stale)) fails e and e.code == "changed_elsewhere"
    expect acme.remove(real) fails e and e.message == "Take back its return before you remove it."

    tab = acme.agent.open_tab("/containers/{mistake}")
    tab.click("Remove")
    tab.click("Remove it")
    expect tab.is_visible("No containers are out.")
  })
}

test "terms that the agent wasn't shown aren't applied" with scenarios {
  play(() => {
    acme = acme_firm()
    seen = Seen.of(acme.details(acme.land(1, feb(25))).record)
    offered = Seen.of(Terms { ..usual_terms, free_days: 9 })
    expect acme.agent.send(Server.landings.apply_current_terms(seen, offered)) fails e
      and e.code == "changed_elsewhere"
  })
}

test "a landing can be recorded a year late to the day" with scenarios {
  play(() => {
    acme = acme_firm()
    expect acme.details(acme.land(1, Date { ..march(1), year: 2026 })).summary.charged_days == 363
  })
}

test "correcting a date doesn't apply newer terms, and applying them is in the history"
    with scenarios {
  play(() => {
    acme = acme_firm()
    id = acme.land(1, feb(25))
    acme.set_terms(:dry_40, flat_terms)
    acme.correct(id, :dry_40, feb(24))
    expect acme.details(id).record.terms == usual_terms

    acme.apply_terms(id, flat_terms)
    expect acme.details(id).history.last()?.change == :terms_replaced
  })
}

test "a stay under the wrong importer is moved after the container has landed again"
    with scenarios, test_tabs {
  play(() => {
    acme = acme_firm()
    rival = add_firm(acme.agent, "Rival", "bo")
    mistake = rival.land(1, feb(1))
    rival.give_back(mistake, feb(5))
    _ = rival.land(1, feb(20))

    tab = acme.agent.open_tab("/containers/{mistake}")
    tab.click("Remove")
    tab.click("Remove it")
    tab.click("Record a landing")
    tab.type("For importer", "Acme")
    tab.type("Landed on", "2027-02-01")
    tab.type("Returned on, if already back", "2027-02-05")
    tab.type("Container numbers", numbered(1))
    tab.click("Record")

    asking = Server.containers.returned(none, none)
    expect acme.clerk.send(asking).containers.map(it => it.charges) == [100]
    expect rival.clerk.send(asking).containers.is_empty()
  })
}

test "a landing that's already back needs a return from the landing day to today" with scenarios {
  play(() => {
    acme = acme_firm()
    for (returned, refusal) in [
      (feb(19), "It hadn't landed by then."),
      (march(2), "A return can't be recorded ahead of time."),
    ] {
      arrival = Arrival { ..acme.arrival(numbered(1), feb(20)), returned }
      expect acme.agent.send(Server.landings.record(arrival)) fails e and e.message == refusal
    }
  })
}
