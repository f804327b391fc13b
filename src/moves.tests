// An agent moves a container to another importer.
import calls { Edit, Seen }
import tasks
import test_tabs { css }
import time
import server/scenarios { TestClient, kill, start, wait }
import ../share/terms { Terms, usual_terms }
import ./container_numbers { numbered }
import ./containers
import ./dates { feb, march }
import ./firms { Firm, Mixup, acme_firm, invited, lenient_terms, mixup, move_west }
import ./importers
import ./landings
import ./main { play }
import ./removals
import ./unloading

with scenarios

fn in_order(firm: Firm) -> List<Text> {
  firm.agent.send(Server.unloading.plan(firm.id)).suggestions.map(it => it.summary.id)
}

fn listed_as_returned(firm: Firm) -> List<Text> {
  firm.clerk.send(Server.containers.returned(none, none)).containers.map(it => it.id)
}

test "a container that's out joins the new importer's plan, on its terms" {
  play(() => {
    Mixup { acme, bolt, a, b } = mixup()
    (other, was) = (acme.details(a), acme.details(b))
    expect was.summary.charges == 800
    bolt.take_over(b)
    kill()
    start([])

    moved = bolt.clerk.send(Server.containers.details(b))
    expect moved.summary.charges == 300 and moved.summary.last_free_day == feb(26)
    expect moved.summary.importer == "Bolt" and moved.record.landing == was.record.landing
    expect in_order(bolt) == [b] and in_order(acme).is_empty()
    expect bolt.clerk.send(Server.containers.out()).map(it => it.id) == [b]
    expect acme.clerk.send(Server.containers.out()).is_empty()
    expect acme.clerk.send(Server.containers.details(b)) fails e and e.kind is :not_found
    expect acme.agent.send(Server.removals.list()).is_empty() and acme.details(a) == other
  })
}

test "a container that's back keeps its return" {
  play(() => {
    Mixup { acme, bolt, a, .. } = mixup()
    expect acme.charges(a) == 400
    bolt.take_over(a)
    expect bolt.details(a).summary.returned == feb(22) and bolt.charges(a) == 100
    expect listed_as_returned(bolt) == [a] and listed_as_returned(acme).is_empty()
  })
}

test "it gets the terms for its landing date, even when it's moved back" {
  play(() => {
    Mixup { acme, bolt, b, .. } = mixup()
    acme.wait_until(march(3))
    strict = Terms { free_days: 1, steps: [], last_rate: 300 }
    for firm in [copy acme, copy bolt] { firm.set_terms(:dry_40, strict) }
    acme.apply_terms(b, strict)
    bolt.take_over(b)
    expect bolt.charges(b) == 500
    acme.take_over(b)
    expect acme.details(b).record.terms == usual_terms

    later = acme.land(3, march(3))
    bolt.take_over(later)
    expect bolt.details(later).record.terms == strict
  })
}

test "one that was marked as emptied is full again, even when it's moved back" {
  play(() => {
    Mixup { acme, bolt, b, .. } = mixup()
    acme.clerk.send(Server.unloading.set_emptied(b, true))
    bolt.take_over(b)
    expect in_order(bolt) == [b] and bolt.details(b).summary.stage is :full
    expect acme.clerk.send(Server.unloading.set_emptied(b, true)) fails e and e.kind is :not_found
    bolt.clerk.send(Server.unloading.set_emptied(b, true))
    acme.take_over(b)
    expect in_order(acme) == [b]
  })
}

test "a move is refused to the same importer, to one with no terms, and from an importer's people" {
  play(() => {
    Mixup { acme, bolt, b, .. } = mixup()
    (was, cole_id) = (acme.details(b), acme.agent.send(Server.importers.add("Cole")))
    seen = Seen.of(was.record)
    expect acme.take_over(b) fails e and e.message == "It's already recorded for Acme."
    expect acme.agent.send(Server.landings.move(seen, cole_id)) fails e
      and e.message == "Set Cole's terms for this kind first, under Importers."
    expect acme.agent.send(Server.landings.move(seen, "nobody")) fails e and e.kind is :not_found
    for clerk in [copy acme.clerk, copy bolt.clerk] {
      expect clerk.send(Server.landings.move(seen, bolt.id)) fails e and e.kind is :forbidden
    }

    expect acme.details(b) == was and was.history.size == 1
    expect bolt.take_over(acme.land(3, feb(20), kind: :reefer)) fails e
      and e.message.starts_with("Set Bolt's terms")
  })
}

type Meanwhile = corrected | returned | new_terms | moved

test "a move is refused if the landing, return, terms or importer isn't what the agent saw" {
  play(() => {
    Mixup { acme, bolt, b, .. } = mixup()
    stale = acme.seen(b)
    match each(Meanwhile.all) {
      :corrected => acme.renumber(b, 7)
      :returned => acme.give_back(b, feb(28))
      :new_terms => {
        acme.set_terms(:dry_40, lenient_terms)
        acme.apply_terms(b, lenient_terms)
      }

      // Cole has Acme's terms, so only the importer differs.
      :moved => firms.add_firm(acme.agent, "Cole", "cy").take_over(b)
    }

    was = acme.details(b)
    expect acme.agent.send(Server.landings.move(stale, bolt.id)) fails e
      and e.code == "changed_elsewhere"
    expect acme.details(b) == was
  })
}

test "being marked as emptied meanwhile doesn't stop a move, and nor does an old or early landing" {
  play(() => {
    Mixup { acme, bolt, b, .. } = mixup()
    seen = acme.seen(b)
    acme.clerk.send(Server.unloading.set_emptied(b, true))
    acme.agent.send(Server.landings.move(seen, bolt.id))

    oldest = acme.land(3, time.Date { ..march(1), year: 2026 })
    acme.wait_until(march(2))
    bolt.take_over(oldest)

    ahead = acme.land(4, march(2))
    move_west()
    bolt.take_over(ahead)
    expect in_order(bolt).sorted() == [b, oldest, ahead]
  })
}

test "an agent who hasn't seen a move can't remove the container, even if its terms are the same" {
  play(() => {
    Mixup { acme, b, .. } = mixup()
    stale = acme.seen(b)
    firms.add_firm(acme.agent, "Cole", "cy").take_over(b)
    expect acme.agent.send(Server.landings.remove(stale)) fails e and e.code == "changed_elsewhere"
  })
}

test "one that's removed after a move is listed under its last importer" {
  play(() => {
    Mixup { acme, bolt, b, .. } = mixup()
    bolt.take_over(b)
    bolt.remove(b)
    expect acme.agent.send(Server.removals.list())
        .map(it => "{it.number} {it.importer} {it.landed}")
      == ["{numbered(2)} Bolt 2027-02-20"]
  })
}

fn history_on_page(person: TestClient, id: Str) -> List<Text> {
  tab = person.open_tab("/containers/{id}")
  lines = tab.texts(css(".history span"))
  tab.close()
  lines
}

fn recorded_b() -> Text {
  "Recorded as {numbered(2)}, 40 ft dry, landed from Petrel on Feb 20, 2027"
}

test "an agent finds both importers in the history, with who moved it and when" with test_tabs {
  play(() => {
    Mixup { acme, bolt, b, .. } = mixup()
    wait(2h)
    Firm { ..bolt, agent: invited("hal", :agent).0 }.take_over(b)
    kill()
    start([])
    tab = acme.agent.open_tab("/containers/{b}")
    expect tab.texts(css(".history span")) == [recorded_b(), "Moved from Acme to Bolt"]
    expect tab.texts(css(".history small"))
      == ["gus · Mar 1, 2027, 9:00 AM", "hal · Mar 1, 2027, 11:00 AM"]
  })
}

test "an importer's people get only the lines from when it was theirs, and no rival's name"
    with test_tabs {
  play(() => {
    Mixup { acme, bolt, b, .. } = mixup()
    (marked, arrived) = ("Marked as emptied", "Moved from another importer")
    acme.clerk.send(Server.unloading.set_emptied(b, true))
    bolt.take_over(b)
    expect history_on_page(bolt.clerk, b) == [arrived]

    bolt.clerk.send(Server.unloading.set_emptied(b, true))
    acme.take_over(b)
    expect history_on_page(acme.clerk, b) == [recorded_b(), marked, arrived]
    expect acme.clerk.send(Server.containers.details(b)).history.map(it => it.person)
      == ["gus", "ann", "gus"]

    _ = acme.agent.send(Server.importers.rename(bolt.id, Edit.of("Bolt", "Nut")))
    expect history_on_page(acme.agent, b)
      == [recorded_b(), marked, "Moved from Acme to Nut", marked, "Moved from Nut to Acme"]
  })
}

test "an agent moves a container from its page, and is told why if that's refused" with test_tabs {
  play(() => {
    Mixup { acme, a, b, .. } = mixup()
    (id, charges) = each((copy a, "$100.00"), (copy b, "$300.00"))
    _ = acme.agent.send(Server.importers.add("Cole"))
    expect not acme.clerk.open_tab("/containers/{id}").is_visible("Move")

    tab = acme.agent.open_tab("/containers/{id}")
    tab.click("Move")
    for (name, refusal) in [
      ("Acme", "It's already recorded for Acme."),
      ("Cole", "Set Cole's terms"),
    ] {
      tab.type("Move to", name)
      tab.click("Move it")
      expect tab.has_text(css("dialog"), refusal)
    }

    tab.type("Move to", "Bolt")
    tab.click("Move it")
    expect not tab.is_visible("Move it")
    expect tab.texts(css("hgroup p")) == ["Bolt · 40 ft dry · Petrel"]
    expect tab.texts(css(".bill li")).last() == "Total {charges}"
    expect tab.texts(css(".history span")).last() == "Moved from Acme to Bolt"

    tab.click("Move")
    tab.type("Move to", "Acme")
    tab.click("Move it")
    expect tab.texts(css(".history span")).last() == "Moved from Bolt to Acme"
  })
}

// Cole has Bolt's terms.
fn add_cole(agent: TestClient) -> Firm {
  cole = firms.add_firm(agent, "Cole", "cy")
  cole.set_terms(:dry_40, lenient_terms)
  cole
}

test "of two agents who have its page open, the second is refused" with test_tabs {
  play(() => {
    Mixup { acme, b, .. } = mixup()
    cole = add_cole(invited("hal", :agent).0)
    (first, second) =
      (acme.agent.open_tab("/containers/{b}"), cole.agent.open_tab("/containers/{b}"))
    first.click("Move")
    first.type("Move to", "Bolt")
    first.click("Move it")

    // The second page may or may not have caught up by then.
    wait(each(0s, 10s))
    second.click("Move")
    second.type("Move to", "Cole")
    second.click("Move it")
    expect second.has_text(css("dialog"), "changed")
    expect acme.details(b).summary.importer == "Bolt" and acme.details(b).history.size == 2
  })
}

test "of two moves at once, one succeeds, and a mark that races them doesn't survive" {
  play(() => {
    Mixup { acme, bolt, b, .. } = mixup()
    rivals = [bolt, add_cole(invited("hal", :agent).0)]
    seen = acme.seen(b)
    simulate(only: [], () => {
      statuses = tasks.map_index(3, i => if i < 2 {
        rivals[i].agent.post_call(Server.landings.move(seen, rivals[i].id)).status()
      } else {
        acme.clerk.post_call(Server.unloading.set_emptied(b, true)).status()
      })

      expect statuses[..2].sorted() == [200, 400] and statuses[2] is 200 | 404
      expect rivals.map(it => in_order(it).size) == if statuses[0] == 200 { [1, 0] } else { [0, 1] }
      expect acme.details(b).history.size == if statuses[2] == 200 { 3 } else { 2 }
    })
  })
}

test "a move is saved whole and once, even if the server crashes" {
  play(() => {
    Mixup { acme, bolt, b, .. } = mixup()
    seen = acme.seen(b)
    same_call = acme.agent.with_header("idempotency-key", "mixup")
    _ = simulate(() => same_call.post_call(Server.landings.move(seen, bolt.id)))
    after = acme.details(b)
    outcome = "{after.summary.importer} {after.summary.charges} {after.history.size}"
    expect outcome == "Acme 800.00 1" or outcome == "Bolt 300.00 2"
    same_call.send(Server.landings.move(seen, bolt.id))
    expect in_order(bolt) == [b] and acme.details(b).history.size == 2
  })
}
