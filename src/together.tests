// What happens between people: acting at once, old screens, lost replies and crashes.
import calls { Edit }
import tasks
import test_tabs { css }
import server/scenarios { becomes_true, kill, start, wait }
import ./account
import ./closures
import ./container_numbers { numbered }
import ./containers
import ./dates { feb }
import ./firms { acme_firm, invited }
import ./importers
import ./landings
import ./main { play }
import ./people
import ./returns
import ./unloading
import ./warehouse { Warehouse }

with scenarios

test "of three agents who record one landing at once, and then its return, one succeeds" {
  play(() => {
    acme = acme_firm()
    agents = [copy acme.agent, invited("hal", :agent).0, invited("ida", :agent).0]
    simulate(only: [], () => {
      arrival = acme.arrival(numbered(1), feb(20))
      landed =
        tasks.map_index(3, i => agents[i].post_call(Server.landings.record(arrival)).status())
      expect landed.count(status => status == 200) == 1 and landed.all(status => status < 500)

      chosen = acme.chosen(acme.clerk.send(Server.containers.out())[0].id)
      returned = tasks.map_index(
        3,
        i => agents[i].post_call(Server.returns.record([chosen], feb(24 + i))).status(),
      )
      expect returned.count(status => status == 200) == 1 and returned.all(status => status < 500)
      expect acme.details(chosen.id).summary.returned == returned.find(200).map(i => feb(24 + i))
    })
  })
}

test "of a later return and a missed stay that want the same days at once, one succeeds" {
  play(() => {
    acme = acme_firm()
    (id, hal) = (acme.land(1, feb(1)), invited("hal", :agent).0)
    acme.give_back(id, feb(5))
    missed = landings.Arrival { ..acme.arrival(numbered(1), feb(10)), returned: feb(15) }
    simulate(only: [], () => {
      statuses = tasks.map_index(2, i => if i == 0 {
        acme.agent.post_call(Server.returns.correct(id, Edit.of(feb(5), feb(10)))).status()
      } else {
        hal.post_call(Server.landings.record(missed)).status()
      })

      expect statuses.sorted() == [200, 400]
      billed = acme.clerk.send(Server.containers.returned(none, none)).containers
      expect billed.map(it => it.charges) == if statuses[0] == 200 { [800] } else { [100, 200] }
    })
  })
}

test "a batch of returns is saved whole and once, even if the server crashes" {
  play(() => {
    acme = acme_firm()
    both = [1, 2].map(serial => acme.chosen(acme.land(serial, feb(20))))
    same_call = acme.agent.with_header("idempotency-key", "gate-log")
    _ = simulate(() => same_call.post_call(Server.returns.record(both, feb(25))))
    expect acme.clerk.send(Server.containers.out()).size != 1
    same_call.send(Server.returns.record(both, feb(25)))
    expect both.all(it => acme.details(it.id).history.size == 2)
  })
}

test "the plan is the same after a restart" {
  play(() => {
    acme = acme_firm()
    ids = [20, 24, 27].map(day => acme.land(day, feb(day)))
    acme.agent.send(Server.closures.excuse(feb(25), none, "Fog"))
    acme.clerk.send(Server.unloading.set_emptied(ids[1], true))
    _ = acme.clerk.send(Server.unloading.set_warehouse(acme.id, Edit.of(none, some(Warehouse {
      by_weekday: List.filled(7, 2),
    }))))

    before = acme.clerk.send(Server.unloading.plan(acme.id))
    kill()
    start([])
    expect acme.clerk.send(Server.unloading.plan(acme.id)) == before
  })
}

test "a landing is recorded once, whatever the network does" with test_tabs {
  play(() => {
    acme = acme_firm()
    tab = acme.agent.open_tab("/containers")
    tab.click("Record a landing")
    tab.type("For importer", "Acme")
    tab.type("Container numbers", numbered(1))
    tab.set_network(each(:lost_request(1), :lost_reply(1), :repeat(5s)))
    tab.click("Record")
    wait(45s)
    expect tab.texts(css("tbody a")) == [numbered(1)] and not tab.is_visible("New landing")
  })
}

test "an agent whose form is out of date is told that the return is recorded" with test_tabs {
  play(() => {
    acme = acme_firm()
    id = acme.land(1, feb(20))
    tab = invited("hal", :agent).0.open_tab("/containers/{id}")
    tab.click("Record return")
    acme.give_back(id, feb(25))
    tab.click("Record")
    expect tab.is_visible("{numbered(1)}'s return has already been recorded.")
    expect acme.details(id).summary.returned == feb(25)
  })
}

test "a return is refused if the container's number was corrected meanwhile" {
  play(() => {
    acme = acme_firm()
    id = acme.land(1, feb(20))
    stale = acme.chosen(id)
    acme.renumber(id, 2)
    expect acme.agent.send(Server.returns.record([stale], feb(25))) fails e
      and e.message.contains("has been corrected to")
  })
}

test "colleagues share a plan, and both marking a container counts once" with test_tabs {
  play(() => {
    acme = acme_firm()
    id = acme.land(1, feb(20))
    tab = invited("al", works_for: acme.id).0.open_tab("/")
    tab.set_network(:late_request(2s))
    tab.click("Mark emptied: {numbered(1)}")
    acme.clerk.send(Server.unloading.set_emptied(id, true))
    wait(5s)
    expect tab.texts(css(".emptied a")) == [numbered(1)]
    expect acme.details(id).history.map(line => line.person) == ["gus", "ann"]
  })
}

test "someone who is moved to another importer stops seeing the first one's containers"
    with test_tabs {
  play(() => {
    acme = acme_firm()
    _ = acme.land(1, feb(20))
    (al, al_id) = invited("al", works_for: acme.id)
    tab = al.open_tab("/containers")
    expect tab.is_visible(numbered(1))
    was = people.Position { role: :importer, importer_id: acme.id }
    moved = people.Position { ..was, importer_id: acme.agent.send(Server.importers.add("Rival")) }
    _ = account.signed_in("admin").send(Server.people.set_position(al_id, Edit.of(was, moved)))
    expect becomes_true(3s, () => not tab.is_visible(numbered(1)))
  })
}
