import calls { Seen }
import test_tabs { css }
import server/scenarios
import ./container_numbers { numbered }
import ./dates { march }
import ./firms { Firm, invited, lenient_acme }
import ./main { play }

test "another agent sees who removed a container, and an importer can't" with scenarios, test_tabs {
  play(() => {
    acme = lenient_acme()
    acme.wait_until(march(12))
    id = acme.land(1, march(3))
    tab = invited("hal", :agent).0.open_tab("/removed")
    expect tab.is_visible("No containers have been removed.")

    acme.remove(id)
    tab.visit("/containers")
    tab.click("Removed")
    expect tab.texts(css("tbody td"))
      == [numbered(1), "Acme", "Mar 3, 2027", "gus", "Mar 12, 2027, 9:00 AM"]

    own = acme.clerk.open_tab("/containers")
    expect not own.is_visible("Removed")
    own.visit("/removed")
    expect not own.is_visible(numbered(1))
    expect acme.clerk.send(Server.removals.list()) fails e and e.kind is :forbidden
  })
}

test "the list names whoever removed each one, in the order of removal, and outlasts a restart"
    with scenarios {
  play(() => {
    acme = lenient_acme()
    by_hal = Firm { ..acme, agent: invited("hal", :agent).0 }
    ids = [1, 2, 3].map(serial => acme.land(serial, march(1)))
    by_hal.remove(ids[1])
    acme.remove(ids[2])
    scenarios.kill()
    scenarios.start([])
    by_hal.remove(ids[0])
    expect by_hal.agent.send(Server.removals.list()).map(it => "{it.number} {it.agent}")
      == ["{numbered(1)} hal", "{numbered(3)} gus", "{numbered(2)} hal"]
  })
}
