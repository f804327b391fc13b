import calls { Seen }
import test_tabs { css }
import server/scenarios
import ./container_numbers { numbered }
import ./dates { march }
import ./firms { lenient_acme }
import ./landings
import ./main { play }
import ./people { invited }

test "another agent sees who removed a container, and an importer can't" with scenarios, test_tabs {
  play(() => {
    acme = lenient_acme()
    acme.wait_until(march(12))
    id = acme.land(1, march(3))
    tab = invited("hal", :agent).0.open_tab("/removed")
    expect tab.is_visible("No containers have been removed.")

    acme.agent.send(Server.landings.remove(Seen.of(acme.details(id).record)))
    tab.visit("/containers")
    tab.click("Removed")
    expect tab.texts(css("tbody td"))
      == [numbered(1), "Acme", "Mar 3, 2027", "gus", "Mar 12, 2027, 9:00 AM"]

    own = acme.clerk.open_tab("/removed")
    expect not own.is_visible(numbered(1)) and not own.is_visible("Removed")
  })
}
