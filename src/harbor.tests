import test_tabs
import server/scenarios { wait }
import ./account { signed_in }
import ./main { play }
import ./people { invited }

test "the day changes at midnight in the zone that an admin chose" with scenarios, test_tabs {
  play(() => {
    admin = signed_in("admin")
    tab = admin.open_tab("/settings")
    tab.type("Time zone", "auckl")
    tab.click("Pacific/Auckland")
    tab.click("Save")
    tab.close()

    // A scene starts just after 09:00 UTC, which is 22:00 in Auckland.
    wait(110m)
    expect "{admin.send(Server.harbor.today())}" == "2027-03-01"
    wait(10m)
    expect "{admin.send(Server.harbor.today())}" == "2027-03-02"
  })
}

test "settings are refused from an agent, or with a zone that doesn't exist" with scenarios {
  play(() => {
    change = Edit.of(PortSettings {}, PortSettings { zone: "Atlantis" })
    expect invited("gus", :agent).0.send(Server.harbor.change_settings(change)) fails e
      and e.message == "Only an admin can do that."
    expect signed_in("admin").send(Server.harbor.change_settings(change)) fails e
      and e.message == "Choose a time zone from the list."
  })
}
