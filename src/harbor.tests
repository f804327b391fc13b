import test_tabs
import server/scenarios { wait }
import ./account { signed_in }
import ./dates { feb, march }
import ./firms { acme_firm, invited, move_west, set_port }
import ./main { play }
import ./unloading

test "the day changes at midnight in the zone that an admin chose" with scenarios, test_tabs {
  play(() => {
    admin = signed_in("admin")
    tab = admin.open_tab("/settings")
    tab.type("Time zone", "auckl")
    tab.click("Pacific/Auckland")
    tab.click("Save")
    tab.close()

    // A scene starts just after 09:00 UTC, which is 22:00 in Auckland.
    wait(110m)
    expect "{admin.send(Server.harbor.today())}" == "2027-03-01"
    wait(10m)
    expect "{admin.send(Server.harbor.today())}" == "2027-03-02"
  })
}

test "a return can be taken back after the zone moves today behind its landing" with scenarios {
  play(() => {
    acme = acme_firm()
    set_port(PortSettings { zone: "Pacific/Kiritimati" })
    wait(90m)
    id = acme.land(1, march(1))
    acme.give_back(id, march(2))
    move_west()
    expect acme.agent.send(Server.harbor.today()) == feb(28)

    acme.take_back(id)
    expect acme.clerk.send(Server.unloading.plan(acme.id)).suggestions.map(it => it.summary.id)
      == [id]
  })
}

test "settings are refused from an agent, or with a zone that doesn't exist" with scenarios {
  play(() => {
    change = Edit.of(PortSettings {}, PortSettings { zone: "Atlantis" })
    expect invited("gus", :agent).0.send(Server.harbor.change_settings(change)) fails e
      and e.message == "Only an admin can do that."
    expect signed_in("admin").send(Server.harbor.change_settings(change)) fails e
      and e.message == "Choose a time zone from the list."
  })
}
