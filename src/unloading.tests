import server/scenarios
import ./container_numbers { numbered }
import ./dates { feb, march }
import ./firms { Firm, acme_firm, add_firm }
import ./main { play }

// Returns the day of the month that each container is planned for.
fn planned_days(firm: Firm) -> List<Int> {
  firm.clerk.send(Server.unloading.plan(firm.id)).suggestions.map(it => it.date.day)
}

test "a container that was emptied or returned today has used one of today's places"
    with scenarios {
  play(() => {
    acme = acme_firm()
    ids = [1, 2, 3, 4, 5].map(serial => acme.land(serial, feb(20)))
    two_a_day = Edit.of(none, some(Warehouse { by_weekday: List.filled(7, 2) }))
    _ = acme.clerk.send(Server.unloading.set_warehouse(acme.id, two_a_day))
    acme.give_back(ids[0], feb(28))
    expect planned_days(acme) == [1, 1, 2, 2]

    acme.clerk.send(Server.unloading.set_emptied(ids[1], true))
    expect planned_days(acme) == [1, 2, 2]
    acme.give_back(ids[2], march(1))
    expect planned_days(acme) == [2, 2]

    // Yesterday's empty goes back without taking a place.
    scenarios.wait(16h)
    acme.give_back(ids[1], march(2))
    expect planned_days(acme) == [2, 2]
  })
}

test "neither an agent nor a rival can speak for a warehouse" with scenarios {
  play(() => {
    acme = acme_firm()
    (id, rival) = (acme.land(1, feb(20)), add_firm(acme.agent, "Rival", "bo"))
    resizing = Server.unloading.set_warehouse(acme.id, Edit.of(none, some(assumed_warehouse)))
    expect acme.agent.send(resizing) fails e and e.kind is :forbidden
    expect acme.agent.send(Server.unloading.set_emptied(id, true)) fails e and e.kind is :forbidden
    expect rival.clerk.send(resizing) fails e and e.kind is :not_found
    expect rival.clerk.send(Server.unloading.set_emptied(id, true)) fails e and e.kind is :not_found
    expect rival.clerk.send(Server.unloading.plan(acme.id)) fails e and e.kind is :not_found
  })
}

test "a container that's back can't be marked" with scenarios {
  play(() => {
    acme = acme_firm()
    id = acme.land(1, feb(20))
    acme.give_back(id, feb(25))
    expect acme.clerk.send(Server.unloading.set_emptied(id, true)) fails e
      and e.message == "{numbered(1)} has already been returned."
  })
}
