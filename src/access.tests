import calls { Edit, Seen }
import server/access_test { Customer }
import server/scenarios { anonymous }
import server/two_worlds
import ../share/terms { Kind, usual_terms }
import ./account { signed_in }
import ./container_numbers { numbered }
import ./containers
import ./contracts
import ./dates { feb }
import ./firms { Firm, Mixup, acme_firm, add_firm, invited, mixup }
import ./importers
import ./invoices
import ./landings
import ./main { play }
import ./people { Position }
import ./unloading

// This fails if a user can see or change what's another's, or use what's only for staff. It finds
// each export by itself. What every importer is meant to share is listed here.
test "each route keeps users apart" with scenarios {
  set_time_limit(5m)
  access_test.run(play, set_up_users, [
    :shared("/_calls/reset/*"),
    :shared_reply("/_calls/closures/list"),
    :shared_reply("/_calls/closures/counted_again"),
  ])
}

// The test above lets a `:shared` route send anything. Each of these plays a scene twice, changing
// only a secret, and fails if any route then sends an outsider something different.
test "only agents can tell what someone's email address is" with scenarios {
  set_time_limit(5m)
  two_worlds.run(play, worlds => {
    (admin, (bo, _)) = (signed_in("admin"), invited("bo"))
    _ = worlds.secretly_either(
      owner: admin,
      outsiders: [bo, anonymous()],
      () => admin.post_call(Server.people.invite("Ann", "ann@example.com", Position {
        role: :agent,
      })),
      () => admin.post_call(Server.people.invite("Ann", "amy@example.com", Position {
        role: :agent,
      })),
    )
  })
}

test "an importer can't tell anything of a rival's containers, terms or warehouse" with scenarios {
  set_time_limit(5m)
  two_worlds.run(play, worlds => {
    acme = acme_firm()
    rival = add_firm(acme.agent, "Rival", "bo")
    _ = rival.land(1, feb(20))
    _ = worlds.secretly(owner: acme.clerk, outsiders: [copy rival.clerk, anonymous()], () => {
      add_records(acme, "Petrel")
      acme.agent.post_call(
        Server.contracts.set_terms(acme.id, :special, Edit.of(none, some(usual_terms)))
      )
    })
  })
}

test "an importer can't tell a rival's name, or that it had the same container" with scenarios {
  set_time_limit(5m)
  two_worlds.run(play, worlds => {
    acme = acme_firm()
    rival = add_firm(acme.agent, "Rival", "bo")
    rival.give_back(rival.land(1, feb(10)), feb(15))
    rival.clerk.send(Server.unloading.set_emptied(rival.land(3, feb(10)), true))
    _ = worlds.secretly(owner: acme.clerk, outsiders: [copy rival.clerk, anonymous()], () => {
      acme.give_back(acme.land(2, feb(10)), feb(15))
      _ = acme.land(1, feb(16))
      acme.agent.post_call(Server.importers.rename(acme.id, Edit.of("Acme", "Apex")))
    })
  })
}

test "a container's new importer can't tell the old one's name, marks or invoices" with scenarios {
  set_time_limit(5m)
  two_worlds.run(play, worlds => {
    Mixup { acme, bolt, b, .. } = mixup()
    _ = worlds.secretly(owner: acme.clerk, outsiders: [copy bolt.clerk], () => {
      acme.clerk.send(Server.unloading.set_emptied(b, true))
      _ = acme.issue()
      acme.agent.post_call(Server.importers.rename(acme.id, Edit.of("Acme", "Apex")))
    })

    bolt.take_over(b)
    _ = bolt.clerk.send(Server.containers.details(b))
    _ = bolt.clerk.send(Server.invoices.of_container(b))
  })
}

const only_for_agents: List<Text> = [
  "/_calls/closures/count_again",
  "/_calls/closures/excuse",
  "/_calls/contracts/set_terms",
  "/_calls/harbor/change_settings",
  "/_calls/harbor/zones",
  "/_calls/importers/*",
  "/_calls/invoicing/*",
  "/_calls/landings/*",
  "/_calls/people/*",
  "/_calls/removals/*",
  "/_calls/returns/*",
]

// What an agent may use comes after `except`, so that a route that's added later is refused too.
const only_for_admins = """
  /_calls/harbor/change_settings /_calls/people/*
  except /_calls/people/list /_calls/people/invite /_calls/people/withdraw
  /_calls/people/set_disabled
  """

// This is called for each of two users, on one server. If the test can't make an export work, it
// prints a line to add here, and a release waits for that.
fn set_up_users(name: Str) -> Customer {
  (admin, (agent, _)) = (signed_in("admin"), invited("agent-{name}", :agent))
  firm = add_firm(agent, "{name} Ltd", name)
  (signed_out, _) = invited("old-{name}", works_for: firm.id)
  expect signed_out.post("/_calls/sign_out", "").status() == 204
  (leaver, leaver_id) = invited("left-{name}", :agent)
  add_records(firm, name)
  add_other_kinds(firm, name)
  move_and_move_back(firm, name)
  Customer {
    people: [copy firm.clerk],
    staff: [copy admin, copy agent],  // They may see every importer's data.
    staff_only: only_for_agents,
    refused: [(signed_out, "/_calls/account/me"), (agent, only_for_admins)],
    leavers: [(leaver, admin.new_call(Server.people.set_disabled(leaver_id, true)))],
  }
}

// The test knows a leak by the customer's name, so that's the vessel's name too.
fn add_records(firm: Firm, name: Str) {
  two_a_day = warehouse.Warehouse { by_weekday: List.filled(7, 2) }
  _ = firm.clerk.send(Server.unloading.set_warehouse(firm.id, Edit.of(none, some(two_a_day))))
  _ = land_named(firm, name, name.size)
  firm.give_back(land_named(firm, name, name.size + 50), feb(27))

  // A container can only land once, so this one is removed to leave a request that can be copied.
  firm.remove(land_named(firm, name, name.size + 100))

  // The second invoice is for the next day, so that there's still something to preview.
  _ = firm.issue(last_day: feb(27), by_hand: feb(27))
  _ = firm.issue(last_day: feb(28))
}

// This leaves requests to copy for the other kinds, and for a landing that's already back.
fn add_other_kinds(firm: Firm, name: Str) {
  _ = firm.agent.send(
    Server.contracts.set_terms(firm.id, :special, Edit.of(none, some(usual_terms)))
  )
  for i, kind in [Kind.reefer, Kind.special] {
    arrival = firm.arrival(numbered(name.size + 200 + 50 * i), feb(20), kind: kind)
    _ = firm.agent.send(Server.landings.record(landings.Arrival {
      ..arrival,
      vessel: name,
      returned: feb(25),
    }))
  }
}

// The container ends as it began, so the first move can be copied, and so can applying terms.
fn move_and_move_back(firm: Firm, name: Str) {
  depot = Firm { ..firm, id: firm.agent.send(Server.importers.add("{name} Depot")) }
  depot.set_terms(:dry_40, usual_terms)
  id = land_named(firm, name, name.size + 300)
  depot.take_over(id)
  firm.take_over(id)
  firm.apply_terms(id, usual_terms)
}

fn land_named(firm: Firm, vessel: Str, serial: Int) -> Text {
  arrival = landings.Arrival { ..firm.arrival(numbered(serial), feb(20)), vessel }
  copy firm.agent.send(Server.landings.record(arrival))[0]
}
