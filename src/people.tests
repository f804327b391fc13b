import test_tabs { css }
import server/scenarios { TestClient, checkpoint }
import ./account { mailed_code, signed_in }
import ./firms { accept, id_of, invited }
import ./importers
import ./main { play }
import ./people
import ./unloading
import ./warehouse { Warehouse }

test "an admin invites someone as an agent, demotes them, and disables them"
    with scenarios, test_tabs {
  play(() => {
    _ = signed_in("admin").send(Server.importers.add("Acme"))
    (office, since) = (signed_in("admin").open_tab("/account"), checkpoint())
    office.click("People")
    office.click("Invite someone")
    office.type("Their name", "ann")
    office.type("Their email", "ann@example.com")
    office.type("Their role", "agent")
    office.click("Invite")
    expect accept(mailed_code("ann", since))

    ann = signed_in("ann")
    expect ann.send(Server.people.list()).size == 2
    office.click("Manage ann@example.com")
    office.click("Change role or importer")
    office.type("Their role", "Importer")
    office.type("Works for", "Acme")
    office.click("Save")
    expect ann.send(Server.account.me()).employer?.name == "Acme"
    expect office.texts(css("tbody .employer")).has("Acme")
    expect ann.send(Server.people.list()) fails e and e.kind is :forbidden
    office.click("Manage ann@example.com")
    office.click("Disable")
    expect ann.send(Server.people.list()) fails e and e.kind is :signed_out
  })
}

test "an agent can't give a role, or change their equals or an admin" with scenarios {
  play(() => {
    ((ann, _), _) = (invited("ann", :agent), invited("bo", :agent))
    inviting = Server.people.invite("cy", "cy@example.com", Position { role: :agent })
    expect ann.send(inviting) fails e and e.kind is :forbidden
    for person in ann.send(Server.people.list()) {
      expect ann.send(Server.people.set_disabled(person.id, true)) fails e and e.kind is :forbidden
    }
  })
}

test "an admin can disable another, even the first, but not themselves" with scenarios {
  play(() => {
    ((ann, ann_id), first) = (invited("ann", :admin), signed_in("admin"))
    ann.send(Server.people.set_disabled(id_of(ann, "admin"), true))
    expect first.send(Server.people.list()) fails e and e.kind is :signed_out
    expect ann.send(Server.people.set_disabled(ann_id, true)) fails e and e.kind is :forbidden
  })
}

test "the list offers to change those of a lower rank, and an admin's fellow admins"
    with scenarios {
  play(() => {
    ((ann, _), (gus, _)) = (invited("ann", :admin), invited("gus", :agent))
    _ = (invited("hal", :agent), invited("bo"))
    expect changeable_by(ann) == ["Admin", "bo", "gus", "hal"] and changeable_by(gus) == ["bo"]
  })
}

fn changeable_by(staff: TestClient) -> List<Text> {
  staff.send(Server.people.list()).filter(it => it.may_change).map(it => it.name).sorted()
}

test "an importer's person has to work for an importer that exists" with scenarios {
  play(() => {
    inviting = Server.people.invite("cy", "cy@example.com", Position {
      role: :importer,
      importer_id: each(none, some("nobody")),
    })

    expect signed_in("admin").send(inviting) fails e
      and e.message == "Choose the importer that they work for."
  })
}

test "only an admin can move someone who has joined to another importer" with scenarios {
  play(() => {
    ((ann, ann_id), (agent, _)) = (invited("ann"), invited("gus", :agent))
    rival = agent.send(Server.importers.add("Rival"))
    was = Position { role: :importer, importer_id: ann.send(Server.account.me()).employer?.id }
    moving =
      Server.people.set_position(ann_id, Edit.of(was, Position { ..was, importer_id: rival }))
    expect ann.send(moving) fails e and e.kind is :forbidden
    expect agent.send(moving) fails e and e.message == "Only an admin can do that."
    expect agent.send(Server.people.invite("ann", "ann@example.com", Position {
      role: :importer,
      importer_id: rival,
    })) fails _

    expect ann.send(Server.account.me()).employer?.name == "ann Ltd"
    _ = signed_in("admin").send(moving)
    expect ann.send(Server.account.me()).employer?.name == "Rival"
  })
}

test "someone who leaves an importer can't speak for it, or get an old reply again" with scenarios {
  play(() => {
    admin = signed_in("admin")
    (acme, rival) =
      (admin.send(Server.importers.add("Acme")), admin.send(Server.importers.add("Rival")))
    (ann, ann_id) = invited("ann", works_for: acme)
    (quiet, busy) = (some(Warehouse {}), some(Warehouse { by_weekday: List.filled(7, 9) }))
    same_call = ann.with_header("idempotency-key", "first-setting")
    setting = Server.unloading.set_warehouse(acme, Edit.of(none, quiet))
    _ = same_call.send(setting)

    was = Position { role: :importer, importer_id: acme }
    moved = each(Position { role: :agent }, Position { ..was, importer_id: rival })
    expect admin.send(Server.people.set_position(ann_id, Edit.of(was, moved))) == moved
    expect not same_call.post_call(setting).contains("by_weekday")
    expect ann.send(Server.unloading.set_warehouse(acme, Edit.of(quiet, busy))) fails e
      and e.kind == if moved.role is :agent { :forbidden } else { :not_found }
  })
}
