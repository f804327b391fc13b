// What becomes of an invitation when its sender is disabled or demoted.
import calls { Edit }
import tasks
import test_tabs { css }
import server/scenarios { anonymous, kill, start }
import ./account { signed_in }
import ./firms { accept, id_of, invite, invited }
import ./importers
import ./main { play }
import ./people { Position }
import ./reset

with scenarios

fn names_listed() -> List<Text> {
  signed_in("admin").send(Server.people.list()).map(it => it.name).sorted()
}

const as_admin = Position { role: :admin }
const as_agent = Position { role: :agent }

test "disabling or demoting an admin ends their links, and leaves those who've accepted"
    with test_tabs {
  play(() => {
    ((p, p_id), admin) = (invited("p", :admin), signed_in("admin"))
    link = invite(p, "q", as_admin)
    expect accept(invite(p, "r", as_agent))
    kill()
    start([])

    tab = admin.open_tab("/people")
    expect tab.is_visible("q@example.com")
    is_demoted = each(false, true)
    tab.click("Manage p@example.com")
    if is_demoted {
      tab.click("Change role or importer")
      tab.type("Their role", "agent")
      tab.click("Save")
    } else {
      tab.click("Disable")
    }

    expect not accept(link)
    expect tab.count(css("tbody tr")) == 3 and not tab.is_visible("q@example.com")
    expect signed_in("r").send(Server.account.me()).is_agent

    if is_demoted {
      _ = admin.send(Server.people.set_position(p_id, Edit.of(as_agent, as_admin)))
    } else {
      admin.send(Server.people.set_disabled(p_id, false))
    }

    expect not accept(link) and names_listed() == ["Admin", "p", "r"]
    expect accept(invite(admin, "q", as_admin))
  })
}

test "an invitation that was sent again belongs to whoever sent it last" {
  play(() => {
    ((s, s_id), (other, _), admin) =
      (invited("s", :agent), invited("v", :agent), signed_in("admin"))
    at_acme = Position { role: :importer, importer_id: s.send(Server.importers.add("Acme")) }
    (for_t, older) = (invite(s, "t", at_acme), invite(s, "u", at_acme))
    newer = invite(other, "u", at_acme)
    admin.send(Server.people.set_disabled(s_id, true))
    expect not accept(for_t) and not accept(older) and accept(newer)
    expect signed_in("u").send(Server.account.me()).employer?.name == "Acme"
  })
}

test "an invitation still belongs to its sender once an admin has promoted the invitee" {
  play(() => {
    ((s, s_id), (p, p_id)) = (invited("s", :agent), invited("p", :admin))
    at_acme = Position { role: :importer, importer_id: s.send(Server.importers.add("Acme")) }
    link = invite(s, "t", at_acme)
    _ = p.send(Server.people.set_position(id_of(p, "t"), Edit.of(at_acme, as_agent)))

    leaver_id = each(copy p_id, copy s_id)
    signed_in("admin").send(Server.people.set_disabled(leaver_id, true))
    expect accept(link) == (leaver_id == p_id)
  })
}

test "an invitation that's sent or accepted just as its sender loses access doesn't stay open" {
  play(() => {
    ((p, p_id), admin) = (invited("p", :admin), signed_in("admin"))
    (link, is_demoted) = (invite(p, "q", as_admin), each(false, true))
    simulate(only: [], () => {
      statuses = tasks.map_index(3, i => match i {
        0 => anonymous().post_call(Server.reset.set_password(link, "a-password")).status()
        1 => p.post_call(Server.people.invite("r", "r@example.com", as_admin)).status()
        else => if is_demoted {
          admin.post_call(Server.people.set_position(p_id, Edit.of(as_admin, as_agent))).status()
        } else {
          admin.post_call(Server.people.set_disabled(p_id, true)).status()
        }
      })

      expect statuses[2] == 200 and statuses.all(it => it < 500)
      expect names_listed() == if statuses[0] == 200 { ["Admin", "p", "q"] } else { ["Admin", "p"] }
      expect admin.send(Server.people.list()).all(it => not it.is_invited)
    })
  })
}

test "a crash leaves the sender disabled and the link ended, or neither" {
  play(() => {
    ((p, p_id), admin) = (invited("p", :admin), signed_in("admin"))
    link = invite(p, "q", as_admin)
    _ = simulate(() => admin.post_call(Server.people.set_disabled(p_id, true)))
    expect accept(link) == admin.send(Server.people.list()).all(it => not it.is_disabled)
  })
}
