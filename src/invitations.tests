// What becomes of an invitation when its sender is disabled or demoted.
import calls { Edit }
import test_tabs { css }
import server/scenarios { TestClient, anonymous, checkpoint, kill, start }
import ./account { mailed_code, signed_in }
import ./importers
import ./main { play }
import ./people { Position, invited }
import ./reset

with scenarios

// Returns the code in the link that they're mailed.
pub fn invite(sender: TestClient, name: Str, position: Position) -> Text {
  since = checkpoint()
  sender.send(Server.people.invite(name, "{name}@example.com", position))
  mailed_code(name, since)
}

// Opens the link, and returns whether it worked.
pub fn accept(code: Str) -> Bool {
  _ = anonymous().send(Server.reset.set_password(code, "a-password")) catch e {
    expect e.code == "bad-link"
    return false
  }

  true
}

fn names_listed() -> List<Text> {
  signed_in("admin").send(Server.people.list()).map(it => it.name).sorted()
}

const as_admin = Position { role: :admin }
const as_agent = Position { role: :agent }

test "disabling or demoting an admin ends their links, and leaves those who've accepted"
    with test_tabs {
  play(() => {
    ((p, p_id), admin) = (invited("p", :admin), signed_in("admin"))
    link = invite(p, "q", as_admin)
    expect accept(invite(p, "r", as_agent))
    kill()
    start([])

    tab = admin.open_tab("/people")
    expect tab.is_visible("q@example.com")
    is_demoted = each(false, true)
    tab.click("Manage p@example.com")
    if is_demoted {
      tab.click("Change role or importer")
      tab.type("Their role", "agent")
      tab.click("Save")
    } else {
      tab.click("Disable")
    }

    expect not accept(link)
    expect tab.count(css("tbody tr")) == 3 and not tab.is_visible("q@example.com")
    expect signed_in("r").send(Server.account.me()).is_agent

    if is_demoted {
      _ = admin.send(Server.people.set_position(p_id, Edit.of(as_agent, as_admin)))
    } else {
      admin.send(Server.people.set_disabled(p_id, false))
    }

    expect not accept(link) and names_listed() == ["Admin", "p", "r"]
    expect accept(invite(admin, "q", as_admin))
  })
}

test "an invitation that was sent again belongs to whoever sent it last" {
  play(() => {
    ((s, s_id), (other, _), admin) =
      (invited("s", :agent), invited("v", :agent), signed_in("admin"))
    at_acme = Position { role: :importer, importer_id: s.send(Server.importers.add("Acme")) }
    (for_t, older) = (invite(s, "t", at_acme), invite(s, "u", at_acme))
    newer = invite(other, "u", at_acme)
    admin.send(Server.people.set_disabled(s_id, true))
    expect not accept(for_t) and not accept(older) and accept(newer)
    expect signed_in("u").send(Server.account.me()).employer?.name == "Acme"
  })
}
