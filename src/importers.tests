import test_tabs { css }
import server/scenarios
import ./account { signed_in }
import ./dates { feb, march }
import ./firms { acme_firm }
import ./main { play }

test "an agent adds importers, but not two with one name" with scenarios, test_tabs {
  play(() => {
    tab = signed_in("admin").open_tab("/importers")
    for name in ["Zenith", "Acme", " ACME "] {
      tab.visit("/importers")
      tab.click("Add importer")
      tab.type("Company name", name)
      tab.click("Add")
    }

    expect tab.is_visible("There's already an importer with that name.")
    tab.click("Cancel")
    expect tab.texts(css("tbody a")) == ["Acme", "Zenith"]
  })
}

test "the list totals each importer's containers, under its new name" with scenarios, test_tabs {
  play(() => {
    acme = acme_firm()
    _ = (acme.land(1, feb(24)), acme.land(2, march(1), kind: :reefer))
    acme.give_back(acme.land(3, feb(1)), feb(20))
    _ = acme.agent.send(Server.importers.add("Zenith"))

    tab = acme.agent.open_tab("/importers/{acme.id}")
    tab.click("Rename")
    tab.type("Company name", "Apex")
    tab.click("Save")
    tab.click(css("nav a", text: "Importers"))
    expect tab.texts(css("tbody tr:first-child > *")) == ["Apex", "2", "1", "$220.00", "$200.00"]
    expect tab.has_text(css("tbody tr:last-child"), "No terms yet")
  })
}

test "a new server says how to begin, until it has an importer" with scenarios, test_tabs {
  play(() => {
    admin = signed_in("admin")
    tab = admin.open_tab("/")
    expect tab.is_visible("Before the first landing")
    _ = admin.send(Server.importers.add("Acme"))
    expect scenarios.becomes_true(3s, () => not tab.is_visible("Before the first landing"))
  })
}

test "an importer can't be renamed to another's name, but can respell its own" with scenarios {
  play(() => {
    acme = acme_firm()
    _ = acme.agent.send(Server.importers.add("Zenith"))
    expect acme.agent.send(Server.importers.rename(acme.id, Edit.of("Acme", "zenith"))) fails e
      and e.message == "There's already an importer with that name."
    expect acme.agent.send(Server.importers.rename(acme.id, Edit.of("Acme", "ACME"))) == "ACME"
  })
}

test "a name that differs only by a doubled space is taken" with scenarios {
  play(() => {
    admin = signed_in("admin")
    _ = admin.send(Server.importers.add("Acme Ltd"))
    expect admin.send(Server.importers.add("Acme  Ltd")) fails e
      and e.message == "There's already an importer with that name."
  })
}

// A reader can't see any of these, or tell one run of them from a single space.
table Unseen      | text: Str {
  empty           | ""
  zero_width      | "\u{200b}"
  soft_hyphen     | "\u{ad}"
  word_joiner     | "\u{2060}"
  direction_mark  | "\u{200e}"
  byte_order_mark | "\u{feff}"
  control         | "\u{1}"
}

table Gap  | text: Str {
  space    | " "
  tab      | "\t"
  new_line | "\n"
  no_break | "\u{a0}"
}

test "a name is taken just when another reads the same" (
  unseen: [Unseen; 4],
  gaps: [Gap; 2],
  is_doubled: Bool,
  is_same: Bool,
) with scenarios {
  play(() => {
    admin = signed_in("admin")
    (_, other) =
      (admin.send(Server.importers.add("Acme Ltd")), admin.send(Server.importers.add("Zenith")))
    gap = "{gaps[0].text}{unseen[0].text}{if is_doubled { gaps[1].text } else { "" }}"
    letter = if is_same { "e" } else { "é" }
    name = "{unseen[1].text}Ac{unseen[2].text}m{letter}{gap}Ltd{unseen[3].text}"
    reply = if each(true, false) {
      admin.post_call(Server.importers.add(name))
    } else {
      admin.post_call(Server.importers.rename(other, Edit.of("Zenith", name)))
    }

    expect reply.status() == if is_same { 400 } else { 200 }
  })
}
