import test_tabs { css }
import server/scenarios { wait }
import ./container_numbers { numbered }
import ./dates { feb, march }
import ./firms { acme_firm, add_firm }
import ./main { play }

test "an agent ticks containers and records their return, which stops the charges"
    with scenarios, test_tabs {
  play(() => {
    acme = acme_firm()
    (first, _, _) = (acme.land(1, feb(20)), acme.land(2, feb(22)), acme.land(3, feb(28)))
    tab = acme.agent.open_tab("/containers")
    for serial in [1, 2] { tab.click("Select {numbered(serial)}") }
    tab.click("Record return")
    tab.type("Returned on", "2027-02-25")
    tab.click("Record")
    expect tab.texts(css("tbody a")) == [numbered(3)]
    expect acme.details(first).summary.charges == 200
  })
}

test "an agent takes back a return, and the history shows both" with scenarios, test_tabs {
  play(() => {
    acme = acme_firm()
    tab = acme.agent.open_tab("/containers/{acme.land(1, feb(24))}")
    tab.click("Record return")
    tab.type("Returned on", "2027-02-27")
    tab.click("Record")
    expect tab.texts(css(".stats dt + dd"))[2..] == ["Sat, Feb 27", "$50.00"]
    wait(1s)
    tab.click("Take back return")
    tab.click("Take it back")
    expect tab.texts(css(".stats dt + dd"))[2..] == ["$200.00", "$100.00"]
    expect tab.texts(css(".history span")) == [
      "Recorded as {numbered(1)}, 40 ft dry, landed from Petrel on Feb 24, 2027",
      "Returned on Feb 27, 2027",
      "Return taken back",
    ]
    expect tab.texts(css(".history small")).all(line => line.starts_with("gus · Mar 1, 2027"))
  })
}

test "an importer can't record a return or take one back, by the page or without it"
    with scenarios, test_tabs {
  play(() => {
    acme = acme_firm()
    id = acme.land(1, feb(20))
    expect acme.clerk.open_tab("/containers/{id}").count(css("main button")) == 0
    expect acme.clerk.send(Server.returns.record([acme.chosen(id)], feb(21))) fails e
      and e.kind is :forbidden
    acme.give_back(id, feb(25))
    expect acme.clerk.send(Server.returns.take_back(acme.seen(id))) fails e and e.kind is :forbidden
  })
}

test "a return is from the landing day to today, or else none of the batch is saved"
    with scenarios {
  play(() => {
    acme = acme_firm()
    both = [acme.land(1, feb(20)), acme.land(2, feb(25))].map(id => acme.chosen(id))
    expect acme.agent.send(Server.returns.record(both, march(2))) fails e
      and e.message == "A return can't be recorded ahead of time."
    expect acme.agent.send(Server.returns.record(both, feb(24))) fails e
      and e.message == "{numbered(2)} hadn't landed by then."
    acme.agent.send(Server.returns.record(both, feb(25)))
    expect acme.agent.send(Server.returns.record(both, feb(26))) fails e
      and e.message == "{numbered(1)}'s return has already been recorded."
  })
}

test "a return can't be taken back once the container has landed again" with scenarios {
  play(() => {
    acme = acme_firm()
    id = acme.land(1, feb(1))
    acme.give_back(id, feb(5))
    _ = acme.land(1, feb(6))
    expect acme.take_back(id) fails e and e.message.contains("already recorded as out")
  })
}

test "the statement and its download have an importer's returns in the chosen days"
    with scenarios, test_tabs {
  play(() => {
    acme = acme_firm()
    for (serial, landed, returned) in [(1, 1, 9), (2, 5, 10), (3, 18, 20), (4, 18, 21)] {
      acme.give_back(acme.land(serial, feb(landed)), feb(returned))
    }

    rival = add_firm(acme.agent, "Rival", "bo")
    rival.give_back(rival.land(5, feb(1)), feb(15))
    _ = acme.land(6, feb(1))

    tab = acme.clerk.open_tab("/returned")
    expect tab.texts(css(".stats dt + dd")) == ["4", "1", "$850.00"]  // 600 + 200 + 0 + 50
    tab.type("From", "2027-02-10")
    tab.type("To", "2027-02-20")
    tab.click("Download CSV")
    expect tab.texts(css("tbody a")) == [3, 2].map(numbered)
    expect tab.texts(css("tbody td:nth-last-child(-n+2)")) == ["0", "$0.00", "3", "$200.00"]
    expect tab.texts(css(".stats dt + dd")) == ["2", "1", "$200.00"]
    expect tab.downloads()[0].text().lines()[1..] == [
      "{numbered(3)},Acme,40 ft dry,Petrel,2027-02-18,2027-02-20,0,0.00",
      "{numbered(2)},Acme,40 ft dry,Petrel,2027-02-05,2027-02-10,3,200.00",
    ]

    tab.type(css("input[type=search]"), numbered(3))
    wait(1s)
    expect tab.texts(css(".stats dt + dd")) == ["1", "1", "$0.00"]

    tab.visit("/returned?since=2027-02-20&until=2027-02-10")
    expect tab.is_visible("No containers came back on those days.")
  })
}

test "a return on the wrong day is corrected after the container has landed again"
    with scenarios, test_tabs {
  play(() => {
    acme = acme_firm()
    id = acme.land(1, feb(1))
    acme.give_back(id, feb(15))
    _ = add_firm(acme.agent, "Rival", "bo").land(1, feb(20))

    tab = acme.agent.open_tab("/containers/{id}")
    expect tab.texts(css(".stats dt + dd"))[2..] == ["Mon, Feb 15", "$1,800.00"]
    tab.click("Correct return")
    tab.type("Returned on", "2027-02-20")
    tab.click("Save")
    expect tab.has_text(css("dialog"), "is already recorded as out with Rival")
    tab.type("Returned on", "2027-01-05")
    tab.click("Save")
    expect tab.has_text(css("dialog"), "It hadn't landed by then.")
    tab.type("Returned on", "2027-02-05")
    tab.click("Save")
    expect tab.texts(css(".stats dt + dd"))[2..] == ["Fri, Feb 5", "$100.00"]
    expect tab.texts(css(".history span"))[1..]
      == ["Returned on Feb 15, 2027", "Returned on Feb 5, 2027"]
  })
}

test "a return isn't corrected by an importer, or from an old screen" with scenarios {
  play(() => {
    acme = acme_firm()
    id = acme.land(1, feb(1))
    acme.give_back(id, feb(15))
    correcting = Server.returns.correct(id, Edit.of(feb(15), feb(5)))
    expect acme.clerk.send(correcting) fails e and e.kind is :forbidden
    acme.correct_return(id, feb(10))
    expect acme.agent.send(correcting) fails e and e.code == "changed_elsewhere"
  })
}
