import calls { Edit }
import test_tabs { BrowserTab, css }
import server/scenarios { kill, start }
import ./closures
import ./container_numbers { numbered }
import ./dates { feb, march }
import ./firms { Yard, acme_yard, add_firm, lines_on, move_west, set_port }
import ./importers
import ./invoicing
import ./main { play }
import ./port_settings { PortSettings }

with scenarios, test_tabs

test "an invoice shows who it's from and to, and how each line adds up" {
  play(() => {
    acme = copy acme_yard().acme
    tab = acme.clerk.open_tab("/invoices")
    expect tab.is_visible("No invoices have been issued.") and tab.is_disabled("Download CSV")
    set_port(PortSettings { name: "Mombasa" })
    _ = acme.issue()

    tab.visit("/containers")
    tab.click("Invoices")
    expect tab.texts(css("tbody td")) == ["Invoice 1", "Mar 1, 2027", "Feb 28, 2027", "$1,000.00"]
    tab.click("Invoice 1")
    expect tab.texts(css(".facts dd")) == ["Mombasa", "Acme", "Feb 28, 2027", "Mar 1, 2027", "gus"]
    steps = "2 days at $50.00|$100.00|3 days at $100.00|$300.00"
    expect lines_on(tab) == [
      "{numbered(1)}|Landed Feb 15, 2027|Returned Feb 22, 2027|{steps}|Less billed before|$0.00|Amount|$400.00",
      "{numbered(2)}|Landed Feb 20, 2027|{steps}|1 day at $200.00|$200.00|Less billed before|$0.00|Amount|$600.00",
    ]
    expect tab.texts(css(".total")) == ["Total $1,000.00"]
  })
}

test "credit notes are negative in the list and its download, which have the latest first" {
  play(() => {
    acme = copy acme_yard().acme
    _ = acme.issue()
    acme.agent.send(Server.closures.excuse(feb(21), none, "Fog"))
    _ = acme.issue()
    acme.count_all_again()
    _ = acme.issue()

    tab = acme.agent.open_tab("/invoices")
    expect tab.texts(css(".issued tbody a")) == ["Invoice 3", "Credit note 2", "Invoice 1"]
    expect tab.texts(css(".issued td:last-child")) == ["$300.00", "-$300.00", "$1,000.00"]
    tab.click("Download CSV")
    expect tab.downloads()[0].text().lines()[1..] == [
      "3,Invoice,Acme,2027-03-01,2027-02-28,300.00",
      // A sign gets its row quoted.
      `"2","Credit note","Acme","2027-03-01","2027-02-28","-300.00"`,
      "1,Invoice,Acme,2027-03-01,2027-02-28,1000.00",
    ]
  })
}

test "an importer's people see only their own invoices, and can't preview or issue any" {
  play(() => {
    Yard { acme, b, .. } = acme_yard()
    bolt = add_firm(acme.agent, "Bolt", "bo")
    _ = acme.issue()
    acme.remove(b)
    _ = bolt.land(2, feb(20))
    _ = bolt.issue()
    receipt = copy acme.preview().receipt
    expect acme.clerk.send(Server.invoicing.preview(receipt.request)) fails e
      and e.kind is :forbidden
    expect acme.clerk.send(Server.invoicing.issue(calls.Seen.of(receipt))) fails e
      and e.kind is :forbidden
    _ = acme.issue()

    expect acme.agent.send(Server.invoices.list()).map(it => "{it.number} {it.importer} {it.total}")
      == ["3 Acme -600.00", "2 Bolt 600.00", "1 Acme 1000.00"]
    for number in [2, 4, 0] {
      expect acme.clerk.send(Server.invoices.issued(number)) fails e
        and e.kind is :not_found
        and e.message == "There's no such invoice."
    }

    tab = acme.clerk.open_tab("/invoices")
    expect tab.texts(css("tbody a")) == ["Credit note 3", "Invoice 1"]
    expect not tab.is_visible("New invoice")
    tab.click("Credit note 3")
    expect tab.is_visible("Acme is credited with $600.00.")
    expect lines_on(tab) == [
      "{numbered(2)}|Landed Feb 20, 2027|Removed, so it has no charges|Less billed before|$600.00|Amount|-$600.00",
    ]
  })
}

test "an invoice keeps its names and numbers, and the next has the new ones" {
  play(() => {
    Yard { acme, a, .. } = acme_yard()
    first = acme.clerk.send(Server.invoices.issued(acme.issue()))
    _ = acme.agent.send(Server.importers.rename(acme.id, Edit.of("Acme", "Acme Foods")))
    set_port(PortSettings { name: "Mombasa" })
    acme.renumber(a, 7)
    acme.wait_until(march(2))
    tab = acme.clerk.open_tab("/invoices/{acme.issue()}")
    expect tab.texts(css("h1, .total")) == ["Invoice 2", "Total $0.00"]
    expect tab.texts(css(".facts dd"))
      == ["Mombasa", "Acme Foods", "Feb 28, 2027", "Mar 2, 2027", "gus"]
    expect tab.texts(css(".stay > *")) == [
      numbered(7),
      "Landed Feb 15, 2027",
      "Returned Feb 22, 2027",
      "Billed before as {numbered(1)}",
    ]
    expect acme.issue() fails e and e.message == "There's nothing to invoice."
    tab.close()

    acme.agent.send(Server.closures.excuse(feb(21), none, "Fog"))
    kill()
    start([])
    expect acme.clerk.send(Server.invoices.issued(1)) == first
    expect first.sheet.importer == "Acme" and first.sheet.lines[0].number == numbered(1)
  })
}

test "an invoice prints without the menus, and fits a phone" {
  play(() => {
    acme = copy acme_yard().acme
    tab = acme.clerk.open_tab("/invoices/{acme.issue(by_hand: feb(22))}")
    expect tab.is_visible(
      "Containers returned by Feb 22, 2027 were billed by hand, and aren't listed."
    )
    tab.resize(320, 700)
    expect not tab.overflows_horizontally(css("html"))
    tab.set_printing(true)
    expect tab.is_visible("Invoice 1") and tab.is_visible(numbered(2))
    expect ["Invoices", "Print", "Sign out", "Return First"].all(it => not tab.is_visible(it))
  })
}

test "agents see what each importer hasn't been invoiced, through today" {
  play(() => {
    Yard { acme, b, .. } = acme_yard()
    _ = add_firm(acme.agent, "Bolt", "bo")
    tab = acme.agent.open_tab("/invoices")
    expect tab.texts(css(".unbilled td"))
      == ["Acme", "Never", "$1,200.00", "Bolt", "Never", "$0.00"]
    _ = acme.issue(by_hand: feb(22))
    tab.reload()
    expect tab.texts(css(".unbilled td"))[..3] == ["Acme", "Feb 28, 2027", "$200.00"]
    acme.remove(b)
    tab.reload()
    expect tab.texts(css(".unbilled td"))[2] == "-$600.00"
    tab.click(css(".unbilled a", text: "Acme"))
    tab.click("Preview")
    expect tab.texts(css(".total")) == ["Total -$600.00"]

    expect acme.clerk.open_tab("/invoices").count(css(".unbilled")) == 0
    expect acme.clerk.send(Server.invoicing.unbilled()) fails e and e.kind is :forbidden
  })
}

test "a container's page links to its invoices, and shows what's been billed and what hasn't" {
  play(() => {
    Yard { acme, b, c, .. } = acme_yard()
    _ = acme.issue()
    tab = acme.clerk.open_tab("/containers/{c}")
    expect tab.texts(css(".billed li")) == ["Billed $0.00", "Not yet billed $0.00"]
    tab.visit("/containers/{b}")
    expect tab.texts(css(".bill li")).last() == "Total $800.00"
    expect tab.texts(css(".billed li"))
      == ["Invoice 1 Mar 1, 2027 $600.00", "Billed $600.00", "Not yet billed $200.00"]
    tab.click("Invoice 1")
    expect tab.address() == "/invoices/1"

    expect add_firm(acme.agent, "Bolt", "bo").clerk.send(Server.invoices.of_container(b)) fails e
      and e.message == "There's no such container. It may have been removed."
  })
}

test "a container's page shows what was billed by hand, and what was credited since" {
  play(() => {
    Yard { acme, a, .. } = acme_yard()
    _ = acme.issue(by_hand: feb(22))
    acme.agent.send(Server.closures.excuse(feb(21), none, "Fog"))
    tab = acme.clerk.open_tab("/containers/{a}")
    by_hand = "Invoice 1 Billed by hand $400.00"
    expect tab.texts(css(".billed li")) == [by_hand, "Billed $400.00", "Not yet billed -$100.00"]
    _ = acme.issue()
    tab.reload()
    expect tab.texts(css(".billed li"))
      == [by_hand, "Credit note 2 Mar 1, 2027 -$100.00", "Billed $300.00", "Not yet billed $0.00"]
  })
}

// Amounts that were billed for the day that comes back aren't credited, and aren't billed again.
test "after the time zone moves west, the next invoice waits for the last one's last day" {
  play(() => {
    acme = copy acme_yard().acme
    _ = acme.issue(last_day: march(1))
    move_west()
    expect acme.issue(last_day: feb(28)) fails e and e.message.contains("previous invoice")
    expect acme.issue(last_day: march(1)) fails e and e.message.contains("after today")
    expect acme.agent.send(Server.invoicing.unbilled())[0].amount == -200
    acme.wait_until(march(2))
    expect acme.clerk.send(Server.invoices.issued(acme.issue(last_day: march(2)))).sheet.total
      == 200
  })
}
