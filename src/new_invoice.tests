// Issuing an invoice on the page, and while other things are happening.
import calls { Edit, Seen }
import tasks
import test_tabs { css }
import server/scenarios { wait }
import ./closures
import ./container_numbers { numbered }
import ./dates { feb }
import ./firms { Firm, Yard, acme_yard, add_firm, invited }
import ./invoices
import ./invoicing
import ./main { play }

with scenarios

// ## On the page

test "an agent previews and issues a first invoice, and then a credit note" with test_tabs {
  play(() => {
    acme = copy acme_yard().acme
    tab = acme.agent.open_tab("/invoices")
    tab.click("New invoice")
    expect tab.value("Last day") == "2027-03-01"
    tab.type("Importer", "Acme")
    tab.click("Preview")
    expect tab.texts(css(".total")) == ["Total $1,200.00"]

    // A preview goes as soon as it isn't what the form says.
    tab.type("Last day", "2027-02-28")
    expect not tab.is_visible("Issue invoice")
    tab.type("Billed by hand through, if it was", "2027-02-22")
    tab.click("Preview")
    expect tab.texts(css(".stay b")) == [numbered(2)]
    expect tab.is_visible("$400.00 will count as billed by hand.")
    tab.click("Issue invoice")
    expect tab.texts(css("h1, .total")) == ["Invoice 1", "Total $600.00"]

    tab.visit("/invoices/new?importer={acme.id}")
    expect tab.is_visible("It has been invoiced through Feb 28, 2027.")
    expect not tab.is_visible("Billed by hand through, if it was")
    tab.type("Last day", "2027-03-02")
    tab.click("Preview")
    expect tab.is_visible("The last day can't be after today.")
    tab.type("Last day", "2027-02-28")
    tab.click("Preview")
    expect tab.is_visible("There's nothing to invoice through Feb 28, 2027.")
    expect not tab.is_visible("Issue invoice")

    acme.agent.send(Server.closures.excuse(feb(21), none, "Fog"))
    tab.click("Preview")
    expect tab.is_visible("Credit note preview")
    tab.click("Issue credit note")
    expect tab.texts(css("h1, .total")) == ["Credit note 2", "Total -$300.00"]
  })
}

test "an agent whose preview is out of date is told, and previews it again" with test_tabs {
  play(() => {
    Yard { acme, a, .. } = acme_yard()
    tab = invited("hal", :agent).0.open_tab("/invoices/new?importer={acme.id}")
    tab.type("Last day", "2027-02-28")
    tab.click("Preview")
    acme.correct_return(a, feb(23))
    wait(5s)
    expect tab.texts(css(".total")) == ["Total $1,000.00"]
    tab.click("Issue invoice")
    expect tab.screen().contains("Preview it again.")
    expect acme.agent.send(Server.invoices.list()).is_empty()

    tab.click("Preview")
    tab.click("Issue invoice")
    expect tab.texts(css("h1, .total")) == ["Invoice 1", "Total $1,200.00"]
    expect tab.texts(css(".facts dd")).last() == "hal"
  })
}

// ## At the same time

test "two agents who issue one preview at once make one invoice" {
  play(() => {
    Yard { acme, a, .. } = acme_yard()
    acme.correct_return(a, feb(23))
    desks = [copy acme, Firm { ..acme, agent: invited("hal", :agent).0 }]
    seen = desks.map(desk => Seen.of(desk.preview().receipt))
    simulate(only: [], () => {
      statuses =
        tasks.map_index(2, i => desks[i].agent.post_call(Server.invoicing.issue(seen[i])).status())
      expect statuses.sorted() == [200, 400]
      expect acme.clerk.send(Server.invoices.list()).map(it => (it.number, it.total)) == [(1, 1200)]
    })
  })
}

test "two importers' invoices that race with a closure get the first numbers, or are refused" {
  play(() => {
    acme = copy acme_yard().acme
    firms = [copy acme, add_firm(invited("hal", :agent).0, "Bolt", "bo")]
    _ = firms[1].land(4, feb(22))
    seen = firms.map(firm => Seen.of(firm.preview().receipt))
    simulate(only: [], () => {
      statuses = tasks.map_index(3, i => if i < 2 {
        firms[i].agent.post_call(Server.invoicing.issue(seen[i])).status()
      } else {
        acme.agent.post_call(Server.closures.excuse(feb(21), none, "Fog")).status()
      })

      // The closure is before Bolt's landing, so it can only spoil Acme's preview.
      expect statuses == [200, 200, 200] or statuses == [400, 200, 200]
      listed = acme.agent.send(Server.invoices.list())
      expect listed.map(it => it.number) == if statuses[0] == 200 { [2, 1] } else { [1] }
      expect listed.sum(it => it.total) == if statuses[0] == 200 { 1300 } else { 300 }
      expect acme.preview().sheet.total == if statuses[0] == 200 { -300 } else { 700 }
    })
  })
}

test "a request that's sent twice makes one invoice, even if the server crashes" {
  play(() => {
    acme = copy acme_yard().acme
    seen = Seen.of(acme.preview().receipt)
    same_call = acme.agent.with_header("idempotency-key", "february")
    _ = simulate(() => same_call.post_call(Server.invoicing.issue(seen)))
    expect same_call.send(Server.invoicing.issue(seen)) == 1
    expect acme.agent.post_call(Server.invoicing.issue(seen)).status() == 400
    expect acme.clerk.send(Server.invoices.list()).map(it => (it.number, it.total)) == [(1, 1000)]
  })
}

test "an invoice is issued once, whatever the network does" with test_tabs {
  play(() => {
    acme = copy acme_yard().acme
    tab = acme.agent.open_tab("/invoices/new?importer={acme.id}")
    tab.click("Preview")
    tab.set_network(each(:lost_request(1), :lost_reply(1), :repeat(5s)))
    tab.click("Issue invoice")
    wait(45s)
    expect tab.texts(css("h1")) == ["Invoice 1"]
      and acme.clerk.send(Server.invoices.list()).size == 1
  })
}
