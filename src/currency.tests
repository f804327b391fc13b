// The port's currency, once the page's script has run. test/currency.py covers the time before.
import calls { Edit }
import test_tabs { BrowserTab }
import server/scenarios
import ./dates { feb }
import ./firms { Mixup, mixup, set_port }
import ./main { play }
import ./port_settings { PortSettings }
import ./unloading

with scenarios, test_tabs

fn expect_rupees(tab: BrowserTab) {
  expect tab.screen().contains("₹") and not tab.screen().contains("$")
}

test "every screen and download with an amount has the port's currency" {
  play(() => {
    set_port(PortSettings { currency: :inr })
    Mixup { acme, bolt, a, b } = mixup()
    acme.clerk.send(Server.unloading.set_emptied(acme.land(3, feb(24)), true))
    bolt.take_over(a)
    acme.take_over(a)

    office = acme.agent.open_tab("/invoices/new?importer={acme.id}")
    office.type("Billed by hand through, if it was", "2027-02-26")
    office.click("Preview")
    expect_rupees(office)
    _ = acme.issue()
    for path in ["/importers", "/importers/{acme.id}?tab=plan", "/importers/{acme.id}"] {
      office.visit(path)
      expect_rupees(office)
    }

    office.click("Edit terms for 40 ft dry")
    expect_rupees(office)

    own = acme.clerk.open_tab("/")
    expect_rupees(own)
    own.click("Terms")
    expect_rupees(own)

    for tab in [office, own] {
      for path in ["/containers", "/containers/{b}", "/invoices/1", "/returned", "/invoices"] {
        tab.visit(path)
        expect_rupees(tab)
        if tab.is_visible("Download CSV") { tab.click("Download CSV") }
      }

      expect tab.downloads().map(it => it.text().lines()[0].ends_with("(INR)")) == [true, true]
    }
  })
}
