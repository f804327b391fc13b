// Follows the example in README.md, step by step.
import test_tabs { BrowserTab, css, open_tab }
import time { Date }
import server/scenarios { checkpoint, wait }
import ./account { mailed_code, sign_in_by_form }
import ./dates { march }
import ./main { play }

with scenarios, test_tabs

fn add_acme(tab: BrowserTab) {
  tab.click("Importers")
  tab.click("Add importer")
  tab.type("Company name", "Acme")
  tab.click("Add")

  tab.click("Set terms for 40 ft dry")
  tab.click("Save terms")
  tab.click("Set terms for Reefer")
  tab.type("Free days", "2")
  tab.type("Step 1 charge a day", "200")
  tab.type("Charge a day after that", "300")
  tab.click("Save terms")
}

fn record_landing(tab: BrowserTab, kind: Str, number: Str, today: Date, days_ago: Int) {
  tab.click("Record a landing")
  tab.type("For importer", "Acme")
  tab.type("Kind", kind)
  expect tab.value("Landed on") == "{today}"
  tab.type("Landed on", "{today.plus_days(-days_ago) else panic("it's a near date")}")
  tab.type("Container numbers", number)
  tab.click("Record")
}

fn invite_ann_and_become_her(tab: BrowserTab) {
  since = checkpoint()
  tab.click("People")
  tab.click("Invite someone")
  tab.type("Their name", "Ann")
  tab.type("Their email", "ann@example.com")
  tab.type("Works for", "Acme")
  tab.click("Invite")

  tab.visit("/reset#{mailed_code("ann", since)}")
  tab.type("Password", "another-password")
  tab.click("Set password")
  tab.click("Sign in with it")
  sign_in_by_form(tab, "ann", "another-password")
}

test "the README's example gives its figures on any day of the week" {
  set_time_limit(2m)
  day = each(1..=7)
  play(() => {
    wait(24h * (day - 1))
    tab = open_tab("/")
    sign_in_by_form(tab, "admin", "a-password")
    add_acme(tab)
    tab.click("Containers")
    record_landing(tab, "40 ft dry", "CSQU3054383", march(day), 6)
    record_landing(tab, "Reefer", "MSKU9070323", march(day), 2)
    invite_ann_and_become_her(tab)
    for weekend in ["Sat", "Sun"] { tab.type(weekend, "1") }
    tab.click("Update the plan")

    expect tab.texts(css(".steel-box b")) == ["MSKU9070323"]
    expect tab.is_visible("Empty it today. If it's still out tomorrow, that day costs $200.00.")
    expect tab.texts(css(".turns a")) == ["MSKU9070323", "CSQU3054383"]
    expect tab.texts(css(".turns .clock")) == ["Step 1 · 1 day late", "Step 1 · 2 days late"]
    expect tab.texts(css(".cost small")) == ["$200.00 so far", "$150.00 so far"]
    expect tab.texts(css(".stats dt + dd")) == ["2", "$350.00", "$75.00"]
    expect tab.is_visible("$125.00 less than oldest first")
  })
}
