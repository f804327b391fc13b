// Searching and filtering the lists.
import test_tabs { BrowserTab, css }
import server/scenarios { wait }
import ../share/terms { Kind }
import ./closures
import ./container_numbers { numbered }
import ./dates { feb }
import ./firms { Firm, Mixup, acme_firm, lenient_terms, mixup, mixup_with_c }
import ./main { play }

with scenarios, test_tabs

// It has one container of each kind, numbered from 1 in the kinds' order. If they're back, each
// cost 300.
fn one_of_each(are_back: Bool) -> Firm {
  cole = acme_firm()
  for i, kind in Kind.all {
    cole.set_terms(kind, lenient_terms)
    id = cole.land(i + 1, feb(15), kind: kind)
    if are_back { cole.give_back(id, feb(24)) }
  }

  cole
}

// This leaves out the second table under Invoices.
const rows = "tbody:not(.unbilled *) tr"

// Returns the links in the rows that are found.
fn search(tab: BrowserTab, words: Str) -> List<Text> {
  tab.type(css("input[type=search]:not(.unbilled *)"), words)
  wait(1s)
  tab.texts(css("{rows} a"))
}

fn filter_by(tab: BrowserTab, heading: Str, label: Str) {
  tab.click("Filter by {heading}")
  tab.click(css("label", showing: label))
  tab.press("escape")
}

test "a returned container is found by its kind, and the totals follow" {
  play(() => {
    tab = one_of_each(true).clerk.open_tab("/returned")
    expect search(tab, "flat rack") == [numbered(4)]
    expect tab.texts(css(".stats dt + dd")) == ["1", "0", "$300.00"]
    expect search(tab, "40 ft dry").has(numbered(2))
  })
}

test "filtering by kind gives that kind alone, in the totals and the download too" {
  play(() => {
    tab = one_of_each(true).clerk.open_tab("/returned")
    filter_by(tab, "Kind", "20 ft dry")
    expect tab.texts(css("tbody a")) == [numbered(1)]
    expect tab.texts(css(".stats dt + dd")) == ["1", "0", "$300.00"]
    tab.click("Download CSV")
    expect tab.downloads()[0].text().lines()[1..]
      == ["{numbered(1)},Acme,20 ft dry,Petrel,2027-02-15,2027-02-24,3,300.00"]
  })
}

test "the containers that are out can be filtered by each kind" {
  play(() => {
    (tab, kind) = (one_of_each(false).agent.open_tab("/containers"), Kind.all[each(0..4)])
    filter_by(tab, "Kind", kind.label)
    expect tab.texts(css("tbody small")) == ["{kind.label} · Petrel"]
  })
}

test "filtering the containers that are out by importer leaves the totals as they were" {
  play(() => {
    tab = mixup_with_c().0.acme.agent.open_tab("/containers")
    filter_by(tab, "Importer", "Bolt")
    expect tab.texts(css("tbody a")) == [numbered(3)]
    expect tab.texts(css(".stats dt + dd")) == ["2", "2", "$1,500.00", "$400.00"]
  })
}

test "filtering the invoices by importer gives that importer's alone in the download" {
  play(() => {
    (Mixup { acme, bolt, .. }, _) = mixup_with_c()
    _ = (acme.issue(), bolt.issue())
    tab = acme.agent.open_tab("/invoices")
    filter_by(tab, "Importer", "Bolt")
    tab.click("Download CSV")
    expect tab.downloads()[0].text().lines()[1..] == ["2,Invoice,Bolt,2027-03-01,2027-02-28,500.00"]
  })
}

test "an invoice or a credit note is found by its name" {
  play(() => {
    Mixup { acme, bolt, b, .. } = mixup()
    _ = acme.issue()
    bolt.take_over(b)
    _ = acme.issue()
    tab = acme.clerk.open_tab("/invoices")
    expect search(tab, "credit note") == ["Credit note 2"]
    expect tab.texts(css("td:last-child")) == ["-$600.00"]
    expect search(tab, "Invoice 1").has("Invoice 1")
  })
}

// These are taken from the page, so a kind or a name that's added later is tried too.
test "in each list, every kind and name that a row shows finds that row" {
  set_time_limit(2m)
  play(() => {
    path = each("/containers", "/returned", "/invoices", "/importers")
    cole = one_of_each(path != "/containers")
    _ = cole.issue()
    cole.agent.send(Server.closures.excuse(feb(21), none, "Fog"))
    _ = cole.issue()

    tab = cole.agent.open_tab(path)
    links = search(tab, "")
    expect not links.is_empty()
    for i, link in links {
      _ = search(tab, "")
      labels = tab.texts(css("{rows}:nth-child({i + 1}) :is(a, small, .status)"))
      for words in labels.flat_map(label => label.split_text(" · ").map(it => Text(it))) {
        expect search(tab, words).has(link)
      }
    }
  })
}
