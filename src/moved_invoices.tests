// How invoices settle a container that has been moved to another importer.
import calls { Seen }
import test_tabs { BrowserTab, css }
import server/scenarios { kill, start }
import ./container_numbers { numbered }
import ./dates { feb }
import ./firms { Firm, Mixup, add_dry_firm, flat_terms, lines_on, mixup, mixup_with_c }
import ./invoice { Line }
import ./invoices
import ./invoicing
import ./main { play }

with scenarios, test_tabs

test "the new importer is billed and the old one credited, in either order, and back again" {
  play(() => {
    Mixup { acme, bolt, b, .. } = mixup()
    first = acme.clerk.send(Server.invoices.issued(acme.issue()))
    expect first.sheet.total == 1000
    bolt.take_over(b)
    expect acme.agent.send(Server.invoicing.unbilled()).map(it => it.amount) == [-600, 300]

    is_credit_first = each(false, true)
    credit = if is_credit_first { 2 } else { 3 }
    if not is_credit_first { expect bolt.settle() == (2, [:own(b, 0, 200)]) }
    expect acme.settle() == (credit, [:moved(b, 600, -600)])
    if is_credit_first { expect bolt.settle() == (3, [:own(b, 0, 200)]) }

    kill()
    start([])
    expect acme.clerk.send(Server.invoices.issued(1)) == first
    expect lines_on(acme.clerk.open_tab("/invoices/{credit}")) == [
      "{numbered(2)}|Landed Feb 20, 2027|Moved to another importer, so it has no charges|Less billed before|$600.00|Amount|-$600.00",
    ]

    acme.take_over(b)
    expect acme.settle() == (4, [:own(b, 0, 600)])
    expect bolt.settle() == (5, [:moved(b, 200, -200)])
    expect acme.agent.send(Server.invoices.list())[..2]
        .map(it => "{it.number} {it.importer} {it.total}")
      == ["5 Bolt -200.00", "4 Acme 600.00"]
  })
}

test "a move there and straight back leaves nothing to invoice" {
  play(() => {
    Mixup { acme, bolt, b, .. } = mixup()
    _ = acme.issue()
    bolt.take_over(b)
    acme.take_over(b)
    for firm in [acme, bolt] {
      expect firm.issue() fails e and e.message == "There's nothing to invoice."
    }
  })
}

test "a move spoils both importers' previews, and one that wasn't billed leaves no line" {
  play(() => {
    Mixup { acme, bolt, a, b } = mixup()
    _ = bolt.land(3, feb(1))
    stale = [Seen.of(acme.preview().receipt), Seen.of(bolt.preview().receipt)]
    bolt.take_over(b)
    for seen in stale {
      expect acme.agent.send(Server.invoicing.issue(seen)) fails e
        and e.message.ends_with("Preview it again.")
    }

    expect acme.settle() == (1, [:own(a, 0, 400)])
  })
}

test "the old importer's line tells nothing of what happened after the move" {
  play(() => {
    Mixup { acme, bolt, a, .. } = mixup()
    _ = acme.issue()
    bolt.take_over(a)
    _ = bolt.issue()
    before = acme.preview()
    expect before.sheet.lines == [
      Line {
        container_id: a,
        number: numbered(1),
        former_number: none,
        landed: feb(15),
        returned: feb(22),
        is_removed: false,
        is_moved: true,
        steps: [],
        billed_before: 400,
        amount: -400,
      },
    ]

    bolt.renumber(a, 7)
    bolt.correct(a, :dry_40, feb(16))
    bolt.take_back(a)
    expect acme.preview() == before
    bolt.remove(a)
    expect acme.preview() == before
    expect bolt.preview().sheet.lines.map(it => (it.is_removed, it.is_moved, it.amount))
      == [(true, false, -100)]
  })
}

test "a line has the number and dates that it left with, even if those were set at another importer" {
  play(() => {
    Mixup { acme, bolt, b, .. } = mixup()
    _ = acme.issue()
    bolt.take_over(b)
    bolt.renumber(b, 7)
    bolt.correct(b, :dry_40, feb(19))
    bolt.give_back(b, feb(27))
    acme.take_over(b)
    bolt.take_over(b)
    line = copy acme.preview().sheet.lines[0]
    expect line.number == numbered(7) and line.former_number == numbered(2)
    expect line.landed == feb(19) and line.returned == feb(27) and line.amount == -600
  })
}

test "what was billed by hand is credited, and the new importer is billed for it" {
  play(() => {
    Mixup { acme, bolt, a, b } = mixup()
    _ = acme.issue(by_hand: feb(22))
    for id in [copy a, copy b] { bolt.take_over(id) }
    expect acme.settle() == (2, [:moved(a, 400, -400), :moved(b, 600, -600)])
    expect bolt.preview(by_hand: feb(22)).by_hand_total == 0
    expect bolt.settle() == (3, [:own(a, 0, 100), :own(b, 0, 200)])
  })
}

test "its page links an agent to all its invoices, and an importer's people to their own" {
  play(() => {
    Mixup { acme, bolt, b, .. } = mixup()
    _ = acme.issue()
    bolt.take_over(b)
    _ = (bolt.issue(), acme.issue())
    (tab, own) = (acme.agent.open_tab("/containers/{b}"), bolt.clerk.open_tab("/containers/{b}"))
    expect tab.texts(css(".billed li")) == [
      "Invoice 1 To Acme · Mar 1, 2027 $600.00",
      "Invoice 2 Mar 1, 2027 $200.00",
      "Credit note 3 To Acme · Mar 1, 2027 -$600.00",
      "Billed $200.00",
      "Not yet billed $100.00",
    ]
    expect own.texts(css(".billed li"))
      == ["Invoice 2 Mar 1, 2027 $200.00", "Billed $200.00", "Not yet billed $100.00"]
    expect not own.screen().contains("Acme")
    tab.click("Credit note 3")
    expect tab.is_visible("Acme is credited with $600.00.")

    // Bolt hasn't been credited yet, and its $200 doesn't count for Acme.
    acme.take_over(b)
    billing = acme.agent.send(Server.invoices.of_container(b))
    expect billing.entries.map(it => it.former_importer) == [none, "Bolt", none]
    expect billing.billed == 0 and billing.unbilled == 800
    expect acme.clerk.send(Server.invoices.of_container(b)).entries.map(it => it.number) == [1, 3]
  })
}

// ## Billed by hand

test "a container that was on another importer's invoice isn't taken as billed by hand" {
  play(() => {
    (Mixup { acme, bolt, a, .. }, c) = mixup_with_c()
    by_hand = each(none, some(feb(26)))
    first = acme.clerk.send(Server.invoices.issued(acme.issue(by_hand: by_hand)))
    expect first.sheet.total == if by_hand is none { 1000 } else { 600 }
    bolt.take_over(a)

    is_credit_first = each(false, true)
    if is_credit_first { expect acme.settle() == (2, [:moved(a, 400, -400)]) }
    expect bolt.preview(by_hand: feb(26)).by_hand_total == 0
    sheet = copy bolt.clerk.send(Server.invoices.issued(bolt.issue(by_hand: feb(26)))).sheet
    expect sheet.lines.map(it => (copy it.container_id, it.amount))
      == [(copy a, 100), (copy c, 500)]
    expect sheet.total == 600
    if not is_credit_first { expect acme.settle() == (3, [:moved(a, 400, -400)]) }
    expect acme.clerk.send(Server.invoices.list())[0].number == if is_credit_first { 2 } else { 3 }
  })
}

test "an invoice that lists such a container doesn't say that it was billed by hand" {
  play(() => {
    Mixup { acme, bolt, a, .. } = mixup()
    _ = acme.issue()
    bolt.take_over(a)
    tab = bolt.clerk.open_tab("/invoices/{bolt.issue(by_hand: feb(22))}")
    expect tab.is_visible(
      "Containers returned by Feb 22, 2027 were billed by hand, apart from those that are listed."
    )
    expect tab.texts(css(".stay b, .total")) == [numbered(1), "Total $100.00"]
  })
}

test "a preview is refused once another importer's invoice has one of its by-hand containers" {
  play(() => {
    (Mixup { acme, bolt, a, .. }, _) = mixup_with_c()
    bolt.take_over(a)
    stale = Seen.of(bolt.preview(by_hand: feb(26)).receipt)
    acme.take_over(a)
    _ = acme.issue()
    bolt.take_over(a)
    expect bolt.agent.send(Server.invoicing.issue(stale)) fails e
      and e.message.ends_with("Preview it again.")
  })
}

test "the preview warns of a moved container that will count as billed by hand" {
  play(() => {
    (Mixup { bolt, a, .. }, _) = mixup_with_c()
    bolt.take_over(a)
    tab = preview_by_hand(bolt)
    expect tab.texts(css(".stay b, .total")) == [numbered(3), "Total $500.00"]
    expect tab.is_visible("$100.00 will count as billed by hand.")
    expect tab.texts(css(".moved-by-hand li")) == ["{numbered(1)} was moved, and counts as $100.00"]
    tab.click("Issue invoice")
    expect tab.texts(css("h1, .total")) == ["Invoice 1", "Total $500.00"]
    expect not tab.screen().contains(numbered(1)) and not tab.screen().contains("was moved")
  })
}

test "a container that cost nothing on another importer's invoice can count as billed by hand" {
  play(() => {
    (Mixup { acme, a, b, .. }, _) = mixup_with_c()
    free = acme.land(4, feb(24))
    acme.give_back(free, feb(26))
    expect acme.settle() == (1, [:own(a, 0, 400), :own(b, 0, 600)])

    dove = add_dry_firm(acme.agent, "Dove", "di", flat_terms)
    dove.take_over(free)
    _ = dove.land(5, feb(27))
    tab = preview_by_hand(dove)
    expect tab.texts(css(".stay b, .total")) == [numbered(5), "Total $20.00"]
    expect tab.is_visible("$30.00 will count as billed by hand.")
    expect tab.texts(css(".moved-by-hand li")) == ["{numbered(4)} was moved, and counts as $30.00"]
  })
}

test "a move there and back needs a new preview, which warns of it" {
  play(() => {
    Mixup { acme, bolt, a, .. } = mixup()
    stale = Seen.of(acme.preview(by_hand: feb(26)).receipt)
    bolt.take_over(a)
    acme.take_over(a)
    expect acme.agent.send(Server.invoicing.issue(stale)) fails e
      and e.message.ends_with("Preview it again.")
    expect preview_by_hand(acme).texts(css(".moved-by-hand li"))
      == ["{numbered(1)} was moved, and counts as $400.00"]
  })
}

test "the warning shows even if that leaves nothing to invoice" {
  play(() => {
    Mixup { bolt, a, .. } = mixup()
    bolt.take_over(a)
    tab = preview_by_hand(bolt)
    expect tab.is_visible("There's nothing to invoice through Feb 28, 2027.")
    expect tab.texts(css(".moved-by-hand a")) == [numbered(1)]
  })
}

test "there's no warning if nothing was moved" {
  play(() => {
    tab = preview_by_hand(mixup_with_c().0.acme)
    expect tab.is_visible("$400.00 will count as billed by hand.")
    expect not tab.screen().contains("was moved")
  })
}

fn preview_by_hand(firm: Firm) -> BrowserTab {
  tab = firm.agent.open_tab("/invoices/new?importer={firm.id}")
  tab.type("Last day", "2027-02-28")
  tab.type("Billed by hand through, if it was", "2027-02-26")
  tab.click("Preview")
  tab
}
