import calls { Edit }
import server/scenarios { kill, start }
import ../share/terms { Money }
import ./closures
import ./container_numbers { numbered }
import ./dates { feb, march }
import ./firms { Firm, Yard, acme_firm, acme_yard, add_firm }
import ./importers
import ./invoice { Line, StepCharge }
import ./main { play }

with scenarios

fn steps(pairs: [(Int, Int)]) -> List<StepCharge> {
  pairs.map(((days, dollars)) => StepCharge { days, rate: Money.units(dollars * 100) })
}

test "a preview has a line for each of the importer's containers that has charges" {
  play(() => {
    Yard { acme, a, b, .. } = acme_yard()
    _ = add_firm(acme.agent, "Bolt", "bo").land(4, feb(1))
    expect acme.preview().sheet.lines == [
      Line {
        container_id: a,
        number: numbered(1),
        former_number: none,
        landed: feb(15),
        returned: feb(22),
        is_removed: false,
        steps: steps([(2, 50), (3, 100)]),
        billed_before: 0,
        amount: 400,
      },
      Line {
        container_id: b,
        number: numbered(2),
        former_number: none,
        landed: feb(20),
        returned: none,
        is_removed: false,
        steps: steps([(2, 50), (3, 100), (1, 200)]),
        billed_before: 0,
        amount: 600,
      },
    ]
    expect acme.preview(last_day: march(2)) fails e
      and e.message == "The last day can't be after today."
  })
}

test "lines go by landing date and then number, and leave out a return after the last day" {
  play(() => {
    acme = acme_firm()
    _ = (acme.land(2, feb(10)), acme.land(1, feb(10)), acme.land(4, feb(21)))
    acme.give_back(acme.land(3, feb(9)), feb(15))
    expect acme.preview(last_day: feb(14)).sheet.lines
        .map(it => (copy it.number, it.returned, it.amount))
      == [(numbered(3), none, 200), (numbered(1), none, 100), (numbered(2), none, 100)]
    expect acme.preview(last_day: feb(15)).sheet.lines[0].returned == feb(15)
  })
}

test "another invoice is refused for an earlier day, the same day or one to come" {
  play(() => {
    Yard { acme, a, b, .. } = acme_yard()
    expect acme.settle() == (1, [:own(a, 0, 400), :own(b, 0, 600)])
    expect acme.issue(last_day: feb(27)) fails e and e.message.contains("is 2027-02-28")
    expect acme.issue() fails e and e.message == "There's nothing to invoice."
    expect acme.issue(last_day: march(2)) fails e and e.message.contains("after today")

    // The dates are tested again, whatever the browser says it previewed.
    var forged = copy acme.preview().receipt
    forged.request.last_day = each(feb(27), march(2))
    expect acme.agent.send(Server.invoicing.issue(Seen.of(forged))) fails e
      and e.field == "last_day"
  })
}

test "a container that's still out is billed in parts, across a restart" {
  play(() => {
    Yard { acme, b, .. } = acme_yard()
    _ = acme.issue()
    kill()
    start([])
    acme.wait_until(march(3))
    acme.give_back(b, march(3))
    acme.wait_until(march(5))

    expect acme.preview(last_day: march(2)).sheet.lines[0].returned is none
    expect acme.settle(last_day: march(2)) == (2, [:own(b, 600, 400)])
    expect acme.preview(last_day: march(5)).sheet.lines[0].returned == march(3)
    expect acme.settle(last_day: march(5)) == (3, [:own(b, 1000, 200)])
  })
}

test "a day that's excused is credited, and billed again once it counts again" {
  play(() => {
    Yard { acme, a, b, .. } = acme_yard()
    _ = acme.issue()
    acme.agent.send(Server.closures.excuse(feb(21), none, "Fog"))
    expect acme.preview(last_day: march(1)).sheet.lines.map(it => (copy it.container_id, it.amount))
      == [(copy a, -100)]
    expect acme.settle() == (2, [:own(a, 400, -100), :own(b, 600, -200)])
    acme.count_all_again()
    expect acme.settle() == (3, [:own(a, 300, 100), :own(b, 400, 200)])
  })
}

test "a return that's taken back and a corrected landing are settled" {
  play(() => {
    Yard { acme, a, b, .. } = acme_yard()
    _ = acme.issue()
    acme.take_back(a)
    acme.correct(b, :dry_40, march(1))
    expect acme.settle() == (2, [:own(a, 400, 1200), :own(b, 600, -600)])
  })
}

test "terms that are applied to a container that has been billed are settled" {
  play(() => {
    Yard { acme, a, .. } = acme_yard()
    _ = acme.issue()
    acme.set_terms(:dry_40, firms.lenient_terms)
    acme.apply_terms(a, firms.lenient_terms)
    expect acme.settle() == (2, [:own(a, 400, -300)])
  })
}

test "a preview can't be issued once anything on it has changed, even if its total hasn't" {
  play(() => {
    Yard { acme, a, .. } = acme_yard()
    stale = Seen.of(acme.preview().receipt)
    if each(true, false) {
      acme.correct_return(a, feb(23))
    } else {
      _ = acme.agent.send(Server.importers.rename(acme.id, Edit.of("Acme", "Apex")))
    }

    expect acme.agent.send(Server.invoicing.issue(stale)) fails e
      and e.message.ends_with("Preview it again.")
    expect acme.issue() == 1
  })
}

test "a preview outlasts midnight, and another importer's invoice" {
  play(() => {
    acme = copy acme_yard().acme
    seen = Seen.of(acme.preview().receipt)
    bolt = add_firm(acme.agent, "Bolt", "bo")
    _ = bolt.land(4, feb(1))
    expect bolt.issue() == 1
    acme.wait_until(march(2))
    expect acme.agent.send(Server.invoicing.issue(seen)) == 2
  })
}

test "a preview is used up, even if the same amounts fall due again" {
  play(() => {
    acme = copy acme_yard().acme
    _ = acme.issue()
    acme.agent.send(Server.closures.excuse(feb(21), none, "Fog"))
    first = acme.preview()
    _ = acme.issue()
    acme.count_all_again()
    _ = acme.issue()
    acme.agent.send(Server.closures.excuse(feb(21), none, "Fog"))
    expect acme.preview().sheet == first.sheet
    expect acme.agent.send(Server.invoicing.issue(Seen.of(first.receipt))) fails e
      and e.message.ends_with("Preview it again.")
  })
}

test "a container that was billed to the wrong importer is billed to the right one, and credited" {
  play(() => {
    Yard { acme, b, .. } = acme_yard()
    bolt = add_firm(acme.agent, "Bolt", "bo")
    _ = acme.issue()
    acme.remove(b)
    moved = bolt.land(2, feb(20))
    expect bolt.settle() == (2, [:own(moved, 0, 600)])

    line = copy acme.preview().sheet.lines[0]
    expect line.is_removed and line.number == numbered(2) and line.steps.is_empty()
    expect acme.settle() == (3, [:removed(b, 600, -600)])
    expect acme.preview().sheet.lines.is_empty()
  })
}

test "a removed container's line has its number and dates as they last were" {
  play(() => {
    Yard { acme, a, c, .. } = acme_yard()
    _ = acme.issue()
    acme.renumber(a, 9)
    acme.correct(a, :dry_40, feb(16))
    has_landed_again = each(true, false)
    if has_landed_again { _ = acme.land(9, march(1)) } else { acme.take_back(a) }

    acme.remove(a)

    // One that was never billed leaves no line.
    acme.take_back(c)
    acme.remove(c)
    expect acme.preview().sheet.lines == [
      Line {
        container_id: a,
        number: numbered(9),
        former_number: numbered(1),
        landed: feb(16),
        returned: if has_landed_again { feb(22) } else { none },
        is_removed: true,
        steps: [],
        billed_before: 400,
        amount: -400,
      },
    ]
  })
}

test "a number that's corrected gets one line, if it had been billed and still differs" {
  play(() => {
    Yard { acme, a, b, c } = acme_yard()
    _ = acme.issue()
    for (id, serial) in [(copy a, 7), (copy a, 8), (copy b, 6), (copy b, 2), (copy c, 9)] {
      acme.renumber(id, serial)
    }

    line = copy acme.preview().sheet.lines[0]
    expect line.number == numbered(8) and line.former_number == numbered(1)
    expect acme.settle() == (2, [:own(a, 400, 0)])
    expect acme.issue() fails e and e.message == "There's nothing to invoice."
  })
}

test "what was billed by hand gets no line, and later changes to it are settled" {
  play(() => {
    Yard { acme, a, b, .. } = acme_yard()
    expect acme.preview(by_hand: feb(21)).sheet.total == 1000
    expect acme.issue(by_hand: march(1)) fails e and e.field == "by_hand_through"

    first = acme.preview(by_hand: feb(22))
    expect first.sheet.lines.map(it => (copy it.container_id, it.amount)) == [(copy b, 600)]
    expect first.sheet.total == 600 and first.by_hand_total == 400
    expect acme.issue(by_hand: feb(22)) == 1

    acme.agent.send(Server.closures.excuse(feb(21), none, "Fog"))
    expect acme.issue(by_hand: feb(22)) fails e and e.message.contains("only the first")
    expect acme.settle() == (2, [:own(a, 400, -100), :own(b, 600, -200)])
  })
}

test "a corrected number that was billed by hand gets a line, and so does a stay recorded late" {
  play(() => {
    Yard { acme, a, c, .. } = acme_yard()
    _ = acme.issue(by_hand: feb(28))
    acme.renumber(a, 7)
    acme.renumber(c, 8)
    late = acme.land(4, feb(1))
    acme.give_back(late, feb(4))
    expect acme.preview().sheet.lines.map(it => it.former_number) == [none, numbered(1)]
    expect acme.settle() == (2, [:own(late, 0, 50), :own(a, 400, 0)])
  })
}

test "a first invoice is refused if it has only what was billed by hand, or if that has changed" {
  play(() => {
    Yard { acme, a, .. } = acme_yard()
    expect acme.issue(last_day: feb(22), by_hand: feb(22)) fails e
      and e.message == "There's nothing to invoice."

    stale = Seen.of(acme.preview(by_hand: feb(22)).receipt)
    acme.correct_return(a, feb(21))
    expect acme.agent.send(Server.invoicing.issue(stale)) fails e
      and e.message.ends_with("Preview it again.")
    expect acme.issue(by_hand: feb(22)) == 1
  })
}
