import server/scenarios
import ../share/terms
import ./container_numbers { numbered }
import ./dates { feb, march }
import ./firms { Firm, acme_firm, add_firm }
import ./invoice { Line, StepCharge }
import ./main { play }

with scenarios

// Acme's three containers, as the ticket has them. Their serial numbers are 1, 2 and 3.
pub data Yard { acme: Firm, a: Text, b: Text, c: Text }

pub fn acme_yard() -> Yard {
  acme = acme_firm()
  (b, c, a) = (acme.land(2, feb(20)), acme.land(3, feb(24)), acme.land(1, feb(15)))
  acme.give_back(a, feb(22))
  acme.give_back(c, feb(26))
  Yard { acme, a, b, c }
}

pub fn preview_for(firm: Firm, last_day: Date = feb(28)) -> Contents {
  firm.agent.send(Server.invoicing.preview(Request { importer_id: firm.id, last_day }))
}

fn steps(pairs: [(Int, Int)]) -> List<StepCharge> {
  pairs.map(((days, dollars)) => StepCharge { days, rate: terms.Money.units(dollars * 100) })
}

test "a preview has a line for each of the importer's containers that has charges" {
  play(() => {
    Yard { acme, a, b, .. } = acme_yard()
    _ = add_firm(acme.agent, "Bolt", "bo").land(4, feb(1))
    expect preview_for(acme).lines == [
      Line {
        container_id: a,
        number: numbered(1),
        landed: feb(15),
        returned: feb(22),
        steps: steps([(2, 50), (3, 100)]),
        amount: 400,
      },
      Line {
        container_id: b,
        number: numbered(2),
        landed: feb(20),
        returned: none,
        steps: steps([(2, 50), (3, 100), (1, 200)]),
        amount: 600,
      },
    ]
    expect preview_for(acme, last_day: march(2)) fails e
      and e.message == "The last day can't be after today."
  })
}

test "lines go by landing date and then number, and leave out a return after the last day" {
  play(() => {
    acme = acme_firm()
    _ = (acme.land(2, feb(10)), acme.land(1, feb(10)), acme.land(4, feb(21)))
    acme.give_back(acme.land(3, feb(9)), feb(15))
    expect preview_for(acme, last_day: feb(14)).lines
        .map(it => (copy it.number, it.returned, it.amount))
      == [(numbered(3), none, 200), (numbered(1), none, 100), (numbered(2), none, 100)]
    expect preview_for(acme, last_day: feb(15)).lines[0].returned == feb(15)
  })
}
