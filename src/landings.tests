import server/scenarios
import ./container_numbers { numbered }
import ./dates { feb, march }
import ./firms { acme_firm, add_firm }
import ./main { play }

test "a landing needs terms, and a date in the past year" with scenarios {
  play(() => {
    acme = acme_firm()
    for (date, kind, refusal) in [
      (march(2), Kind.dry_40, "A landing can't be recorded ahead of time."),
      (Date { ..feb(28), year: 2026 }, Kind.dry_40, "That's over a year ago. Check the date."),
      (march(1), Kind.dry_20, "Set Acme's terms for this kind first, under Importers."),
    ] {
      arrival = acme.arrival(numbered(1), date, kind: kind)
      expect acme.agent.send(Server.landings.record(arrival)) fails e and e.message == refusal
    }
  })
}

test "a container that's out can't land again, and nor does the rest of its batch" with scenarios {
  play(() => {
    acme = acme_firm()
    rival = add_firm(acme.agent, "Rival", "bo")
    _ = acme.land(2, feb(20))
    both = rival.arrival("{numbered(1)} {numbered(2)}", feb(each(10, 25)))
    expect rival.agent.send(Server.landings.record(both)) fails e
      and e.message == "{numbered(2)} is already recorded as out with Acme on some of those days."
    _ = rival.land(1, feb(25))
  })
}
