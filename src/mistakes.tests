// Whatever an agent got wrong about a stay, they can make the bills say what really happened.
import calls { Edit, Seen }
import server/scenarios
import ../share/terms { Kind }
import ./container { Landing }
import ./container_numbers { numbered }
import ./containers
import ./dates { feb }
import ./firms { Firm, acme_firm, add_firm }
import ./landings { Arrival }
import ./main { play }

type Mistake = missed | importer | number | kind | landing_date | early_return | late_return

// The days are in February.
fn record_stay(firm: Firm, serial: Int, kind: Kind, landed: Int, returned: Int) -> Text {
  arrival = firm.arrival(numbered(serial), feb(landed), kind: kind)
  copy firm.agent.send(Server.landings.record(Arrival { ..arrival, returned: feb(returned) }))[0]
}

// In truth, Acme had container 1, a 40 ft dry one, from the 10th through the 15th.
fn make_mistake(mistake: Mistake, acme: Firm, rival: Firm) -> Text {
  match mistake {
    :missed => ""
    :importer => record_stay(rival, 1, :dry_40, 10, 15)
    :number => record_stay(acme, 2, :dry_40, 10, 15)
    :kind => record_stay(acme, 1, :reefer, 10, 15)
    :landing_date => record_stay(acme, 1, :dry_40, 8, 15)
    :early_return => record_stay(acme, 1, :dry_40, 10, 12)
    :late_return => record_stay(acme, 1, :dry_40, 10, 18)
  }
}

fn put_right(mistake: Mistake, acme: Firm, id: Str, has_landed_again: Bool) {
  match mistake {
    :missed => _ = record_stay(acme, 1, :dry_40, 10, 15)
    :importer => {
      if not has_landed_again { acme.take_back(id) }
      acme.remove(id)
      put_right(:missed, acme, "", has_landed_again)
    }
    :number | :kind | :landing_date => {
      truth = Landing { number: numbered(1), kind: :dry_40, vessel: "Petrel", date: feb(10) }
      correction = Edit.of(acme.details(id).record.landing, truth)
      _ = acme.agent.send(Server.landings.correct(id, correction))
    }
    :early_return | :late_return => acme.correct_return(id, feb(15))
  }
}

type NextStay = not_yet | still_out | back

test "any mistake can be put right, whatever the container's other stays" with scenarios {
  set_time_limit(2m)
  (mistake, next) = (Mistake.all[each(0..Mistake.all.size)], NextStay.all[each(0..3)])
  play(() => {
    acme = acme_firm()
    rival = add_firm(acme.agent, "Rival", "bo")
    var rivals_own: List<Text> = [record_stay(rival, 1, :dry_40, 1, 5)]
    id = make_mistake(mistake, acme, rival)
    match next {
      :not_yet => {}
      :still_out => _ = rival.land(1, feb(20))
      :back => rivals_own.push(record_stay(rival, 1, :dry_40, 20, 25))
    }

    put_right(mistake, acme, id, next is not :not_yet)

    asking = Server.containers.returned(none, none)
    billed = acme.clerk.send(asking).containers
    expect billed.map(it => "{it.number} {it.landed} {it.returned else feb(1)} {it.charges}")
      == ["{numbered(1)} 2027-02-10 2027-02-15 200.00"]
    expect rival.clerk.send(asking).containers.map(it => it.id) == rivals_own
  })
}
