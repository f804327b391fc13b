// A landing is billed by the terms of the day that it landed, whenever it's recorded.
import calls { Edit, Seen }
import server/scenarios { kill, start, wait }
import ../share/terms { Step, Terms, usual_terms }
import ./dates { feb, march }
import ./firms { Firm, lenient_acme, lenient_terms, move_west }
import ./harbor
import ./main { play }

with scenarios

// Days 1 to 3 are free, 4 to 8 cost 150, and the rest cost 300.
const strict_terms = Terms { free_days: 3, steps: [Step { days: 5, rate: 150 }], last_rate: 300 }

fn tighten_on_march_10(acme: Firm) {
  acme.wait_until(march(10))
  acme.set_terms(:dry_40, strict_terms)
  acme.set_terms(:reefer, Terms { free_days: 0, steps: [], last_rate: 500 })
}

// Acme's terms were lenient from March 1 until March 10, and today is this day in March.
fn acme_on(day: Int) -> Firm {
  acme = lenient_acme()
  tighten_on_march_10(acme)
  acme.wait_until(march(day))
  acme
}

test "a landing that's recorded late gets its day's terms, or else the earliest" {
  is_restarted = each(false, true)
  play(() => {
    acme = lenient_acme()
    acme.wait_until(march(3))
    on_time = acme.land(1, march(3))
    tighten_on_march_10(acme)
    acme.wait_until(march(11))
    if is_restarted {
      kill()
      start([])
    }

    acme.wait_until(march(12))
    ids = [on_time, acme.land(2, march(3)), acme.land(3, feb(25))]
    expect ids.map(id => acme.charges(id)) == [300, 300, 1_300]
  })
}

test "a date that's corrected across a change of terms gets the new date's" {
  play(() => {
    acme = acme_on(14)
    id = acme.land(1, march(9))
    expect acme.charges(id) == 0
    acme.correct(id, :dry_40, march(10))
    expect acme.charges(id) == 300
    acme.correct(id, :dry_40, march(9))
    expect acme.charges(id) == 0
  })
}

test "terms that an agent applied outlast a correction to a date with the same terms" {
  play(() => {
    acme = acme_on(12)
    id = acme.land(1, march(3))
    acme.apply_terms(id, strict_terms)
    expect acme.charges(id) == 1_350
    acme.correct(id, :dry_40, march(4))
    expect acme.charges(id) == 1_050
  })
}

test "a corrected kind gets that kind's terms for the landing date" {
  play(() => {
    acme = acme_on(12)
    id = acme.land(1, march(3))
    acme.correct(id, :reefer, march(3))
    expect acme.charges(id) == 2_340
  })
}

test "terms that are set again on the same day replace a typing slip" {
  play(() => {
    acme = lenient_acme()
    acme.wait_until(march(10))
    acme.set_terms(:dry_40, Terms { ..strict_terms, free_days: 30 })
    wait(1h)
    acme.set_terms(:dry_40, strict_terms)
    acme.wait_until(march(14))
    expect acme.charges(acme.land(1, march(10))) == 300
  })
}

test "a day that's over keeps its terms, even if moving the time zone brings it back" {
  is_set_before_the_move = each(false, true)
  play(() => {
    acme = acme_on(12)
    if is_set_before_the_move { acme.set_terms(:dry_40, lenient_terms) }
    move_west()
    expect acme.agent.send(Server.harbor.today()) == march(11)
    acme.set_terms(:dry_40, usual_terms)
    acme.wait_until(march(12))
    ids = [acme.land(1, march(11)), acme.land(2, march(12))]
    expect ids.map(id => acme.details(id).record.terms) == [strict_terms, usual_terms]
  })
}

test "a time zone that's chosen before there are any terms doesn't put them off" {
  play(() => {
    move_west()
    acme = lenient_acme()
    acme.wait_until(march(1))
    acme.set_terms(:dry_40, strict_terms)
    expect acme.details(acme.land(1, feb(28))).record.terms == lenient_terms
  })
}
