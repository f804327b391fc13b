// Compares each container's terms with those from a plain diary of all that were ever set, written
// from NOTES.md.
import calls { Edit, Seen }
import time { Date }
import server/scenarios { wait }
import ../share/terms { Kind, Terms, usual_terms }
import ./container_numbers { numbered }
import ./contracts
import ./dates { march }
import ./firms { Firm, acme_firm, add_firm, set_port }
import ./landings
import ./main { play }
import ./port_settings { PortSettings }

type Either = Int where 0 <= it <= 1
type Few = Int where 0 <= it <= 3

type Action =
  | set(firm: Either, kind: Either, free_days: Few)
  | land(firm: Either, kind: Either, days_ago: Few)
  | correct(u8, kind: Either, days_ago: Few)
  | apply_current(u8)
  | move(u8, firm: Either)
  | sleep

// A firm begins with terms for the first, and none for the second.
const kinds: List<Kind> = [:dry_40, :special]

data Entry { firm: Int, kind: Kind, date: Date, agreed: Terms }
data Stay { id: Text, firm: Int, kind: Kind, date: Date, agreed: Terms }
data Model { today: Date, diary: List<Entry>, stays: List<Stay> = [] }

fn Model.ago(self, days: Int) -> Date { @today.plus_days(-days) else panic("it's a near date") }

fn Model.in_force(self, firm: Int, kind: Kind, date: Date) -> Terms? {
  entries = @diary.filter(it => it.firm == firm and it.kind == kind)
  first = try entries.first()
  entries.last_where(it => it.date <= max(date, first.date))?.agreed
}

fn Model.act(edit self, firms: [Firm], action: Action) {
  match action {
    :set(firm, kind, free_days) => {
      agreed = Terms { ..usual_terms, free_days }
      firms[firm].set_terms(kinds[kind], agreed)
      @diary.push(Entry { firm, kind: kinds[kind], date: @today, agreed })
    }
    :land(firm, choice, days_ago) => {
      (kind, date) = (kinds[choice], @ago(days_ago))
      arrival = firms[firm].arrival(numbered(@stays.size), date, kind: kind)
      agreed = @in_force(firm, kind, date) else {
        expect firms[firm].agent.send(Server.landings.record(arrival)) fails e
          and e.kind is :invalid
        return
      }

      id = copy firms[firm].agent.send(Server.landings.record(arrival))[0]
      @stays.push(Stay { id, firm, kind, date, agreed })
    }
    :correct(choice, kind, days_ago) =>
      @correct(firms, choice % @stays.size, kinds[kind], @ago(days_ago))
    :apply_current(choice) => {
      stay = copy @stays[choice % @stays.size]
      agreed = @in_force(stay.firm, stay.kind, @today) else panic("it landed with terms")
      firms[stay.firm].apply_terms(stay.id, agreed)
      @stays[choice % @stays.size].agreed = agreed
    }
    :move(choice, firm) => @move(firms, choice % @stays.size, firm)
    :sleep => {
      wait(24h)
      @today = @ago(-1)
    }
  }
}

fn Model.correct(edit self, firms: [Firm], at: Int, kind: Kind, date: Date) {
  was = copy @stays[at]
  due = @in_force(was.firm, kind, date) else {
    expect firms[was.firm].correct(was.id, kind, date) fails e and e.kind is :invalid
    return
  }

  firms[was.firm].correct(was.id, kind, date)
  keeps_terms = kind == was.kind and due == @in_force(was.firm, kind, was.date)
  @stays[at] = Stay { ..was, kind, date, agreed: if keeps_terms { was.agreed } else { due } }
}

fn Model.move(edit self, firms: [Firm], at: Int, firm: Int) {
  was = copy @stays[at]
  if firm != was.firm and @in_force(firm, was.kind, was.date) is some(agreed) {
    firms[firm].take_over(was.id)
    @stays[at] = Stay { ..was, firm, agreed }
  } else {
    expect firms[firm].take_over(was.id) fails e and e.kind is :invalid
  }
}

fn Model.compare(self, firms: [Firm]) {
  for stay in @stays {
    expect firms[stay.firm].details(stay.id).record.terms == stay.agreed
  }

  for i, firm in firms {
    shown = firm.clerk.send(Server.contracts.terms_of(firm.id)).filter(it => kinds.has(it.kind))
    expect shown.map(it => it.terms) == kinds.map(kind => @in_force(i, kind, @today))
  }
}

fn play_both(actions: [Action]) {
  play(() => {
    acme = acme_firm()
    firms = [copy acme, add_firm(acme.agent, "Rival", "bo")]
    diary = [0, 1].map(firm => Entry { firm, kind: :dry_40, date: march(1), agreed: usual_terms })

    // From here on, the port's date is a day ahead of UTC's.
    set_port(PortSettings { zone: "Pacific/Auckland" })
    wait(3h)

    var model = Model { today: march(2), diary }
    for action in actions {
      model.act(firms, action)
      model.compare(firms)
    }
  })
}

// Acme has a container, and its terms have changed on each of two days.
const opening: List<Action> = [:land(0, 0, 0), :set(0, 0, 1), :sleep, :set(0, 0, 2)]

test "containers get the terms that a plain diary gives" (actions: [Action; 12]) with scenarios {
  set_time_limit(2m)
  play_both(opening + actions)
}

test "they do for each landing, and each correction from one kind and date to another"
    with scenarios {
  set_time_limit(2m)
  (kind, days_ago) = (each(0..2), each(0..4))

  // The first kind has gone back to its earliest terms, and the second began with a slip.
  var actions = opening + [:set(0, 1, 0), :set(0, 1, 1), :sleep, :set(0, 0, 3), :set(0, 1, 2)]
  actions.push(:land(0, kind, days_ago))
  for new_kind in 0..2 {
    for new_days_ago in 0..4 {
      actions += [
        :correct(1, kind, days_ago),
        :apply_current(1),
        :correct(1, new_kind, new_days_ago),
      ]
    }
  }

  play_both(actions)
}

test "they do for a move each way, of each kind and date" with scenarios {
  set_time_limit(2m)
  (kind, days_ago) = (each(0..2), each(0..4))
  play_both(
    opening + [
      :set(0, 1, 0),
      :land(0, kind, days_ago),
      :move(1, 1),
      :set(1, kind, 1),
      :sleep,
      :set(1, kind, 2),
      :move(1, 1),
      :apply_current(1),
      :move(1, 0),
    ]
  )
}
