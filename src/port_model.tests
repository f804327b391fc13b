// Compares the server with a plain list of stays, written from NOTES.md. The store's proofs would
// pass a server that refused everything, so this also says which requests have to be accepted.
import calls { Edit, Seen }
import test_tabs { css }
import time { Date }
import server/scenarios { TestClient, wait }
import ./closures
import ./container { Change, Landing }
import ./container_numbers { numbered }
import ./containers
import ./dates { feb }
import ./firms { Firm, acme_firm, add_firm }
import ./landings
import ./main { play }
import ./returns
import ./unloading

// Days count from February 23, so a scene starts on day 6, and day 7 is still to come.
type Day = Int where 0 <= it <= 7
type Either = Int where 0 <= it <= 1

type Deed =
  | give_back(Day)
  | move_return(Day)
  | take_back
  | correct(serial: Either, day: Day)
  | remove
  | mark(Bool)

type Action =
  | land(firm: Either, serial: Either, day: Day, back: Day?)
  | change(u8, Deed)
  | excuse(Day)
  | sleep

data Stay {
  id: Text,
  firm: Int,
  serial: Int,
  landed: Int,
  emptied: Int? = none,
  returned: Int? = none,
  history: List<(Text, Change)> = [],
}

data Model {
  today: Int = 6,
  stays: List<Stay> = [],
  removed: List<Stay> = [],
  excused: List<Int> = [],
}

fn date_of(day: Int) -> Date { feb(23).plus_days(day) else panic("it's a near date") }

fn Stay.landing(self) -> Landing {
  Landing { number: numbered(@serial), kind: :reefer, vessel: "Petrel", date: date_of(@landed) }
}

fn Stay.is_out_on(self, day: Int) -> Bool { @landed <= day <= (@returned else day) }

fn Model.allows(self, stay: Stay) -> Bool {
  for day in 0..=@today {
    is_taken = @stays.any(it => it.id != stay.id and it.serial == stay.serial and it.is_out_on(day))
    if is_taken and stay.is_out_on(day) { return false }
  }

  stay.landed <= (stay.returned else stay.landed) <= @today
}

// Every container here is a reefer.
fn Model.owed(self, stay: Stay, last: Int) -> Int {
  var prices: List<Int> = [0, 120, 120], dollars = 0
  for day in stay.landed..=last {
    if not @excused.has(day) {
      dollars += if prices.is_empty() { 300 } else { prices.remove(0) }
    }
  }

  dollars * 100
}

fn Model.act(edit self, firms: [Firm], action: Action) {
  agent = firms[0].agent
  match action {
    :land(firm, serial, day, back) => {
      var stay = Stay { id: "", firm, serial, landed: day, returned: back }
      var arrival = firms[firm].arrival(numbered(serial), date_of(day), kind: :reefer)
      arrival.returned = back.map(it => date_of(it))
      if not @allows(stay) {
        expect agent.send(Server.landings.record(arrival)) fails e and e.kind is :invalid
        return
      }

      stay.id = agent.send(Server.landings.record(arrival))[0]
      stay.history.push(("gus", :recorded(stay.landing())))
      if arrival.returned is some(date) { stay.history.push(("gus", :returned(date))) }
      @stays.push(stay)
    }
    :change(choice, deed) => if not @stays.is_empty() { @change(firms, choice % @stays.size, deed) }
    :excuse(day) => if not @excused.has(day) {
      agent.send(Server.closures.excuse(date_of(day), none, "Fog"))
      @excused.push(day)
    }
    :sleep => {
      wait(24h)
      @today += 1
    }
  }
}

fn Model.change(edit self, firms: [Firm], at: Int, deed: Deed) {
  was = copy @stays[at]
  firm = firms[was.firm]
  seen = Seen.of(firm.details(was.id).record)
  var stay = copy was, is_possible = was.returned is none
  reply = match deed {
    :give_back(day) => {
      stay.returned = day
      stay.history.push(("gus", :returned(date_of(day))))
      firm.agent.post_call(Server.returns.record([firm.chosen(was.id)], date_of(day)))
    }
    :move_return(day) => {
      (stay.returned, is_possible) = (day, was.returned is not none)
      if stay != was { stay.history.push(("gus", :returned(date_of(day)))) }
      moving = Edit.of(date_of(was.returned else day), date_of(day))
      firm.agent.post_call(Server.returns.correct(was.id, moving))
    }
    :take_back => {
      (stay.returned, is_possible) = (none, was.returned is not none)
      stay.history.push(("gus", :return_withdrawn))
      firm.agent.post_call(Server.returns.take_back(seen))
    }
    :correct(serial, day) => {
      (stay.serial, stay.landed, is_possible) = (serial, day, true)
      if stay != was { stay.history.push(("gus", :corrected(stay.landing()))) }
      firm.agent.post_call(Server.landings.correct(was.id, Edit.of(was.landing(), stay.landing())))
    }
    :remove => {
      if @stays.any(it => it.serial == was.serial and it.landed > was.landed) { is_possible = true }
      firm.agent.post_call(Server.landings.remove(seen))
    }
    :mark(is_emptied) => {
      stay.emptied = if is_emptied { some(was.emptied else @today) } else { none }
      clerk = if was.firm == 0 { "ann" } else { "bo" }
      if stay != was {
        stay.history.push((clerk, if is_emptied { :emptied } else { :full_again }))
      }

      firm.clerk.post_call(Server.unloading.set_emptied(was.id, is_emptied))
    }
  }

  is_valid = is_possible and @allows(stay)
  expect reply.status() == if is_valid { 200 } else { 400 }
  if not is_valid { return }
  if deed is :remove { @removed.push(@stays.remove(at)) } else { @stays[at] = stay }
}

fn Model.compare(self, firm: Firm, own: [Stay]) {
  all_out = own.filter(it => it.returned is none)
  expect firm.clerk.send(Server.containers.out())
      .map(it => (copy it.id, it.charges.units, (it.charges + it.tomorrow).units))
      .sorted()
    == all_out.map(it => (copy it.id, @owed(it, @today), @owed(it, @today + 1))).sorted()

  statement = firm.clerk.send(Server.containers.returned(date_of(2), date_of(5)))
  back = own.filter(it => it.returned is some(2..=5))
  expect statement.containers.map(it => (copy it.id, it.charges.units)).sorted()
    == back.map(it => (copy it.id, @owed(it, it.returned else @today))).sorted()

  plan = firm.clerk.send(Server.unloading.plan(firm.id))
  expect plan.so_far.units == all_out.sum(it => @owed(it, @today))
  expect plan.emptied.map(it => it.summary.id).sorted()
    == all_out.filter(it => it.emptied is not none).map(it => it.id).sorted()
  has_room =
    date_of(@today).weekday() <= 5 and own.all(it => (it.emptied else it.returned) != @today)
  expect plan.suggestions.any(it => it.date == date_of(@today))
    == (has_room and all_out.any(it => it.emptied is none))

  for stay in own {
    expect firm.details(stay.id).history.map(it => (copy it.person, copy it.change)) == stay.history
  }
}

// Each stay that has gone is on an agent's screen as it last was, with the latest first.
fn Model.compare_removed(self, agent: TestClient) {
  tab = agent.open_tab("/removed")
  gone = @removed.reversed()
  expect tab.texts(css("tbody .container")) == gone.map(it => numbered(it.serial))
  expect tab.texts(css("tbody .importer")) == gone.map(it => Text(["Acme", "Rival"][it.firm]))
  expect tab.texts(css("tbody .landed")) == gone.map(it => {
    if it.landed < 6 { "Feb {it.landed + 23}, 2027" } else { "Mar {it.landed - 5}, 2027" }
  })
}

fn play_both(actions: [Action]) {
  play(() => {
    acme = acme_firm()
    firms = [copy acme, add_firm(acme.agent, "Rival", "bo")]
    var model = Model {}
    for action in actions {
      model.act(firms, action)
      for i, firm in firms { model.compare(firm, model.stays.filter(it => it.firm == i)) }
    }

    model.compare_removed(acme.agent)
  })
}

// One container has been out with each importer in turn, so that most changes can clash.
const opening: List<Action> = [
  :land(0, 0, 0, none), :change(0, :give_back(2)), :land(1, 0, 4, none), :land(0, 1, 3, none),
]

test "the server agrees with a plain list of stays" (actions: [Action; 12])
    with scenarios, test_tabs {
  set_time_limit(2m)
  play_both(opening + actions)
}

test "it agrees on each change to each stay, with each date" with scenarios, test_tabs {
  set_time_limit(2m)
  stay: u8 = each(0, 1, 2)
  var actions = copy opening
  for day in 0..=7 {
    deeds: List<Deed> = [
      :correct(0, day),
      :correct(1, day),
      :mark(day % 2 == 0),
      :take_back,
      :give_back(day),
      :move_return(7 - day),
    ]
    actions += deeds.map(deed => Action.change(stay, deed))
  }

  play_both(actions + [:change(stay, :take_back), :change(stay, :remove), :change(0, :remove)])
}
