// Compares the server with a plain list of stays, written from NOTES.md. The store's proofs would
// pass a server that refused everything, so this also says which requests have to be accepted.
import calls { Edit, Seen }
import test_tabs { css }
import time { Date }
import server/scenarios { TestClient, wait }
import ./closures
import ./container { Change, Landing }
import ./container_numbers { numbered }
import ./containers
import ./dates { feb }
import ./firms { Firm, acme_firm, add_firm }
import ./invoice { Sheet }
import ./invoices { Issued }
import ./invoicing
import ./landings
import ./main { play }
import ./returns
import ./unloading

// Days count from February 23, so a scene starts on day 6, and day 7 is still to come.
type Day = Int where 0 <= it <= 7
type Either = Int where 0 <= it <= 1

type Deed =
  | give_back(Day)
  | move_return(Day)
  | take_back
  | correct(serial: Either, day: Day)
  | remove
  | mark(Bool)
  | move_to(firm: Either)

type Action =
  | land(firm: Either, serial: Either, day: Day, back: Day?)
  | change(u8, Deed)
  | excuse(Day)
  | count_again
  | invoice(firm: Either, last: Day, by_hand: Day?)
  | sleep

data Stay {
  id: Text,
  firm: Int,
  serial: Int,
  landed: Int,
  emptied: Int? = none,
  returned: Int? = none,
  history: List<(Int, Text, Change)> = [],  // with the firm that had it, and the person
  billed: Int = 0,                          // in cents
  billed_as: Int? = none,                   // the serial number on its last line
  was_moved: Bool = false,
}

data Paper { firm: Int, last: Int, as_issued: Issued }

data Model {
  today: Int = 6,
  stays: List<Stay> = [],
  removed: List<Stay> = [],
  moved_away: List<Stay> = [],  // as each was when it last left a firm that hasn't had it since
  excused: List<Int> = [],
  papers: List<Paper> = [],
}

fn date_of(day: Int) -> Date { feb(23).plus_days(day) else panic("it's a near date") }

fn Stay.landing(self) -> Landing {
  Landing { number: numbered(@serial), kind: :reefer, vessel: "Petrel", date: date_of(@landed) }
}

fn Stay.note(edit self, person: Str, change: Change) { @history.push((@firm, person, change)) }

fn Stay.is_out_on(self, day: Int) -> Bool { @landed <= day <= (@returned else day) }

fn Stay.is_back_by(self, day: Int) -> Bool { @returned is some(back) and back <= day }

fn Model.allows(self, stay: Stay) -> Bool {
  for day in 0..=@today {
    is_taken = @stays.any(it => it.id != stay.id and it.serial == stay.serial and it.is_out_on(day))
    if is_taken and stay.is_out_on(day) { return false }
  }

  stay.landed <= (stay.returned else stay.landed) <= @today
}

// Every container here is a reefer.
fn Model.owed(self, stay: Stay, last: Int) -> Int {
  var prices: List<Int> = [0, 120, 120], dollars = 0
  for day in stay.landed..=last {
    if not @excused.has(day) {
      dollars += if prices.is_empty() { 300 } else { prices.remove(0) }
    }
  }

  dollars * 100
}

fn Model.act(edit self, firms: [Firm], action: Action) {
  agent = firms[0].agent
  match action {
    :land(firm, serial, day, back) => {
      var stay = Stay { id: "", firm, serial, landed: day, returned: back }
      var arrival = firms[firm].arrival(numbered(serial), date_of(day), kind: :reefer)
      arrival.returned = back.map(it => date_of(it))
      if not @allows(stay) {
        expect agent.send(Server.landings.record(arrival)) fails e and e.kind is :invalid
        return
      }

      stay.id = agent.send(Server.landings.record(arrival))[0]
      stay.note("gus", :recorded(stay.landing()))
      if arrival.returned is some(date) { stay.note("gus", :returned(date)) }
      @stays.push(stay)
    }
    :change(choice, deed) => if not @stays.is_empty() { @change(firms, choice % @stays.size, deed) }
    :excuse(day) => if not @excused.has(day) {
      agent.send(Server.closures.excuse(date_of(day), none, "Fog"))
      @excused.push(day)
    }
    :count_again => {
      firms[0].count_all_again()
      @excused.clear()
    }
    :invoice(firm, last, by_hand) => @invoice(firms[firm], Order { firm, last, by_hand })
    :sleep => {
      wait(24h)
      @today += 1
    }
  }
}

fn Model.change(edit self, firms: [Firm], at: Int, deed: Deed) {
  was = copy @stays[at]
  firm = firms[was.firm]
  seen = firm.seen(was.id)
  var stay = copy was, is_possible = was.returned is none
  reply = match deed {
    :give_back(day) => {
      stay.returned = day
      stay.note("gus", :returned(date_of(day)))
      firm.agent.post_call(Server.returns.record([firm.chosen(was.id)], date_of(day)))
    }
    :move_return(day) => {
      (stay.returned, is_possible) = (day, was.returned is not none)
      if stay != was { stay.note("gus", :returned(date_of(day))) }
      moving = Edit.of(date_of(was.returned else day), date_of(day))
      firm.agent.post_call(Server.returns.correct(was.id, moving))
    }
    :take_back => {
      (stay.returned, is_possible) = (none, was.returned is not none)
      stay.note("gus", :return_withdrawn)
      firm.agent.post_call(Server.returns.take_back(seen))
    }
    :correct(serial, day) => {
      (stay.serial, stay.landed, is_possible) = (serial, day, true)
      if stay != was { stay.note("gus", :corrected(stay.landing())) }
      firm.agent.post_call(Server.landings.correct(was.id, Edit.of(was.landing(), stay.landing())))
    }
    :remove => {
      if @stays.any(it => it.serial == was.serial and it.landed > was.landed) { is_possible = true }
      firm.agent.post_call(Server.landings.remove(seen))
    }
    :mark(is_emptied) => {
      stay.emptied = if is_emptied { some(was.emptied else @today) } else { none }
      clerk = if was.firm == 0 { "ann" } else { "bo" }
      if stay != was {
        stay.note(clerk, if is_emptied { :emptied } else { :full_again })
      }

      firm.clerk.post_call(Server.unloading.set_emptied(was.id, is_emptied))
    }
    :move_to(next) => {
      earlier = @moved_away.first_where(it => it.id == was.id and it.firm == next)
      (stay.firm, stay.emptied, is_possible) = (next, none, next != was.firm)
      (stay.billed, stay.billed_as) = (earlier?.billed else 0, earlier?.billed_as)
      stay.was_moved = true
      stay.note("gus", :moved(stay.landing(), stay.returned.map(it => date_of(it))))
      firm.agent.post_call(Server.landings.move(seen, firms[next].id))
    }
  }

  is_valid = is_possible and @allows(stay)
  expect reply.status() == if is_valid { 200 } else { 400 }
  if not is_valid { return }
  if deed is :move_to(next) {
    @moved_away.retain(it => it.id != was.id or it.firm != next)
    @moved_away.push(was)
  }

  if deed is :remove { @removed.push(@stays.remove(at)) } else { @stays[at] = stay }
}

// What one line says: its container, dates, numbers, fate, earlier billing and amount.
data Said {
  id: Text,
  landed: Date,
  returned: Date?,
  number: Text,
  former: Text?,
  is_removed: Bool,
  is_moved: Bool,
  before: Int,
  amount: Int,
}

// The invoice that an agent asks for.
data Order { firm: Int, last: Int, by_hand: Int? }

// What its preview should say. A warning has a container's id and its amount.
data Prediction { lines: List<Said> = [], warnings: List<(Text, Int)> = [] }

fn Model.invoice(edit self, firm: Firm, order: Order) {
  if not @allows_dates(order) { return expect_refusal(firm, order) }

  var after = copy self
  Prediction { lines, warnings } = after.bill(order)
  expect warnings_on(firm, order).sorted() == warnings.sorted()
  if lines.is_empty() { return expect_refusal(firm, order) }

  number = issue_as_ordered(firm, order)
  expect number == @papers.size + 1
  as_issued = firm.clerk.send(Server.invoices.issued(number))
  expect_lines(as_issued.sheet, lines)
  after.papers.push(Paper { firm: order.firm, last: order.last, as_issued })
  self = after
}

fn Model.allows_dates(self, order: Order) -> Bool {
  earlier = @papers.filter(it => it.firm == order.firm)
  if order.last > @today or earlier.any(it => it.last > order.last) { return false }
  by_hand = order.by_hand else return true
  earlier.is_empty() and by_hand <= order.last
}

// Marks as billed every stay that the firm has, or has had.
fn Model.bill(edit self, order: Order) -> Prediction {
  (was, last) = (copy self, order.last)
  var prediction = Prediction {}
  for edit stay in @stays {
    charges = was.owed(stay, min(stay.returned else last, last))
    if stay.firm == order.firm and stay.bill(charges, last) is some(line) {
      if not was.is_by_hand(stay, order) {
        prediction.lines.push(line)
      } else if stay.was_moved {
        prediction.warnings.push((copy line.id, line.amount))
      }
    }
  }

  prediction.lines += credit(edit @removed, order).map(it => Said { ..it, is_removed: true })
  prediction.lines += credit(edit @moved_away, order).map(it => Said { ..it, is_moved: true })
  prediction
}

fn Model.is_by_hand(self, stay: Stay, order: Order) -> Bool {
  other_was_billed = @moved_away.any(it => it.id == stay.id and it.billed_as is not none)
  order.by_hand is some(day) and stay.is_back_by(day) and not other_was_billed
}

fn credit(edit gone: List<Stay>, order: Order) -> List<Said> {
  var lines = List<Said>()
  for edit stay in gone {
    if stay.firm == order.firm and stay.bill(0, order.last) is some(line) { lines.push(line) }
  }

  lines
}

fn Stay.bill(edit self, charges: Int, last: Int) -> Said? {
  is_renumbered = (@billed_as else @serial) != @serial
  if charges == @billed and not is_renumbered { return none }
  line = Said {
    id: @id,
    landed: date_of(@landed),
    returned: if @is_back_by(last) { @returned.map(it => date_of(it)) } else { none },
    number: numbered(@serial),
    former: if is_renumbered { @billed_as.map(it => numbered(it)) } else { none },
    is_removed: false,
    is_moved: false,
    before: @billed,
    amount: charges - @billed,
  }

  (@billed, @billed_as) = (charges, @serial)
  line
}

fn warnings_on(firm: Firm, order: Order) -> List<(Text, Int)> {
  shown = firm.preview(last_day: date_of(order.last), by_hand: order.by_hand.map(date_of))
  shown.moved_by_hand.map(it => (copy it.container_id, it.amount.units))
}

fn issue_as_ordered(firm: Firm, order: Order) -> Int {
  firm.issue(last_day: date_of(order.last), by_hand: order.by_hand.map(date_of))
}

fn expect_refusal(firm: Firm, order: Order) {
  expect issue_as_ordered(firm, order) fails e and e.kind is :invalid
}

fn expect_lines(sheet: Sheet, expected: [Said]) {
  said = sheet.lines.map(it => Said {
    id: it.container_id,
    landed: it.landed,
    returned: it.returned,
    number: it.number,
    former: it.former_number,
    is_removed: it.is_removed,
    is_moved: it.is_moved,
    before: it.billed_before.units,
    amount: it.amount.units,
  })

  expect said.sorted_by(it => it.id[..]) == expected.sorted_by(it => it.id[..])
  expect said == said.sorted_by(it => (it.landed, it.number[..]))
  expect sheet.total.units == expected.sum(it => it.amount)
  expect sheet.lines.all(line => {
    line.steps.sum(it => it.rate * it.days) == line.billed_before + line.amount
  })
}

fn Model.compare_billing(self, firm: Firm, which: Int) {
  var unbilled = -(@removed + @moved_away).filter(it => it.firm == which).sum(it => it.billed)
  for stay in @stays.filter(it => it.firm == which) {
    owed = @owed(stay, stay.returned else @today)
    shown = firm.clerk.send(Server.invoices.of_container(stay.id))
    expect shown.billed.units == stay.billed and shown.unbilled.units == owed - stay.billed
    unbilled += owed - stay.billed
  }

  row = firm.agent.send(Server.invoicing.unbilled()).first_where(it => it.importer_id == firm.id)
  expect row?.amount.units == unbilled
}

// Each importer has just its own invoices, and they're all as they were when they were issued.
fn Model.compare_papers(self, firm: Firm, which: Int) {
  var numbers = List<Int>()
  for i, paper in reverse @papers {
    if paper.firm != which { continue }
    expect firm.clerk.send(Server.invoices.issued(i + 1)) == paper.as_issued
    numbers.push(i + 1)
  }

  expect firm.clerk.send(Server.invoices.list()).map(it => it.number) == numbers
}

fn Model.compare(self, firm: Firm, own: [Stay]) {
  all_out = own.filter(it => it.returned is none)
  expect firm.clerk.send(Server.containers.out())
      .map(it => (copy it.id, it.charges.units, (it.charges + it.tomorrow).units))
      .sorted()
    == all_out.map(it => (copy it.id, @owed(it, @today), @owed(it, @today + 1))).sorted()

  statement = firm.clerk.send(Server.containers.returned(date_of(2), date_of(5)))
  back = own.filter(it => it.returned is some(2..=5))
  expect statement.containers.map(it => (copy it.id, it.charges.units)).sorted()
    == back.map(it => (copy it.id, @owed(it, it.returned else @today))).sorted()

  plan = firm.clerk.send(Server.unloading.plan(firm.id))
  expect plan.so_far.units == all_out.sum(it => @owed(it, @today))
  expect plan.emptied.map(it => it.summary.id).sorted()
    == all_out.filter(it => it.emptied is not none).map(it => it.id).sorted()
  has_room =
    date_of(@today).weekday() <= 5 and own.all(it => (it.emptied else it.returned) != @today)
  expect plan.suggestions.any(it => it.date == date_of(@today))
    == (has_room and all_out.any(it => it.emptied is none))

  for stay in own {
    expect changes_sent_to(firm.agent, stay.id) == stay.history.map(it => (copy it.1, copy it.2))
    expect changes_sent_to(firm.clerk, stay.id)
      == stay.history.filter(it => it.0 == stay.firm).map(it => (copy it.1, copy it.2))
  }
}

fn changes_sent_to(person: TestClient, id: Str) -> List<(Text, Change)> {
  person.send(Server.containers.details(id)).history.map(it => (copy it.person, copy it.change))
}

// Each stay that has gone is on an agent's screen as it last was, with the latest first.
fn Model.compare_removed(self, agent: TestClient) {
  tab = agent.open_tab("/removed")
  gone = @removed.reversed()
  expect tab.texts(css("tbody .container")) == gone.map(it => numbered(it.serial))
  expect tab.texts(css("tbody .importer")) == gone.map(it => Text(["Acme", "Rival"][it.firm]))
  expect tab.texts(css("tbody .landed")) == gone.map(it => {
    if it.landed < 6 { "Feb {it.landed + 23}, 2027" } else { "Mar {it.landed - 5}, 2027" }
  })
}

fn play_both(actions: [Action]) {
  play(() => {
    acme = acme_firm()
    firms = [copy acme, add_firm(acme.agent, "Rival", "bo")]
    var model = Model {}
    for action in actions {
      model.act(firms, action)
      for i, firm in firms {
        model.compare(firm, model.stays.filter(it => it.firm == i))
        model.compare_billing(firm, i)
      }
    }

    for i, firm in firms { model.compare_papers(firm, i) }
    model.compare_removed(acme.agent)
  })
}

// One container has been out with each importer in turn, so that most changes can clash.
const opening: List<Action> = [
  :land(0, 0, 0, none), :change(0, :give_back(2)), :land(1, 0, 4, none), :land(0, 1, 3, none),
]

test "the server agrees with a plain list of stays" (actions: [Action; 12])
    with scenarios, test_tabs {
  set_time_limit(2m)
  play_both(opening + actions)
}

test "it agrees on each change to each stay, with each date" with scenarios, test_tabs {
  set_time_limit(2m)
  stay: u8 = each(0, 1, 2)
  var actions = copy opening
  for day in 0..=7 {
    deeds: List<Deed> = [
      :correct(0, day),
      :correct(1, day),
      :mark(day % 2 == 0),
      :take_back,
      :give_back(day),
      :move_return(7 - day),
    ]
    actions += deeds.map(deed => Action.change(stay, deed))
    actions += [Action.invoice(0, day, none), Action.invoice(1, day, none)]
  }

  play_both(
    actions + [
      :change(stay, :take_back),
      :change(stay, :remove),
      :change(0, :remove),
      :invoice(0, 6, none),
      :invoice(1, 6, none),
    ]
  )
}

test "it agrees on each change between a move and the move back" with scenarios, test_tabs {
  set_time_limit(2m)
  stay: u8 = each(0, 2)
  deed: Deed =
    each(:give_back(5), :move_return(3), :take_back, :correct(1, 1), :remove, :mark(true))
  settling: List<Action> = [:invoice(0, 6, none), :invoice(1, 6, none)]
  away: List<Action> = [:change(stay, :move_to(1)), :invoice(1, 6, none), :change(stay, deed)]
  play_both(opening + settling + away + settling + [:change(stay, :move_to(0))] + settling)
}

// Few random invoices have anything to bill, so this has one after each step.
test "it agrees on what each step leaves to invoice" (actions: [Action; 6], by_hand: Day?)
    with scenarios, test_tabs {
  set_time_limit(2m)
  settling: List<Action> = [:invoice(0, 6, none), :invoice(1, 6, none)]
  play_both(opening + [:invoice(0, 5, by_hand)] + actions.flat_map(action => [action] + settling))
}

// Only the first firm is invoiced between the moves, so the second can still give a date.
test "it agrees on what counts as billed by hand, wherever a container has been" (
  by_hand: Day?,
  trips: [(Either, Either, Bool); 4],
) with scenarios, test_tabs {
  set_time_limit(2m)
  landed: List<Action> = [:land(0, 0, 0, 2), :land(1, 1, 0, 3), :land(0, 0, 3, none)]
  moving = trips.flat_map(((stay, firm, is_invoiced)) => {
    move = Action.change(u8(stay), :move_to(firm))
    if is_invoiced {
      [Action.invoice(0, 6, by_hand), Action.invoice(0, 6, none), move]
    } else {
      [move]
    }
  })

  play_both(landed + moving + [:land(1, 1, 4, none), :invoice(1, 6, 3), :invoice(0, 6, none)])
}
