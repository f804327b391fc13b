// The helpers that scenes share: the people and ports that they begin with, and what an agent does.
import calls { Edit, Seen }
import test_tabs { BrowserTab, css }
import time { Date }
import server/scenarios { TestClient, anonymous, checkpoint, wait }
import ../share/terms { Kind, Money, Step, Terms, usual_terms }
import ./account { mailed_code, signed_in }
import ./closures
import ./container { Landing }
import ./container_numbers { numbered }
import ./containers
import ./contracts
import ./dates { feb }
import ./harbor
import ./importers
import ./invoice { Line }
import ./invoices
import ./invoicing { Preview, Request }
import ./landings { Arrival }
import ./people { Position }
import ./port_settings { PortSettings }
import ./records { Record }
import ./reset
import ./returns
import ./roles { Role }

// ## People

// Returns the code in the link that they're mailed.
pub fn invite(sender: TestClient, name: Str, position: Position) -> Text {
  since = checkpoint()
  sender.send(Server.people.invite(name, "{name}@example.com", position))
  mailed_code(name, since)
}

// Opens the link, and returns whether it worked.
pub fn accept(code: Str) -> Bool {
  _ = anonymous().send(Server.reset.set_password(code, "a-password")) catch e {
    expect e.code == "bad-link"
    return false
  }

  true
}

// Returns someone whom the admin has invited, and their account's id. An importer's person gets a
// new importer to work for, unless one is given.
pub fn invited(name: Str, role: Role = :importer, works_for: Text? = none) -> (TestClient, Text) {
  admin = signed_in("admin")
  var importer_id = copy works_for
  if role is :importer and works_for is none {
    importer_id = admin.send(Server.importers.add("{name} Ltd"))
  }

  expect accept(invite(admin, name, Position { role, importer_id }))
  (signed_in(name), id_of(admin, name))
}

pub fn id_of(staff: TestClient, name: Str) -> Text {
  everyone = staff.send(Server.people.list())
  copy (everyone.first_where(it => it.email == "{name}@example.com") else panic("not listed")).id
}

// ## Importers and their terms

// Day 1 is free, days 2 and 3 cost 120, and the rest cost 300.
pub const reefer_terms = Terms {
  free_days: 1,
  steps: [Step { days: 2, rate: 120 }],
  last_rate: 300,
}

// Days 1 to 7 are free, 8 to 12 cost 100, and the rest cost 200.
pub const lenient_terms = Terms {
  free_days: 7,
  steps: [Step { days: 5, rate: 100 }],
  last_rate: 200,
}

// Every day costs 10.
pub const flat_terms = Terms { free_days: 0, steps: [], last_rate: 10 }

// An importer, one of its people, and the agent who looks after it.
pub data Firm { id: Text, clerk: TestClient, agent: TestClient }

// Ann works for Acme, and Gus is the agent.
pub fn acme_firm() -> Firm { add_firm(invited("gus", :agent).0, "Acme", "ann") }

// The same, but with lenient terms for 40 ft dry containers.
pub fn lenient_acme() -> Firm {
  acme = acme_firm()
  acme.set_terms(:dry_40, lenient_terms)
  acme
}

// The firm has the usual terms for 40 ft dry containers, and dearer ones for reefers.
pub fn add_firm(agent: TestClient, name: Str, clerk: Str) -> Firm {
  firm = add_dry_firm(agent, name, clerk, usual_terms)
  firm.set_terms(:reefer, reefer_terms)
  firm
}

// The firm only has terms for 40 ft dry containers.
pub fn add_dry_firm(agent: TestClient, name: Str, clerk: Str, agreed: Terms) -> Firm {
  id = agent.send(Server.importers.add(name))
  firm = Firm { id, clerk: invited(clerk, works_for: id).0, agent }
  firm.set_terms(:dry_40, agreed)
  firm
}

pub fn Firm.set_terms(self, kind: Kind, agreed: Terms) {
  shown = @agent.send(Server.contracts.terms_of(@id)).first_where(it => it.kind == kind)
  _ = @agent.send(Server.contracts.set_terms(@id, kind, Edit.of(shown?.terms, some(agreed))))
}

// ## Ports to begin from

// A is container 1, which was out from February 15 to 22, and cost Acme 400. B is container 2,
// which landed on February 20, and has cost 600 through the 28th. B is recorded first.
fn land_a_and_b(acme: Firm) -> (Text, Text) {
  (b, a) = (acme.land(2, feb(20)), acme.land(1, feb(15)))
  acme.give_back(a, feb(22))
  (a, b)
}

// Acme has A and B, and container 3, which came back within its free days.
pub data Yard { acme: Firm, a: Text, b: Text, c: Text }

pub fn acme_yard() -> Yard {
  acme = acme_firm()
  c = acme.land(3, feb(24))
  acme.give_back(c, feb(26))
  (a, b) = land_a_and_b(acme)
  Yard { acme, a, b, c }
}

// Acme has A and B, and Bolt has nothing. Bo works for Bolt, whose only terms are the lenient ones.
pub data Mixup { acme: Firm, bolt: Firm, a: Text, b: Text }

pub fn mixup() -> Mixup {
  acme = acme_firm()
  bolt = add_dry_firm(acme.agent, "Bolt", "bo", lenient_terms)
  (a, b) = land_a_and_b(acme)
  Mixup { acme, bolt, a, b }
}

// The same, but Bolt has container 3, which has cost it 500 through February 28.
pub fn mixup_with_c() -> (Mixup, Text) {
  all = mixup()
  c = all.bolt.land(3, feb(17))
  (all, c)
}

// ## Containers

pub fn Firm.details(self, id: Str) -> containers.Details {
  @agent.send(Server.containers.details(id))
}

pub fn Firm.charges(self, id: Str) -> Money { @details(id).summary.charges }

// The container as the agent sees it now, to send with a decision about it.
pub fn Firm.seen(self, id: Str) -> Seen<Record> { Seen.of(@details(id).record) }

pub fn Firm.arrival(self, numbers: Str, date: Date, kind: Kind = :dry_40) -> Arrival {
  Arrival { importer_id: @id, kind, vessel: "Petrel", date, numbers }
}

// Returns the container's id.
pub fn Firm.land(self, serial: Int, date: Date, kind: Kind = :dry_40) -> Text {
  copy @agent.send(Server.landings.record(@arrival(numbered(serial), date, kind: kind)))[0]
}

pub fn Firm.correct(self, id: Str, kind: Kind, date: Date) {
  was = copy @details(id).record.landing
  _ = @agent.send(Server.landings.correct(id, Edit.of(was, Landing { ..was, kind, date })))
}

pub fn Firm.renumber(self, id: Str, serial: Int) {
  (was, number) = (copy @details(id).record.landing, numbered(serial))
  _ = @agent.send(Server.landings.correct(id, Edit.of(was, Landing { ..was, number })))
}

// `current` has to be the firm's current terms for the container's kind.
pub fn Firm.apply_terms(self, id: Str, current: Terms) {
  @agent.send(Server.landings.apply_current_terms(@seen(id), Seen.of(current)))
}

// Moves a container to this firm.
pub fn Firm.take_over(self, id: Str) { @agent.send(Server.landings.move(@seen(id), @id)) }

pub fn Firm.remove(self, id: Str) { @agent.send(Server.landings.remove(@seen(id))) }

// ## Returns

pub fn Firm.chosen(self, id: Str) -> returns.Chosen {
  returns.Chosen { id, number: @details(id).summary.number }
}

pub fn Firm.give_back(self, id: Str, date: Date) {
  @agent.send(Server.returns.record([@chosen(id)], date))
}

pub fn Firm.correct_return(self, id: Str, date: Date) {
  was = @details(id).record.returned else panic("it has been returned")
  _ = @agent.send(Server.returns.correct(id, Edit.of(was, date)))
}

pub fn Firm.take_back(self, id: Str) { @agent.send(Server.returns.take_back(@seen(id))) }

// ## Invoices

pub fn Firm.preview(self, last_day: Date = feb(28), by_hand: Date? = none) -> Preview {
  request = Request { importer_id: @id, last_day, by_hand_through: by_hand }
  @agent.send(Server.invoicing.preview(request))
}

// Returns the invoice's number.
pub fn Firm.issue(self, last_day: Date = feb(28), by_hand: Date? = none) -> Int {
  shown = @preview(last_day: last_day, by_hand: by_hand)
  @agent.send(Server.invoicing.issue(Seen.of(shown.receipt)))
}

// An invoice's line in short: whether the container is still the firm's own, its id, what was
// billed before, and the amount.
pub type Settled = own(Text, Money, Money) | moved(Text, Money, Money) | removed(Text, Money, Money)

// Issues an invoice, checks that the clerk gets what was previewed, and gives its number and lines.
pub fn Firm.settle(self, last_day: Date = feb(28)) -> (Int, List<Settled>) {
  (shown, number) = (@preview(last_day: last_day), @issue(last_day: last_day))
  expect @clerk.send(Server.invoices.issued(number)).sheet == shown.sheet
  (number, shown.sheet.lines.map(in_short))
}

fn in_short(line: Line) -> Settled {
  Line { container_id, billed_before, amount, is_moved, is_removed, .. } = line
  if is_moved { return :moved(container_id, billed_before, amount) }
  if is_removed { return :removed(container_id, billed_before, amount) }
  :own(container_id, billed_before, amount)
}

// Each line of the invoice that's on the screen, with a bar between its parts.
pub fn lines_on(tab: BrowserTab) -> List<Text> {
  List.filled_by(tab.count(css(".sheet li")), i => {
    tab.texts(css(".sheet li:nth-child({i + 1}) :is(.stay > *, dt, dd)")).join("|")
  })
}

// ## The port's days

pub fn Firm.count_all_again(self) {
  @agent.send(Server.closures.count_again(Seen.of(@agent.send(Server.closures.list()))))
}

// Waits until this time of day on a later date at the port.
pub fn Firm.wait_until(self, date: Date) {
  wait(24h * time.days_between(@agent.send(Server.harbor.today()), date))
}

pub fn set_port(settings: PortSettings) {
  admin = signed_in("admin")
  was = admin.send(Server.harbor.settings())
  _ = admin.send(Server.harbor.change_settings(Edit.of(was, settings)))
}

// A scene starts just after 09:00 UTC, which is 22:00 on the day before in Niue.
pub fn move_west() { set_port(PortSettings { zone: "Pacific/Niue" }) }
