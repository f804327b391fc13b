// Compares the server with a plain list of accounts, written from NOTES.md.
import calls { Edit }
import server/scenarios { TestClient, kill, start }
import ./account { signed_in }
import ./firms { accept, invite }
import ./importers
import ./main { play }
import ./people { Position }
import ./roles { Role }

with scenarios

type Who = p | s | q | t

// The first admin does all of these but the first two.
type Step =
  | invite(sender: Who, Who, Role)
  | accept(Who)
  | set_disabled(Who, Bool)
  | set_role(Who, Role)
  | withdraw(Who)
  | restart

// `sender` is none once they've accepted, and `link` is the only one that should work.
data Account { role: Role, is_disabled: Bool = false, sender: Text?, link: Text? }

data Model {
  admin: TestClient,
  importer_id: Text,
  accounts: Map<Text, Account> = Map(),
  mailed: List<Text> = [],
}

fn Model.position(self, role: Role) -> Position {
  Position { role, importer_id: if role is :importer { some(copy @importer_id) } else { none } }
}

fn Model.id_of(self, who: Who) -> Text? {
  @admin.send(Server.people.list()).first_where(it => it.name == who.name)?.id
}

fn Model.invite(edit self, sender: Str, name: Str, role: Role) {
  link = invite(signed_in(sender), name, @position(role))
  @accounts[name] = Account { role, sender, link }
  @mailed.push(link)
}

fn Model.may_invite(self, sender: Who, who: Who, role: Role) -> Bool {
  by = @accounts.get(sender.name) else return false
  if by.is_disabled or by.sender is not none or by.role is :importer { return false }
  if by.role is :agent and role is not :importer { return false }
  earlier = @accounts.get(who.name) else return true
  earlier.sender is not none
    and not earlier.is_disabled
    and (by.role is :admin or earlier.role is :importer)
}

fn Model.act(edit self, step: Step) {
  match step {
    :invite(sender, who, role) => if @may_invite(sender, who, role) {
      @invite(sender.name, who.name, role)
    }
    :accept(who) => if edit @accounts.get(who.name) is some(it) and it.link is not none {
      expect accept(it.link else "")
      (it.sender, it.link) = (none, none)
    }
    :set_disabled(who, is_disabled) => {
      @admin.send(Server.people.set_disabled(@id_of(who) else return, is_disabled))
      @accounts[who.name].is_disabled = is_disabled
      if is_disabled {
        @accounts[who.name].link = none
        @accounts.retain((_, it) => it.sender != who.name)
      }
    }
    :set_role(who, role) => {
      (id, was) = (@id_of(who) else return, @accounts[who.name].role)
      _ = @admin.send(Server.people.set_position(id, Edit.of(@position(was), @position(role))))
      @accounts[who.name].role = role
      if Int(role) < Int(was) { @accounts.retain((_, it) => it.sender != who.name) }
    }
    :withdraw(who) => if @accounts.get(who.name)?.sender is not none {
      @admin.send(Server.people.withdraw(@id_of(who) else return))
      _ = @accounts.swap_remove(who.name)
    }
    :restart => {
      kill()
      start([])
    }
  }
}

fn Model.compare(self) {
  listed = @admin.send(Server.people.list()).filter(it => it.name != "Admin")
  expect listed
      .map(it => (copy it.name, it.position.role.rank(), it.is_invited, it.is_disabled))
      .sorted()
    == @accounts
      .map((name, it) => (copy name, it.role.rank(), it.sender is not none, it.is_disabled))
      .sorted()
}

// P is an admin and S is an agent, and each has sent an invitation that's still open.
fn play_both(steps: [Step]) {
  play(() => {
    admin = signed_in("admin")
    var model = Model { admin, importer_id: admin.send(Server.importers.add("Acme")) }
    model.invite("admin", "p", :admin)
    model.invite("admin", "s", :agent)
    opening: List<Step> = [
      :accept(:p), :accept(:s), :invite(:p, :q, :admin), :invite(:s, :t, :importer),
    ]
    for step in opening + steps {
      model.act(step)
      model.compare()
    }

    for link in model.mailed {
      expect accept(link) == model.accounts.any((_, it) => it.link == link)
    }
  })
}

test "the server agrees with a plain list on who is invited, and whose link works" (
  steps: [Step; 10],
) {
  set_time_limit(2m)
  play_both(steps)
}

test "it agrees on each change to a sender, after each change to what they sent" {
  set_time_limit(2m)
  sender: Who = each(:p, :s)
  earlier: Step = each(
    :invite(:p, :t, :agent),
    :accept(:t),
    :set_disabled(:t, true),
    :set_role(:t, :admin),
    :withdraw(:t),
    :set_role(:s, :admin),
  )
  change: Step =
    each(:set_disabled(sender, true), :set_role(sender, :importer), :set_role(sender, :agent))
  play_both([earlier, change, :set_disabled(sender, false), :set_role(sender, :admin)])
}
