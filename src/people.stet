// What agents and admins do to other people's accounts. Each can change those of a lower rank, and
// admins can also demote or disable each other. Nobody can change their own, so an admin is always
// left.
//
// Nothing here sets a password or an address, since whoever can do that can sign in as anyone, and
// read what's private to them. People choose their own passwords, by a link that's mailed to them.
import calls { Edit }
import fields
import server/backend { After, Staff, Tx }
import server/members
import server/password_reset
import ./access
import ./account
import ./account_mail
import ./roles { Role }
import ./state { Name, State, database }

// If the role went to whoever joined first, a stranger could take over a new server. If no admin
// can sign in, a new ADMIN_EMAIL adds another, who can then disable the old ones.
pub fn add_first_admin() {
  members.add_admin_from_env_with(
    "ADMIN_EMAIL",
    "ADMIN_PASSWORD",
    database,
    Role.admin.rank(),
    (draft, admin) => { draft.state.names.insert(admin.id, "Admin") },
  )
}

// `importer_id` is the importer that someone works for. An agent has none.
pub data Position { role: Role, importer_id: Text? = none }

fn position_of(db: State, user_id: Str, rank: Int) -> Position {
  Position { role: roles.with_rank(rank), importer_id: db.employers.get(user_id) }
}

pub data Person {
  key id: Text,
  name: Text,
  email: Text,
  position: Position,
  employer: Text,
  is_invited: Bool,
  is_disabled: Bool,
  may_change: Bool,
}

pub Person is fields.Fields

fn employer_name(db: State, staff: Staff, user_id: Str) -> Text {
  importer_id = db.employers.get(user_id) else return ""
  access.any_importer(db, staff, importer_id).name
}

export query list(staff: Staff) -> List<Person> {
  database.members().list().items.map(member => Person {
    id: member.id,
    name: account.name_of(database.state(), member.id),
    email: member.name,
    position: position_of(database.state(), member.id, member.role),
    employer: employer_name(database.state(), staff, member.id),
    is_invited: member.invited,
    is_disabled: member.disabled,
    may_change: access.may_change_account(staff, member.id, member.role),
  })
}

// Adds an account, and mails them a link. Until they've used it, inviting them again sends a new
// one. Checking the mail settings needs a port, which a transaction can't use. So this returns
// `After`, and Invitation's `save` is the transaction.
export mutation invite(
  _: Staff,
  name: Name,
  email: Text,
  position: Position,
) -> After<Invitation, ()> {
  account_mail.check_can_send()
  After(Invitation { name, email, position })
}

data Invitation { name: Name, email: Text, position: Position }

Invitation is backend.Change {
  fn save(self, staff: Staff, edit db: State, edit tx: Tx) {
    if @position.role is not :importer { access.check_is_admin(staff) }
    member = password_reset.invite(edit tx, @email, members.as_staff(staff), database)
    save_position(staff, edit db, edit tx, member.id, @position)
    db.names.put(member.id, @name)
    db.inviters.put(member.id, tx.user_id)
  }
}

fn save_position(staff: Staff, edit db: State, edit tx: Tx, user_id: Str, position: Position) {
  proved require position.role is :importer or staff.role >= Role.admin.rank()
  claim before members.set_role(_, _, rank, _, _) { rank == 0 or staff.role >= Role.admin.rank() }

  Position { role, importer_id } = position
  is_demoted = tx.members.get(user_id) is some(member) and role.rank() < member.role
  members.set_role(edit tx, user_id, role.rank(), members.as_staff(staff), database)
  if is_demoted { withdraw_all_from(staff, edit db, edit tx, user_id) }
  if role is not :importer { return db.employers.remove(user_id) }
  if importer_id is some(id) and db.has_importer(staff, id) { return db.employers.put(user_id, id) }
  fail calls.invalid("Choose the importer that they work for.", field: "importer_id")
}

export mutation withdraw(staff: Staff, edit db: State, edit tx: Tx, id: Text) {
  remove_invitee(staff, edit db, edit tx, id)
}

// Removes someone who hasn't accepted, which ends their link and frees their address.
fn remove_invitee(staff: Staff, edit db: State, edit tx: Tx, id: Str) {
  members.withdraw_invitation(edit tx, id, members.as_staff(staff), database)
  db.names.remove(id)
  db.employers.remove(id)
  db.inviters.remove(id)
}

// Otherwise, someone who has lost their access could get it back by a link to another address.
fn withdraw_all_from(staff: Staff, edit db: State, edit tx: Tx, sender_id: Str) {
  for id in db.inviters.all().keys() {
    if db.inviters.get(id) == sender_id and tx.members.get(id)?.invited == true {
      remove_invitee(staff, edit db, edit tx, id)
    }
  }
}

export mutation set_position(
  staff: Staff,
  edit db: State,
  edit tx: Tx,
  id: Text,
  change: Edit<Position>,
) -> Position {
  access.check_is_admin(staff)
  member = tx.members.get(id) else fail calls.not_found("That account has been removed.")
  position = change.over(position_of(db, id, member.role))
  save_position(staff, edit db, edit tx, id, position)

  // Otherwise, repeating an old request would show them what they could see then.
  tx.withhold_stored_responses(id)
  position_of(db, id, position.role.rank())
}

// For someone who has left. They're signed out and can't sign in, and their rows stay.
export mutation set_disabled(
  staff: Staff,
  edit db: State,
  edit tx: Tx,
  id: Text,
  is_disabled: Bool,
) {
  if is_disabled {
    members.disable(edit tx, id, members.as_staff(staff), database)
    withdraw_all_from(staff, edit db, edit tx, id)
  } else {
    members.enable(edit tx, id, members.as_staff(staff), database)
  }
}
