// Proves that a rival's name, warehouse and terms, past or present, make no difference to what an
// importer's people are sent, even in a refusal. Nothing calls this code. Add a function for each
// new query that takes `User` and reads an importer's records.
//
// A proof can't compare two walks of a table that has changed. So each query about containers or
// invoices claims whose it sends, and access.tests compares its replies.
import time { Date }
import server/backend { Now, User }
import ../share/terms { Kind }
import ./account
import ./containers
import ./contract { Contract }
import ./contracts
import ./invoices
import ./roles { Role }
import ./state { Name, State }
import ./unloading
import ./warehouse { Warehouse }

pub type Secret = name(Name) | contract(Kind, Contract) | warehouse(Warehouse)

// Saving a name under a new id adds the rival, so this covers whether it exists too.
pub data Rival { id: Text, secret: Secret }

pub fn hidden_from_account(edit db: State, user: User, rival: Rival) -> ProofOnly<Bool>
    fails nothing {
  claim result

  cannot_tell(edit db, user, rival, it => account.me(user, it))
}

pub fn hidden_from_terms(edit db: State, user: User, rival: Rival, id: Text) -> ProofOnly<Bool>
    fails nothing {
  claim result

  cannot_tell(edit db, user, rival, it => contracts.terms_of(user, it, id))
}

pub fn hidden_from_details(
  edit db: State,
  user: User,
  rival: Rival,
  now: Now,
  id: Text,
) -> ProofOnly<Bool> fails nothing {
  claim result

  cannot_tell(edit db, user, rival, it => containers.details(user, it, now, id))
}

pub fn hidden_from_out(edit db: State, user: User, rival: Rival, now: Now) -> ProofOnly<Bool>
    fails nothing {
  claim result

  cannot_tell(edit db, user, rival, it => containers.out(user, it, now))
}

pub fn hidden_from_returned(
  edit db: State,
  user: User,
  rival: Rival,
  now: Now,
  since: Date?,
  until: Date?,
) -> ProofOnly<Bool> fails nothing {
  claim result

  cannot_tell(edit db, user, rival, it => containers.returned(user, it, now, since, until))
}

pub fn hidden_from_plan(
  edit db: State,
  user: User,
  rival: Rival,
  now: Now,
  id: Text,
) -> ProofOnly<Bool> fails nothing {
  claim result

  cannot_tell(edit db, user, rival, it => unloading.plan(user, it, now, id))
}

pub fn hidden_from_invoices(edit db: State, user: User, rival: Rival) -> ProofOnly<Bool>
    fails nothing {
  claim result

  cannot_tell(edit db, user, rival, it => invoices.list(user, it))
}

pub fn hidden_from_invoice(edit db: State, user: User, rival: Rival, number: Int) -> ProofOnly<Bool>
    fails nothing {
  claim result

  cannot_tell(edit db, user, rival, it => invoices.issued(user, it, number))
}

pub fn hidden_from_billing(
  edit db: State,
  user: User,
  rival: Rival,
  now: Now,
  id: Text,
) -> ProofOnly<Bool> fails nothing {
  claim result

  cannot_tell(edit db, user, rival, it => invoices.of_container(user, it, now, id))
}

fn cannot_tell<T: Owned, E: Owned>(
  edit db: State,
  user: User,
  rival: Rival,
  ask: fn(State) -> T fails E,
) -> ProofOnly<Bool> fails nothing {
  // This doesn't ask access.stet, or a mistake there would change the rule along with the code.
  if user.role != Role.importer.rank() or db.employers.get(user.id) == rival.id {
    return proof_only(true)
  }

  before = outcome(() => ask(db))
  match rival.secret {
    :name(name) => db.save_importer(rival.id, name)
    :contract(kind, saved) => db.save_contract(rival.id, kind, saved)
    :warehouse(saved) => db.save_warehouse(rival.id, saved)
  }

  after = outcome(() => ask(db))
  proof_only(identical(before, after))
}

type Outcome<T, E> = replied(T) | refused(E)

fn outcome<T, E>(ask: fn() -> T fails E) -> Outcome<T, E> {
  :replied(ask() catch refusal { return :refused(refusal) })
}
