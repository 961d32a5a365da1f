// What leaders do to other people's accounts. They can demote or disable each other, but nobody can
// change their own account, so a leader is always left.
//
// Nothing here sets a password or an address, since whoever can do that can sign in as anyone, and
// read what's private to them. People choose their own passwords, by a link that's mailed to them.
import calls
import server/backend { After, Staff, Tx }
import server/members
import server/password_reset
import ./account
import ./account { UserName }
import ./account_mail
import ./roles
import ./roles { Role }
import ./state { database, State }
import ./turns

// If the role went to whoever joined first, a stranger could take over a new server. If no leader
// can sign in, a new ADMIN_EMAIL adds another, who can then disable the old ones.
pub fn add_first_leader() {
  members.add_admin_from_env_with(
    "ADMIN_EMAIL",
    "ADMIN_PASSWORD",
    database,
    Role.leader.rank(),
    (draft, leader) => { draft.state.names.insert(leader.id, "Leader") },
  )
}

pub data Person {
  key id: Text,
  name: Text,
  email: Text,
  role: Role,
  is_invited: Bool,
  is_disabled: Bool,
  may_change: Bool,
}

export query list(staff: Staff) -> List<Person> {
  database.members().list().items.map(member => Person {
    id: member.id,
    name: account.name_of(database.state(), member.id),
    email: member.name,
    role: roles.with_rank(member.role),
    is_invited: member.invited,
    is_disabled: member.disabled,
    may_change: member.id != staff.id,
  })
}

export query waiting_count(_: Staff) -> Int {
  database.members().list().items.count(member => member.role == Role.waiting.rank())
}

// Adds a member, and mails them a link. Until they've used it, inviting them again sends a new one.
// Checking the mail settings needs a port, which a transaction can't use. So this returns `After`,
// and Invitation's `save` is the transaction.
export mutation invite(_: Staff, name: UserName, email: Text) -> After<Invitation, ()> {
  account_mail.check_can_send()
  After(Invitation { name, email })
}

data Invitation { name: UserName, email: Text }

Invitation is backend.Change {
  fn save(self, staff: Staff, edit db: State, edit tx: Tx) {
    member = password_reset.invite(edit tx, @email, members.as_staff(staff), database)

    // Someone who is invited again may have been made a leader since.
    if roles.with_rank(member.role) is :waiting {
      members.set_role(edit tx, member.id, Role.member.rank(), members.as_staff(staff), database)
    }

    db.names.put(member.id, @name)
  }
}

// Removes someone who hasn't accepted, which ends their link and frees their address.
export mutation withdraw(staff: Staff, edit db: State, edit tx: Tx, id: Text) {
  members.withdraw_invitation(edit tx, id, members.as_staff(staff), database)
  db.names.remove(id)
}

export mutation let_in(staff: Staff, edit _db: State, edit tx: Tx, id: Text) {
  if role_of(tx, id) is not :waiting { return }  // Another leader got there first.
  members.set_role(edit tx, id, Role.member.rank(), members.as_staff(staff), database)
}

// Removes the account, so the same person could ask again.
export mutation turn_away(staff: Staff, edit db: State, edit tx: Tx, id: Text) {
  if role_of(tx, id) is not :waiting { fail calls.invalid("They've already been let in.") }
  members.remove_account(edit tx, id, members.as_staff(staff), database)
  db.names.remove(id)
}

export mutation set_leader(staff: Staff, edit _db: State, edit tx: Tx, id: Text, is_leader: Bool) {
  if role_of(tx, id) is :waiting { fail calls.invalid("Let them in first.") }
  role = if is_leader { Role.leader } else { Role.member }
  members.set_role(edit tx, id, role.rank(), members.as_staff(staff), database)
}

fn role_of(tx: Tx, id: Str) -> Role {
  member = tx.members.get(id) else fail calls.not_found("That account has been removed.")
  roles.with_rank(member.role)
}

// For someone who has left. They're signed out and can't sign in, and their passages are freed.
export mutation set_disabled(
  staff: Staff,
  edit db: State,
  edit tx: Tx,
  id: Text,
  is_disabled: Bool,
) {
  claim if succeeds and is_disabled { turns.are_freed_from_leavers(old db, db, tx) }

  if is_disabled {
    members.disable(edit tx, id, members.as_staff(staff), database)
    turns.free_from_leavers(edit db, tx)
  } else {
    members.enable(edit tx, id, members.as_staff(staff), database)
  }
}
