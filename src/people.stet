// What a lead analyst does to other people's accounts. Leads can demote or disable each other, but
// nobody can change their own account, so one is always left.
//
// Nothing here sets a password or an address, since whoever can do that can sign in as anyone, and
// read what's private to them. People choose their own passwords, by a link that's mailed to them.
import calls { Edit }
import server/backend { After, Staff, Tx }
import server/members
import server/password_reset
import ../share/names { Name }
import ./account
import ./account_mail
import ./roles
import ./roles { Role }
import ./state { database, State }

// If the role went to whoever joined first, a stranger could take over a new server. If no lead
// can sign in, a new ADMIN_EMAIL adds another, who can then disable the old ones.
pub fn add_first_lead() {
  members.add_admin_from_env_with(
    "ADMIN_EMAIL",
    "ADMIN_PASSWORD",
    database,
    Role.lead.rank(),
    (draft, lead) => { draft.state.names.insert(lead.id, "Lead analyst") },
  )
}

// Only a participant works for a reinsurer.
pub data Access { role: Role = :participant, reinsurer_id: Text? = none }

pub data Person {
  key id: Text,
  name: Text,
  email: Text,
  access: Access,
  is_invited: Bool,
  is_disabled: Bool,
  may_change: Bool,
}

export query list(staff: Staff) -> List<Person> {
  database.members().list().items.map(member => Person {
    id: member.id,
    name: account.name_of(database.state(), member.id),
    email: member.name,
    access: access_of(database.state(), member.id, member.role),
    is_invited: member.invited,
    is_disabled: member.disabled,
    may_change: member.id != staff.id,
  })
}

// Adds a member, and mails them a link. Until they've used it, inviting them again sends a new one.
// Checking the mail settings needs a port, which a transaction can't use. So this returns `After`,
// and Invitation's `save` is the transaction.
export mutation invite(_: Staff, name: Name, email: Text, access: Access) -> After<Invitation, ()> {
  account_mail.check_can_send()
  After(Invitation { name, email, access })
}

data Invitation { name: Name, email: Text, access: Access }

Invitation is backend.Change {
  fn save(self, staff: Staff, edit db: State, edit tx: Tx) {
    names.check_not_blank(@name)
    member = password_reset.invite(edit tx, @email, members.as_staff(staff), database)
    grant(staff, edit db, edit tx, member.id, @access)
    db.names.put(member.id, @name)
    db.inviters.put(member.id, staff.id)
  }
}

// Removes someone who hasn't accepted, which ends their link and frees their address.
export mutation withdraw(staff: Staff, edit db: State, edit tx: Tx, id: Text) {
  remove_invitee(staff, edit db, edit tx, id)
}

fn remove_invitee(staff: Staff, edit db: State, edit tx: Tx, id: Str) {
  members.withdraw_invitation(edit tx, id, members.as_staff(staff), database)
  db.names.remove(id)
  db.employers.remove(id)
  db.inviters.remove(id)
}

// Otherwise a lead who is leaving could invite a spare address of their own, and come back by it.
fn end_invitations_from(staff: Staff, edit db: State, edit tx: Tx, sender_id: Str) {
  for id in db.inviters.all().keys() {
    if db.inviters.get(id) != sender_id { continue }
    if tx.members.get(id)?.invited == true {
      remove_invitee(staff, edit db, edit tx, id)
    } else {
      db.inviters.remove(id)  // They've accepted, so they stay.
    }
  }
}

export mutation set_access(
  staff: Staff,
  edit db: State,
  edit tx: Tx,
  id: Text,
  change: Edit<Access>,
) -> Access {
  rank = tx.members.get(id)?.role else fail calls.not_found("That account has been removed.")
  typed = change.over(access_of(db, id, rank))
  grant(staff, edit db, edit tx, id, typed)
  if typed.role is not :lead { end_invitations_from(staff, edit db, edit tx, id) }

  // A request that's sent again would otherwise get its old reply, which they may no longer see.
  tx.withhold_stored_responses(id)
  access_of(db, id, typed.role.rank())
}

fn access_of(db: State, id: Str, rank: Int) -> Access {
  Access { role: roles.with_rank(rank), reinsurer_id: db.employers.get(id) }
}

fn grant(staff: Staff, edit db: State, edit tx: Tx, id: Str, access: Access) {
  members.set_role(edit tx, id, access.role.rank(), members.as_staff(staff), database)
  if access.role is :participant and access.reinsurer_id is some(reinsurer_id) {
    if not db.reinsurers.has(reinsurer_id) { fail calls.invalid("There's no such reinsurer.") }
    db.employers.put(id, reinsurer_id)
  } else {
    db.employers.remove(id)
  }
}

// For someone who has left. They're signed out and can't sign in, and their rows stay.
export mutation set_disabled(
  staff: Staff,
  edit db: State,
  edit tx: Tx,
  id: Text,
  is_disabled: Bool,
) {
  if is_disabled {
    members.disable(edit tx, id, members.as_staff(staff), database)
    end_invitations_from(staff, edit db, edit tx, id)
  } else {
    members.enable(edit tx, id, members.as_staff(staff), database)
  }
}
