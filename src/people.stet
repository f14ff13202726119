// What producers do to other people's accounts, including each other's. Nobody can change their
// own, so a producer is always left.
//
// Nothing here sets a password or an address, since whoever can do that can sign in as anyone, and
// read what's private to them. People choose their own passwords, by a link that's mailed to them.
import calls { CallError }
import server/backend { After, Staff, Tx }
import server/members
import server/password_reset
import ./account
import ./account { UserName }
import ./account_mail
import ./roles
import ./roles { Role }
import ./state { database, State }

// If the role went to whoever joined first, a stranger could take over a new server. If no
// producer can sign in, a new ADMIN_EMAIL adds another, who can then disable the old ones.
pub fn add_first_producer() {
  members.add_admin_from_env_with(
    "ADMIN_EMAIL",
    "ADMIN_PASSWORD",
    database,
    Role.producer.rank(),
    (draft, producer) => { draft.state.names.insert(producer.id, "Producer") },
  )
}

pub data Person {
  key id: Text,
  name: Text,
  email: Text,
  role: Role,
  is_invited: Bool,
  is_disabled: Bool,
  broadcaster_count: Int,
  may_change: Bool,
}

export query list(staff: Staff) -> List<Person> {
  database.members().list().items.map(member => Person {
    id: member.id,
    name: account.name_of(database.state(), member.id),
    email: member.name,
    role: roles.with_rank(member.role),
    is_invited: member.invited,
    is_disabled: member.disabled,
    broadcaster_count: database.state().broadcasters.count_by(it => it.liaison, member.id),
    may_change: member.id != staff.id,
  })
}

// Adds a member, and mails them a link. Until they've used it, inviting them again sends a new one.
// Checking the mail settings needs a port, which a transaction can't use. So this returns `After`,
// and Invitation's `save` is the transaction.
export mutation invite(_: Staff, name: UserName, email: Text, role: Role) -> After<Invitation, ()> {
  if account_mail.refusal() is some(refusal) { fail refusal }
  After(Invitation { name, email, role })
}

data Invitation { name: UserName, email: Text, role: Role }

Invitation is backend.Change {
  fn save(self, staff: Staff, edit db: State, edit tx: Tx) {
    member = password_reset.invite(edit tx, @email, members.as_staff(staff), database)
    if member.id == tx.user_id { panic("a producer's own address is taken") }
    members.set_role(edit tx, member.id, @role.rank(), members.as_staff(staff), database)
    db.names.put(member.id, @name)
    db.inviters.put(member.id, staff.id)
  }
}

// Removes someone who hasn't accepted, which ends their link and frees their address.
export mutation withdraw(staff: Staff, edit db: State, edit tx: Tx, id: Text) {
  members.withdraw_invitation(edit tx, id, members.as_staff(staff), database)
  db.names.remove(id)
  db.inviters.remove(id)
  for broadcaster_id in db.broadcasters.all_with_key(it => it.liaison, id).keys() {
    // This renames and removes nobody. The proof of `State.rules` needs that, to know that no
    // broadcaster gets another's name and country, and that none leaves its answers behind.
    invariant every key: Text {
      db.broadcasters.row(key)?.name == (old db).broadcasters.row(key)?.name
        and db.broadcasters.row(key)?.country == (old db).broadcasters.row(key)?.country
    }

    _ = db.broadcasters.update(broadcaster_id, broadcaster => { broadcaster.liaison_id = none })
  }
}

export mutation set_role(staff: Staff, edit db: State, edit tx: Tx, id: Text, role: Role) {
  members.set_role(edit tx, id, role.rank(), members.as_staff(staff), database)
  if role is not :producer { disable_invitees(staff, db, edit tx, id) }
}

// Enabling someone may send mail, so this returns `After`, as `invite` does.
export mutation set_disabled(_: Staff, id: Text, is_disabled: Bool) -> After<StatusChange, ()> {
  if is_disabled { return After(StatusChange.disable(id)) }
  After(StatusChange.enable(id, account_mail.refusal()))
}

// Only the transaction can tell whether they need a link, so it decides if `mail_refusal` applies.
type StatusChange = disable(id: Text) | enable(id: Text, mail_refusal: CallError?)

StatusChange is backend.Change {
  fn save(self, staff: Staff, edit db: State, edit tx: Tx) {
    match self {
      :disable(id) => disable(staff, db, edit tx, id)
      :enable(id, mail_refusal) => enable(staff, edit db, edit tx, id, mail_refusal)
    }
  }
}

// For someone who has left. They're signed out and can't sign in, and their rows stay.
fn disable(staff: Staff, db: State, edit tx: Tx, id: Str) {
  members.disable(edit tx, id, members.as_staff(staff), database)
  disable_invitees(staff, db, edit tx, id)
}

// Otherwise a producer could come back by a link that they'd sent to another address of theirs.
fn disable_invitees(staff: Staff, db: State, edit tx: Tx, producer_id: Str) {
  for (invitee_id, inviter_id) in db.inviters.all().to_list() {
    if inviter_id == producer_id and state.has_open_invitation(tx.members, invitee_id) {
      members.disable(edit tx, invitee_id, members.as_staff(staff), database)
    }
  }
}

// Being disabled ended the link of someone who hadn't accepted, so they're invited again.
fn enable(staff: Staff, edit db: State, edit tx: Tx, id: Str, mail_refusal: CallError?) {
  needs_link = tx.members.get(id) is some(member) and member.invited and member.disabled
  members.enable(edit tx, id, members.as_staff(staff), database)
  if not needs_link { return }
  if mail_refusal is some(refusal) { fail refusal }
  password_reset.queue_code(edit tx, id, database)
  db.inviters.put(id, staff.id)
}
