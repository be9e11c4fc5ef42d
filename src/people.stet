// What planners and admins do to other people's accounts. Each can change those of a lower rank,
// and admins can also demote or disable each other. Nobody can change their own, so an admin is
// always left. Only an admin can let someone who is disabled back in.
//
// Nothing here sets a password or an address, since whoever can do that can sign in as anyone, and
// read what's private to them. People choose their own passwords, by a link that's mailed to them.
import calls { Edit }
import fields
import server/backend { After, Staff, Tx }
import server/members
import server/password_reset
import ./access
import ./account { UserName }
import ./account_mail
import ./roles
import ./roles { Role }
import ./state { database, State }

// If the role went to whoever joined first, a stranger could take over a new server. If no admin
// can sign in, a new ADMIN_EMAIL adds another, who can then disable the old ones.
pub fn add_first_admin() {
  members.add_admin_from_env_with(
    "ADMIN_EMAIL",
    "ADMIN_PASSWORD",
    database,
    Role.admin.rank(),
    (draft, admin) => { draft.state.names.insert(admin.id, "Admin") },
  )
}

pub data Person {
  key id: Text,
  name: UserName,
  email: Text,
  role: Role,
  is_invited: Bool,
  is_disabled: Bool,
  may_change: Bool,
}

pub Person is fields.Fields

export query list(staff: Staff) -> List<Person> {
  viewer = access.planner(staff)
  database.members().list().items.map(member => Person {
    id: member.id,
    name: database.state().names.get(member.id) else "No name",
    email: member.name,
    role: roles.with_rank(member.role),
    is_invited: member.invited,
    is_disabled: member.disabled,
    may_change: access.may_change_account(viewer, member),
  })
}

// Adds a member, and mails them a link. Until they've used it, inviting them again sends a new one.
// Checking the mail settings needs a port, which a transaction can't use. So this returns `After`,
// and Invitation's `save` is the transaction.
export mutation invite(_: Staff, name: UserName, email: Text, role: Role) -> After<Invitation, ()> {
  account_mail.check_can_send()
  After(Invitation { name, email, role })
}

data Invitation { name: UserName, email: Text, role: Role }

Invitation is backend.Change {
  fn save(self, staff: Staff, edit db: State, edit tx: Tx) {
    access.check_may_invite(access.planner(staff), @role)
    member = password_reset.invite(edit tx, @email, members.as_staff(staff), database)
    members.set_role(edit tx, member.id, @role.rank(), members.as_staff(staff), database)
    db.names.put(member.id, @name)
    db.invitations.put(member.id, staff.id)
  }
}

// Removes someone who hasn't accepted, which ends their link and frees their address.
export mutation withdraw(staff: Staff, edit db: State, edit tx: Tx, id: Text) {
  claim if succeeds and (old tx).members.get(id) is some(member) and member.disabled {
    staff.role >= Role.admin.rank()
  }

  // Otherwise a planner could let a disabled person back in, by inviting them afresh.
  if tx.members.get(id)?.disabled == true { access.check_is_admin(access.planner(staff)) }
  members.withdraw_invitation(edit tx, id, members.as_staff(staff), database)
  db.names.remove(id)
  db.invitations.remove(id)
}

// Someone whose invitation has been withdrawn because of a change to its owner.
pub data Withdrawn { name: Text, key email: Text, role: Role }

// Withdraws each of this person's invitations that they could no longer send. One whose person is
// disabled stays, since withdrawing it would let their address be invited afresh.
fn withdraw_unsendable(
  staff: Staff,
  edit db: State,
  edit tx: Tx,
  owner_id: Str,
) -> List<Withdrawn> {
  owner = member_of(tx, owner_id)
  var withdrawn = List<Withdrawn>()
  for id in db.invitations.all_with_key(it => it.owner, owner_id).keys() {
    invitee = member_of(tx, id)
    role = roles.with_rank(invitee.role)
    could_send = not owner.disabled and roles.with_rank(owner.role).may_invite(role)
    if could_send or invitee.disabled { continue }
    withdrawn.push(Withdrawn { name: account.name_of(db, id), email: invitee.name, role })
    withdraw(staff, edit db, edit tx, id)
  }

  withdrawn
}

fn member_of(tx: Tx, id: Str) -> members.Member {
  tx.members.get(id) else fail calls.not_found("There's no such person.")
}

// Names go on the payroll sheet, so only an admin changes one.
export mutation rename(staff: Staff, edit db: State, id: Text, name: Edit<UserName>) -> UserName {
  access.check_is_admin(access.planner(staff))
  new_name = name.over(db.names.get(id) else fail calls.not_found("There's no such person."))
  db.names.put(id, new_name)
  new_name
}

export mutation set_role(
  staff: Staff,
  edit db: State,
  edit tx: Tx,
  id: Text,
  role: Role,
) -> List<Withdrawn> {
  access.check_is_admin(access.planner(staff))
  was = member_of(tx, id)
  members.set_role(edit tx, id, role.rank(), members.as_staff(staff), database)
  if was.invited and was.role != role.rank() { db.invitations.put(id, staff.id) }
  withdraw_unsendable(staff, edit db, edit tx, id)
}

// For someone who has left. They're signed out and can't sign in, and their rows stay.
export mutation set_disabled(
  staff: Staff,
  edit db: State,
  edit tx: Tx,
  id: Text,
  is_disabled: Bool,
) -> List<Withdrawn> {
  claim if succeeds and not is_disabled { staff.role >= Role.admin.rank() }

  if is_disabled {
    members.disable(edit tx, id, members.as_staff(staff), database)
    return withdraw_unsendable(staff, edit db, edit tx, id)
  }

  access.check_is_admin(access.planner(staff))
  was = member_of(tx, id)
  members.enable(edit tx, id, members.as_staff(staff), database)
  if was.invited and was.disabled { db.invitations.put(id, staff.id) }
  []
}
