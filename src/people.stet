// What coordinators do to other people's accounts, including each other's. Nobody can change their
// own, so a coordinator is always left.
//
// Nothing here sets a password or an address, since whoever can do that can sign in as anyone, and
// vote for them. People choose their own passwords, by a link that's mailed to them.
import calls
import server/backend { After, Staff, Tx }
import server/members
import server/password_reset
import ./account
import ./account { UserName }
import ./account_mail
import ./invitations
import ./names
import ./roles
import ./roles { Role }
import ./state { database, State }

// If the role went to whoever joined first, a stranger could take over a new server. If no
// coordinator can sign in, a new ADMIN_EMAIL adds another, who can then disable the old ones.
pub fn add_first_coordinator() {
  members.add_admin_from_env_with(
    "ADMIN_EMAIL",
    "ADMIN_PASSWORD",
    database,
    Role.coordinator.rank(),
    (draft, member) => {
      draft.state.names.insert(member.id, stand_in_name(draft.state.names.all().values()))
    },
  )
}

// They can change this on their account's screen.
fn stand_in_name(taken: [UserName]) -> UserName {
  var name: Text = "Coordinator", number = 1
  while taken.any(it => names.key(it) == names.key(name)) {
    number += 1
    name = "Coordinator {number}"
  }

  UserName.of(name) else panic("that's short enough")
}

// Returns none if there's no such person, or if they've left.
pub fn active_role(tx: Tx, id: Str) -> Role? {
  member = try tx.members.get(id)
  if member.disabled { none } else { roles.with_rank(member.role) }
}

pub data Person {
  key id: Text,
  name: Text,
  email: Text,
  role: Role,
  is_invited: Bool,  // This stays true if their invitation has ended.
  has_invitation_ended: Bool,
  is_disabled: Bool,
  may_change: Bool,
}

export query list(staff: Staff) -> List<Person> {
  database.members().list().items.map(member => Person {
    id: member.id,
    name: database.state().name_of(member.id),
    email: member.name,
    role: roles.with_rank(member.role),
    is_invited: member.invited,
    has_invitation_ended: invitations.has_ended(database.state(), member.id),
    is_disabled: member.disabled,
    may_change: member.id != staff.id,
  })
}

// Adds a member, and mails them a link. Until they've used it, inviting them again sends a new one.
// Checking the mail settings needs a port, which a transaction can't use. So this returns `After`,
// and Invitation's `save` is the transaction.
export mutation invite(_: Staff, name: UserName, email: Text, role: Role) -> After<Invitation, ()> {
  account_mail.check_can_send()
  After(Invitation { name, email, role })
}

data Invitation { name: UserName, email: Text, role: Role }

Invitation is backend.Change {
  fn save(self, staff: Staff, edit db: State, edit tx: Tx) {
    member = password_reset.invite(edit tx, @email, members.as_staff(staff), database)
    members.set_role(edit tx, member.id, @role.rank(), members.as_staff(staff), database)
    account.set_name(edit db, member.id, @name)
    db.invitations.put(member.id, :sent_by(staff.id))
  }
}

// Removes someone who hasn't accepted, which ends their link and frees their address.
export mutation withdraw(staff: Staff, edit db: State, edit tx: Tx, id: Text) {
  if tx.members.get(id)?.invited == true and db.is_in_a_round(id) {
    fail calls.invalid("They're already part of a round, so disable their account instead.")
  }

  members.withdraw_invitation(edit tx, id, members.as_staff(staff), database)
  db.names.remove(id)
  db.invitations.remove(id)
}

// Returns how many of the invitations that they'd sent have ended, as `set_disabled` does.
export mutation set_role(staff: Staff, edit db: State, edit tx: Tx, id: Text, role: Role) -> Int {
  claim if succeeds and role != :coordinator { db.has_ended_invitations_of(id, old db) }
  claim if role is :coordinator { identical(db.invitations, old db.invitations) }

  members.set_role(edit tx, id, role.rank(), members.as_staff(staff), database)
  if role is :coordinator { 0 } else { end_invitations(staff, edit db, edit tx, id) }
}

// For someone who has left. They're signed out and can't sign in, and their rows stay.
export mutation set_disabled(
  staff: Staff,
  edit db: State,
  edit tx: Tx,
  id: Text,
  is_disabled: Bool,
) -> Int {
  claim if succeeds and is_disabled { db.has_ended_invitations_of(id, old db) }
  claim if not is_disabled { identical(db.invitations, old db.invitations) }

  if is_disabled {
    members.disable(edit tx, id, members.as_staff(staff), database)
    end_invitations(staff, edit db, edit tx, id)
  } else {
    members.enable(edit tx, id, members.as_staff(staff), database)
    0
  }
}

fn end_invitations(staff: Staff, edit db: State, edit tx: Tx, sender_id: Str) -> Int {
  invitee_ids = invitations.end_all_from(edit db, sender_id)

  // An invitee has no session, but this also ends their link, so that a reset won't mail another.
  for id in invitee_ids {
    members.end_sessions(edit tx, id, members.as_staff(staff), database)
  }

  invitee_ids.size
}
