// Who sent each invitation, so that it can end when they stop being a coordinator.
import error
import ./state { State }

pub fn has_ended(db: State, invitee_id: Str) -> Bool { db.invitations.get(invitee_id) == :ended }

// Returns the ids of the people whose invitations have just ended.
pub fn end_all_from(edit db: State, sender_id: Str) -> List<Text> {
  claim db.has_ended_invitations_of(sender_id, old db)

  invitee_ids = db.invitations.all()
    .to_list()
    .filter(((_, invitation)) => invitation == :sent_by(sender_id))
    .map(((id, _)) => copy id)
  for done, id in invitee_ids {
    invariant every other: Text {
      db.invitations.row(other)
        == if invitee_ids[..done].has(other) {
          some(:ended)
        } else {
          (old db).invitations.row(other)
        }
    }

    db.invitations.put(id, :ended)
  }

  invitee_ids
}

// Called whenever someone chooses a password by a link. A link is made as its mail goes out, so one
// that was still waiting to be sent when its invitation ended is only stopped here.
pub fn accept(edit db: State, id: Str) {
  claim fails == ((old db).invitations.row(id) == :ended)

  if has_ended(db, id) {
    fail error.bad_request("This link has been used or has expired.", code: "bad-link")
  }

  db.invitations.remove(id)
}
