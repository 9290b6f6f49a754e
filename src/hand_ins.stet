// Handing in one's own sketch, which then waits for a coordinator.
import calls
import server/backend { After, Tx, User }
import server/backend_uploads { SavedFile }
import ./contest { HandIn, Picture, Round }
import ./pictures
import ./pictures { Choice, PictureUpload }
import ./state { State }

// Hands in the caller's own picture, in place of any that they chose before it. With no `choice`,
// it counts as chosen when it arrives.
export mutation hand_in(
  _: User,
  round_id: Text,
  upload: PictureUpload,
  choice: Choice? = none,
) -> After<NewHandIn, ()> {
  After(NewHandIn { round_id, id: pictures.new_id(), upload: pictures.unsigned(upload), choice })
}

data NewHandIn { round_id: Text, id: Text, upload: PictureUpload, choice: Choice? }

NewHandIn is backend_uploads.Change {
  fn save(self, user: User, edit db: State, edit tx: Tx, file: SavedFile) {
    round = db.round(@round_id)
    if not state.may_hand_in(user, round) {
      fail calls.forbidden("Only the artists and this round's lead can hand in a sketch.")
    }

    check_in_time(round)
    last = db.hand_in_of(user, @round_id, user.id).last
    if @choice is some(choice) and last is some(stamp) and choice.came_before(stamp) { return }

    picture = Picture { id: @id, file, chosen_at: @choice?.at else tx.now, is_handed_in: true }
    db.put_hand_in(@round_id, user.id, HandIn { last: picture.stamp(), waiting: picture })
  }
}

// It names the picture, so that a late call doesn't take back a newer one.
export mutation withdraw(user: User, edit db: State, round_id: Text, picture_id: Text) {
  check_in_time(db.round(round_id))
  saved = db.hand_in_of(user, round_id, user.id)
  if saved.waiting?.id != picture_id {
    fail calls.invalid("That picture is no longer waiting. Have another look.")
  }

  db.put_hand_in(round_id, user.id, HandIn { ..saved, waiting: none })
}

fn check_in_time(round: Round) {
  if round.stage != :drawing {
    fail calls.invalid("Voting has opened, so it's too late to hand in or withdraw a sketch.")
  }
}
