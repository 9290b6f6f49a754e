// What a round's coordinators do with its hand-ins: pin them, or send them back. Each call names
// the picture that its screen showed, and is refused if that's no longer the one that's waiting.
import calls
import random
import server/backend { After, Tx, User }
import ../share/limits { highest_number }
import ./contest { HandIn, Picture, Reason, SketchNumber }
import ./pictures
import ./pictures { Choice, Placing }
import ./pinning
import ./state { State }

// A hand-in as the coordinator's screen showed it. Pinning it counts as choosing its picture, which
// with no `choice` is when the call arrives.
pub data HandInToPin { owner_id: Text, picture_id: Text, choice: Choice? = none }

// Someone who's already on the wall keeps their number. Anyone else gets `number`, or a random one.
export mutation pin(
  _: User,
  round_id: Text,
  chosen: HandInToPin,
  number: SketchNumber?,
) -> After<PinOne, ()> {
  After(PinOne { round_id, chosen, number, seed: pinning.new_seed() })
}

data PinOne { round_id: Text, chosen: HandInToPin, number: SketchNumber?, seed: Int }

PinOne is backend.Change {
  fn save(self, user: User, edit db: State, edit tx: Tx) {
    put_up(edit db, tx, user, @round_id, @chosen, @number, @seed)
  }
}

// Pins all of these or none, leaving out any whose owner can no longer be pinned.
export mutation pin_all(_: User, round_id: Text, shown: List<HandInToPin>) -> After<PinAll, ()> {
  After(PinAll { round_id, shown, seed: pinning.new_seed() })
}

data PinAll { round_id: Text, shown: List<HandInToPin>, seed: Int }

PinAll is backend.Change {
  fn save(self, user: User, edit db: State, edit tx: Tx) {
    wall = pinning.wall_to_change(db, user, @round_id)
    for it in @shown {
      _ = still_waiting(db, user, @round_id, it.owner_id, it.picture_id)
    }

    round = db.round(@round_id)
    pinnable = @shown.filter(it => pinning.may_draw(tx, round, it.owner_id))
    newcomers = pinnable.count(it => pinning.number_of(wall, it.owner_id) is none)
    if wall.size + newcomers > highest_number {
      fail calls.invalid("The wall doesn't have room for them all.")
    }

    var rng = random.new(@seed)
    for chosen in pinnable {
      invariant db.has_only_pinned_since(old db)

      put_up(edit db, tx, user, @round_id, chosen, none, rng.below(1 << 62))
    }
  }
}

fn put_up(
  edit db: State,
  tx: Tx,
  user: User,
  round_id: Str,
  chosen: HandInToPin,
  wanted: Int?,
  seed: Int,
) {
  // What goes up is the very picture that was named, from a coordinator of the round.
  claim if succeeds {
    (old db).is_run_by(round_id, user)
      and (old db).saved_waiting(round_id, chosen.owner_id) is some(picture)
      and picture.id == chosen.picture_id
      and db.has_pinned(round_id, chosen.owner_id, picture)
      and db.saved_waiting(round_id, chosen.owner_id) is none
  }

  claim if succeeds { db.has_only_pinned_since(old db) }

  // No sketch loses its number, and nobody else's changes.
  claim if succeeds {
    every at: Int {
      if db.saved_sketch(round_id, at)?.artist_id == chosen.owner_id {
        (old db).saved_sketch(round_id, at)?.artist_id == chosen.owner_id
          or ((old db).saved_sketch(round_id, at) is none
            and not (old db).has_drawn(round_id, chosen.owner_id))
      } else {
        identical(db.saved_sketch(round_id, at), (old db).saved_sketch(round_id, at))
      }
    }
  }

  HandInToPin { owner_id, picture_id, choice } = chosen
  var wall = pinning.wall_to_change(db, user, round_id)
  picture = still_waiting(db, user, round_id, owner_id, picture_id)

  // Unlike a scan, a hand-in needs an owner who could be pinned now, even if their sketch is up.
  round = db.round(round_id)
  pinning.check_may_draw(tx, round, owner_id)

  // It goes on waiting if it's overtaken, so the coordinator is told.
  placing = Placing { artist_id: owner_id, choice, number: wanted, seed }
  if pictures.place(edit wall, tx, round, picture, placing) is :overtaken {
    fail calls.invalid("{db.name_of(owner_id)}'s sketch has a newer picture. Have another look.")
  }

  db.put_wall(round_id, wall)
  db.put_hand_in(round_id, owner_id, HandIn {
    ..db.hand_in_of(user, round_id, owner_id),
    waiting: none,
  })
}

// Discards a hand-in, and tells its owner why.
export mutation send_back(
  user: User,
  edit db: State,
  round_id: Text,
  owner_id: Text,
  picture_id: Text,
  reason: Reason,
) {
  state.check_stage(db.round_to_run(user, round_id), :drawing)
  _ = still_waiting(db, user, round_id, owner_id, picture_id)
  saved = db.hand_in_of(user, round_id, owner_id)
  db.put_hand_in(round_id, owner_id, HandIn { ..saved, waiting: none, reason })
}

fn still_waiting(db: State, user: User, round_id: Str, owner_id: Str, picture_id: Str) -> Picture {
  waiting = db.hand_in_of(user, round_id, owner_id).waiting
  if waiting is some(picture) and picture.id == picture_id { return picture }
  fail calls.invalid(
    "{db.name_of(owner_id)}'s hand-in has changed since you saw it. Have another look."
  )
}
