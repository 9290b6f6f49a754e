// Putting a round's sketches on its wall, and recording who drew which.
import calls
import random
import server/backend { After, Tx, User }
import ../share/entrants
import ../share/limits { highest_number }
import ./contest { HandIn, Picture, Round, Sketch, SketchNumber, Wall }
import ./people
import ./state { State }

// If there's no `number`, a free one is drawn at random.
export mutation pin(
  _: User,
  round_id: Text,
  artist_id: Text,
  number: SketchNumber?,
) -> After<Pin, ()> {
  After(Pin { round_id, artist_id, number, seed: new_seed() })
}

data Pin { round_id: Text, artist_id: Text, number: SketchNumber?, seed: Int }

Pin is backend.Change {
  fn save(self, user: User, edit db: State, edit tx: Tx) {
    var wall = wall_to_change(db, user, @round_id)
    check_may_add(tx, db.round(@round_id), wall, @artist_id)
    number = number_for_new(wall, @number, @seed)
    wall[number] = Sketch { artist_id: @artist_id }
    db.put_wall(@round_id, wall)
  }
}

// A picture that was handed in goes back to waiting, unless a newer one has taken its place there.
export mutation unpin(user: User, edit db: State, round_id: Text, artist_id: Text) {
  var wall = wall_to_change(db, user, round_id)
  if picture_of(wall, artist_id) is some(picture) and picture.is_handed_in {
    saved = db.hand_in_of(user, round_id, artist_id)
    if saved.waiting is none {
      db.put_hand_in(round_id, artist_id, HandIn { ..saved, waiting: picture })
    }
  }

  wall.retain((_, sketch) => sketch.artist_id != artist_id)
  db.put_wall(round_id, wall)
}

// Numbers the sketches afresh from 1, in a random order.
export mutation shuffle(_: User, round_id: Text) -> After<Shuffle, ()> {
  After(Shuffle { round_id, seed: new_seed() })
}

data Shuffle { round_id: Text, seed: Int }

Shuffle is backend.Change {
  fn save(self, user: User, edit db: State, edit _tx: Tx) {
    db.put_wall(@round_id, shuffled(wall_to_change(db, user, @round_id), @seed))
  }
}

// A transaction can't draw a random number, so each mutation draws this first.
pub fn new_seed() -> Int { Random.below(1 << 62) }

pub fn wall_to_change(db: State, user: User, round_id: Str) -> Wall {
  state.check_stage(db.round_to_run(user, round_id), :drawing)
  db.signed_wall(user, round_id)
}

pub fn may_draw(tx: Tx, round: Round, id: Str) -> Bool {
  entrants.may_draw(id, people.active_role(tx, id) == :artist, round.lead_id, round.coordinator_ids)
}

pub fn check_may_draw(tx: Tx, round: Round, id: Str) {
  if not may_draw(tx, round, id) {
    fail calls.invalid("Only the artists and this round's lead can have a sketch on the wall.")
  }
}

pub fn number_of(wall: Wall, artist_id: Str) -> Int? {
  wall.keys().first_where(number => wall.get(number)?.artist_id == artist_id)
}

pub fn picture_of(wall: Wall, artist_id: Str) -> Picture? {
  wall.get(try number_of(wall, artist_id))?.picture
}

// These two refuse without saying who has which number, since a refusal may be shown once the desk
// is covered.
pub fn check_may_add(tx: Tx, round: Round, wall: Wall, artist_id: Str) {
  check_may_draw(tx, round, artist_id)
  if number_of(wall, artist_id) is not none { fail calls.invalid("Their sketch is already up.") }
}

pub fn number_for_new(wall: Wall, wanted: Int?, seed: Int) -> Int {
  number = wanted else free_number(wall, seed)
  if wall.has(number) {
    fail calls.invalid("Number {number} is taken.", field: "number")
  }

  number
}

// Draws from every number that's free. A range that grew with the wall, or with the studio, would
// give the low numbers to those who were first.
fn free_number(wall: Wall, seed: Int) -> Int {
  free = List.filled_by(highest_number, i => i + 1).filter(number => not wall.has(number))
  var rng = random.new(seed)
  rng.choice(free) else fail calls.invalid("The wall is full.")
}

fn shuffled(wall: Wall, seed: Int) -> Wall {
  claim is_permutation(result.values(), wall.values())
  claim every _, sketch in result {
    any _, other in wall { identical(other, sketch) }
  }

  var sketches = wall.values(), rng = random.new(seed), renumbered = Wall()
  rng.shuffle(edit sketches)
  for i, sketch in sketches {
    invariant identical(renumbered.values(), sketches[..i])
    invariant every number, _ in renumbered { number <= i }

    renumbered[i + 1] = sketch
  }

  renumbered
}
