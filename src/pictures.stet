// The scans and photos of sketches.
import calls
import codec
import server/backend { After, Request, Tx, User }
import server/backend_uploads { SavedFile }
import server/http
import ./contest { Picture, Sketch, SketchNumber, Stamp, Wall }
import ./metadata
import ./pinning
import ./state { database, State }

// When a picture was chosen, by that device's clock, and the one that its sketch was showing then.
pub data Choice { at: Moment, shown_picture_id: Text? }

// A picture that was showing came first, whatever two devices' clocks say.
pub fn Choice.came_before(self, other: Stamp) -> Bool {
  @at < other.chosen_at and @shown_picture_id != other.picture_id
}

// Whether an artist's sketch already has a picture that was chosen after this.
pub fn is_overtaken(choice: Choice?, wall: Wall, artist_id: Str) -> Bool {
  current = pinning.picture_of(wall, artist_id) else return false
  choice is some(earlier) and earlier.came_before(current.stamp())
}

// Voters are sent a picture's file, its name and its id, so none may say whose it is, or how or
// when it came.
pub fn unsigned(upload: calls.Upload<5_000_000>) -> calls.Upload<5_000_000> {
  bytes =
    metadata.stripped(upload.bytes) else fail calls.invalid("That file isn't a PNG or a JPEG.")
  calls.Upload { ..upload, client_file_name: "sketch", bytes }
}

pub fn new_id() -> Text { codec.hex(Random.bytes(16)) }

// Gives an artist's sketch a picture, in place of any that was chosen before it. With no `choice`,
// it counts as chosen when it arrives. If the sketch isn't up yet, it's pinned under `number`, or
// with none, under a random one. This doesn't `run in background`, since it could then land after
// a later change to the wall.
export mutation attach(
  user: User,
  round_id: Text,
  artist_id: Text,
  number: SketchNumber?,
  upload: calls.Upload<5_000_000>,
  choice: Choice? = none,
) -> After<NewPicture, ()> {
  state.check_is_coordinator(user)
  After(NewPicture {
    round_id,
    artist_id,
    number,
    id: new_id(),
    upload: unsigned(upload),
    choice,
    seed: pinning.new_seed(),
  })
}

data NewPicture {
  round_id: Text,
  artist_id: Text,
  number: SketchNumber?,
  id: Text,
  upload: calls.Upload<5_000_000>,
  choice: Choice?,
  seed: Int,
}

NewPicture is backend_uploads.Change {
  fn save(self, user: User, edit db: State, edit tx: Tx, file: SavedFile) {
    var wall = pinning.wall_to_change(db, user, @round_id)
    if is_overtaken(@choice, wall, @artist_id) { return }

    number = match pinning.kept_number(wall, @artist_id, @number) {
      some(pinned) => pinned
      none => {
        pinning.check_may_draw(tx, db.round(@round_id), @artist_id)
        pinning.number_for_new(wall, @artist_id, @number, @seed)
      }
    }

    picture = Picture { id: @id, file, chosen_at: @choice?.at else tx.now }
    wall[number] = Sketch { artist_id: @artist_id, picture }
    db.put_wall(@round_id, wall)
  }
}

pub fn send(
  caller: http.SignedIn<Text>,
  edit out: http.Stream,
  request: Request,
  round_id: Str,
  id: Str,
) {
  folder = database.upload_folder()
  backend_uploads.send(request, caller, database.state(), folder, edit out, (db, user) => {
    db.picture_file(user, round_id, id)
  })
}
