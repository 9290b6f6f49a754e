// The scans and photos of sketches.
import calls
import codec
import server/backend { After, Request, Tx, User }
import server/backend_uploads { SavedFile }
import server/http
import ./contest { Picture, Round, Sketch, SketchNumber, Stamp, Wall }
import ./metadata
import ./pinning
import ./state { database, State }

// A scan or a hand-in as it's sent, with the most bytes that it may have.
pub type PictureUpload = calls.Upload<5_000_000>

// When a picture was chosen, by that device's clock, and the one that its sketch was showing then.
pub data Choice { at: Moment, shown_picture_id: Text? }

// A picture that was showing came first, whatever two devices' clocks say.
pub fn Choice.came_before(self, other: Stamp) -> Bool {
  @at < other.chosen_at and @shown_picture_id != other.picture_id
}

// Whose sketch a picture is for. If that isn't up yet, it gets `number`, or one drawn by `seed`.
pub data Placing { artist_id: Text, choice: Choice?, number: Int?, seed: Int }

// A picture is overtaken if its sketch already has one that was chosen later.
pub type Placed = on_the_wall | overtaken

// The one way that a picture gets onto a wall, whether it's a scan or a hand-in. A sketch that's up
// can be given one even if its artist could no longer be pinned.
pub fn place(edit wall: Wall, tx: Tx, round: Round, picture: Picture, placing: Placing) -> Placed {
  Placing { artist_id, choice, number: wanted, seed } = placing
  current = pinning.picture_of(wall, artist_id)
  if choice is some(mine) and current is some(other) and mine.came_before(other.stamp()) {
    return :overtaken
  }

  // A picture never moves a sketch, so asking for another number is asking for a second sketch.
  pinned = pinning.number_of(wall, artist_id)
  adds_sketch = pinned is none or (wanted is not none and wanted != pinned)
  if adds_sketch { pinning.check_may_add(tx, round, wall, artist_id) }

  number = pinned else pinning.number_for_new(wall, wanted, seed)
  chosen_at = choice?.at else tx.now
  wall[number] = Sketch { artist_id, picture: Picture { ..picture, chosen_at } }
  :on_the_wall
}

// Voters are sent a picture's file, its name and its id, so none may say whose it is, or how or
// when it came.
pub fn unsigned(upload: PictureUpload) -> PictureUpload {
  bytes =
    metadata.stripped(upload.bytes) else fail calls.invalid("That file isn't a PNG or a JPEG.")
  calls.Upload { ..upload, client_file_name: "sketch", bytes }
}

pub fn new_id() -> Text { codec.hex(Random.bytes(16)) }

// Gives an artist's sketch a picture, in place of any that was chosen before it. With no `choice`,
// it counts as chosen when it arrives. If the sketch isn't up yet, it's pinned under `number`, or
// with none, under a random one. This doesn't `run in background`, since it could then land after
// a later change to the wall.
export mutation attach(
  user: User,
  round_id: Text,
  artist_id: Text,
  number: SketchNumber?,
  upload: PictureUpload,
  choice: Choice? = none,
) -> After<NewScan, ()> {
  state.check_is_coordinator(user)
  After(NewScan {
    round_id,
    id: new_id(),
    upload: unsigned(upload),
    placing: Placing { artist_id, choice, number, seed: pinning.new_seed() },
  })
}

data NewScan { round_id: Text, id: Text, upload: PictureUpload, placing: Placing }

NewScan is backend_uploads.Change {
  fn save(self, user: User, edit db: State, edit tx: Tx, file: SavedFile) {
    var wall = pinning.wall_to_change(db, user, @round_id)
    match place(edit wall, tx, db.round(@round_id), Picture { id: @id, file }, @placing) {
      :on_the_wall => db.put_wall(@round_id, wall)
      :overtaken => {}  // It counts as replaced by the later one, so there's nothing to tell.
    }
  }
}

pub fn send(
  caller: http.SignedIn<Text>,
  edit out: http.Stream,
  request: Request,
  round_id: Str,
  id: Str,
) {
  folder = database.upload_folder()
  backend_uploads.send(request, caller, database.state(), folder, edit out, (db, user) => {
    db.picture_file(user, round_id, id)
  })
}
