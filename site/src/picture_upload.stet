// Sending the scan or photo of a sketch.
import browser
import calls
import icons { Icon }
import uploads
import ../../src/account { Named }
import ../../src/contest { SketchNumber }
import ../../src/hand_ins
import ../../src/pictures
import ../../src/pictures { Choice }

const longest_side = 1600.0

var last_chosen_at = Moment.epoch()

// `typed_number` is what's in the field for the sketch's number, if it has one.
pub view PictureButton(
  round_id: Text,
  artist: Named,
  typed_number: Text = "",
  shown_picture_id: Text? = none,
  ...button,
) {
  <uploads.FileButton
    accept="image/*"
    multiple={false}
    aria-label="Choose a picture of {artist.name}'s sketch"
    on.files={upload_picture(value, round_id, artist.id, typed_number, shown_picture_id)}
    ...
  >
    <Icon name={icons.image_up}/>
  </uploads.FileButton>
}

pub view PictureDrop(round_id: Text, artist: Named, typed_number: Text, children: view()) {
  <uploads.DropZone on.files={upload_picture(value, round_id, artist.id, typed_number, none)}>
    children()
  </uploads.DropZone>
}

action upload_picture(
  files: List<File>,
  round_id: Text,
  artist_id: Text,
  typed_number: Text,
  shown_picture_id: Text?,
) {
  overlap if running

  file = only_one(files)
  number = number_in(typed_number)
  choice = Choice { at: choice_time(), shown_picture_id }
  _ = await uploads.send(file, () => {
    unsigned = await redrawn(file)
    await Server.pictures.attach(round_id, artist_id, number, unsigned, choice: choice)
  })
}

pub action hand_in_picture(files: List<File>, round_id: Text, shown_picture_id: Text?) {
  overlap if running

  file = only_one(files)
  choice = Choice { at: choice_time(), shown_picture_id }
  _ = await uploads.send(file, () => {
    unsigned = await redrawn(file)
    await Server.hand_ins.hand_in(round_id, unsigned, choice: choice)
  })
}

fn only_one(files: [File]) -> File {
  [file] = files else fail calls.invalid("Each artist has one sketch, so choose one picture.")
  file
}

// Pictures can arrive in any order, so each says when it was chosen. In one tab that only goes up,
// even if the clock doesn't.
pub fn choice_time() -> Moment {
  @last_chosen_at = max(Clock.now(), @last_chosen_at + 1ms)
  @last_chosen_at
}

pub fn number_in(typed: Str) -> SketchNumber? {
  if typed.is_blank() { return none }
  if typed.trim().to_int() is some(whole) and SketchNumber.of(whole) is some(number) {
    return number
  }

  fail calls.invalid("Choose a number from 1 to 99.")
}

// Copies just the pixels to a new JPEG, since a file's metadata and its format can give away who
// made it.
fn redrawn(file: File) -> File {
  await pixels_of(file) catch _ {
    fail calls.invalid("That file can't be read as a picture. Try a PNG or a JPEG.")
  }
}

// A drawing with a clear background goes on white.
fn pixels_of(file: File) -> File {
  bitmap = await window.create_image_bitmap(file)
  scale = longest_side / F64(max(bitmap.width, bitmap.height))
  (width, height) = ((F64(bitmap.width) * scale).ceil(), (F64(bitmap.height) * scale).ceil())
  canvas = OffscreenCanvas(width, height)
  pen = canvas.get_context("2d") else panic("a new canvas has a 2D context")
  pen.fill_style = "white"
  pen.fill_rect(0, 0, width, height)
  pen.image_smoothing_quality = :high
  pen.draw_image(bitmap, 0, 0, width, height)
  File([await canvas.convert_to_blob(quality: 0.9, type: "image/jpeg")], "sketch.jpg")
}
