// Sending the scan or photo of a sketch.
import browser
import calls { CallError }
import uploads
import ../../src/contest { SketchNumber }
import ../../src/hand_ins
import ../../src/pictures
import ../../src/pictures { Choice }

const longest_side = 1600.0

var last_chosen_at = Moment.epoch()

// What a picture is being chosen for. With no `scan`, it's the viewer's own hand-in.
pub data Purpose { round_id: Text, shown_picture_id: Text?, scan: Scan? = none }

// `typed_number` is what's in the field for the sketch's number, if it has one.
pub data Scan { artist_id: Text, typed_number: Text = "" }

data Chooser { input: HTMLInputElement, purpose: Purpose }

var last_chooser: Chooser? = none

// Every file chooser is opened by this. The round may change while one is open, so its key keeps
// it from passing to another person or round.
pub view PictureButton(purpose: Purpose, children: view(), ...button) {
  <span
    class="chooser"
    role="presentation"
    key={(purpose.round_id, purpose.scan?.artist_id)}
    on.click={
      if input_in(browser.event_of(event.handle)) is some(input) {
        @last_chooser = Chooser { input, purpose }
      }
    }
  >
    <uploads.FileButton accept="image/*" multiple={false} on.files={upload(value, purpose)} ...>
      children()
    </uploads.FileButton>
  </span>
}

fn input_in(click: Event?) -> HTMLInputElement? {
  click?.target?.as<Element>()?.closest(".chooser")?.query_selector("input")?.as<HTMLInputElement>()
}

// A chooser stays open when its button goes, but the button no longer hears what's chosen. This
// has to listen first, since a button that does hear then replaces its input.
task hear_chooser_without_button {
  restart on @last_chooser

  Chooser { input, purpose } = copy @last_chooser else return
  input.on_change(_ => {
    if not input.is_connected and input.files is some(files) { upload(files, purpose) }
  }, capture: true)
}

pub view PictureDrop(purpose: Purpose, children: view()) {
  <uploads.DropZone on.files={upload(value, purpose)}>children()</uploads.DropZone>
}

action upload(files: List<File>, purpose: Purpose) {
  overlap if running

  Purpose { round_id, shown_picture_id, scan } = purpose
  file = only_one(files)
  number = number_in(scan?.typed_number else "")
  choice = Choice { at: choice_time(), shown_picture_id }
  _ = await uploads.send(file, () => {
    unsigned = await redrawn(file)
    {
      match scan {
        some(it) =>
          await Server.pictures.attach(round_id, it.artist_id, number, unsigned, choice: choice)
        none => await Server.hand_ins.hand_in(round_id, unsigned, choice: choice)
      }
    } catch e {
      if e.kind is not :invalid | :forbidden | :not_found { fail e }
      fail CallError { ..e, message: "This picture wasn't saved. {e.message}" }
    }
  })
}

fn only_one(files: [File]) -> File {
  [file] = files else fail calls.invalid("Each artist has one sketch, so choose one picture.")
  file
}

// Pictures can arrive in any order, so each says when it was chosen. In one tab that only goes up,
// even if the clock doesn't.
pub fn choice_time() -> Moment {
  @last_chosen_at = max(Clock.now(), @last_chosen_at + 1ms)
  @last_chosen_at
}

pub fn number_in(typed: Str) -> SketchNumber? {
  if typed.is_blank() { return none }
  if typed.trim().to_int() is some(whole) and SketchNumber.of(whole) is some(number) {
    return number
  }

  fail calls.invalid("Choose a number from 1 to 99.")
}

// Copies just the pixels to a new JPEG, since a file's metadata and its format can give away who
// made it.
fn redrawn(file: File) -> File {
  await pixels_of(file) catch _ {
    fail calls.invalid("That file can't be read as a picture. Try a PNG or a JPEG.")
  }
}

// A drawing with a clear background goes on white.
fn pixels_of(file: File) -> File {
  bitmap = await window.create_image_bitmap(file)
  scale = longest_side / F64(max(bitmap.width, bitmap.height))
  (width, height) = ((F64(bitmap.width) * scale).ceil(), (F64(bitmap.height) * scale).ceil())
  canvas = OffscreenCanvas(width, height)
  pen = canvas.get_context("2d") else panic("a new canvas has a 2D context")
  pen.fill_style = "white"
  pen.fill_rect(0, 0, width, height)
  pen.image_smoothing_quality = :high
  pen.draw_image(bitmap, 0, 0, width, height)
  File([await canvas.convert_to_blob(quality: 0.9, type: "image/jpeg")], "sketch.jpg")
}
