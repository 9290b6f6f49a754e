// Sending a picture, as a coordinator's scan or as the viewer's own hand-in.
import calls { CallError }
import uploads
import ../../src/hand_ins
import ../../src/pictures
import ../../src/pictures { Choice }
import ./choice_clock
import ./number_field { number_in }
import ./redrawing { redrawn }

// What a picture is being chosen for. With no `scan`, it's the viewer's own hand-in.
pub data Purpose { round_id: Text, shown_picture_id: Text?, scan: Scan? = none }

// `typed_number` is what's in the field for the sketch's number, if it has one.
pub data Scan { artist_id: Text, typed_number: Text = "" }

pub action send(files: List<File>, purpose: Purpose) {
  overlap if running

  Purpose { round_id, shown_picture_id, scan } = purpose
  file = only_one(files)
  number = number_in(scan?.typed_number else "")
  choice = Choice { at: choice_clock.tick(), shown_picture_id }
  _ = await uploads.send(file, () => {
    unsigned = await redrawn(file)
    {
      match scan {
        some(it) =>
          await Server.pictures.attach(round_id, it.artist_id, number, unsigned, choice: choice)
        none => await Server.hand_ins.hand_in(round_id, unsigned, choice: choice)
      }
    } catch e {
      if e.kind is not :invalid | :forbidden | :not_found { fail e }
      fail CallError { ..e, message: "This picture wasn't saved. {e.message}" }
    }
  })
}

fn only_one(files: [File]) -> File {
  [file] = files else fail calls.invalid("Each artist has one sketch, so choose one picture.")
  file
}
