// Where someone chooses a picture or drops one.
import browser
import uploads
import ./picture_upload
import ./picture_upload { Purpose }

// The browser's file chooser, by the input that opened it.
data FileDialog { input: HTMLInputElement, purpose: Purpose }

var last_dialog: FileDialog? = none

// Every file chooser is opened by this. The round may change while one is open, so its key keeps
// it from passing to another person or round.
pub view PictureButton(purpose: Purpose, children: view(), ...button) {
  <span
    class="chooser"
    role="presentation"
    key={(purpose.round_id, purpose.scan?.artist_id)}
    on.click={
      if input_in(browser.event_of(event.handle)) is some(input) {
        @last_dialog = FileDialog { input, purpose }
      }
    }
  >
    <uploads.FileButton
      accept="image/*"
      multiple={false}
      on.files={picture_upload.send(value, purpose)}
      ...
    >
      children()
    </uploads.FileButton>
  </span>
}

fn input_in(click: Event?) -> HTMLInputElement? {
  click?.target?.as<Element>()?.closest(".chooser")?.query_selector("input")?.as<HTMLInputElement>()
}

// A chooser stays open when its button goes, but the button no longer hears what's chosen. This
// has to listen first, since a button that does hear then replaces its input.
task hear_dialog_without_button {
  restart on @last_dialog

  FileDialog { input, purpose } = copy @last_dialog else return
  input.on_change(_ => {
    if not input.is_connected and input.files is some(files) { picture_upload.send(files, purpose) }
  }, capture: true)
}

pub view PictureDrop(purpose: Purpose, children: view()) {
  <uploads.DropZone on.files={picture_upload.send(value, purpose)}>children()</uploads.DropZone>
}
