// Where a round's coordinator pins the sketches up, and records who drew which.
import avatar { Avatar }
import calls
import icons { Icon }
import locale
import uploads
import widgets/dialog
import ../../src/account { Named }
import ../../src/last_time { Reference }
import ../../src/people
import ../../src/pinning
import ../../src/round_page { RoundPage, WaitingSketch, WallSketch }
import ../../src/voting
import ./hand_in_tray { HandInTray }
import ./last_time_panel { LastTimePanel }
import ./lookups { sketch_by }
import ./picture_button { PictureButton, PictureDrop }
import ./picture_upload { Purpose, Scan }
import ./roster
import ./sketch_card { Signature, SketchCard }

pub view PinningDesk(page: RoundPage, reference: Reference?) {
  live decision = calls.deciding_on(page.version)

  // Asks before leaving any hand-in out, and again if another arrives meanwhile.
  fn open_voting() {
    var waiting = copy page.waiting
    loop {
      if not waiting.is_empty() and not await confirm_without(waiting) { return }
      await Server.voting.open(
        @decision.seen,
        left_out: waiting.map(it => copy it.picture_id),
      ) catch e {
        if e.code != "hand_in_arrived" { fail e }
        waiting = (await Server.round_page.get(page.heading.id)).waiting
        continue
      }

      return
    }
  }

  <div class="with-aside">
    <div class="stack">
      <div class="row">
        <p class="muted">
          {page.why_not_open else "Nobody else sees the wall until you open voting."}
        </p>
        <div class="row end">
          if page.wall.size > 1 { <ShuffleButton round_id={page.heading.id}/> }
          <button
            class="primary"
            disabled={page.why_not_open is not none or uploads.is_sending()}
            on.click={await open_voting()}
          >
            "Open voting"
          </button>
        </div>
      </div>
      <uploads.UploadList/>
      <HandInTray page={page}/>
      <ul class="wall" tabindex="-1" aria-label="The wall">
        for sketch in page.wall key sketch.artist?.id {
          <PinnedSketch page={page} sketch={sketch}/>
        }
        if page.wall.is_empty() { <li class="bare">"Nothing is pinned up yet."</li> }
      </ul>
    </div>
    <div class="stack">
      <StillToPin page={page}/>
      if reference is some(it) { <LastTimePanel reference={it}/> }
    </div>
  </div>
}

fn confirm_without(waiting: [WaitingSketch]) -> Bool {
  await dialog.confirm(
    "Open voting with {waiting.size.with_noun("hand-in", "hand-ins")} still waiting?",
    detail: "What {locale.list(waiting.map(it => copy it.owner.name))} handed in will be left out of the vote.",
    accept: "Open voting anyway",
  )
}

view ShuffleButton(round_id: Text) {
  <button
    on.click={
      detail = "They'll be numbered from 1 in a random order. If they're on a real wall too, you'll need to renumber them there."
      if await dialog.confirm("Shuffle the sketches?", detail: detail, accept: "Shuffle") {
        await Server.pinning.shuffle(round_id)
      }
    }
  >
    <Icon name={icons.shuffle}/>
    "Shuffle numbers"
  </button>
}

view PinnedSketch(page: RoundPage, sketch: WallSketch) {
  artist = sketch.artist else return
  purpose = Purpose {
    round_id: page.heading.id,
    shown_picture_id: sketch.picture_id,
    scan: Scan { artist_id: artist.id },
  }

  <SketchCard page={page} sketch={sketch} class.is-lead={artist.id == page.heading.lead.id}>
    <Signature sketch={sketch} lead={page.heading.lead}/>
    <div class="tools">
      <ScanButton class="ghost icon small" artist={artist} purpose={purpose}/>
      <button
        class="ghost small"
        aria-label="Unpin {artist.name}'s sketch"
        disabled={uploads.is_sending()}
        on.click={await Server.pinning.unpin(page.heading.id, artist.id)}
      >
        <Icon name={icons.pin_off}/>
        "Unpin"
      </button>
    </div>
  </SketchCard>
}

view StillToPin(page: RoundPage) {
  live everyone = Server.people.list()
  live artists = roster.artists(@everyone else [], page)
  live unpinned = ([copy page.heading.lead] + @artists).filter(it => sketch_by(page, it.id) is none)

  <aside class="card stack">
    <h2>"Still to pin"</h2>
    <ul class="to-pin" tabindex="-1">
      for artist in @unpinned { <PinRow page={page} artist={artist}/> }
    </ul>
    <p class="muted">
      if @unpinned.is_empty() {
        "Everyone's sketch is up."
      } else {
        "For paper on a real wall, enter its number. For a scan, drop the file on its artist. A sketch with no number gets one at random."
      }
    </p>
  </aside>
}

view PinRow(page: RoundPage, artist: Named) {
  var typed_number = ""
  live purpose = Purpose {
    round_id: page.heading.id,
    shown_picture_id: none,
    scan: Scan { artist_id: artist.id, typed_number: @typed_number },
  }

  <li>
    <PictureDrop purpose={@purpose}>
      // allow(unchecked-edit): the number starts blank, and the server refuses a second pin.
      <form on.submit={await Server.pinning.pin(page.heading.id, artist.id, form)}>
        <Avatar name={artist.name}/>
        <span class="name">
          {artist.name}
          if artist.id == page.heading.lead.id { <small>"Lead designer"</small> }
          if page.waiting.any(it => it.owner.id == artist.id) {
            <span class="badge success">"Handed in"</span>
          }
        </span>
        <input
          name="number"
          value={edit @typed_number}
          inputmode="numeric"
          placeholder="No."
          aria-label="Number for {artist.name}"
        />
        <button aria-label="Pin {artist.name}'s sketch">"Pin"</button>
        <ScanButton class="icon" artist={artist} purpose={@purpose}/>
      </form>
    </PictureDrop>
  </li>
}

view ScanButton(artist: Named, purpose: Purpose, ...button) {
  <PictureButton purpose={purpose} aria-label="Choose a picture of {artist.name}'s sketch" ...>
    <Icon name={icons.image_up}/>
  </PictureButton>
}
