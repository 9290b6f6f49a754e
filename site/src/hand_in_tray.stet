// The hand-ins that are waiting on the pinning desk.
import icons { Icon }
import widgets/dialog
import ../../src/people
import ../../src/pictures { Choice }
import ../../src/round_page { RoundPage, WaitingSketch }
import ../../src/vetting
import ../../src/vetting { HandInToPin }
import ./choice_clock
import ./close_look { CloseLook }
import ./layout { Field }
import ./lookups { picture_address, sketch_by }
import ./number_field { number_in }
import ./roster

pub view HandInTray(page: RoundPage) {
  live everyone = Server.people.list()
  live pinnable = page.waiting.filter(
    it => @everyone.map(all => roster.may_draw(all, page, it.owner.id)) else true
  )

  // The dialog keeps the one that it was opened on, so a reason can't land on a newer picture.
  var sending_back: WaitingSketch? = none

  if not page.waiting.is_empty() {
    <section class="card stack tray">
      <div class="row">
        <h2>"Handed in"</h2>
        <button
          class="end"
          disabled={@pinnable.is_empty()}
          on.click={
            at = choice_clock.tick()
            await Server.vetting.pin_all(page.heading.id, @pinnable.map(it => to_pin(page, it, at)))
          }
        >
          <Icon name={icons.pin}/>
          "Pin all"
        </button>
      </div>
      <ul class="tiles" tabindex="-1" aria-label="Handed in">
        for sketch in page.waiting {
          <HandInTile
            page={page}
            sketch={sketch}
            may_pin={@pinnable.has(sketch)}
            on.send_back={@sending_back = sketch}
          />
        }
      </ul>
    </section>
  }
  if @sending_back is some(sketch) {
    <SendBackDialog round_id={page.heading.id} sketch={sketch} on.close={@sending_back = none}/>
  }
}

fn to_pin(page: RoundPage, sketch: WaitingSketch, at: Moment) -> HandInToPin {
  shown_picture_id = sketch_by(page, sketch.owner.id)?.picture_id
  HandInToPin {
    owner_id: sketch.owner.id,
    picture_id: sketch.picture_id,
    choice: Choice { at, shown_picture_id },
  }
}

view HandInTile(page: RoundPage, sketch: WaitingSketch, may_pin: Bool, on.send_back) {
  live name = sketch.owner.name
  live pinned_number = sketch_by(page, sketch.owner.id)?.number
  var is_enlarged = false
  var typed_number = ""

  <li class="hand-in">
    <button
      class="plain enlarge"
      aria-label="Enlarge {@name}'s hand-in"
      on.click={@is_enlarged = true}
    >
      <img class="sheet" src={picture_address(page.heading.id, sketch.picture_id)} alt=""/>
    </button>
    <p class="row">
      <strong>{@name}</strong>
      if not may_pin {
        <span class="badge danger">"Can no longer be pinned"</span>
      } else if @pinned_number is some(number) {
        <span class="badge">"Replaces No. {number}"</span>
      }
    </p>
    <form
      on.submit={
        number = if @pinned_number is none { number_in(@typed_number) } else { none }
        hand_in = to_pin(page, sketch, choice_clock.tick())
        await Server.vetting.pin(page.heading.id, hand_in, number)
      }
    >
      if may_pin and @pinned_number is none {
        <input
          name="number"
          value={edit @typed_number}
          inputmode="numeric"
          placeholder="No."
          aria-label="Number for {@name}'s hand-in"
        />
      }
      if may_pin { <button aria-label="Pin {@name}'s hand-in">"Pin"</button> }
      <button
        type="button"
        class="ghost"
        aria-label="Send back {@name}'s hand-in"
        on.click={on.send_back()}
      >
        "Send back"
      </button>
    </form>
    if @is_enlarged {
      <CloseLook
        title="{@name}'s hand-in"
        kind="Hand-in"
        round_id={page.heading.id}
        picture_id={sketch.picture_id}
        on.close={@is_enlarged = false}
      />
    }
  </li>
}

view SendBackDialog(round_id: Text, sketch: WaitingSketch, on.close) {
  <dialog.Dialog aria-label="Send back a hand-in" on.close={on.close()}>
    <form
      data-never-store=""
      on.submit={
        await Server.vetting.send_back(round_id, sketch.owner.id, sketch.picture_id, form)
        on.close()
      }
    >
      <h2>"Send back {sketch.owner.name}'s hand-in?"</h2>
      <p class="muted">"The picture is discarded, and they're shown your reason."</p>
      <Field label="Reason" name="reason"/>
      <footer>
        <button type="button" on.click={on.close()}>"Cancel"</button>
        <button class="primary">"Send it back"</button>
      </footer>
    </form>
  </dialog.Dialog>
}
