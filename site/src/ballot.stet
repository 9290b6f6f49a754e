// The unsigned wall, where an artist picks the sketch that they think is the lead's.
import calls
import icons { Icon }
import ../../src/contest { SketchNumber }
import ../../src/round_page { RoundPage }
import ../../src/voting
import ./own_sketch { has_part_in, OwnBadges }
import ./sketch_card { SketchCard }

pub view Ballot(page: RoundPage) {
  live decision = calls.deciding_on(page.version)
  live unsaved_number = Server.voting.pick.pending.last()?.args.number

  // This isn't awaited, since a button that's waiting drops presses. A tab's calls go in order.
  fn pick(number: SketchNumber) {
    // A press comes after the one that's showing, whatever two devices' clocks say.
    pressed_at = max(Clock.now(), (page.my_pick_pressed_at else Moment.epoch()) + 1ms)
    Server.voting.pick(@decision.seen, number, pressed_at: pressed_at)
  }

  if has_part_in(page) { <OwnBadges page={page}/> }
  <Prompt page={page}/>
  <ul class="wall" aria-label="The wall">
    for sketch in page.wall {
      is_picked = page.my_pick == sketch.number
      <SketchCard page={page} sketch={sketch} class.is-picked={is_picked}>
        if sketch.is_mine {
          <span class="note"><Icon name={icons.pencil}/>"Your sketch"</span>
        } else if page.why_no_vote is none {
          <button
            class="pick"
            class.primary={is_picked}
            class.is-saving={@unsaved_number == sketch.number}
            aria-pressed={is_picked}
            on.click={pick(sketch.number)}
          >
            if is_picked {
              <Icon name={icons.check}/> "Your pick"
            } else {
              "Pick No. {sketch.number}"
            }
          </button>
        } else {
          <span class="note muted">"Unsigned"</span>
        }
      </SketchCard>
    }
  </ul>
}

view Prompt(page: RoundPage) {
  live mine = page.wall.first_where(it => it.is_mine)

  <div class="prompt">
    <div role="status">
      if page.why_no_vote is some(reason) {
        <h2>"The artists are voting"</h2>
        <p>{reason}</p>
      } else if page.my_pick is some(number) {
        <h2>"You picked No. {number}"</h2>
        <p>"You can change your mind until the reveal."</p>
      } else {
        <h2>"Which one did {page.heading.lead.name} draw?"</h2>
        <p>
          "Get it right and the point is yours. Get it wrong and it goes to whoever fooled you."
        </p>
      }
    </div>
    <p class="row">
      if @mine is some(sketch) { <span class="badge">"Yours is No. {sketch.number}"</span> }
      <span class="badge">"{page.vote_count.with_noun("vote", "votes")} in"</span>
    </p>
  </div>
}
