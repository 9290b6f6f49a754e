// What a round's coordinator seldom needs to do to it.
import calls
import editing { Draft }
import icons { Icon }
import router
import widgets/dialog
import widgets/menus
import ../../src/round_page { RoundPage }
import ../../src/rounds { Heading }
import ./layout { Field }

pub view RoundMenu(page: RoundPage) {
  live decision = calls.deciding_on(page.version)
  var is_rewording = false

  action delete_round() {
    skip if running

    detail = "Its pinned sketches and its hand-ins go with it."
    if await dialog.confirm(
      "Delete this round?",
      detail: detail,
      accept: "Delete",
      is_destructive: true,
    ) {
      await Server.rounds.delete(@decision.seen)
      router.push("/")
    }
  }

  <menus.Menu class="ghost icon" aria-label="More for this round">
    view label() { <Icon name={icons.ellipsis}/> }
    <menus.MenuItem on.click={@is_rewording = true}>"Edit character or pose"</menus.MenuItem>
    if page.heading.stage is :drawing {
      <menus.MenuItem on.click={delete_round()}>"Delete round"</menus.MenuItem>
    }
  </menus.Menu>
  if @is_rewording {
    <BriefEditor heading={page.heading} on.close={@is_rewording = false}/>
  }
}

view BriefEditor(heading: Heading, on.close) {
  var draft = Draft.of(heading.brief)

  <dialog.Dialog aria-label="Edit character or pose" on.close={on.close()}>
    <form
      edits={edit @draft}
      key={heading.id}
      on.submit={
        await Server.rounds.reword(heading.id, form)
        on.close()
      }
    >
      <h2>"Week {heading.week}"</h2>
      <Field label="Character" value={edit @draft.character}/>
      <Field label="Pose" value={edit @draft.pose}/>
      <footer>
        <button type="button" on.click={on.close()}>"Cancel"</button>
        <button class="primary">"Save"</button>
      </footer>
    </form>
  </dialog.Dialog>
}
