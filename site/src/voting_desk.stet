// What a round's coordinator sees during the vote: who is still to vote, and the wall, which is
// unsigned until they ask for the names.
import avatar { Avatar }
import calls
import widgets/dialog
import ../../src/last_time { Reference }
import ../../src/people
import ../../src/round_page { RoundPage }
import ../../src/voting
import ./covering
import ./last_time_panel { LastTimePanel }
import ./roster
import ./sketch_card { Signature, SketchCard }

pub view VotingDesk(page: RoundPage, reference: Reference?) {
  // The coordinator's screen may be in sight of the voters, or on the projector for the reveal.
  live names = covering.names_asked_for()
  live decision = calls.deciding_on(page.version)

  action take_down() {
    skip if running

    detail = "Every vote so far is discarded. You can then mend the wall and open voting again."
    if await dialog.confirm(
      "Take the wall down?",
      detail: detail,
      accept: "Take it down",
      is_destructive: true,
    ) {
      await Server.voting.take_down(@decision.seen)
    }
  }

  action show_results() {
    skip if running

    title = "Reveal with {page.vote_count.with_noun("vote", "votes")} in?"
    detail = "Voting closes, everyone sees who drew which, and the points are final."
    if await dialog.confirm(title, detail: detail, accept: "Reveal now") {
      await Server.voting.show_results(@decision.seen)
    }
  }

  <div class="with-aside">
    <div class="stack">
      <div class="row">
        // After Back or a reload, a tied field is filled in again, and its `on.change` is run. So
        // this heeds only a click, and asks not to be remembered.
        <label>
          <input
            type="checkbox"
            role="switch"
            checked={@names.is_on}
            on.click={@names.set(not @names.is_on)}
            autocomplete="off"
            data-never-store=""
          />
          "Show who drew which"
        </label>
        <div class="row end">
          <button class="ghost" on.click={take_down()}>"Take the wall down"</button>
          <button class="primary" on.click={show_results()}>"Reveal"</button>
        </div>
      </div>
      <ul class="wall" aria-label="The wall">
        for sketch in page.wall {
          <SketchCard page={page} sketch={sketch}>
            if @names.is_on {
              <Signature sketch={sketch} lead={page.heading.lead}/>
            } else {
              <span class="note muted">"Unsigned"</span>
            }
          </SketchCard>
        }
      </ul>
    </div>
    <div class="stack">
      <Turnout page={page}/>
      if reference is some(it) { <LastTimePanel reference={it}/> }
    </div>
  </div>
}

view Turnout(page: RoundPage) {
  live everyone = Server.people.list()
  live artists = roster.artists(@everyone else [], page)

  <aside class="card stack">
    <h2>"{page.vote_count.with_noun("vote", "votes")} in"</h2>
    <ul class="list turnout">
      for artist in @artists {
        <li>
          <Avatar name={artist.name}/>
          <div>{artist.name}</div>
          if page.voter_ids.has(artist.id) {
            <span class="status success">"Voted"</span>
          } else {
            <span class="status">"Not yet"</span>
          }
        </li>
      }
    </ul>
    <p class="muted">"Nobody sees the picks until the reveal, not even you."</p>
  </aside>
}
