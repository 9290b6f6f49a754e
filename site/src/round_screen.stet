// One round. What's under its heading depends on its stage, and on who is looking.
import icons { Icon }
import locale
import ../../src/round_page { RoundPage }
import ./ballot { Ballot }
import ./layout { Shell }
import ./pinning_desk { PinningDesk }
import ./revealed_wall { RevealedWall }
import ./round_menu { RoundMenu }
import ./stage_badge { StageBadge }
import ./voting_desk { VotingDesk }
import ../../src/rounds

view RoundScreen(id: Text) at "/rounds/{id}" in Shell {
  live page = await Server.round_page.get(id)
  live heading = @page.heading

  <title>"Week {@heading.week}: {@heading.brief.character}"</title>
  <header>
    <hgroup>
      <p class="eyebrow">
        "Season {@heading.season} · Week {@heading.week}"
        <StageBadge stage={@heading.stage}/>
      </p>
      <h1>{@heading.brief.character}</h1>
      <p class="pose">{@heading.brief.pose}</p>
    </hgroup>
    if @page.is_mine_to_run { <RoundMenu page={@page}/> }
    if @page.may_help {
      <button on.click={await Server.rounds.help_run(id)}>"Help run this round"</button>
    }
  </header>
  match (@heading.stage, @page.is_mine_to_run) {
    (:drawing, true) => <PinningDesk page={@page}/>
    (:drawing, false) => <StillDrawing/>
    (:voting, true) => <VotingDesk page={@page}/>
    (:voting, false) => <Ballot page={@page}/>
    (:revealed, _) => <RevealedWall page={@page}/>
  }
  <Credits page={@page}/>
}

view StillDrawing() {
  <div class="card empty">
    <Icon name={icons.pencil}/>
    <h2>"Pencils out"</h2>
    <p>"Sketches go to the coordinator, unsigned. They'll be shown here when voting opens."</p>
  </div>
}

view Credits(page: RoundPage) {
  <p class="muted credits">
    "Lead designer: {page.heading.lead.name} · Run by {locale.list(page.coordinators.map(it => copy it.name))}"
    " · Started {locale.moment_date(page.heading.started_at)}"
  </p>
}
