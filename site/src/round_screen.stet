// One round. What's under its heading depends on its stage, and on who is looking.
import icons { Icon }
import locale
import ../../src/account
import ../../src/contest { Stage }
import ../../src/last_time
import ../../src/people
import ../../src/round_page { RoundPage }
import ./ballot { Ballot }
import ./covering
import ./last_time_panel { WithLastTime }
import ./layout { Shell }
import ./own_sketch { HandInCard, has_part_in }
import ./pinning_desk { PinningDesk }
import ./revealed_wall { RevealedWall }
import ./roster
import ./round_menu { RoundMenu }
import ./stage_badge { StageBadge }
import ./voting_desk { VotingDesk }
import ../../src/rounds

// What's under the heading. The two desks place "Last time" themselves. The views that are a `Main`
// share one panel, so an enlarged reference stays open when one gives way to another.
type Body = pinning_desk | voting_desk | revealed_wall | with_last_time(Main)
type Main = covered_desk | hand_in_card | still_drawing | ballot

table body_for(stage: Stage, is_mine_to_run: Bool, is_covered: Bool, has_part: Bool) -> Body {
  :drawing  | true  | false | _     => :pinning_desk
  :drawing  | true  | true  | _     => :with_last_time(:covered_desk)
  :drawing  | false | _     | true  => :with_last_time(:hand_in_card)
  :drawing  | false | _     | false => :with_last_time(:still_drawing)
  :voting   | true  | _     | _     => :voting_desk
  :voting   | false | _     | _     => :with_last_time(:ballot)
  :revealed | _     | _     | _     => :revealed_wall
}

view RoundScreen(id: Text) at "/rounds/{id}" in Shell {
  live shown = await Server.last_time.with_page(id)
  live me = await Server.account.me()
  live page = @shown.page
  live reference = @shown.reference
  live heading = @page.heading
  live cover = covering.pinning_cover(@heading.stage is :drawing and @page.is_mine_to_run)

  <title>"Week {@heading.week}: {@heading.brief.character}"</title>
  <header>
    <hgroup>
      <p class="eyebrow">
        "Season {@heading.season} · Week {@heading.week}"
        <StageBadge stage={@heading.stage}/>
      </p>
      <h1>{@heading.brief.character}</h1>
      <p class="pose">{@heading.brief.pose}</p>
    </hgroup>
    if @page.is_mine_to_run { <RoundMenu page={@page}/> }
    if @page.may_help {
      <button on.click={await Server.rounds.help_run(id)}>"Help run this round"</button>
    }
  </header>
  if @me.role is :coordinator and not @page.is_mine_to_run and @heading.stage != :revealed {
    <UnattendedNotice page={@page}/>
  }
  match body_for(@heading.stage, @page.is_mine_to_run, @cover.is_covered, has_part_in(@page)) {
    :pinning_desk => <PinningDesk page={@page} reference={@reference}/>
    :voting_desk => <VotingDesk page={@page} reference={@reference}/>
    :revealed_wall => <RevealedWall page={@page}/>
    :with_last_time(main) => <WithLastTime reference={@reference}>
      match main {
        :covered_desk => <CoveredDesk on.uncover={@cover.uncover()}/>
        :hand_in_card => <HandInCard page={@page}/>
        :still_drawing => <StillDrawing/>
        :ballot => <Ballot page={@page}/>
      }
    </WithLastTime>
  }
  <Credits page={@page}/>
}

// Only a coordinator may list the people.
view UnattendedNotice(page: RoundPage) {
  live everyone = Server.people.list()

  if @everyone is some(everyone) and not roster.is_anyone_running(everyone, page) {
    <div class="alert warning" role="status">
      <div>
        <p><strong>"Nobody is running this round."</strong></p>
        if not page.may_help {
          <p>
            "You've drawn or voted in it, so you can't. Under " <a href="/people">"People"</a>
            ", bring in a coordinator who hasn't drawn or voted in it, or restore its old one."
          </p>
        }
      </div>
    </div>
  }
}

view CoveredDesk(on.uncover) {
  <div class="card empty">
    <Icon name={icons.eye_off}/>
    <h2>"The wall is covered"</h2>
    <p>"Pinning shows who drew which, so make sure that no artist can see this screen."</p>
    <button class="primary" on.click={on.uncover()}>"Pin the sketches"</button>
  </div>
}

view StillDrawing() {
  <div class="card empty">
    <Icon name={icons.pencil}/>
    <h2>"Pencils out"</h2>
    <p>"Sketches go to the coordinator, unsigned. They'll be shown here when voting opens."</p>
  </div>
}

view Credits(page: RoundPage) {
  <p class="muted credits">
    "Lead designer: {page.heading.lead.name} · Run by {locale.list(page.coordinators.map(it => copy it.name))}"
    " · Started {locale.moment_date(page.heading.started_at)}"
  </p>
}
