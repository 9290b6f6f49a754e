// One round. What's under its heading depends on its stage, and on who is looking.
import icons { Icon }
import locale
import ../../src/account
import ../../src/last_time
import ../../src/people
import ../../src/round_page { RoundPage }
import ./ballot { Ballot }
import ./last_time_panel { WithLastTime }
import ./layout { Shell }
import ./own_sketch { HandInCard, has_part_in }
import ./pinning_desk { PinningDesk }
import ./revealed_wall { RevealedWall }
import ./roster
import ./round_menu { RoundMenu }
import ./stage_badge { StageBadge }
import ./uncovering
import ./voting_desk { VotingDesk }
import ../../src/rounds

view RoundScreen(id: Text) at "/rounds/{id}" in Shell {
  live shown = await Server.last_time.with_page(id)
  live me = await Server.account.me()
  live page = @shown.page
  live reference = @shown.reference
  live heading = @page.heading
  live is_pinning = @heading.stage is :drawing and @page.is_mine_to_run

  // The pinning desk shows who drew which. So if the round comes to that while this screen is open,
  // the desk waits to be asked for, as it does after Back or a reload.
  live desk = uncovering.names_asked_for()

  task open_desk { @desk.set(@is_pinning and uncovering.is_fresh_visit()) }

  task cover_desk {
    run while not @is_pinning

    @desk.set(false)
  }

  <title>"Week {@heading.week}: {@heading.brief.character}"</title>
  <header>
    <hgroup>
      <p class="eyebrow">
        "Season {@heading.season} · Week {@heading.week}"
        <StageBadge stage={@heading.stage}/>
      </p>
      <h1>{@heading.brief.character}</h1>
      <p class="pose">{@heading.brief.pose}</p>
    </hgroup>
    if @page.is_mine_to_run { <RoundMenu page={@page}/> }
    if @page.may_help {
      <button on.click={await Server.rounds.help_run(id)}>"Help run this round"</button>
    }
  </header>
  if @me.role is :coordinator and not @page.is_mine_to_run and @heading.stage != :revealed {
    <UnattendedNotice page={@page}/>
  }
  match (@heading.stage, @page.is_mine_to_run) {
    (:drawing, true) if @desk.is_on => <PinningDesk page={@page} reference={@reference}/>
    (:voting, true) => <VotingDesk page={@page} reference={@reference}/>
    (:revealed, _) => <RevealedWall page={@page}/>
    else => <WithLastTime reference={@reference}>
      if @is_pinning {
        <CoveredDesk on.uncover={@desk.set(true)}/>
      } else if @heading.stage is :voting {
        <Ballot page={@page}/>
      } else if has_part_in(@page) {
        <HandInCard page={@page}/>
      } else {
        <StillDrawing/>
      }
    </WithLastTime>
  }
  <Credits page={@page}/>
}

// Only a coordinator may list the people.
view UnattendedNotice(page: RoundPage) {
  live everyone = Server.people.list()

  if @everyone is some(everyone) and not roster.is_anyone_running(everyone, page) {
    <div class="alert warning" role="status">
      <div>
        <p><strong>"Nobody is running this round."</strong></p>
        if not page.may_help {
          <p>
            "You've drawn or voted in it, so you can't. Under " <a href="/people">"People"</a>
            ", bring in a coordinator who hasn't drawn or voted in it, or restore its old one."
          </p>
        }
      </div>
    </div>
  }
}

view CoveredDesk(on.uncover) {
  <div class="card empty">
    <Icon name={icons.eye_off}/>
    <h2>"The wall is covered"</h2>
    <p>"Pinning shows who drew which, so make sure that no artist can see this screen."</p>
    <button class="primary" on.click={on.uncover()}>"Pin the sketches"</button>
  </div>
}

view StillDrawing() {
  <div class="card empty">
    <Icon name={icons.pencil}/>
    <h2>"Pencils out"</h2>
    <p>"Sketches go to the coordinator, unsigned. They'll be shown here when voting opens."</p>
  </div>
}

view Credits(page: RoundPage) {
  <p class="muted credits">
    "Lead designer: {page.heading.lead.name} · Run by {locale.list(page.coordinators.map(it => copy it.name))}"
    " · Started {locale.moment_date(page.heading.started_at)}"
  </p>
}
