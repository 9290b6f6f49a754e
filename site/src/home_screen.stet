// The first screen, which has the season's rounds.
import icons { Icon }
import ../../src/account
import ../../src/rounds { Heading }
import ./layout { Shell }

view HomeScreen() at "/" in Shell {
  live me = await Server.account.me()
  live headings = await Server.rounds.list()

  <header>
    <h1>"Rounds"</h1>
    if @me.role is :coordinator {
      <a class="button primary" href="/new-round"><Icon name={icons.plus}/>"Start a round"</a>
    }
  </header>
  for heading in @headings { <RoundCard heading={heading}/> }
}

view RoundCard(heading: Heading) {
  <article class="card round-card">
    <p class="muted">"Week {heading.week}"</p>
    <h2><a href="/rounds/{heading.id}">{heading.brief.character}</a></h2>
    <p>{heading.brief.pose}</p>
  </article>
}
