// A round after its reveal: who drew each sketch, who picked it, and the points.
import avatar { Avatar }
import locale
import ../../src/results { Earned, Results }
import ../../src/round_page { RoundPage, WallSketch }
import ./lookups { sketch_by }
import ./sketch_card { Signature, SketchCard }

pub view RevealedWall(page: RoundPage) {
  results = page.results else return

  <Verdict page={page} results={results}/>
  <div class="with-aside">
    <ul class="wall" aria-label="The wall">
      for sketch in page.wall {
        <RevealedSketch page={page} results={results} sketch={sketch}/>
      }
    </ul>
    <aside class="card stack">
      <h2>"Points this week"</h2>
      <ul class="list earned">
        for earned in results.earned key earned.person.id { <EarnedRow earned={earned}/> }
      </ul>
    </aside>
  </div>
}

view Verdict(page: RoundPage, results: Results) {
  lead_sketch = sketch_by(page, page.heading.lead.id) else return

  <div class="prompt" role="status">
    <div>
      <h2>"No. {lead_sketch.number} was {page.heading.lead.name}'s"</h2>
      <p>{spotted_by(results.right_count, results.picks.size)}</p>
    </div>
    if results.earned.first_where(it => it.is_me) is some(mine) {
      <p class="my-result">
        <strong>"+{mine.points}"</strong>
        <span>{my_story(page, mine)}</span>
      </p>
    }
  </div>
}

fn spotted_by(right_count: Int, vote_count: Int) -> Text {
  if vote_count == 0 { "Nobody voted." } else { "{right_count} of {vote_count} spotted it." }
}

fn my_story(page: RoundPage, mine: Earned) -> Text {
  picked = page.wall.first_where(sketch => page.my_pick == sketch.number)
  as_voter = match picked?.artist {
    none => "You didn't vote."
    some(_) if mine.spotted > 0 => "You spotted it!"
    some(artist) => "{artist.name} fooled you."
  }

  if mine.fooled == 0 { return as_voter }
  "{as_voter} Your sketch fooled {mine.fooled.with_noun("colleague", "colleagues")}."
}

view RevealedSketch(page: RoundPage, results: Results, sketch: WallSketch) {
  live is_lead = sketch.artist?.id == page.heading.lead.id
  live voters = results.picks
    .filter(pick => sketch.artist?.id == pick.artist_id)
    .map(pick => copy pick.voter.name)

  <SketchCard page={page} sketch={sketch} class.is-lead={@is_lead}>
    <Signature sketch={sketch} lead={page.heading.lead}/>
    <small class="pickers muted">
      match (@is_lead, @voters.is_empty()) {
        (true, true) => "Nobody spotted it"
        (true, false) => "Spotted by {locale.list(@voters)}"
        (false, true) => "Fooled nobody"
        (false, false) => "Fooled {locale.list(@voters)}"
      }
    </small>
  </SketchCard>
}

view EarnedRow(earned: Earned) {
  <li class.is-me={earned.is_me}>
    <Avatar name={earned.person.name}/>
    <div>
      <span class="name">{earned.person.name}</span>
      <small>
        match (earned.spotted > 0, earned.fooled > 0) {
          (true, true) => "Spotted it, and fooled {earned.fooled}"
          (true, false) => "Spotted it"
          (false, true) => "Fooled {earned.fooled}"
          (false, false) => "No luck this week"
        }
      </small>
    </div>
    <strong class="number" class.muted={earned.points == 0}>"+{earned.points}"</strong>
  </li>
}
