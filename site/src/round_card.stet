// A round that's under way, with what it needs from the viewer.
import ../../src/round_page { RoundPage }
import ./lookups { picture_address }
import ./own_sketch { has_part_in, OwnBadges }
import ./stage_badge { StageBadge }

pub view RoundCard(page: RoundPage) {
  live heading = page.heading
  live step = next_step(page)
  live picture_ids = if @heading.stage is :voting {
    page.wall.filter_map(it => copy it.picture_id)
  } else {
    []
  }

  <article class="card round-card" class.is-voting={@heading.stage is :voting}>
    <div class="stack">
      <hgroup>
        <p class="eyebrow">"Week {@heading.week}" <StageBadge stage={@heading.stage}/></p>
        <h2>{@heading.brief.character}</h2>
        <p class="pose">{@heading.brief.pose}</p>
      </hgroup>
      if has_part_in(page) { <OwnBadges page={page}/> }
      <div class="row">
        <a class="button" class.primary={@step.is_urgent} href="/rounds/{@heading.id}">
          {@step.link}
        </a>
        <span class="muted progress">{@step.note}</span>
      </div>
    </div>
    if not @picture_ids.is_empty() {
      <div class="fan">
        for id in @picture_ids[..min(3, @picture_ids.size)] {
          <img src={picture_address(@heading.id, id)} alt=""/>
        }
      </div>
    }
  </article>
}

data Step { link: Text, note: Text, is_urgent: Bool = false }

fn next_step(page: RoundPage) -> Step {
  votes_in: Text = "{page.vote_count.with_noun("vote", "votes")} in"
  match (page.heading.stage, page.is_mine_to_run, page.my_pick) {
    (:drawing, true, _) => Step { link: "Pin the sketches", note: pinning_note(page) }
    (:drawing, false, _) => Step { link: "See the round", note: "Sketches are being collected" }
    (_, true, _) => Step { link: "Follow the vote", note: votes_in, is_urgent: true }
    (_, false, some(number)) => Step { link: "Look again", note: "You picked No. {number}" }
    (_, false, none) if page.why_no_vote is none => Step {
      link: "Spot the lead",
      note: "You haven't voted yet",
      is_urgent: true,
    }
    (_, false, none) => Step { link: "See the wall", note: votes_in }
  }
}

fn pinning_note(page: RoundPage) -> Text {
  pinned: Text = "{page.wall.size} pinned so far"
  if page.waiting.is_empty() { pinned } else { "{pinned}, {page.waiting.size} waiting" }
}
