// The lead's last drawing of this round's character. It has no number and no pin, so that nobody
// takes it for one of this week's.
import ../../src/last_time { Reference }
import ./close_look { CloseLook }
import ./lookups { picture_address }

// Puts the panel beside its children, or on a phone, below them.
pub view WithLastTime(reference: Reference?, children: view()) {
  <div class="with-last-time">
    <div class="stack">children()</div>
    if reference is some(it) { <LastTimePanel reference={it}/> }
  </div>
}

pub view LastTimePanel(reference: Reference) {
  live heading = reference.heading
  live when: Text = "Season {@heading.season} · Week {@heading.week}"
  var is_enlarged = false

  <aside class="card stack last-time">
    <h2>"Last time"</h2>
    <figure>
      <button
        class="plain enlarge"
        aria-label="Enlarge last time's sketch"
        on.click={@is_enlarged = true}
      >
        <img class="sheet" src={picture_address(@heading.id, reference.picture_id)} alt=""/>
      </button>
      <figcaption>
        <a href="/rounds/{@heading.id}">{@when}</a>
        <span>{@heading.brief.pose}</span>
        <span class="muted">"Drawn by {@heading.lead.name}"</span>
      </figcaption>
    </figure>
  </aside>
  if @is_enlarged {
    <CloseLook
      title="Last time: {@when}"
      kind="Reference"
      round_id={@heading.id}
      picture_id={reference.picture_id}
      on.close={@is_enlarged = false}
    />
  }
}
