// A sheet of paper pinned to the wall. Its children are the caption.
import ../../src/account { Named }
import ../../src/round_page { RoundPage, WallSketch }
import ./light_table { LightTable }
import ./lookups { picture_address }

pub view SketchCard(page: RoundPage, sketch: WallSketch, children: view(), ...li) {
  var is_enlarged = false

  <li class="sketch" ...>
    <span class="sketch-number">{sketch.number}</span>
    if sketch.picture_id is some(id) {
      <button
        class="plain enlarge"
        aria-label="Enlarge sketch {sketch.number}"
        on.click={@is_enlarged = true}
      >
        <img class="sheet" src={picture_address(page.heading.id, id)} alt=""/>
      </button>
    } else {
      <div class="sheet on-paper">"On the studio wall"</div>
    }
    <div class="caption">children()</div>
    if @is_enlarged {
      <LightTable page={page} first_number={sketch.number} on.close={@is_enlarged = false}/>
    }
  </li>
}

pub view Signature(sketch: WallSketch, lead: Named) {
  artist = sketch.artist else return

  <strong>{artist.name}</strong>
  if artist.id == lead.id { <span class="badge lead">"Lead"</span> }
}
