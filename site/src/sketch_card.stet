// A sheet of paper pinned to the wall. Its children are the caption.
import ../../src/account { Named }
import ../../src/round_page { RoundPage, WallSketch }

pub view SketchCard(page: RoundPage, sketch: WallSketch, children: view(), ...li) {
  <li class="sketch" ...>
    <span class="sketch-number">{sketch.number}</span>
    if sketch.picture_id is some(id) {
      <img class="sheet" src="/pictures/{page.heading.id}/{id}" alt="Sketch {sketch.number}"/>
    } else {
      <div class="sheet on-paper">"On the studio wall"</div>
    }
    <div class="caption">children()</div>
  </li>
}

pub view Signature(sketch: WallSketch, lead: Named) {
  artist = sketch.artist else return

  <strong>{artist.name}</strong>
  if artist.id == lead.id { <span class="badge lead">"Lead"</span> }
}
