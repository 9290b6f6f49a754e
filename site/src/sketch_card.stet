// A sheet of paper pinned to the wall. Its children are the caption.
import ../../src/account { Named }
import ../../src/round_page { WallSketch }

pub view SketchCard(sketch: WallSketch, children: view(), ...li) {
  <li class="sketch" ...>
    <span class="sketch-number">{sketch.number}</span>
    <div class="sheet on-paper">"On the studio wall"</div>
    <div class="caption">children()</div>
  </li>
}

pub view Signature(sketch: WallSketch, lead: Named) {
  artist = sketch.artist else return

  <strong>{artist.name}</strong>
  if artist.id == lead.id { <span class="badge lead">"Lead"</span> }
}
