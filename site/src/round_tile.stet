// A small picture from a revealed round, which links to it.
import icons { Icon }
import ../../src/rounds { Heading }
import ./lookups { picture_address }

// Its children go under the round's name.
pub view RoundTile(heading: Heading, picture_id: Text?, children: view()) {
  <li>
    <a class="card tile" href="/rounds/{heading.id}">
      <Portrait round_id={heading.id} picture_id={picture_id}/>
      <small class="muted">"Week {heading.week}"</small>
      <strong>{heading.brief.character}</strong>
      <span class="row">children()</span>
    </a>
  </li>
}

pub view Portrait(round_id: Text, picture_id: Text?) {
  <span class="portrait">
    if picture_id is some(id) {
      <img src={picture_address(round_id, id)} alt="" loading="lazy"/>
    } else {
      <Icon name={icons.pencil}/>
    }
  </span>
}
