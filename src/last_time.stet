// How a lead last drew a round's character, which that round's page shows as a reference.
import server/backend { User }
import ./contest { Round }
import ./round_page
import ./round_page { RoundPage }
import ./rounds
import ./rounds { Heading }
import ./state { State }

// `heading` is that of the earlier round, which the picture is from.
pub data Reference { heading: Heading, picture_id: Text }

pub data PageWithReference { page: RoundPage, reference: Reference? }

// The two come in one reply, so that a rewording can't leave one character beside another's name.
// A RoundPage has no reference itself, since the first screen would then search for each round's.
export query with_page(user: User, db: State, id: Text) -> PageWithReference {
  page = round_page.get(user, db, id)
  PageWithReference { page, reference: reference_for(db, id, db.round(id)) }
}

fn reference_for(db: State, id: Str, round: Round) -> Reference? {
  if round.stage is :revealed { return none }
  character = round.brief.character_key()
  for row in db.rounds.all().before(id).reversed() {
    (earlier_id, earlier) = (row.key(), row.value())
    if earlier.brief.character_key() != character { continue }
    picture_id = db.lead_picture_id(earlier_id) else continue
    return Reference { heading: rounds.heading(db, earlier_id, earlier), picture_id }
  }

  none
}
