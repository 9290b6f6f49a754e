// How a lead last drew a round's character, which that round's page shows as a reference.
import server/backend { User }
import ./contest { SketchNumber }
import ./round_page
import ./round_page { RoundPage }
import ./rounds
import ./rounds { Heading }
import ./state { State }

// `heading` is that of the earlier round, which the picture is from.
pub data Reference { heading: Heading, picture_id: Text }

pub data PageWithReference { page: RoundPage, reference: Reference? }

// The two come in one reply, so that a rewording can't leave one character beside another's name.
// A RoundPage has no reference itself, since the first screen would then search for each round's.
export query with_page(user: User, db: State, id: Text) -> PageWithReference {
  claim succeeds == (db.rounds.row(id) is not none)
  claim if succeeds { result.page == round_page.get(user, db, id) }

  // A round has a reference unless it has been revealed, or there's none to show.
  claim if succeeds {
    (result.reference is not none)
      == (db.rounds.row(id)?.stage != :revealed
        and any earlier_id: Text { db.could_be_last_time(id, earlier_id) })
  }

  // It's the lead's own picture, from the latest round that could give one.
  claim if succeeds and result.reference is some(shown) {
    db.could_be_last_time(id, shown.heading.id)
      and db.is_leads_picture(shown.heading.id, shown.picture_id)
      and every other_id: Text {
        if db.could_be_last_time(id, other_id) { other_id <= shown.heading.id }
      }
  }

  // Its caption is true.
  claim if succeeds and result.reference?.heading is some(caption) {
    db.rounds.row(caption.id) is some(saved)
      and caption.season == saved.season
      and caption.week == saved.week
      and caption.brief == saved.brief
      and caption.lead.name == (db.names.row(saved.lead_id) else "")
  }

  // Nobody can vote for it, and it gives away no round's answer.
  claim if succeeds and result.reference is some(shown) {
    db.may_know_artists(user, shown.heading.id)
      and every number: SketchNumber { db.check_vote(user, shown.heading.id, number) fails }
  }

  page = round_page.get(user, db, id)
  reference = if page.heading.stage is :revealed { none } else { latest_before(db, id) }
  PageWithReference { page, reference }
}

fn latest_before(db: State, id: Str) -> Reference? {
  claim every other_id: Text {
    if db.could_be_last_time(id, other_id) {
      result is some(found) and other_id <= found.heading.id
    }
  }

  claim if result is some(found) {
    db.could_be_last_time(id, found.heading.id)
      and db.is_leads_picture(found.heading.id, found.picture_id)
      and db.rounds.row(found.heading.id) is some(saved)
      and found.heading == rounds.heading(db, found.heading.id, saved)
  }

  character = (try db.rounds.get(id)).brief.character_key()
  for row in db.rounds.all().before(id).reversed() {
    invariant every other_id: Text {
      if db.could_be_last_time(id, other_id) { _rest.rows_left().has(other_id) }
    }

    (earlier_id, earlier) = (row.key(), row.value())
    if earlier.brief.character_key() != character { continue }
    picture_id = db.lead_picture_id(earlier_id) else continue
    return Reference { heading: rounds.heading(db, earlier_id, earlier), picture_id }
  }

  none
}
