import ../../share/entrants
import ../../src/account { Named }
import ../../src/people { Person }
import ../../src/round_page { RoundPage }

// The people whom a coordinator expects a sketch and a vote from, by name.
pub fn artists(everyone: [Person], page: RoundPage) -> List<Named> {
  (lead_id, coordinator_ids) = (page.heading.lead.id, page.coordinators.map(it => copy it.id))
  everyone
    .filter(it => entrants.may_draw(it.id, is_active_artist(it), lead_id, coordinator_ids))
    .filter(it => it.id != lead_id)
    .map(it => Named { id: it.id, name: it.name })
    .sorted_by(it => it.name.lower_ascii())
}

pub fn may_draw(everyone: [Person], page: RoundPage, id: Str) -> Bool {
  is_active = everyone.any(it => it.id == id and is_active_artist(it))
  entrants.may_draw(id, is_active, page.heading.lead.id, page.coordinators.map(it => copy it.id))
}

fn is_active_artist(person: Person) -> Bool { person.role is :artist and not person.is_disabled }

// Whether any of the round's coordinators is still able to run it.
pub fn is_anyone_running(everyone: [Person], page: RoundPage) -> Bool {
  everyone.any(person => {
    person.role is :coordinator
      and not person.is_disabled
      and page.coordinators.any(it => it.id == person.id)
  })
}
