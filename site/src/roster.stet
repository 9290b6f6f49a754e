import ../../src/account { Named }
import ../../src/people { Person }
import ../../src/round_page { RoundPage }

// The people whom a coordinator expects a sketch and a vote from, by name.
pub fn artists(everyone: [Person], page: RoundPage) -> List<Named> {
  insider_ids = page.coordinators.map(it => copy it.id) + [copy page.heading.lead.id]
  everyone
    .filter(it => it.role is :artist and not it.is_disabled and not insider_ids.has(it.id))
    .map(it => Named { id: it.id, name: it.name })
    .sorted_by(it => it.name.lower_ascii())
}

pub fn may_draw(everyone: [Person], page: RoundPage, id: Str) -> Bool {
  id == page.heading.lead.id or artists(everyone, page).any(it => it.id == id)
}

// Whether any of the round's coordinators is still able to run it.
pub fn is_anyone_running(everyone: [Person], page: RoundPage) -> Bool {
  everyone.any(person => {
    person.role is :coordinator
      and not person.is_disabled
      and page.coordinators.any(it => it.id == person.id)
  })
}
