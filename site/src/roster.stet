import ../../src/account { Named }
import ../../src/people { Person }
import ../../src/round_page { RoundPage }

// The people whom a coordinator expects a sketch and a vote from, by name.
pub fn artists(everyone: [Person], page: RoundPage) -> List<Named> {
  insider_ids = page.coordinators.map(it => copy it.id) + [copy page.heading.lead.id]
  everyone
    .filter(it => it.role is :artist and not it.is_disabled and not insider_ids.has(it.id))
    .map(it => Named { id: it.id, name: it.name })
    .sorted_by(it => it.name.lower_ascii())
}
