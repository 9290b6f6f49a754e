// A season's characters, and who imitates each of them best.
import server/backend { User }
import ./account
import ./account { Named }
import ./imitation
import ./imitation { Imitation }
import ./outcomes { Outcome }
import ./seasons
import ./seasons { Season }
import ./state { State }

pub data Share { fooled: Int, chances: Int, percent: Int, is_best: Bool }

pub fn share_of(record: Imitation, rivals: [Imitation]) -> Share {
  is_best = imitation.best(rivals).has(record)
  Share { fooled: record.fooled, chances: record.chances, percent: record.percent(), is_best }
}

pub data Imitator { artist: Named, share: Share }

// The lead's latest picture of a character.
pub data Portrait { round_id: Text, picture_id: Text }

// `imitators` has those who have fooled anyone with it, best first.
pub data CharacterSheet {
  key name: Text,
  round_count: Int,
  portrait: Portrait?,
  imitators: List<Imitator>,
}

pub data Cast { season: Season, characters: List<CharacterSheet> }

export query cast(_user: User, db: State, season: Int?) -> Cast {
  chosen = seasons.chosen(db, season)
  played = seasons.outcomes_of(db, chosen)
  all = imitation.imitations(played)
  characters = imitation.character_names(played).map((key, name) => {
    appearances = played.filter(outcome => outcome.round.brief.character_key() == key)
    rivals = all
      .filter(it => it.character == name and it.fooled > 0)
      .sorted_by(it => db.name_of(it.artist_id))
    CharacterSheet {
      name,
      round_count: appearances.size,
      portrait: copy appearances.filter_map(portrait_in).last(),
      imitators: imitation.ranked(rivals).map(it => Imitator {
        artist: account.named(db, it.artist_id),
        share: share_of(it, rivals),
      }),
    }
  })

  Cast { season: chosen, characters: characters.sorted_by(it => it.name.lower_ascii()) }
}

fn portrait_in(outcome: Outcome) -> Portrait? {
  Portrait {
    round_id: outcome.round_id,
    picture_id: try outcome.picture_ids.get(outcome.round.lead_id),
  }
}
