// All that one person may see of one round. It's a single query, so that a screen never mixes two
// stages.
import server/backend { User }
import ./account
import ./account { Named }
import ./rounds
import ./rounds { Heading, Version }
import ./state { State }

// `artist` is none unless the viewer may know who it is.
pub data WallSketch { key number: Int, artist: Named?, is_mine: Bool }

pub data RoundPage {
  heading: Heading,
  version: Version,
  coordinator_names: List<Text>,
  is_mine_to_run: Bool,
  may_help: Bool,
  wall: List<WallSketch>,
}

export query get(user: User, db: State, id: Text) -> RoundPage {
  round = db.round(id)
  is_mine_to_run = state.runs(user, round)
  RoundPage {
    heading: rounds.heading(db, id, round),
    version: Version { round_id: id, revision: round.revision },
    coordinator_names: round.coordinator_ids.map(it => db.name_of(it)),
    is_mine_to_run,
    may_help: not is_mine_to_run and db.help_refusal(user, id, round) is none,
    wall: db.wall(user, id).map(sketch => WallSketch {
      number: sketch.number,
      artist: sketch.artist_id.map(it => account.named(db, it)),
      is_mine: sketch.artist_id == user.id,
    }),
  }
}
