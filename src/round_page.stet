// All that one person may see of one round. It's a single query, so that a screen never mixes two
// stages.
import server/backend { User }
import ./account
import ./account { Named }
import ./results { Results, results_of }
import ./rounds
import ./rounds { Heading, Version }
import ./state { OwnSketch, State }

// `artist` is none unless the viewer may know who it is.
pub data WallSketch { key number: Int, artist: Named?, is_mine: Bool, picture_id: Text? }

pub data WaitingSketch { owner: Named, key picture_id: Text }

pub data RoundPage {
  heading: Heading,
  version: Version,
  coordinators: List<Named>,
  is_mine_to_run: Bool,
  may_help: Bool,
  wall: List<WallSketch>,
  own: OwnSketch,
  // This is only for the round's coordinators, and so are `why_not_open` and `voter_ids`.
  waiting: List<WaitingSketch>,
  why_not_open: Text?,
  why_no_vote: Text?,
  my_pick: Int?,
  my_pick_pressed_at: Moment?,
  vote_count: Int,
  voter_ids: List<Text>,
  results: Results?,
}

export query get(user: User, db: State, id: Text) -> RoundPage {
  claim succeeds == (db.rounds.row(id) is not none)

  // The wall is the one that this viewer may see, and "mine" is just the sketch that they drew.
  claim if succeeds {
    result.wall.map(it => (it.number, it.artist?.id, it.picture_id))
      == db.wall(user, id).map(it => (it.number, it.artist_id, it.picture_id))
  }

  claim if succeeds {
    every shown in result.wall {
      shown.is_mine == (db.saved_sketch(id, shown.number)?.artist_id == user.id)
        and if shown.artist is some(artist) { artist.name == (db.names.row(artist.id) else "") }
    }
  }

  // A vote from this page will say which wall it's for.
  claim if succeeds {
    result.version.round_id == id and db.rounds.row(id)?.revision == result.version.revision
  }

  // Until the reveal, the only pick on it is the viewer's own.
  claim if succeeds { result.my_pick == db.saved_pick(id, user.id) }
  claim if succeeds {
    (result.results is not none) == (db.rounds.row(id)?.stage == :revealed)
  }

  // The results are those of the votes that are saved.
  claim if succeeds and result.results is some(shown) {
    shown.awards(db.saved_votes(id)) and shown.lists(db.saved_votes(id))
  }

  // Only the round's coordinators are told who has voted or handed in, or what the wall still
  // needs.
  claim if succeeds and not db.is_run_by(id, user) {
    result.voter_ids.is_empty() and result.waiting.is_empty() and result.why_not_open is none
  }

  round = db.round(id)
  is_mine_to_run = state.runs(user, round)
  RoundPage {
    heading: rounds.heading(db, id, round),
    version: rounds.version(db, user, id, round),
    coordinators: round.coordinator_ids.map(it => account.named(db, it)),
    is_mine_to_run,
    may_help: not is_mine_to_run and db.help_refusal(user, id, round) is none,
    wall: db.wall(user, id).map(sketch => WallSketch {
      number: sketch.number,
      artist: sketch.artist_id.map(it => account.named(db, it)),
      is_mine: sketch.artist_id == user.id,
      picture_id: sketch.picture_id,
    }),
    own: db.own_sketch(user, id, round),
    waiting: db.waiting_hand_ins(user, id)
      .map(it => WaitingSketch { owner: account.named(db, it.owner_id), picture_id: it.picture_id })
      .sorted_by(it => it.owner.sort_key()),
    why_not_open: if is_mine_to_run { db.opening_refusal(user, id) } else { none },
    why_no_vote: state.voter_refusal(user, round),
    my_pick: db.own_pick(user, id),
    my_pick_pressed_at: db.own_press_time(user, id),
    vote_count: db.vote_count(id),
    voter_ids: db.voter_ids(user, id),
    results: db.outcome(id).map(outcome => results_of(db, user.id, outcome)),
  }
}
