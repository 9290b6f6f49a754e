// Proves that a round's page is the same whoever drew the other sketches, however they got there,
// and whatever anyone else has picked or handed in. Nothing calls this code. secrets.tests tries
// the same on every route.
import server/backend { User }
import ./last_time
import ./round_page
import ./state { State }

// Two versions of the data that agree on all that this viewer may know of a round before its
// reveal. Anyone may know which numbers and pictures are up, which is theirs, how many have voted
// and their own pick and hand-in. Its coordinators may also know who drew which, who has voted, and
// what has been handed in.
spec fn look_alike(a: State, b: State, user: User, id: Str) -> Bool {
  identical(a.rounds, b.rounds)
    and identical(a.names, b.names)
    and a.rounds.row(id)?.stage is some(:drawing | :voting)
    and a.saved_vote_count(id) == b.saved_vote_count(id)
    and a.saved_pick(id, user.id) == b.saved_pick(id, user.id)
    and a.saved_press_time(id, user.id) == b.saved_press_time(id, user.id)
    and identical(a.saved_hand_in(id, user.id), b.saved_hand_in(id, user.id))
    and (if a.is_run_by(id, user) {
      a.has_same_sketches(b)
        and a.has_same_hand_ins(b)
        and a.saved_voter_ids(id) == b.saved_voter_ids(id)
    })
    and every number: Int {
      (a.saved_sketch(id, number) is none) == (b.saved_sketch(id, number) is none)
        and a.saved_sketch(id, number)?.picture?.id == b.saved_sketch(id, number)?.picture?.id
        and (a.saved_sketch(id, number)?.artist_id == user.id)
          == (b.saved_sketch(id, number)?.artist_id == user.id)
        and if a.saved_sketch(id, number)?.artist_id == user.id {
          a.saved_sketch(id, number)?.picture?.is_handed_in
            == b.saved_sketch(id, number)?.picture?.is_handed_in
        }
    }
}

// The query's own claims say that it isn't refused, since the round exists.
pub proof fn secrets_change_no_page(a: State, b: State, user: User, id: Text) {
  require look_alike(a, b, user, id)
  claim if round_page.get(user, a, id) returns one and round_page.get(user, b, id) returns other {
    one == other
  }

  // These are the fields that take more than a glance.
  same_wall(a, b, user, id)
  prove if round_page.get(user, a, id) returns one and round_page.get(user, b, id) returns other {
    one.heading == other.heading
  }

  prove if round_page.get(user, a, id) returns one and round_page.get(user, b, id) returns other {
    one.may_help == other.may_help
  }

  prove if round_page.get(user, a, id) returns one and round_page.get(user, b, id) returns other {
    one.coordinators == other.coordinators
  }

  prove if round_page.get(user, a, id) returns one and round_page.get(user, b, id) returns other {
    one.wall == other.wall
  }

  prove if round_page.get(user, a, id) returns one and round_page.get(user, b, id) returns other {
    one.why_not_open == other.why_not_open
  }

  prove if round_page.get(user, a, id) returns one and round_page.get(user, b, id) returns other {
    one.waiting == other.waiting
  }

  prove if round_page.get(user, a, id) returns one and round_page.get(user, b, id) returns other {
    one.own == other.own
  }

  prove if round_page.get(user, a, id) returns one and round_page.get(user, b, id) returns other {
    one.version == other.version
  }
}

proof fn same_wall(a: State, b: State, user: User, id: Text) {
  require look_alike(a, b, user, id)
  claim identical(a.wall(user, id), b.wall(user, id))

  same_members_sorted(a.wall(user, id), b.wall(user, id), (x, y) => x.number < y.number)
}

// The reference depends on no hand-in or vote, and on no sketch in a round that's under way. Nor
// does it depend on who is looking.
pub proof fn secrets_change_no_reference(
  a: State,
  b: State,
  user: User,
  other_user: User,
  id: Text,
) {
  require identical(a.rounds, b.rounds) and identical(a.names, b.names)
  require every spot: (Text, Int) {
    if a.rounds.row(spot.0)?.stage == :revealed {
      identical(a.saved_sketch(spot.0, spot.1), b.saved_sketch(spot.0, spot.1))
    }
  }

  claim if last_time.with_page(user, a, id) returns one
      and last_time.with_page(other_user, b, id) returns other {
    one.reference == other.reference
  }
}
