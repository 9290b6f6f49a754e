// Who may see and do what. Queries and mutations ask these functions, and don't test the user
// themselves.
part of state

pub fn is_coordinator(user: User) -> Bool { roles.with_rank(user.role) is :coordinator }

pub fn check_is_coordinator(user: User) {
  if not is_coordinator(user) { fail calls.forbidden("Only a coordinator can do that.") }
}

// ## Rounds

// Everyone who is signed in may read a round.
pub fn State.round(self, id: Str) -> Round {
  @rounds.get(id) else fail calls.not_found("There's no such round. It may have been deleted.")
}

pub fn runs(user: User, round: Round) -> Bool {
  is_coordinator(user) and round.coordinator_ids.has(user.id)
}

pub fn State.round_to_run(self, user: User, id: Str) -> Round {
  check_is_coordinator(user)
  round = @round(id)
  if not runs(user, round) {
    fail calls.forbidden("You aren't one of this round's coordinators.")
  }

  round
}

pub fn check_stage(round: Round, needed: Stage) {
  if round.stage == needed { return }
  fail calls.invalid(match round.stage {
    :drawing => "Voting isn't open in this round."
    :voting => "People are voting on this round. Take the wall down first."
    :revealed => "This round has already been revealed."
  })
}

// Returns why `user` may not become one of this round's coordinators, or none if they may.
pub fn State.help_refusal(self, user: User, id: Str, round: Round) -> Str? {
  if not is_coordinator(user) { return "Only a coordinator can do that." }
  if user.id == round.lead_id or @has_played(id, user.id) {
    return "You've drawn or voted in this round, so you can't run it."
  }

  if @is_waiting(id, user.id) {
    return "You've handed in a sketch for this round, so you can't run it."
  }

  none
}

// ## Sketches

// A sketch as one person may see it. `artist_id` is none if they mayn't know who drew it.
pub data ShownSketch { number: Int, artist_id: Text?, picture_id: Text? }

// Gives a round's sketches in the order of their numbers. Until voting opens, only the round's
// coordinators get any, since the order that they're pinned in would give them away.
pub fn State.wall(self, user: User, round_id: Str) -> List<ShownSketch> {
  // Before the reveal, nobody who isn't running the round is told of any sketch but their own.
  claim if succeeds and @rounds.row(round_id) is some(saved) and saved.stage != :revealed {
    (user.role == Role.coordinator.rank() and saved.coordinator_ids.has(user.id))
      or every shown in result { shown.artist_id is none or shown.artist_id == user.id }
  }

  // It's empty for someone who mayn't see it yet. Anyone else gets every sketch, once.
  claim succeeds == (@rounds.row(round_id) is not none)
  claim if succeeds {
    every number: Int {
      (any shown in result { shown.number == number })
        == (@may_see_wall(user, round_id) and @saved_sketch(round_id, number) is not none)
    }
  }

  claim if succeeds {
    every i in 1..result.size { result[i - 1].number < result[i].number }
  }

  // Each has its own picture, and its true artist if that's the viewer or they may know them all.
  claim if succeeds {
    every shown in result {
      @saved_sketch(round_id, shown.number) is some(sketch)
        and shown.picture_id == sketch.picture?.id
        and if sketch.artist_id == user.id or @may_know_artists(user, round_id) {
          shown.artist_id == sketch.artist_id
        } else {
          shown.artist_id is none
        }
    }
  }

  round = @round(round_id)
  sees_all = round.stage is :revealed or runs(user, round)
  if round.stage is :drawing and not sees_all { return [] }
  pinned = @sketches.all().under(round_id).to_list()
  prove every (spot, sketch) in pinned { identical(@saved_sketch(round_id, spot.1), some(sketch)) }
  prove every i in 1..pinned.size { pinned[i - 1].0.1 < pinned[i].0.1 }
  pinned.map(((spot, sketch)) => ShownSketch {
    number: spot.1,
    artist_id: if sees_all or sketch.artist_id == user.id { sketch.artist_id } else { none },
    picture_id: sketch.picture?.id,
  })
}

// Whoever may see a sketch or a hand-in may see its picture.
pub fn State.picture_file(self, user: User, round_id: Str, picture_id: Str) -> SavedFile {
  claim if succeeds {
    (any number: Int {
      @saved_sketch(round_id, number) is some(sketch)
        and sketch.picture is some(picture)
        and picture.id == picture_id
        and identical(picture.file, result)
        and (@may_see_wall(user, round_id)
          or (sketch.artist_id == user.id and picture.is_handed_in))
    })
      or any owner_id: Text {
        @saved_waiting(round_id, owner_id) is some(picture)
          and picture.id == picture_id
          and identical(picture.file, result)
          and (owner_id == user.id or @is_run_by(round_id, user))
      }
  }

  if @pinned_hand_in(round_id, user.id) is some(picture) and picture.id == picture_id {
    return picture.file
  }

  owner_id =
    @waiting_hand_ins(user, round_id).first_where(it => it.picture_id == picture_id)?.owner_id
  waiting = @hand_in_of(user, round_id, owner_id else user.id).waiting
  if waiting is some(picture) and picture.id == picture_id { return picture.file }

  shown =
    @wall(user, round_id).first_where(it => it.picture_id == picture_id) else fail calls.not_found()
  @sketches.get((round_id, shown.number))?.picture?.file else panic("the wall has just shown it")
}

// Returns none until the round has been revealed, since the lead's picture is its answer.
pub fn State.lead_picture_id(self, round_id: Str) -> Text? {
  claim if result is some(picture_id) {
    @rounds.row(round_id)?.stage == :revealed and @is_leads_picture(round_id, picture_id)
  }

  claim if @rounds.row(round_id) is some(saved) and saved.stage is :revealed {
    every number: Int {
      if @saved_sketch(round_id, number) is some(sketch) and sketch.artist_id == saved.lead_id {
        result == sketch.picture?.id
      }
    }
  }

  round = try @rounds.get(round_id)
  if round.stage != :revealed { return none }
  (_, sketch) = try @sketches.find(it => it.artist, (round_id, round.lead_id))
  sketch.picture?.id
}

// Gives the whole wall to a coordinator of its round.
pub fn State.signed_wall(self, user: User, round_id: Str) -> Wall {
  claim succeeds == @is_run_by(round_id, user)
  claim if succeeds {
    every number: Int {
      identical(result.get(number), @saved_sketch(round_id, number))
    }
  }

  _ = @round_to_run(user, round_id)
  Map.of(@sketches.all().under(round_id).to_list(), ((spot, sketch)) => (spot.1, copy sketch))
}

// Tells a coordinator of the round why its wall isn't ready for a vote, or returns none if it is.
pub fn State.opening_refusal(self, user: User, round_id: Str) -> Str? {
  claim succeeds == @is_run_by(round_id, user)

  round = @round_to_run(user, round_id)
  if @number_of(round_id, round.lead_id) is none { return "Pin the lead designer's sketch first." }
  if @sketches.count_under(round_id) < fewest_sketches {
    return "Pin at least two artists' sketches first."
  }

  none
}

// ## Hand-ins

// Someone who's signed in isn't disabled, so only their role is asked.
pub fn may_hand_in(user: User, round: Round) -> Bool {
  entrants.may_draw(user.id, user.role == Role.artist.rank(), round.lead_id, round.coordinator_ids)
}

// Gives what someone has handed in, to them or to a coordinator of the round.
pub fn State.hand_in_of(self, user: User, round_id: Str, owner_id: Str) -> HandIn {
  claim succeeds == (owner_id == user.id or @is_run_by(round_id, user))
  claim if succeeds {
    identical(result, @saved_hand_in(round_id, owner_id) else HandIn {})
  }

  if owner_id != user.id { _ = @round_to_run(user, round_id) }
  @hand_ins.get((round_id, owner_id)) else HandIn {}
}

// Where someone's own sketch stands. It has no number, and no picture that they didn't hand in.
pub data OwnSketch {
  may_hand_in: Bool,
  is_pinned: Bool,
  pinned_picture_id: Text?,
  waiting_picture_id: Text?,
  reason: Text?,
  last_picture_id: Text?,  // for their next `Choice`
}

pub fn State.own_sketch(self, user: User, round_id: Str, round: Round) -> OwnSketch {
  claim result.is_pinned == @has_drawn(round_id, user.id)
  claim result.waiting_picture_id == @saved_waiting(round_id, user.id)?.id
  claim result.reason == @saved_hand_in(round_id, user.id)?.reason
  claim if result.pinned_picture_id is some(id) {
    any number: Int {
      @saved_sketch(round_id, number) is some(sketch)
        and sketch.artist_id == user.id
        and sketch.picture is some(picture)
        and picture.id == id
        and picture.is_handed_in
    }
  }

  hand_in = @hand_ins.get((round_id, user.id)) else HandIn {}
  OwnSketch {
    may_hand_in: may_hand_in(user, round),
    is_pinned: @number_of(round_id, user.id) is not none,
    pinned_picture_id: @pinned_hand_in(round_id, user.id)?.id,
    waiting_picture_id: hand_in.waiting?.id,
    reason: hand_in.reason,
    last_picture_id: hand_in.last?.picture_id,
  }
}

// The picture of someone's sketch on the wall, if it's one that they handed in.
fn State.pinned_hand_in(self, round_id: Str, owner_id: Str) -> Picture? {
  claim every number: Int {
    if @saved_sketch(round_id, number) is some(sketch) and sketch.artist_id == owner_id {
      identical(result, if sketch.picture?.is_handed_in == true { sketch.picture } else { none })
    }
  }

  (_, sketch) = try @sketches.find(it => it.artist, (round_id, owner_id))
  picture = try sketch.picture
  if picture.is_handed_in { picture } else { none }
}

// A hand-in that's off the wall. A picture's id is never used for another.
pub data Waiting { owner_id: Text, picture_id: Text }

// It's empty for anyone who doesn't run the round.
pub fn State.waiting_hand_ins(self, user: User, round_id: Str) -> List<Waiting> {
  claim succeeds == (@rounds.row(round_id) is not none)
  claim if succeeds and not @is_run_by(round_id, user) { result.is_empty() }
  claim if succeeds {
    every it in result { @saved_waiting(round_id, it.owner_id)?.id == it.picture_id }
  }

  claim if succeeds and @is_run_by(round_id, user) {
    every owner_id: Text {
      if @saved_waiting(round_id, owner_id) is some(picture) {
        any it in result { it.owner_id == owner_id and it.picture_id == picture.id }
      }
    }
  }

  if not runs(user, @round(round_id)) { return [] }
  @hand_ins.all().under(round_id).to_list().filter_map((((_, owner_id), hand_in)) => {
    hand_in.waiting.map(picture => Waiting { owner_id, picture_id: picture.id })
  })
}

// ## Votes

// Returns why `user` has no vote in this round, or none if they have one.
pub fn voter_refusal(user: User, round: Round) -> Str? {
  match roles.with_rank(user.role) {
    :coordinator => "Coordinators don't vote."
    :designer => "The lead designer doesn't vote."
    :artist if round.is_insider(user.id) => "You know this round's answer, so you can't vote in it."
    :artist if user.role != Role.artist.rank() => "Only artists vote."
    :artist => none
  }
}

// The rules would all hold if every vote were refused, so this claims exactly when one is accepted.
pub fn State.check_vote(self, user: User, round_id: Str, number: SketchNumber) {
  claim succeeds
    == (user.role == Role.artist.rank()
      and @rounds.row(round_id) is some(saved)
      and saved.stage is :voting
      and user.id != saved.lead_id
      and not saved.coordinator_ids.has(user.id)
      and @sketches.row((round_id, number)) is some(picked)
      and picked.artist_id != user.id)

  round = @round(round_id)
  if voter_refusal(user, round) is some(reason) { fail calls.forbidden(reason) }
  check_stage(round, :voting)
  sketch =
    @sketches.get((round_id, number)) else fail calls.invalid("There's no sketch with that number.")
  if sketch.artist_id == user.id { fail calls.forbidden("You can't pick your own sketch.") }
}

pub fn State.own_pick(self, user: User, round_id: Str) -> Int? { @votes.get((round_id, user.id)) }

pub fn State.own_press_time(self, user: User, round_id: Str) -> Moment? {
  @press_times.get((round_id, user.id))
}

pub fn State.vote_count(self, round_id: Str) -> Int { @votes.count_under(round_id) }

// A round's coordinators are told who has voted, so that they can remind the rest.
pub fn State.voter_ids(self, user: User, round_id: Str) -> List<Text> {
  claim succeeds == (@rounds.row(round_id) is not none)
  claim if succeeds {
    result == if @is_run_by(round_id, user) { @saved_voter_ids(round_id) } else { [] }
  }

  if not runs(user, @round(round_id)) { return [] }
  @picks_in(round_id).map((((_, voter_id), _)) => copy voter_id)
}

// Returns none until the round has been revealed. It's the only way to anyone else's pick.
pub fn State.outcome(self, round_id: Str) -> Outcome? {
  claim (result is not none) == (@rounds.row(round_id)?.stage == :revealed)
  claim if result is some(outcome) {
    outcome.round_id == round_id and @rounds.row(round_id) == outcome.round
  }

  // It has each saved vote once, with the artist whose sketch was picked and the round's lead.
  claim if result is some(outcome) { outcome.votes == @saved_votes(round_id) }

  // It has everyone who drew, apart from the lead, and nobody else.
  claim if result is some(outcome) {
    every id: Text {
      outcome.artist_ids.has(id) == (@has_drawn(round_id, id) and id != outcome.round.lead_id)
    }
  }

  round = try @rounds.get(round_id)
  if round.stage != :revealed { return none }
  drawn = @sketches_in(round_id)
  artist_ids = drawn.map(sketch => copy sketch.artist_id).filter(id => id != round.lead_id)
  var picture_ids = Map<Text, Text>()
  for sketch in drawn {
    if sketch.picture is some(picture) { picture_ids[sketch.artist_id] = picture.id }
  }

  votes = @picks_in(round_id).map((((_, voter_id), number)) => {
    picked =
      @sketches.get((round_id, number)) else panic("the rules keep a picked sketch on the wall")
    Vote { voter_id, artist_id: picked.artist_id, lead_id: round.lead_id }
  })

  Outcome { round_id, round, artist_ids, picture_ids, votes }
}

fn State.sketches_in(self, round_id: Str) -> List<Sketch> {
  claim every id: Text {
    (any it in result { it.artist_id == id }) == @has_drawn(round_id, id)
  }

  pinned = @sketches.all().under(round_id).to_list()
  prove every (spot, sketch) in pinned { identical(@saved_sketch(round_id, spot.1), some(sketch)) }
  pinned.map(((_, sketch)) => copy sketch)
}

fn State.picks_in(self, round_id: Str) -> List<((Text, Text), SketchNumber)> {
  claim result == @votes.entries().filter(((key, _)) => key.0 == round_id)

  picks = @votes.all().under(round_id).to_list()
  spec saved = @votes.entries().filter(((key, _)) => key.0 == round_id)
  prove every pick in picks { @votes.row(pick.0) == pick.1 and pick.0.0 == round_id }
  prove every pick in picks { saved.has(pick) }
  prove every pick in saved { @votes.row(pick.0) == pick.1 and pick.0.0 == round_id }
  prove every pick in saved { picks.has(pick) }
  proof same_members_sorted(picks, saved, (a, b) => a.0 < b.0)
  picks
}
