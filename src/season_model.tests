// Plays generated seasons on the server, and works out the standings again from SPEC.md and
// NOTES.md alone. This covers what the claims leave out: that each fair pin and pick is accepted
// and saved as it was given, who is listed, and each artist's share for each character.
import server/scenarios
import ./artists
import ./main { play }
import ./standings
import ./studio { Colleague, Studio }
import ./voting

with scenarios

type Person = lea | ann | bo | cy | di
type Character = pip | moss
type Ending = revealed | left_open | taken_down_and_revealed

// `voter` picks the sketch of `artist`, or tries to.
data Try { voter: Person, artist: Person }

// Lea, Ann and Bo always draw, and Di never does.
data Week { character: Character, has_cy_drawn: Bool, tries: List<Try>, ending: Ending }
  where tries.size <= 10

type Weeks = List<Week> where 1 <= it.size <= 4

fn Week.has_sketch_by(self, person: Person) -> Bool {
  person is :lea | :ann | :bo or (person is :cy and @has_cy_drawn)
}

fn Week.allows(self, attempt: Try) -> Bool {
  attempt.voter != :lea and attempt.voter != attempt.artist and @has_sketch_by(attempt.artist)
}

// Whose sketch they'd picked when the round was revealed.
fn Week.pick_of(self, voter: Person) -> Person? {
  if @ending != :revealed { return none }
  @tries.last_where(it => it.voter == voter and @allows(it))?.artist
}

fn Week.fooled_by(self, artist: Person) -> Int { Person.all.count(it => @pick_of(it) == artist) }

// This is none if they sat it out.
fn Week.points_of(self, artist: Person) -> Int? {
  if not @has_sketch_by(artist) and @pick_of(artist) is none { return none }
  Int(@pick_of(artist) == :lea) + @fooled_by(artist)
}

fn Studio.colleague(self, person: Person) -> Colleague {
  match person {
    :lea => @lea
    :ann => @ann
    :bo => @bo
    :cy => @cy
    :di => @di
  }
}

// The numbers move along each week, so that a mix-up between two rounds shows.
fn number_for(person: Person, week_index: Int) -> Int { (Int(person) + week_index) % 5 + 1 }

fn play_week(studio: Studio, week: Week, index: Int) {
  (id, cleo) = (studio.start_round(week.character.name), copy studio.cleo)
  for person in Person.all {
    if week.has_sketch_by(person) {
      studio.pin(id, studio.colleague(person), number_for(person, index))
    }
  }

  studio.open_voting(id)
  for attempt in week.tries {
    picking = Server.voting.pick(cleo.seen(id), number_for(attempt.artist, index))
    reply = studio.colleague(attempt.voter).client.post_call(picking)
    expect (reply.status() == 200) == week.allows(attempt)
  }

  if week.ending is :taken_down_and_revealed {
    studio.take_down(id)
    studio.open_voting(id)
  }

  if week.ending != :left_open { studio.show_results(id) }
}

fn check_season(weeks: [Week]) {
  play(() => {
    studio = Studio()
    for index, week in weeks { play_week(studio, week, index) }

    played = weeks.filter(week => week.ending != :left_open)
    shown = studio.di.client.send(Server.standings.get(none))
    expect shown.round_count == played.size
    expect shown.vote_count
      == played.sum(week => Person.all.count(it => week.pick_of(it) is not none))
    expect shown.right_count == played.sum(week => week.fooled_by(:lea))
    expect not shown.rows.any(row => row.person.name is "lea" | "cleo")
    for artist in [Person.ann, :bo, :cy, :di] {
      points = played.map(week => week.points_of(artist))
      row = shown.rows.first_where(it => it.person.name == artist.name)
      expect (row is not none) == points.any(it => it is not none)
      if row is some(listed) {
        expect listed.weeks.map(it => it.points) == points
        expect listed.points == points.sum(it => it else 0) and listed.is_me == (artist is :di)
      }

      check_shares(studio, played, artist)
    }
  })
}

fn check_shares(studio: Studio, played: [Week], artist: Person) {
  portfolio = studio.di.client.send(Server.artists.portfolio(studio.colleague(artist).id, none))
  for character in Character.all {
    drawn = played.filter(week => week.character == character and week.has_sketch_by(artist))
    fooled = drawn.sum(week => week.fooled_by(artist))
    chances =
      drawn.sum(week => Person.all.count(it => it != artist and week.pick_of(it) is not none))
    share = portfolio.repertoire.first_where(it => it.character == character.name)?.share
    expect share.map(it => (it.fooled, it.chances))
      == if drawn.is_empty() { none } else { some((fooled, chances)) }
  }
}

test "the standings and the shares agree with a plain count of any season" (weeks: Weeks) {
  set_time_limit(5m)
  check_season(weeks)
}

test "they agree on a season with changed, refused, discarded and unrevealed votes" {
  tries: List<Try> = [
    Try { voter: :ann, artist: :bo },
    Try { voter: :ann, artist: :lea },
    Try { voter: :bo, artist: :ann },
    Try { voter: :bo, artist: :bo },
    Try { voter: :cy, artist: :ann },
    Try { voter: :di, artist: :cy },
    Try { voter: :lea, artist: :ann },
  ]
  week = Week { character: :pip, has_cy_drawn: true, tries, ending: :revealed }
  check_season([
    copy week,
    Week { ..week, ending: :taken_down_and_revealed },
    Week { ..week, ending: :left_open },
    Week { ..week, character: :moss, has_cy_drawn: false },
    week,
  ])
}
