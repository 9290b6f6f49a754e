// What the server saves. Rows are held in memory, and each change is synced to a log on disk before
// the reply is sent. rules.stet has the rules for every change, and access.stet says who may see
// and do what.
part access
part rules

import calls
import server/backend { User }
import server/members
import server/saved_state
import server/store
import ./contest { Round }
import ./roles
import ./roles { Role }

pub type UserName = Text
  where not it.is_blank() and it.char_count() <= 40, "Enter a name of up to 40 letters."

pub data RoundIndexes { season: store.Index<Int> }

pub RoundIndexes is store.Indexes<Text, Round> {
  fn add_keys(edit self, _id: Text, round: Round) { @season.add(round.season) }
}

pub type State {
  // By user id. Show these to others, and not email addresses.
  pub names: store.Table<Text, UserName> = store.Table(),
  pub season: Int = 1,  // the one that new rounds belong to
  // By id, which is the order that they were started in.
  pub rounds: store.Table<Text, Round, store.InMemory, RoundIndexes> = store.Table(),
}

pub State is store.Tables

pub const database = saved_state.Database<State>.new()

// Users sign in with an email address that they've shown is theirs. Their session is in a cookie.
pub const store_options: saved_state.Options = saved_state.Options {
  members: members.Options {
    token_transport: :cookie,
    names: :confirmed_emails,
    top_role: Role.coordinator.rank(),  // so that one who leaves can be removed by another
  },
}

pub fn State.name_of(self, user_id: Str) -> Text { @names.get(user_id) else "" }

// Gives a season's rounds with their ids, earliest first.
pub fn State.rounds_of(self, season: Int) -> List<(Text, Round)> {
  @rounds.all_with_key(it => it.season, season).to_list()
}
