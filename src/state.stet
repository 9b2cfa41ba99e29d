// What the server saves. Rows are held in memory, and each change is synced to a log on disk before
// the reply is sent. rules.stet says how they may change.
part rules

import unicode
import server/members
import server/saved_state
import server/store
import ./roles { Role }

// A form shows the message that follows each `where`.
pub type UserName = Text
  where not it.is_blank() and it.char_count() <= 100, "Enter a name of up to 100 characters."

pub type Title = Text
  where not it.is_blank() and it.char_count() <= 100, "Enter a title of up to 100 characters."

pub type Note = Text where it.char_count() <= 600, "Keep this to 600 characters."

// Whether a reader would take two names or titles for the same one.
pub fn is_same_name(one: Str, other: Str) -> Bool {
  unicode.name_key(one).words().list() == unicode.name_key(other).words().list()
}

pub data Topic { title: Title, summary: Note, opened_at: Moment }

pub type State {
  // By user id. Members are shown these, and not each other's email addresses.
  pub names: store.Table<Text, UserName> = store.Table(),
  pub topics: store.Table<Text, Topic> = store.Table(),  // by id
}

pub State is store.Tables

pub const database = saved_state.Database<State>.new()

// Users sign in with an email address that they've shown is theirs. Their session is in a cookie.
pub const store_options: saved_state.Options = saved_state.Options {
  members: members.Options {
    token_transport: :cookie,
    names: :confirmed_emails,
    top_role: Role.clerk.rank(),  // so that a clerk who leaves can be removed by the next one
  },
}
