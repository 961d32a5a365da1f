// What the server saves. Rows are held in memory, and each change is synced to a log on disk before
// the reply is sent. rules.stet has what every change has to follow.
import server/members
import server/saved_state
import server/store
import ../share/division { Division }
import ./roles { Role }
import ./rules

// A form shows the message that follows each `where`.
pub type UserName = Text
  where not it.is_blank() and it.char_count() <= 100, "Enter a name of up to 100 characters."

pub type Title = Text
  where not it.is_blank() and it.char_count() <= 80, "Enter a title of up to 80 characters."

// A Latin text. It's called a work here, since Text is Stet's name for a string.
pub data Work { title: Title, division: Division }

// A work's id, and the number of one of its lines.
pub type Place = (Int, Int)

pub type State {
  // By user id. Show these to others, and not email addresses.
  pub names: store.Table<Text, UserName> = store.Table(),

  pub works: store.Table<Int, Work> = store.Table(),  // by id, from 1
  pub latin: store.Table<Place, Text> = store.Table(),
  pub current_work: Int = 0,  // The id of the one that's being read, or 0 before there is one.
}

pub State is store.Tables

pub const database = saved_state.Database<State>.new()

// Users sign in with an email address that they've shown is theirs. Their session is in a cookie.
pub const store_options: saved_state.Options = saved_state.Options {
  members: members.Options {
    token_transport: :cookie,
    names: :confirmed_emails,
    // So that a leader who leaves can be removed by another.
    top_role: Role.leader.rank(),
  },
}

pub State is saved_state.Stored {
  keeps_members = true
  keeps_jobs = true
  staff_role = Role.leader.rank()  // The lowest rank for an export that takes `Staff`.

  // This runs after every change, whichever mutation, job or sign-up made it. If a rule is broken,
  // nothing is saved.
  fn rules(before: State, after: State, edit tx: saved_state.Tx) {
    // A new table won't compile until it's listed here. Give it a rule.
    State { names: _, works: _, latin: _, current_work: _ } = after
    caller = rules.Caller { id: tx.user_id, role: tx.role }

    tx.guard_rule(
      "only a leader sets someone else's name",
      rules.names_are_own(before, after, caller),
    )

    kept_texts =
      tx.keeps_rule("only a leader changes a text", rules.leader_keeps_texts(before, after, caller))
    proved require kept_texts
  }
}
