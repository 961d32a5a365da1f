// A member's private notes, such as a draft translation. Each hangs on a line and not on a passage,
// so it outlasts a swap or a new division.
import calls { Edit }
import server/backend { Tx, User }
import server/private_rows { Private }
import ./access
import ./state { Note, NoteText, State }

pub data Entry { work_id: Int, title: Text, line: Int, latin: Text, text: Text }

// In the order of the texts, and then of their lines.
export query mine(user: User, db: State) -> List<Entry> {
  member = access.member(user)
  access.own_notes(db, member).map(((work_id, line), text) => Entry {
    work_id,
    title: access.work(db, member, work_id)?.title else panic("works are never removed"),
    line,
    latin: access.line(db, member, (work_id, line)) else panic("nor are their lines"),
    text,
  })
}

// Saving a blank note removes it.
export mutation save(
  edit db: State,
  edit tx: Tx,
  work_id: Int,
  line: Int,
  change: Edit<NoteText>,
) -> NoteText {
  member = access.acting_member(tx)
  if access.line(db, member, (work_id, line)) is none {
    fail calls.not_found("There's no such line.")
  }

  text = change.over(access.own_notes(db, member).get((work_id, line)) else "")
  key = (copy member.id, work_id, line)
  if text.is_blank() {
    db.notes.remove(key)
    return ""
  }

  db.notes.put(key, Private(member.id, Note { text }))
  text
}
