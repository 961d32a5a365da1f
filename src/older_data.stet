// Brings the data that an older release saved up to date.
import server/rules
import ./reminders
import ./state { database }
import ./turns
import ./who_read

// main calls this at every start, before it serves anyone. It changes nothing the second time.
pub fn repair() {
  database.change(rules.no_caller(), (db, _) => who_read.fill_in_once(edit db))

  // Someone who has left may still hold a passage. They may have read some of it, so the readers
  // have to be filled in first.
  database.change(rules.no_caller(), (db, tx) => turns.free_from_leavers(edit db, tx))
  database.change(rules.no_caller(), (db, _) => reminders.fill_in_once(edit db))
}
