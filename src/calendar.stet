// The circle's evenings, as every member may see them.
import time { Date }
import ./helsinki
import ./state { Reading, Remark, State }

// `away` has user ids.
pub data Meeting { date: Date, remark: Remark, away: List<Text> }

pub data Record { date: Date, reading: Reading }

// Both lists are in order. `meetings` has the evenings that haven't been recorded, which may begin
// with some that have passed.
pub data Calendar { today: Date, records: List<Record>, meetings: List<Meeting> }

// A query gets this through access.stet.
pub fn load(db: State, now: Moment) -> Calendar {
  claim result.is_from(db, now)

  Calendar { today: helsinki.date_at(now), records: records(db), meetings: meetings(db) }
}

pub spec fn Calendar.is_from(self, db: State, now: Moment) -> Bool {
  @today == helsinki.date_at(now) and are_records(@records, db) and are_meetings(@meetings, db)
}

fn records(db: State) -> List<Record> {
  claim are_records(result, db)

  db.readings.all().to_list().map(((date, reading)) => Record { date, reading })
}

// All the saved records, and no others, oldest first.
spec fn are_records(found: [Record], db: State) -> Bool {
  (every i in 0..found.size {
    every j in 0..i { found[j].date < found[i].date }
  })
    and (every record in found { db.readings.row(record.date) == record.reading })
    and every date: Date {
      if db.readings.row(date) is not none {
        any record in found { record.date == date }
      }
    }
}

fn meetings(db: State) -> List<Meeting> {
  claim are_meetings(result, db)

  unrecorded = db.evenings.all().to_list().filter(((date, _)) => not db.readings.has(date))
  prove every i in 0..unrecorded.size {
    every j in 0..i { unrecorded[j].0 < unrecorded[i].0 }
  }

  prove every date: Date {
    if is_unrecorded(db, date) {
      any it in unrecorded { it.0 == date }
    }
  }

  prove every it in unrecorded { is_unrecorded(db, it.0) }
  found = unrecorded.map(((date, saved)) => Meeting {
    date,
    remark: saved.remark,
    away: away_on(db, date),
  })

  prove every i in 0..found.size { found[i].date == unrecorded[i].0 }
  prove every meeting in found { are_away(meeting.away, db, meeting.date) }
  found
}

// Just the evenings that are listed and not recorded, in order, each with just those who ticked it.
spec fn are_meetings(found: [Meeting], db: State) -> Bool {
  (every i in 0..found.size {
    every j in 0..i { found[j].date < found[i].date }
  })
    and (every meeting in found {
      is_unrecorded(db, meeting.date) and are_away(meeting.away, db, meeting.date)
    })
    and every date: Date {
      if is_unrecorded(db, date) {
        any meeting in found { meeting.date == date }
      }
    }
}

spec fn is_unrecorded(db: State, date: Date) -> Bool {
  db.evenings.row(date) is not none and db.readings.row(date) is none
}

fn away_on(db: State, date: Date) -> List<Text> {
  claim are_away(result, db, date)

  db.absences.all().under(date).keys().map(key => key.1)
}

spec fn are_away(ids: [Text], db: State, date: Date) -> Bool {
  every id: Text { ids.has(id) == (db.absences.row((date, id)) is not none) }
}

pub fn Calendar.records_of(self, work_id: Int) -> List<Record> {
  @records.filter(record => record.reading.work_id == work_id)
}

pub fn Calendar.missed_by(self, user_id: Str) -> List<Date> {
  @meetings.filter(meeting => meeting.away.has(user_id)).map(meeting => meeting.date)
}
