// The circle's evenings, as every member may see them.
import time { Date }
import ./helsinki
import ./state { Reading, Remark, State }

// `away` has user ids.
pub data Meeting { date: Date, remark: Remark, away: List<Text> }

pub data Record { date: Date, reading: Reading }

// Both lists are in order. `meetings` has the evenings that haven't been recorded, which may begin
// with some that have passed.
pub data Calendar { today: Date, records: List<Record>, meetings: List<Meeting> }

// A query gets this through access.stet.
pub fn load(db: State, now: Moment) -> Calendar {
  var meetings = List<Meeting>()
  for (date, saved) in db.evenings.all().to_list() {
    if db.readings.has(date) { continue }
    away = db.absences.all().under(date).map(row => row.key().1)
    meetings.push(Meeting { date, remark: saved.remark, away })
  }

  records = db.readings.all().map(row => Record { date: row.key(), reading: row.value() })
  Calendar { today: helsinki.date_at(now), records, meetings }
}

pub fn Calendar.records_of(self, work_id: Int) -> List<Record> {
  @records.filter(record => record.reading.work_id == work_id)
}

pub fn Calendar.missed_by(self, user_id: Str) -> List<Date> {
  @meetings.filter(meeting => meeting.away.has(user_id)).map(meeting => meeting.date)
}
