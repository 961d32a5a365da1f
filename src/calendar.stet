// The circle's evenings, as every member may see them.
import time { Date }
import ./state { Reading, Remark }

// `away` has user ids.
pub data Meeting { date: Date, remark: Remark, away: List<Text> }

pub data Record { date: Date, reading: Reading }

// Both lists are in order. `meetings` has the evenings that haven't been recorded, which may begin
// with some that have passed.
pub data Calendar { today: Date, records: List<Record>, meetings: List<Meeting> }

pub fn Calendar.records_of(self, work_id: Int) -> List<Record> {
  @records.filter(record => record.reading.work_id == work_id)
}

pub fn Calendar.missed_by(self, user_id: Str) -> List<Date> {
  @meetings.filter(meeting => meeting.away.has(user_id)).map(meeting => meeting.date)
}
