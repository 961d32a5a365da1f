// The circle's evenings, as every member may see them.
import time { Date }
import ./state { Reading, Remark }

// `away` has user ids.
pub data Meeting { date: Date, remark: Remark, away: List<Text> }

pub data Record { date: Date, reading: Reading }

// Both lists are in order. `meetings` has the evenings that haven't been recorded, which may begin
// with some that have passed.
pub data Calendar { today: Date, records: List<Record>, meetings: List<Meeting> }
