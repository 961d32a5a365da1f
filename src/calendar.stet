// The circle's evenings, as every member may see them.
import time { Date }
import ./state { Remark }

// `away` has user ids.
pub data Meeting { date: Date, remark: Remark, away: List<Text> }

// The meetings are in order.
pub data Calendar { today: Date, meetings: List<Meeting> }
