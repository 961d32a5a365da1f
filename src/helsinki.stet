// The circle's days begin and end in Helsinki, wherever the server or a member is.
import time { Date }
import tzdata

pub const zone = tzdata.load("Europe/Helsinki") else panic("the zones are built in")

pub fn date_at(moment: Moment) -> Date { zone.to_local(moment).date }
pub fn hour_at(moment: Moment) -> Int { zone.to_local(moment).time.hour }

test "midnight is at 22:00 UTC in winter, and 21:00 in summer" {
  expect "{date_at(time.parse("2027-03-04T21:59:00Z") else never)}" == "2027-03-04"
  expect "{date_at(time.parse("2027-03-04T22:00:00Z") else never)}" == "2027-03-05"
  expect "{date_at(time.parse("2027-06-03T21:00:00Z") else never)}" == "2027-06-04"
}
