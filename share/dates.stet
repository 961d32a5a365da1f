// Dates in words. The page, the server's refusals and its mail all write them the same way.
import time { Date }

const weekdays: [Str; 7] = [
  "Monday", "Tuesday", "Wednesday", "Thursday", "Friday", "Saturday", "Sunday",
]

fn weekday(date: Date) -> Str { weekdays[time.days_between(date.monday(), date)] }

pub fn short_weekday(date: Date) -> Text { Text(weekday(date).first_bytes(3)) }
pub fn short_month(date: Date) -> Text { Text(time.month_names[date.month - 1].first_bytes(3)) }

// As in "4 Mar".
pub fn day_and_month(date: Date) -> Text { "{date.day} {short_month(date)}" }

// As in "Thu 4 Mar".
pub fn short(date: Date) -> Text { "{short_weekday(date)} {day_and_month(date)}" }

// As in "Thursday 4 March".
pub fn long(date: Date) -> Text {
  "{weekday(date)} {date.day} {time.month_names[date.month - 1]}"
}

// As in "tomorrow", "in 3 weeks" or "2 days ago".
pub fn relative(date: Date, today: Date) -> Text {
  days = time.days_between(today, date)
  if days == 0 { return "today" }
  if days == 1 { return "tomorrow" }
  if days == -1 { return "yesterday" }
  distance: Text = if days.abs() < 14 {
    "{days.abs()} days"
  } else {
    "{(days.abs() + 3) / 7} weeks"
  }

  if days > 0 { "in {distance}" } else { "{distance} ago" }
}

const latin_months: [Str; 12] = [
  "Ian.", "Feb.", "Mart.", "Apr.", "Mai.", "Iun.", "Iul.", "Aug.", "Sept.", "Oct.", "Nov.", "Dec.",
]

// As in "a.d. IV Non. Mart." The Romans counted down to the next Kalends, Nones or Ides, and
// included both ends.
pub fn roman(date: Date) -> Text {
  month = latin_months[date.month - 1]
  nones = if date.month is 3 | 5 | 7 | 10 { 7 } else { 5 }
  if date.day == 1 { return "Kal. {month}" }
  if date.day <= nones { return days_before(nones - date.day, "Non. {month}") }
  if date.day <= nones + 8 { return days_before(nones + 8 - date.day, "Id. {month}") }

  // A leap year had two sixth days before the Kalends of March.
  last_day = time.days_in_month(date.year, date.month)
  if last_day == 29 and date.day == 24 { return "a.d. bis VI Kal. Mart." }
  leap_day = if last_day == 29 and date.day < 24 { 1 } else { 0 }
  days_before(last_day + 1 - date.day - leap_day, "Kal. {latin_months[date.month % 12]}")
}

const units: [Str; 10] = ["", "I", "II", "III", "IV", "V", "VI", "VII", "VIII", "IX"]

fn days_before(days: Int, landmark: Str) -> Text {
  match days {
    0 => Text(landmark)
    1 => "prid. {landmark}"
    else => "a.d. {if days >= 9 { "X" } else { "" }}{units[(days + 1) % 10]} {landmark}"
  }
}
