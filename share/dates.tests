pub fn date_of(text: Str) -> Date { Date.parse(text) else panic("not a date") }

expect long(date_of("2027-03-04")) == "Thursday 4 March"
expect short(date_of("2027-12-26")) == "Sun 26 Dec"

test "a date is put in days, and from a fortnight in weeks" {
  days: [Str] = ["02-27", "02-28", "03-01", "03-02", "03-14", "03-15", "03-19"]
  expect days.map(day => relative(date_of("2027-{day}"), date_of("2027-03-01")))
    == ["2 days ago", "yesterday", "today", "tomorrow", "in 13 days", "in 2 weeks", "in 3 weeks"]
}

test "Roman dates count down to the Kalends, the Nones and the Ides" {
  expect roman(date_of("2027-03-01")) == "Kal. Mart."
  expect roman(date_of("2027-03-04")) == "a.d. IV Non. Mart."
  expect roman(date_of("2027-03-15")) == "Id. Mart."
  expect roman(date_of("2027-04-12")) == "prid. Id. Apr."
  expect roman(date_of("2027-04-21")) == "a.d. XI Kal. Mai."
  expect roman(date_of("2027-12-14")) == "a.d. XIX Kal. Ian."
  expect roman(date_of("2027-02-23")) == "a.d. VII Kal. Mart."
  expect roman(date_of("2028-02-23")) == "a.d. VII Kal. Mart."
  expect roman(date_of("2028-02-24")) == "a.d. bis VI Kal. Mart."
  expect roman(date_of("2028-02-29")) == "prid. Kal. Mart."
}
