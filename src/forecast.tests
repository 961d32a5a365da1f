import ./fixtures { five_from, march }

fn thursdays() -> List<Date> { [march(4), march(11), march(18)] }

test "the pace is the rounded average of the last four evenings" {
  expect recent_pace([], 20) == 20
  expect recent_pace([7], 20) == 7
  expect recent_pace([10, 11], 20) == 11
  expect recent_pace([10, 10, 11], 20) == 10
  expect recent_pace([90, 20, 10, 10, 12], 20) == 13
}

fn dealt(first_unread: Int, last_line: LineNumber) -> List<Text> {
  stints(first_unread, last_line, 12, thursdays()).map(it => "{it.date.day}: {it.lines.numbers()}")
}

test "a forecast ends with the evenings, or with the text" {
  expect dealt(8, 60) == ["4: 8–19", "11: 20–31", "18: 32–43"]
  expect dealt(8, 20) == ["4: 8–19", "11: 20"]
  expect dealt(21, 20).is_empty()
  expect stints(1, 60, 12, []).is_empty()
}

test "a passage may be read already, fall on two evenings, or lie beyond the last" {
  forecast = stints(8, 60, 12, thursdays())
  expect dates_for(forecast, five_from(each(1, 46))).is_empty()
  expect dates_for(forecast, five_from(6)) == [march(4)]
  expect dates_for(forecast, five_from(16)) == [march(4), march(11)]
}

test "one line on a missed evening is a clash, until that evening has passed" {
  forecast = stints(8, 60, 12, thursdays())
  expect clashes(forecast, five_from(16), [march(11), march(18)], march(11)) == [march(11)]
  expect clashes(forecast, five_from(16), [march(11)], march(12)).is_empty()
  expect clashes(forecast, five_from(15), [march(11)], march(1)).is_empty()
}
