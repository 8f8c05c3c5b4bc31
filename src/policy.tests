import ./samples { on_day }

test "the day turns at the publisher's midnight" {
  chicago = Policy { time_zone: "America/Chicago" }
  midnight_in_utc = on_day(1).start_of_day()
  expect Policy {}.date_at(midnight_in_utc) == on_day(1)
  expect chicago.date_at(midnight_in_utc + 6h - 1s) == on_day(0)
  expect chicago.date_at(midnight_in_utc + 6h) == on_day(1)
}
