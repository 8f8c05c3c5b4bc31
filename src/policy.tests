import ./samples { march }

test "the day turns at the publisher's midnight" {
  chicago = Policy { time_zone: "America/Chicago" }
  midnight_in_utc = march(2).start_of_day()
  expect Policy {}.date_at(midnight_in_utc) == march(2)
  expect chicago.date_at(midnight_in_utc + 6h - 1s) == march(1)
  expect chicago.date_at(midnight_in_utc + 6h) == march(2)
}
