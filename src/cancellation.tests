import ./printing { FeeStep }
import ./samples { on_day }

// A slot on day 29 that costs 1,000. Each step is a day and its fee.
fn with_fees(steps: [(Int, Money)]) -> Reservation {
  Reservation {
    printer: "lakeside",
    starts_on: on_day(29),
    delivers_on: on_day(30),
    price: 1_000,
    cancellation_fees: steps.map(((day, fee)) => FeeStep { from: on_day(day), fee }),
  }
}

fn advice(fee_today: Money, last_cheap_day: Int, fee_after: Money) -> Advice {
  Advice { fee_today, last_cheap_day: on_day(last_cheap_day), fee_after }
}

test "a fee applies from its own day, however the steps are ordered" {
  slot = with_fees(each([(9, 100), (19, 500)], [(19, 500), (9, 100)]))
  expect on_day(0).text() == "2027-03-01"
  expect advise(slot, on_day(0)) == advice(0, 8, 100)
  expect advise(slot, on_day(8)) == advice(0, 8, 100)
  expect advise(slot, on_day(9)) == advice(100, 18, 500)
  expect advise(slot, on_day(19)) == advice(500, 28, 1_000)
}

test "a step that keeps the same fee isn't a rise" {
  expect advise(with_fees([(4, 0), (9, 100), (14, 100)]), on_day(0)) == advice(0, 8, 100)
  expect advise(with_fees([(4, 0), (9, 100), (14, 100)]), on_day(9)) == advice(100, 28, 1_000)
}

test "with no steps, releasing is free until the slot starts" {
  expect advise(with_fees([]), on_day(0)) == advice(0, 28, 1_000)
}

test "there's no cheap day once the whole price is owed" {
  too_late = Advice { fee_today: 1_000, last_cheap_day: none, fee_after: none }
  expect advise(with_fees([(9, 1_000)]), on_day(9)) == too_late
  expect advise(with_fees([]), on_day(29)) == too_late
}
