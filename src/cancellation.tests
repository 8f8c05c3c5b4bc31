import ./printing { FeeStep }
import ./samples { march }

// A slot on March 30 that costs 1,000. Each step is a day of March and its fee.
fn with_fees(steps: [(Int, Money)]) -> Reservation {
  Reservation {
    printer: "lakeside",
    starts_on: march(30),
    delivers_on: march(31),
    price: 1_000,
    cancellation_fees: steps.map(((day, fee)) => FeeStep { from: march(day), fee }),
  }
}

fn advice(fee_today: Money, last_cheap_day: Int, fee_after: Money) -> Advice {
  Advice { fee_today, last_cheap_day: march(last_cheap_day), fee_after }
}

test "a fee applies from its own day, however the steps are ordered" {
  slot = with_fees(each([(10, 100), (20, 500)], [(20, 500), (10, 100)]))
  expect march(1).text() == "2027-03-01"
  expect advise(slot, march(1)) == advice(0, 9, 100)
  expect advise(slot, march(9)) == advice(0, 9, 100)
  expect advise(slot, march(10)) == advice(100, 19, 500)
  expect advise(slot, march(20)) == advice(500, 29, 1_000)
}

test "a step that keeps the same fee isn't a rise" {
  expect advise(with_fees([(5, 0), (10, 100), (15, 100)]), march(1)) == advice(0, 9, 100)
  expect advise(with_fees([(5, 0), (10, 100), (15, 100)]), march(10)) == advice(100, 29, 1_000)
}

test "with no steps, releasing is free until the slot starts" {
  expect advise(with_fees([]), march(1)) == advice(0, 29, 1_000)
}

test "there's no cheap day once the whole price is owed" {
  too_late = Advice { fee_today: 1_000, last_cheap_day: none, fee_after: none }
  expect advise(with_fees([(10, 1_000)]), march(10)) == too_late
  expect advise(with_fees([]), march(30)) == too_late
}
