import ./samples { book, on_day, printer, reservation }

fn misfit_on_day_9(take algebra: Book) -> Misfit? {
  misfit(algebra, reservation(9), printer(), on_day(9))
}

test "a title fits up to each limit, and not past it" {
  algebra = book("Algebra", ready: 9, deadline: 0)
  expect misfit_on_day_9(Book { ..algebra, quantity: each(1_000, 50_000) }) is none
  expect misfit_on_day_9(Book { ..algebra, quantity: each(999, 50_001) }) == :wrong_quantity
  expect misfit_on_day_9(Book { ..algebra, binding: :spiral }) == :wrong_binding
  expect misfit_on_day_9(Book { ..algebra, ready_on: on_day(10) }) == :not_ready
  expect misfit(algebra, reservation(9), printer(), on_day(10)) == :slot_passed
}
