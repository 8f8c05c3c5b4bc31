import ./samples { book, march, printer, reservation }

fn misfit_on_march_10(take algebra: Book) -> Misfit? {
  misfit(algebra, reservation(10), printer(), march(10))
}

test "a title fits up to each limit, and not past it" {
  algebra = book("Algebra", ready: 10, deadline: 1)
  expect misfit_on_march_10(Book { ..algebra, quantity: each(1_000, 50_000) }) is none
  expect misfit_on_march_10(Book { ..algebra, quantity: each(999, 50_001) }) == :wrong_quantity
  expect misfit_on_march_10(Book { ..algebra, binding: :spiral }) == :wrong_binding
  expect misfit_on_march_10(Book { ..algebra, ready_on: march(11) }) == :not_ready
  expect misfit(algebra, reservation(10), printer(), march(11)) == :slot_passed
}
