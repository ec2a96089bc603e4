test "the tour shows each pattern and then its cure, and goes round again" {
  var tour = Tour()
  expect tour.orders() == [:choose(:dumbbell)] and not tour.admire(8.0)
  expect tour.admire(1.0) and tour.orders() == [:choose(:dumbbell), :cure]
  expect not tour.admire(8.0)
  expect tour.admire(1.0) and tour.orders() == [:choose(:ingot)]

  for _ in 0..8 { expect tour.admire(9.0) }
  expect tour == Tour()
}
