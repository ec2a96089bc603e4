test "the tour shows each pattern and then its cure, and goes round again" {
  var tour = Tour()
  expect tour.order() == :exhibit(:dumbbell, false) and not tour.admire(8.0)
  expect tour.admire(1.0) and tour.order() == :exhibit(:dumbbell, true)
  expect not tour.admire(8.0)
  expect tour.admire(1.0) and tour.order() == :exhibit(:ingot, false)

  for _ in 0..8 { expect tour.admire(9.0) }
  expect tour == Tour()
}
