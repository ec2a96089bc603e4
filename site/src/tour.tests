import shading { vec2 }
import ./drafting { Brush }
import ./foundry { Foundry }

test "the tour shows each pattern and then its cure, and goes round again" {
  var tour = Tour()
  expect tour.orders() == [:choose(:dumbbell)] and not tour.admire(8.0)
  expect tour.admire(1.0) and tour.orders() == [:choose(:dumbbell), :cure]
  expect not tour.admire(8.0)
  expect tour.admire(1.0) and tour.orders() == [:choose(:ingot)]

  for _ in 0..8 { expect tour.admire(9.0) }
  expect tour == Tour()
}

fn tour_for(edit shop: Foundry, edit tour: Tour, count: Int) {
  for _ in 0..count {
    for order in tour.orders() { shop.obey(order) }
    _ = tour.admire(seconds_to_admire)
  }
}

fn dab(edit shop: Foundry, x: F32) {
  shop.obey(:press(vec2(x, 10), Brush { tool: :casting, radius: 2 }))
  shop.obey(:release)
}

test "Undo brings back her drawing after the tour has run for half an hour" {
  var shop = foundry.open(:blank), tour = Tour()
  dab(edit shop, 10)
  drawing = shop.report()
  tour_for(edit shop, edit tour, 60)
  while shop.report().can_undo and shop.report() != drawing { shop.obey(:undo) }
  expect shop.report() == drawing
}
