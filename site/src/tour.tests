import ./foundry { Foundry }
import ./tests/helpers/working { dab }

test "the tour shows each pattern and then its cure, and goes round again" {
  var tour = Tour()
  expect tour.order() == :exhibit(:dumbbell, false) and not tour.admire(8.0)
  expect tour.admire(1.0) and tour.order() == :exhibit(:dumbbell, true)
  expect not tour.admire(8.0)
  expect tour.admire(1.0) and tour.order() == :exhibit(:ingot, false)

  for _ in 0..8 { expect tour.admire(9.0) }
  expect tour == Tour()
}

fn tour_for(edit shop: Foundry, edit tour: Tour, count: Int) {
  for _ in 0..count {
    shop.obey(tour.order())
    _ = tour.admire(seconds_to_admire)
  }
}

test "Undo brings back her drawing after the tour has run for half an hour" {
  var shop = foundry.open(:blank), tour = Tour()
  dab(edit shop, :casting, 2, (10, 10))
  drawing = shop.report()
  tour_for(edit shop, edit tour, 60)
  while shop.report().can_undo and shop.report() != drawing { shop.obey(:undo) }
  expect shop.report() == drawing
}

type Stay = Int where 0 <= it <= 60
type Stays = List<Stay> where it.size <= 4

test "however long the tour runs between her strokes, it takes one step of Undo and loses none of them" (
  stays: Stays,
) {
  set_time_limit(360s)
  var shop = foundry.open(:blank), tour = Tour(), drawings = List<List<F32>>()
  for k, stay in stays {
    dab(edit shop, :casting, 2, (150 + 10 * k, 10))
    drawings.push(shop.snapshot().cells)
    tour_for(edit shop, edit tour, stay)
  }

  // Between two of her drawings, there's at most the pattern that she drew the later one on.
  for drawing in reverse drawings {
    var undos = 0
    while shop.snapshot().cells != drawing {
      expect undos < if drawing == drawings[drawings.size - 1] { 1 } else { 2 }
      shop.obey(:undo)
      undos += 1
    }
  }
}
