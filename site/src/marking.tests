// A mark is shown only on the casting whose pour left it.
import ./cell
import ./foundry { Foundry }
import ./working { dab, drawn_cavities, fed_bar, necked_ball, pour, run_to }

fn is_unmarked(shop: Foundry) -> Bool {
  drawn_cavities(shop).all(it => it == 0)
    and shop.snapshot().spots == []
    and shop.report().pins == []
}

fn open_link_to(edit shop: Foundry, sender: Foundry) {
  shop.obey(:open_link(sender.link() else panic("there's no link")))
}

test "going back from one pupil's link to another's leaves none of the second's marks" {
  set_time_limit(120s)
  var shop = foundry.open(:dumbbell)
  for sender in [fed_bar(), necked_ball()] { open_link_to(edit shop, sender) }
  pour(edit shop)
  run_to(edit shop, 100)
  expect shop.report().marks.map(it => (it.specks + cell.room / 2) / cell.room) == [57]

  shop.obey(:undo)
  expect shop.link() == fed_bar().link() and shop.report().stage == :empty
  expect is_unmarked(shop)
}

test "the marks outlast a stroke and its Undo, but not another tab's drawing" {
  set_time_limit(120s)
  var shop = necked_ball()
  pour(edit shop)
  run_to(edit shop, 100)
  dab(edit shop, :chill, 6, (96, 116))
  marks = (drawn_cavities(shop), shop.report().pins)
  expect shop.report().stage == :empty and marks.0.has(1) and marks.1.size == 1
  shop.obey(:undo)
  expect (drawn_cavities(shop), shop.report().pins) == marks

  var other = fed_bar()
  shop.obey(:recall(other.take_unsaved() else panic("it has drawn the bar")))
  shop.obey(:choose(:blank))
  expect shop.link() == other.link()
  expect is_unmarked(shop)
}
