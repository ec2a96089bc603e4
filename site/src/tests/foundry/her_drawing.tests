// What changes her drawing, and what brings it back.
import /site/src/drafting { Draft }
import /site/src/foundry { Foundry, mold_in, drawing_in }
import /site/src/link
import /site/src/patterns { Pattern }
import ../helpers/drawings { Scribble, necked_ball }
import ../helpers/working {
  dab, draw_all, drawn, link_to, look_alike, opened, poured_unfed_ball, shows,
}

test "Your own brings back her drawing unpoured, and pressing it again takes no step of Undo" {
  var shop = poured_unfed_ball()
  dab(edit shop, :chill, 10, (50, 60))
  drawing = mold_in(shop)
  shop.obey(:choose(:bell))
  dab(edit shop, :chill, 10, (20, 20))
  for _ in 0..2 {
    shop.obey(:choose(:your_own))
    expect mold_in(shop) == drawing and shop.report().stage == :empty
    shop.obey(:pour(1))
  }

  shop.obey(:undo)
  expect shop.report().pattern == :bell
}

type Doing =
  | stroke(Scribble)
  | choose_her_own
  | choose_bell
  | tour
  | open_link
  | cure
  | clear
  | undo

type Doings = List<Doing> where it.size <= 12

fn do(edit shop: Foundry, doing: Doing) {
  match doing {
    :stroke(it) => draw_all(edit shop, [it.line()])
    :choose_her_own => shop.obey(:choose(:your_own))
    :choose_bell => shop.obey(:choose(:bell))
    :tour => shop.obey(:exhibit(:ingot, false))
    :open_link =>
      shop.obey(:open_link(link.write(Draft { pattern: :your_own, mold: Pattern.bell.mold() })))
    :cure => shop.obey(:cure)
    :clear => shop.obey(:clear)
    :undo => shop.obey(:undo)
  }
}

test "her drawing is the mold as it last stood under Your own, and only she changes it" (
  doings: Doings,
) {
  set_time_limit(360s)
  var shop = poured_unfed_ball()
  var last_seen = mold_in(shop)
  for doing in doings {
    may_change = shop.report().pattern == :your_own and doing is :stroke(_) | :clear | :undo
    do(edit shop, doing)
    if shop.report().pattern == :your_own {
      expect may_change or mold_in(shop) == last_seen
      last_seen = mold_in(shop)
    }

    expect drawing_in(shop) == last_seen
  }
}

test "opening a link, drawing on it and undoing all leave her drawing as it was" {
  var shop = foundry.open(:your_own)
  dab(edit shop, :casting, 10, (30, 30))
  (hers, saved) = (link_to(shop), shop.take_unsaved())
  shop.obey(:open_link(link_to(drawn(necked_ball))))
  dab(edit shop, :chill, 6, (96, 116))
  expect shows(opened(shop), :chill, (96, 119)) and shop.take_unsaved() is none

  // Undo goes back through the changed mold, and the mold as it came, to hers.
  shop.obey(:choose(:your_own))
  expect link_to(shop) == hers
  shop.obey(:undo)
  expect shows(shop, :chill, (96, 119))
  shop.obey(:undo)
  expect look_alike(shop, drawn(necked_ball))
  shop.obey(:undo)
  expect shop.report().pattern == :your_own and link_to(shop) == hers
  expect saved is not none and shop.take_unsaved() is none
}
