// A mark is shown only on the casting whose pour left it.
import ./drafting { Draft, Tool }
import ./foundry { Foundry }
import ./grid
import ./kept { Kept }
import ./link
import ./mold { Material, Mold }
import ./patterns { Pattern }
import ./samples
import ./shapes { box }
import ./tests/helpers/drawings { fed_bar, necked_ball }
import ./tests/helpers/working { dab, drawn, drawn_cavities, link_to, pour_until_solid, whole_mm }

fn is_unmarked(shop: Foundry) -> Bool {
  drawn_cavities(shop).all(it => it == 0)
    and shop.snapshot().spots == []
    and shop.report().pins == []
}

test "going back from one pupil's link to another's leaves none of the second's marks" {
  set_time_limit(120s)
  var shop = foundry.open(:dumbbell)
  for sender in [drawn(fed_bar), drawn(necked_ball)] { shop.obey(:open_link(link_to(sender))) }
  pour_until_solid(edit shop)
  expect shop.report().marks.map(it => whole_mm(it.specks)) == [57]

  shop.obey(:undo)
  expect shop.link() == drawn(fed_bar).link() and shop.report().stage == :empty
  expect is_unmarked(shop)
}

test "the marks outlast a stroke and its Undo, but not another tab's drawing" {
  set_time_limit(120s)
  var shop = drawn(necked_ball)
  pour_until_solid(edit shop)
  dab(edit shop, :chill, 6, (96, 116))
  marks = (drawn_cavities(shop), shop.report().pins)
  expect shop.report().stage == :empty and marks.0.has(1) and marks.1.size == 1
  shop.obey(:undo)
  expect (drawn_cavities(shop), shop.report().pins) == marks

  var other = drawn(fed_bar)
  shop.obey(:recall(other.take_unsaved() else panic("it has drawn the bar")))
  shop.obey(:choose(:blank))
  expect shop.link() == other.link()
  expect is_unmarked(shop)
}

// ## Any route

// These strips all overlap, and lie inside the ingot's casting.
type Length = Int where 9 <= it <= 11

fn strip(length: Length) -> Mold {
  var mold = Mold()
  mold.paint(box(90, 60, F32(90 + length), 61), :casting)
  mold
}

type Route =
  | stroke(Tool)
  | undo
  | clear
  | your_own
  | other_tab(Length)
  | link(Length, is_ingot: Bool)
  | ingot
  | cure
  | tour

type Routes = List<Route> where it.size <= 10

fn follow(edit shop: Foundry, route: Route) {
  match route {
    :stroke(tool) => dab(edit shop, tool, 2, (100, 60))
    :undo => shop.obey(:undo)
    :clear => shop.obey(:clear)
    :your_own => shop.obey(:choose(:blank))
    :other_tab(length) => shop.obey(:recall(Kept.of(strip(length))))
    :link(length, is_ingot) => {
      pattern: Pattern = if is_ingot { :ingot } else { :blank }
      shop.obey(:open_link(link.write(Draft { pattern, mold: strip(length) })))
    }
    :ingot => shop.obey(:choose(:ingot))
    :cure => shop.obey(:cure)
    :tour => shop.obey(:exhibit(:ingot, false))
  }
}

// The material in each cell of the picture.
fn on_bench(shop: Foundry) -> List<Material> {
  numbers = shop.snapshot().cells
  List.filled_by(grid.cell_count, at => {
    sample = samples.read_at(numbers, shapes.center_of(at))
    Material.all.first_where(it => sample.is_of(it)) else panic("it's of no material")
  })
}

// A strip is poured after each step, so that the next has marks to carry over. The ingot isn't.
test "marks never pass to a different casting, except by a stroke or the Undo of one" (
  routes: Routes,
) {
  set_time_limit(360s)
  var shop = foundry.open(:blank), strokes = List<(List<Material>, List<Material>)>()
  var before = on_bench(shop)
  for route in [Route.other_tab(9), :your_own] + routes {
    follow(edit shop, route)
    after = on_bench(shop)
    if route is :stroke(_) {
      strokes.push((before, after))
    } else if before.map(it => it == :casting) != after.map(it => it == :casting) {
      expect is_unmarked(shop) or (route == :undo and strokes.has((after, before)))
    }

    before = after
    if 0 < shop.report().casting_area < 100 { pour_until_solid(edit shop) }
  }
}
