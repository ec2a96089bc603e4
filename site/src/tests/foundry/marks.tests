// When the marks of the last pour stay in the empty mold, and when they go.
import /site/src/drafting { Draft, Tool }
import /site/src/foundry { Foundry, mold_in }
import /site/src/grid
import /site/src/kept { Kept }
import /site/src/link
import /site/src/mold { Material, Mold }
import /site/src/patterns { Pattern }
import /site/src/samples
import /site/src/shapes { box }
import ../helpers/drawings { Scribble, fed_bar, necked_ball, strips }
import ../helpers/working {
  chilled_midway, choke_rows, dab, draw, draw_all, drawn, drawn_cavities, headline, holding,
  link_to, look_alike, mold_of, opened, passes_at, pour, pour_until_solid, poured,
  poured_unfed_ball, run_for, run_to, shows, slider, solid, whole_mm, wind_to,
}

fn is_unmarked(shop: Foundry) -> Bool {
  drawn_cavities(shop).all(it => it == 0)
    and shop.snapshot().spots == []
    and shop.report().chokes == []
}

// ## Through a stroke

type Mending = stroke(Scribble) | choose_her_own | clear | undo
type Mendings = List<Mending> where it.size <= 6

test "the last hollows stay marked just where the casting has been there ever since" (
  mendings: Mendings,
) {
  set_time_limit(360s)
  var shop = foundry.open(:your_own)
  dab(edit shop, :casting, 10, (16, 20))
  pour(edit shop)
  run_for(edit shop, 100)
  var expected = drawn_cavities(shop)
  expect expected.any(it => it > 0)

  dab(edit shop, :feeder, 10, (30, 20))
  for mending in mendings {
    match mending {
      :stroke(it) => draw_all(edit shop, [it.line()])
      :choose_her_own => shop.obey(:choose(:your_own))
      :clear => shop.obey(:clear)
      :undo => shop.obey(:undo)
    }

    for at, material in mold_in(shop).materials {
      if material != :casting { expected[at] = 0 }
    }

    expect drawn_cavities(shop) == expected
  }
}

test "pinholes stay marked while she mends the rigging, until that part of the casting is gone" {
  var shop = poured(holding(strips([1, 7, 9])))
  expect shop.snapshot().spots == []
  run_for(edit shop, 200)
  etched = shop.snapshot().spots
  expect etched.map(it => (grid.row(it.at), it.is_pinhole)) == [(20, true), (30, true), (40, false)]

  dab(edit shop, :feeder, 10, (40, 30))
  expect shop.report().stage == :empty and shop.snapshot().spots == etched
  dab(edit shop, :eraser, 6, (23, 30))
  shop.obey(:undo)
  expect shop.snapshot().spots == [etched[0], etched[2]]
  shop.obey(:choose(:dumbbell))
  expect shop.snapshot().spots == []
}

test "the anvil's choke stays marked while she mends it, until its waist is rubbed out" {
  set_time_limit(120s)
  var shop = solid(:anvil)
  wind_to(edit shop, 30)
  dab(edit shop, :feeder, 6, (30, 25))
  draw(edit shop, :insulation, 12, (96, 86), (114, 86))
  expect shop.report().stage == :empty and choke_rows(shop) == [(1, 87)]
  dab(edit shop, :eraser, 3, (105, 87))
  shop.obey(:undo)
  expect choke_rows(shop) == []
}

test "the ingot's choke outlasts the feeder that it was in, but not the pattern" {
  set_time_limit(120s)
  var shop = solid(:ingot)
  draw(edit shop, :eraser, 20, (96, 20), (96, 45))
  expect shop.report().feeder_area == 0 and choke_rows(shop) == [(1, 51)]
  shop.obey(:choose(:anvil))
  expect choke_rows(shop) == []
}

test "a feeder that's drawn while wound back leaves the marks of the latest moment" {
  set_time_limit(120s)
  var (shop, _) = chilled_midway(), (at_end, _) = chilled_midway()
  wind_to(edit shop, 20)
  dab(edit shop, :feeder, 6, (30, 25))
  dab(edit at_end, :feeder, 6, (30, 25))
  expect shop.slider() is none and shows(shop, :sand, (96, 116))
  expect drawn_cavities(shop) == drawn_cavities(at_end) and drawn_cavities(shop).has(1)
}

test "the marks outlast a stroke and its Undo, but not another tab's drawing" {
  set_time_limit(120s)
  var shop = drawn(necked_ball)
  pour_until_solid(edit shop)
  dab(edit shop, :chill, 6, (96, 116))
  marks = (drawn_cavities(shop), shop.report().chokes)
  expect shop.report().stage == :empty and marks.0.has(1) and marks.1.size == 1
  shop.obey(:undo)
  expect (drawn_cavities(shop), shop.report().chokes) == marks

  var other = drawn(fed_bar)
  shop.obey(:recall(other.take_unsaved() else panic("it has drawn the bar")))
  shop.obey(:choose(:your_own))
  expect shop.link() == other.link()
  expect is_unmarked(shop)
}

// ## Through a swap

test "pressing the anvil's button again empties the mold, and keeps its marks" {
  set_time_limit(120s)
  var shop = solid(:anvil)
  shop.obey(:choose(:anvil))
  expect shop.report().stage == :empty and choke_rows(shop) == [(1, 87)]
  expect (drawn_cavities(shop).sum() - 33).abs() < 1
}

test "a change of pattern takes the marks away, though the casting is the same" {
  set_time_limit(120s)
  var shop = drawn(necked_ball)
  shop.obey(:open_link(link_to(shop)))
  pour_until_solid(edit shop)
  expect shop.report().hollows.size == 1 and shop.report().chokes.size == 1

  shop.obey(:choose(:your_own))
  expect mold_in(shop) == mold_of(necked_ball) and shop.report().stage == :empty
  expect is_unmarked(shop)
}

test "a pour outlasts an Undo that changes just the pattern, and then leaves its marks as usual" {
  set_time_limit(120s)
  var shop = drawn(necked_ball)
  shop.obey(:open_link(link_to(shop)))
  pour(edit shop)
  run_to(edit shop, each(10, 100))
  before = slider(shop)
  shop.obey(:undo)
  expect shop.report().pattern == :your_own and shop.slider() == before

  run_to(edit shop, 100)
  dab(edit shop, :chill, 6, (20, 20))
  expect drawn_cavities(shop).has(1) and choke_rows(shop) == [(1, 69)]
}

test "a cure replaces her strokes too, and its Undo brings them back with no marks" {
  set_time_limit(240s)
  var shop = foundry.open(:anvil)
  dab(edit shop, :casting, 6, (30, 110))
  dabbed = mold_in(shop)
  pour_until_solid(edit shop)
  expect shop.report().ledger.poured == 3_239_040 and headline(shop) == "Scrap: 2 pockets starved"

  shop.obey(:cure)
  expect mold_in(shop) == Pattern.anvil.cured() and is_unmarked(shop)
  pour_until_solid(edit shop)
  expect shop.report().ledger.poured == 3_185_280 and passes_at(shop, 80)

  shop.obey(:undo)
  expect mold_in(shop) == dabbed and shop.report().stage == :empty and is_unmarked(shop)
}

test "a new drawing isn't marked with the hollows of the one that was cleared away" {
  var shop = poured_unfed_ball()
  run_for(edit shop, 700)
  expect drawn_cavities(shop).has(1)
  shop.obey(:clear)
  dab(edit shop, :casting, 20, (50, 50))
  expect drawn_cavities(shop).count(it => it > 0) == 0
}

test "a link leaves no pour and no marks, even if it's of the mold that's on the bench" {
  set_time_limit(240s)
  var shop = opened(drawn(necked_ball))
  pour_until_solid(edit shop)
  if each(false, true) { dab(edit shop, :chill, 6, (20, 20)) }
  expect drawn_cavities(shop).any(it => it > 0) and not shop.report().chokes.is_empty()

  shop.obey(:open_link(link_to(drawn(necked_ball))))
  expect look_alike(shop, drawn(necked_ball)) and shop.slider() is none
  expect shop.report().chokes == [] and shop.report().spots == []
}

test "going back from one pupil's link to another's leaves none of the second's marks" {
  set_time_limit(120s)
  var shop = foundry.open(:dumbbell)
  for sender in [drawn(fed_bar), drawn(necked_ball)] { shop.obey(:open_link(link_to(sender))) }
  pour_until_solid(edit shop)
  expect shop.report().hollows.map(it => whole_mm(it.specks)) == [57]

  shop.obey(:undo)
  expect shop.link() == drawn(fed_bar).link() and shop.report().stage == :empty
  expect is_unmarked(shop)
}

// ## Any route

// These strips all overlap, and lie inside the ingot's casting.
type Length = Int where 9 <= it <= 11

fn strip(length: Length) -> Mold {
  var mold = Mold()
  mold.paint(box(90, 60, F32(90 + length), 61), :casting)
  mold
}

type Route =
  | stroke(Tool)
  | undo
  | clear
  | your_own
  | other_tab(Length)
  | link(Length, is_ingot: Bool)
  | ingot
  | cure
  | tour

type Routes = List<Route> where it.size <= 10

fn follow(edit shop: Foundry, route: Route) {
  match route {
    :stroke(tool) => dab(edit shop, tool, 2, (100, 60))
    :undo => shop.obey(:undo)
    :clear => shop.obey(:clear)
    :your_own => shop.obey(:choose(:your_own))
    :other_tab(length) => shop.obey(:recall(Kept.of(strip(length))))
    :link(length, is_ingot) => {
      pattern: Pattern = if is_ingot { :ingot } else { :your_own }
      shop.obey(:open_link(link.write(Draft { pattern, mold: strip(length) })))
    }
    :ingot => shop.obey(:choose(:ingot))
    :cure => shop.obey(:cure)
    :tour => shop.obey(:exhibit(:ingot, false))
  }
}

// The material in each cell of the picture.
fn on_bench(shop: Foundry) -> List<Material> {
  numbers = shop.snapshot().cells
  List.filled_by(grid.cell_count, at => {
    sample = samples.read_at(numbers, shapes.center_of(at))
    Material.all.first_where(it => sample.is_of(it)) else panic("it's of no material")
  })
}

// A strip is poured after each step, so that the next has marks to carry over. The ingot isn't.
test "marks never pass to a different casting, except by a stroke or the Undo of one" (
  routes: Routes,
) {
  set_time_limit(360s)
  var shop = foundry.open(:your_own), strokes = List<(List<Material>, List<Material>)>()
  var before = on_bench(shop)
  for route in [Route.other_tab(9), :your_own] + routes {
    follow(edit shop, route)
    after = on_bench(shop)
    if route is :stroke(_) {
      strokes.push((before, after))
    } else if before.map(it => it == :casting) != after.map(it => it == :casting) {
      expect is_unmarked(shop) or (route == :undo and strokes.has((after, before)))
    }

    before = after
    if 0 < shop.report().casting_area < 100 { pour_until_solid(edit shop) }
  }
}
