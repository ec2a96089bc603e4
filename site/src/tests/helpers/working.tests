// Helps tests to work a foundry as the page does, and to read back what it would draw. Places are
// (across, down) in mm.
import shading { Vec2, vec2 }
import /site/src/cell { room }
import /site/src/drafting { Brush, Tool }
import /site/src/foundry { Foundry, is_unfinished, metal_in }
import /site/src/grid
import /site/src/kept { Kept }
import /site/src/mold { Material, Mold }
import /site/src/page/words
import /site/src/patterns { Pattern }
import /site/src/report { Slider }
import /site/src/samples
import /site/src/shapes
import ./drawings { Line }

// ## Drawing

fn point(at: (Int, Int)) -> Vec2 { vec2(F32(at.0), F32(at.1)) }

pub fn draw(edit shop: Foundry, tool: Tool, size: Int, from: (Int, Int), to: (Int, Int)) {
  shop.obey(:press(point(from), Brush { tool, radius: F32(size) }))
  shop.obey(:drag(point(to)))
  shop.obey(:release)
}

pub fn dab(edit shop: Foundry, tool: Tool, size: Int, at: (Int, Int)) {
  shop.obey(:press(point(at), Brush { tool, radius: F32(size) }))
  shop.obey(:release)
}

pub fn draw_all(edit shop: Foundry, lines: [Line]) {
  for it in lines { draw(edit shop, it.tool, it.size, it.from, it.to) }
}

// A new foundry, in which these have been drawn under Your own.
pub fn drawn(lines: [Line]) -> Foundry {
  var shop = foundry.open(:your_own)
  draw_all(edit shop, lines)
  shop
}

pub fn mold_of(lines: [Line]) -> Mold {
  var shop = drawn(lines)
  shop.take_unsaved()?.mold() else panic("nothing was drawn")
}

// A new foundry, with this as the kept drawing and on the bench.
pub fn holding(drawing: Mold) -> Foundry {
  var shop = foundry.open(:your_own)
  shop.obey(:recall(Kept.of(drawing)))
  shop.obey(:choose(:your_own))
  shop
}

pub fn link_to(shop: Foundry) -> Text { shop.link() else panic("there's no link") }

// A new foundry that has opened this one's link.
pub fn opened(sender: Foundry) -> Foundry {
  var shop = foundry.open(:dumbbell)
  shop.obey(:open_link(link_to(sender)))
  shop
}

// ## Pouring

// Pours, and waits until the mold is full.
pub fn pour(edit shop: Foundry, seed: u32 = 1) {
  shop.obey(:pour(seed))
  while shop.slider() is none { shop.step() }
}

pub fn poured(take shop: Foundry) -> Foundry {
  pour(edit shop)
  shop
}

// A ball of 316 cells that has no feeder, just after the mold has filled.
pub fn poured_unfed_ball() -> Foundry {
  var shop = foundry.open(:your_own)
  dab(edit shop, :casting, 10, (50, 50))
  poured(shop)
}

pub fn run_for(edit shop: Foundry, steps: Int) {
  for _ in 0..steps { shop.step() }
}

pub fn run_to(edit shop: Foundry, percent: Int) {
  while slider(shop).percent_solid < percent { shop.step() }
}

pub fn pour_until_solid(edit shop: Foundry) {
  pour(edit shop)
  run_to(edit shop, 100)
}

pub fn solid(pattern: Pattern) -> Foundry {
  var shop = foundry.open(pattern)
  pour_until_solid(edit shop)
  shop
}

// The necked ball is solid, and had a chill added at half solid. This gives that moment too.
pub fn chilled_midway() -> (Foundry, Size) {
  var shop = poured(drawn(drawings.necked_ball))
  run_to(edit shop, 50)
  dab(edit shop, :chill, 6, (96, 116))
  moment = slider(shop).moment
  run_to(edit shop, 100)
  _ = shop.take_unsaved()
  (shop, moment)
}

// The pour is solid within `seconds` at the usual speed, and each label stands on a cavity.
pub fn expect_end(edit shop: Foundry, seconds: Int) {
  var steps = 0
  while is_unfinished(shop) and steps < 60 * seconds {
    shop.step()
    steps += 1
  }

  end = shop.report()
  expect end.stage == :solid and end.ledger.liquid == 0
  expect end.ledger.solid == (end.casting_area + end.feeder_area) * 480
  expect metal_in(shop).heat.temperatures.all(it => 19.9 < it < 1130.0)
  for k, hollow in metal_in(shop).hollows() {
    under = shapes.place_at(end.hollows[k].top) else panic("a label is outside the grid")
    expect hollow.places.has(under) and metal_in(shop).melt.cells[under].cavity > 0
  }
}

// ## Winding

pub fn slider(shop: Foundry) -> Slider { shop.slider() else panic("the mold isn't full") }

pub fn catch_up(edit shop: Foundry) {
  while shop.is_catching_up() { shop.step() }
}

pub fn wind(edit shop: Foundry, moment: Size) {
  shop.obey(:wind(moment))
  catch_up(edit shop)
}

// Winds to the first moment at which this much is solid, by what the slider says.
pub fn wind_to(edit shop: Foundry, percent: Int) {
  var low = 0, high = slider(shop).latest
  while low < high {
    middle = (low + high) / 2
    shop.obey(:wind(middle))
    if slider(shop).percent_solid < percent { low = middle + 1 } else { high = middle }
  }

  wind(edit shop, low)
}

// ## Reading back

pub fn headline(shop: Foundry) -> Text { words.verdict(shop.report()).headline }

pub fn passes_at(shop: Foundry, percent: Int) -> Bool {
  said = words.verdict(shop.report())
  said.tone == :good and said.detail.starts_with("The casting is {percent}% of the mold.")
}

pub fn whole_mm(specks: Int) -> Int { (specks + room / 2) / room }

pub fn shows(shop: Foundry, material: Material, at: (Int, Int)) -> Bool {
  samples.read_at(shop.snapshot().cells, point(at)).is_of(material)
}

pub fn look_alike(a: Foundry, b: Foundry) -> Bool { a.snapshot().cells == b.snapshot().cells }

// The cavity that's drawn in each cell, as a share of its room.
pub fn drawn_cavities(shop: Foundry) -> List<F32> {
  numbers = shop.snapshot().cells
  List.filled_by(grid.cell_count, at => samples.read_at(numbers, shapes.center_of(at)).cavity)
}

// The number of each choke that's shown, and its row.
pub fn choke_rows(shop: Foundry) -> List<(Int, Int)> {
  shop.report().chokes.map(it => (it.number, grid.row(it.at)))
}
