// Helps tests to work a foundry as the page does, and to read back what it would draw.
import shading { vec2 }
import /site/src/drafting { Brush, Tool }
import /site/src/foundry { Foundry }
import /site/src/grid
import /site/src/mold { Material }
import /site/src/report { Slider }
import /site/src/samples
import /site/src/shapes

pub fn draw(edit shop: Foundry, tool: Tool, size: F32, from: (F32, F32), to: (F32, F32)) {
  shop.obey(:press(vec2(from.0, from.1), Brush { tool, radius: size }))
  shop.obey(:drag(vec2(to.0, to.1)))
  shop.obey(:release)
}

pub fn dab(edit shop: Foundry, tool: Tool, size: F32, at: (F32, F32)) {
  draw(edit shop, tool, size, at, at)
}

pub fn slider(shop: Foundry) -> Slider { shop.slider() else panic("the mold isn't full") }

// Pours, and waits until the mold is full.
pub fn pour(edit shop: Foundry) {
  shop.obey(:pour(1))
  while shop.slider() is none { shop.step() }
}

pub fn run_to(edit shop: Foundry, percent: Int) {
  while slider(shop).percent_solid < percent { shop.step() }
}

pub fn catch_up(edit shop: Foundry) {
  while shop.is_catching_up() { shop.step() }
}

pub fn wind(edit shop: Foundry, moment: Size) {
  shop.obey(:wind(moment))
  catch_up(edit shop)
}

// Winds to the first moment at which this much is solid, by what the slider says.
pub fn wind_to(edit shop: Foundry, percent: Int) {
  var low = 0, high = slider(shop).latest
  while low < high {
    middle = (low + high) / 2
    shop.obey(:wind(middle))
    if slider(shop).percent_solid < percent { low = middle + 1 } else { high = middle }
  }

  wind(edit shop, low)
}

pub fn shows(shop: Foundry, material: Material, at: (F32, F32)) -> Bool {
  samples.read_at(shop.snapshot().cells, vec2(at.0, at.1)).is_of(material)
}

// The cavity that's drawn in each cell, as a share of its room.
pub fn drawn_cavities(shop: Foundry) -> List<F32> {
  numbers = shop.snapshot().cells
  List.filled_by(grid.cell_count, at => samples.read_at(numbers, shapes.center_of(at)).cavity)
}

// A ball whose neck gives out under a full feeder, at 29% solid.
pub fn necked_ball() -> Foundry {
  var shop = foundry.open(:blank)
  dab(edit shop, :casting, 20, (96, 90))
  draw(edit shop, :feeder, 3, (96, 50), (96, 72))
  draw(edit shop, :feeder, 20, (96, 30), (96, 35))
  shop
}

// A plain bar under a feeder, which covers the middle of that ball.
pub fn fed_bar() -> Foundry {
  var shop = foundry.open(:blank)
  draw(edit shop, :casting, 20, (60, 85), (130, 85))
  draw(edit shop, :feeder, 20, (60, 30), (60, 60))
  shop
}
