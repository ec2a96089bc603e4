import ./mold { Mold }
import ./shapes { Shape, box }
import ./tests/helpers/sketch { at }

fn block_in(jacket: Material) -> Mold {
  var mold = Mold()
  mold.paint(box(20, 20, 30, 30), :casting)
  mold.paint(box(15, 15, 35, 35), jacket)
  mold
}

fn cool(edit heat: Heat) -> F64 {
  for _ in 0..100 { heat.conduct() }
  heat.temperatures[at(25, 25)]
}

fn core_temperature(jacket: Material) -> F64 {
  var heat = Heat(block_in(jacket).materials)
  cool(edit heat)
}

test "a chill cools the metal faster than sand does, and insulation slower" {
  expect core_temperature(:chill) + 100.0 < core_temperature(:sand)
  expect core_temperature(:sand) + 100.0 < core_temperature(:insulation)
}

test "a chill that's added after the pour works as one that was there before" {
  var heat = Heat(block_in(:sand).materials)
  heat.refit(block_in(:chill).materials)
  expect cool(edit heat) == core_temperature(:chill)
}

test "a step is short enough for every material, so no temperature can overshoot" {
  for material in Material.all {
    own = properties(material)
    for other in Material.all {
      expect 4.0 * conductance(own.conductivity, properties(other).conductivity) / own.capacity
          + own.loss
        <= 1.0
    }
  }
}

test "a layer of cavity keeps the metal inside it warm" {
  var heat = Heat(block_in(:chill).materials)
  for place in Shape.ring(shapes.center_of(at(25, 25)), 2.5, 4).places() { heat.hollow(place, 1.0) }
  expect cool(edit heat) > core_temperature(:chill) + 100.0
}
