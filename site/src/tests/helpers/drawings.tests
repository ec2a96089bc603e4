// Molds that several tests use, with a browser or without. Places are (across, down) in mm.
import shading { vec2 }
import /site/src/drafting { Tool }
import /site/src/mold { Material, Mold }
import /site/src/samples { Sample }
import /site/src/shapes { box, disk }

// ## As strokes of the brush

pub data Line { tool: Tool, size: Int, from: (Int, Int), to: (Int, Int) }

// A ball whose neck gives out under a full feeder, at 29% solid.
pub const necked_ball: List<Line> = [
  Line { tool: :casting, size: 20, from: (96, 90), to: (96, 90) },
  Line { tool: :feeder, size: 3, from: (96, 50), to: (96, 72) },
  Line { tool: :feeder, size: 20, from: (96, 30), to: (96, 35) },
]

// A plain bar under a feeder, which covers the middle of that ball.
pub const fed_bar: List<Line> = [
  Line { tool: :casting, size: 20, from: (60, 85), to: (130, 85) },
  Line { tool: :feeder, size: 20, from: (60, 30), to: (60, 60) },
]

const fan_tips = [(20, 75), (30, 105), (60, 130), (96, 138), (132, 130), (162, 105), (172, 75)]

// Seven thin bars that spread out from under a large feeder.
pub const fan_bars = fan_tips.map(to => Line { tool: :casting, size: 2, from: (96, 60), to })
pub const fan = fan_bars + [Line { tool: :feeder, size: 20, from: (96, 25), to: (96, 55) }]

// These keep the anvil's waist warm and chill its foot, which makes it pass.
pub const anvil_rigging: List<Line> = [
  Line { tool: :insulation, size: 12, from: (96, 86), to: (114, 86) },
  Line { tool: :chill, size: 8, from: (65, 131), to: (145, 131) },
]

// A ball under a feeder, and then a bar that the eraser takes all of but a strip one cell thick.
pub const fed_ball: List<Line> = [
  Line { tool: :casting, size: 15, from: (60, 90), to: (60, 90) },
  Line { tool: :feeder, size: 20, from: (60, 40), to: (60, 64) },
]

pub const missed_strip: List<Line> = [
  Line { tool: :casting, size: 6, from: (140, 50), to: (140, 110) },
  Line { tool: :eraser, size: 6, from: (141, 48), to: (141, 112) },
]

// ## As cells

// Separate strips with no feeder, each one cell high. Eight cells shrink by just half of one.
pub fn strips(lengths: [F32]) -> Mold {
  var mold = Mold()
  for k, length in lengths {
    mold.paint(box(20, 20 + 10 * F32(k), 20 + length, 21 + 10 * F32(k)), :casting)
  }

  mold
}

// The feeder is all that joins them, and the last of it goes in a single tick.
pub fn twins_on_one_feeder() -> Mold {
  var mold = Mold()
  for x in [F32(81), 111] { mold.paint(disk(vec2(x, 80), 14), :casting) }
  mold.paint(disk(vec2(96, 80), 4), :feeder)
  mold
}

// So much freezes at once that a cell of the casting is drained dry in the feeder's last tick.
pub fn chilled_plate() -> Mold {
  var mold = Mold()
  mold.paint(box(20, 20, 160, 32), :casting)
  mold.paint(box(10, 10, 170, 42), :chill)
  mold.paint(box(60, 17, 63, 20), :feeder)
  mold
}

// What the GPU is told of an empty mold.
pub fn samples_of(mold: Mold) -> List<F32> {
  samples.write(it => Sample.of_mold(mold.materials[it], 0))
}

// ## For generated tests

pub data Block { material: Material, left: u8, top: u8, right: u8, bottom: u8 }

pub fn painted(blocks: [Block]) -> Mold {
  var mold = Mold()
  for it in blocks {
    mold.paint(box(F32(it.left), F32(it.top), F32(it.right), F32(it.bottom)), it.material)
  }

  mold
}

// Up to twelve cells inside the rim.
pub type Across = Int where 3 <= it < 189
pub type Down = Int where 3 <= it < 141
pub type Places = List<(Across, Down)> where it.size <= 12

// A scribble is kept to the grid's top left corner, so that it often meets others and the rim.
pub type Near = Int where -4 <= it <= 36
pub type Radius = Int where 2 <= it <= 8
pub data Scribble { tool: Tool, size: Radius, from: (Near, Near), to: (Near, Near) }

pub fn Scribble.line(self) -> Line { Line { tool: @tool, size: @size, from: @from, to: @to } }
