// Turns the cells into smooth fields that a shader can read at any point, so no squares show.
import gpu
import graphics as g
import shading { Camera2d, Rgba, Vec2, rgba, saturate, transparent, vec2 }
import ../grid
import ../samples { Sample, read_at }
import ./blurring { blur, flag, metal_in }
import ./outline
import ./thin

// Everything is drawn in the grid's own units.
pub const size = vec2(F32(grid.width), F32(grid.height))
pub const camera = Camera2d { top_left: Vec2.zero(), size }

pub type Section {
  materials: g.Texture,
  surroundings: g.Texture,
  metal: g.Texture,
  history: g.Texture,
}

// How much of the neighborhood is each material, from 0 to 1. An edge is where one passes a half.
// `metal` is the casting and the feeders together. `feeder` is a share of that, and `insulation`
// and `chill` are shares of the rest.
pub data Mix { metal: F32, feeder: F32, insulation: F32, chill: F32 }

// `metal` is as in a Mix but reaches farther, and `temperature` is that of whatever is there.
// `thin` is 1 across a cell that's thin, and fades to 0 at the middle of the next.
pub data Surroundings { metal: F32, temperature: F32, thin: F32 }

// `solid` is a share of the metal, so the wall of a cavity is as solid as what's behind it.
pub data Metal { temperature: F32, solid: F32, cavity: F32, cut_off: F32 }

pub fn Section.new(edit frame: g.Frame, cells: gpu.Buffer<F32>) -> Section {
  Section {
    materials: field(
      edit frame,
      point => rgba(
        outline.metal_share(cells.items(), point),
        outline.material_share(cells.items(), point, :feeder),
        outline.material_share(cells.items(), point, :insulation),
        outline.material_share(cells.items(), point, :chill),
      ),
    ),
    surroundings: field(edit frame, point => {
      metal = thin.metal_around(cells.items(), point)
      is_thin = thin.is_thin(cells.items(), point, metal)
      rgba(metal, read_at(cells.items(), point).temperature, flag(is_thin), 0)
    }),
    metal: field(
      edit frame,
      point => blur_in_metal(
        cells.items(),
        point,
        it => rgba(it.temperature, it.solid, it.cavity, it.cut_off),
      ),
    ),
    history: field(
      edit frame,
      point => blur_in_metal(cells.items(), point, it => rgba(it.frozen_at.sqrt(), 0, 0, 0)),
    ),
  }
}

pub inline fn Section.mix_at(self, point: Vec2) -> Mix {
  it = @materials.sample(point / size)
  Mix { metal: it.r, feeder: it.g, insulation: it.b, chill: it.a }
}

// A texture blends a cell with the next, so a flag that's 1 at its middle has fallen to this at its
// side. Dividing by it keeps a thin cell wholly thin up to there.
const flag_at_side: F32 = 0.5

pub inline fn Section.surroundings_at(self, point: Vec2) -> Surroundings {
  it = @surroundings.sample(point / size)
  Surroundings { metal: it.r, temperature: it.g, thin: saturate(it.b / flag_at_side) }
}

pub inline fn Section.metal_at(self, point: Vec2) -> Metal {
  it = @metal.sample(point / size)
  Metal {
    temperature: it.r,
    solid: saturate(it.g / max(0.995 - it.b, 0.01)),
    cavity: it.b,
    cut_off: it.a,
  }
}

// From 0 for what froze first to 1 for what froze last. It goes by the square root of the time, as
// a shell's thickness does.
pub inline fn Section.order_at(self, point: Vec2) -> F32 { @history.sample(point / size).r }

// A texture with a pixel for each cell.
inline fn field(edit frame: g.Frame, value: pure fn(Vec2) -> Rgba) -> g.Texture {
  frame.render_to_texture(grid.width, grid.height, transparent, (edit pass) => {
    pass.fill_with_alpha(:replace, pixel => value(vec2(pixel.x, pixel.y)))
  })
}

// Only cells of metal count, so the mold's cold doesn't bleed into the casting's edge.
inline fn blur_in_metal(cells: [F32], point: Vec2, value: pure fn(Sample) -> Rgba) -> Rgba {
  share = blur(point, 0.6, near => metal_in(read_at(cells, near))).r
  sum = blur(point, 0.6, near => {
    it = read_at(cells, near)
    value(it) * flag(it.is_metal())
  })

  sum / max(share, 1e-6)
}
