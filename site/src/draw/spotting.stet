// Draws the spots of dye. Each has a rim of white developer, so that it can't be taken for a grain.
// A hollow's is larger than a pinhole's, and has a dark middle as any cavity does.
import gpu
import graphics as g
import shading { Quad, Rgb, Vec2, rgb, smoothstep }
import ../shapes
import ../spots { Spot }
import ./light { Light }
import ./section { camera }

const developer = rgb(0.95, 0.93, 0.9)
const bright_dye = rgb(0.85, 0.005, 0.025)
const darkness = rgb(0.003, 0.003, 0.004)

// A pinhole's spot has at least this radius in cells, and at least this one in the page's pixels.
const least_cells: F32 = 1.2
const least_pixels: F32 = 4.5

data Disk { center: Vec2, radius: F32, color: Rgb, opacity: F32 }

// `scale` is how many of the page's pixels there are to a cell.
pub fn draw(
  edit pass: g.RenderPass,
  spots: [Spot],
  light: Light,
  scale: F32,
  opacity_at: fn(Vec2) -> F32,
) {
  unit = max(least_cells, least_pixels / scale)

  // Each color is finished before the next, so that no spot is hidden by its neighbor's rim.
  layers: [(Rgb, F32, F32); 3] = [(developer, 1, 1.5), (bright_dye, 0.68, 1.2), (darkness, 0, 0.65)]
  var disks = List<Disk>()
  for (color, in_pinhole, in_hollow) in layers {
    for spot in spots {
      center = shapes.center_of(spot.at)
      radius = unit * if spot.is_pinhole { in_pinhole } else { in_hollow }
      if radius > 0 {
        disks.push(Disk { center, radius, color, opacity: opacity_at(center) })
      }
    }
  }

  pass.camera = camera
  pass.draw_quads(
    gpu.Buffer.of(disks),
    :alpha,
    it => Quad.square(it.center, it.radius + light.pixel),
    (pixel, it) => {
      past_edge = (pixel.position_2d() - it.center).length() - it.radius
      it.color.with_alpha(smoothstep(0.5, -0.5, past_edge / light.pixel) * it.opacity)
    },
  )
}
