// Draws a frame.
import browser
import gpu
import graphics as g
import shading { Quad, Rgb, Vec2, black, direction, smoothstep, transparent, white }
import ../drafting { Brush }
import ../foundry { Snapshot }
import ../grid
import ./crystal { crystal_at }
import ./light { Light, expose }
import ./metal
import ./motes
import ./packing
import ./pouring { Filling }
import ./section { Section, camera, size }
import ./spotting

const bloom_samples = 32

// Turning by this much each time spreads samples evenly around a point.
const golden_angle: F32 = 2.4

// The pointer, in cells, and the brush that it holds.
pub data Hand { at: Vec2, brush: Brush }

// How the mold is being looked at. The inspection lamp circles `lamp_center`.
pub data Viewing { time: F32, lamp_center: Vec2, shows_order: Bool, hand: Hand? }

// What the shaders need to know besides the cells.
data Conditions { light: Light, filling: Filling, etched: F32 }

pub fn draw(canvas: HTMLCanvasElement, snapshot: Snapshot, viewing: Viewing) {
  var frame = g.Frame.new(canvas)
  light = Light {
    time: viewing.time,
    pixel: size.x / F32(frame.width),
    lamp: viewing.lamp_center + direction(viewing.time * 0.3) * 50,
    shows_order: viewing.shows_order,
  }

  conditions = Conditions {
    light,
    filling: Filling { ladle: snapshot.ladle, filled: snapshot.filled },
    etched: snapshot.etched,
  }

  cells = gpu.Buffer.of(snapshot.cells)
  cut = Section(edit frame, cells)
  picture = frame.render_to_texture(frame.width, frame.height, transparent, (edit pass) => {
    pass.camera = camera
    pass.fill(pixel => color_at(cut, cells.items(), pixel.position_2d(), conditions))
    motes.draw(edit pass, snapshot.motes)
    conditions.filling.draw_sparks(edit pass)
  })

  halo = bloom(edit frame, picture)
  scale = F32(max(canvas.client_width, 1)) / size.x
  frame.render_to_screen(black, (edit pass) => {
    pass.fill(pixel => expose((picture.sample(pixel.uv) + halo.sample(pixel.uv)).rgb()))

    // Spots come up with the etch. Those in an empty mold are marks of the last pour.
    spotting.draw(edit pass, snapshot.spots, light, scale, point => if snapshot.filled == 0 {
      1
    } else {
      etched_at(point, snapshot.etched)
    })

    if viewing.hand is some(it) { draw_brush(edit pass, it, light) }
  })
}

fn draw_brush(edit pass: g.RenderPass, hand: Hand, light: Light) {
  pass.camera = camera
  pass.draw_quads(
    gpu.Buffer.of([hand]),
    :alpha,
    it => Quad.square(it.at, it.brush.radius + 1),
    (pixel, it) => {
      offset = pixel.position_2d() - it.at
      reach = if it.brush.is_square() { offset.max_abs_component() } else { offset.length() }
      white.with_alpha(smoothstep(1.3, 0.3, (reach - it.brush.radius).abs() / light.pixel) * 0.5)
    },
  )
}

// Each part is skipped where it can't be seen, since the grains are costly.
fn color_at(cut: Section, cells: [F32], point: Vec2, conditions: Conditions) -> Rgb {
  light = conditions.light
  open = light.edge(cut.mix_at(point).metal)
  covered = conditions.filling.covers(point, light)
  etched = etched_at(point, conditions.etched)
  var inside = black
  if open > 0 and covered < 1 { inside = packing.empty_space(cut, point, light) }
  if open > 0 and covered > 0 {
    inside =
      inside.mix(metal.color_at(cut, crystal_at(cells, point), point, light, etched), covered)
  }

  outside = if open < 1 { packing.color_at(cut, point, light, etched) } else { black }
  color = packing.in_flask(outside.mix(inside, open), point, light)
  conditions.filling.with_stream(color, point, open, light)
}

// The acid is wiped on from the top left corner.
fn etched_at(point: Vec2, progress: F32) -> F32 {
  smoothstep(0, 20, progress * (size.x + size.y + 20) - point.x - point.y)
}

// The light that spills from the brightest parts of the picture.
fn bloom(edit frame: g.Frame, picture: g.Texture) -> g.Texture {
  frame.render_to_texture(grid.width, grid.height, transparent, (edit pass) => pass.fill(pixel => {
    var sum = black
    for k in 0..bloom_samples {
      offset = direction(F32(k) * golden_angle) * (F32(k) * 9 / bloom_samples)
      color = picture.sample(pixel.uv + offset / size).rgb()
      sum += color * smoothstep(0.8, 3, color.r)
    }

    sum * 0.045 / bloom_samples
  }))
}
