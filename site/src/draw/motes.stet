// Draws the motes as white-hot streaks, which are longer where the liquid runs faster.
import gpu
import graphics as g
import math { pi }
import shading { Quad, rgb, sin, smoothstep }
import ../currents { Mote }

pub fn draw(edit pass: g.RenderPass, motes: [Mote]) {
  pass.draw_quads(
    gpu.Buffer.of(motes),
    :add,
    mote => Quad.stroke(mote.at - mote.velocity * 12, mote.at, 0.28),
    (pixel, mote) => {
      streak = smoothstep(0.5, 0.1, (pixel.uv.y - 0.5).abs()) * sin(pixel.uv.x.powi(2) * pi)
      rgb(1.4, 1.3, 0.9).with_alpha(max(streak * sin(mote.age * pi), 0))
    },
  )
}
