// Draws the metal rising in the mold, the stream that feeds it, and the sparks that fly.
import gpu
import graphics as g
import shading {
  Quad, Rgb, Vec2, direction, fract, noise, random, rgb, sin, smoothstep, step, vec2,
}
import ../ladle { Ladle }
import ./light { Light }

const spark_count = 120
const white_hot = rgb(6, 2.6, 0.6)

// `filled` runs from 0 to 1.
pub data Filling { ladle: Ladle, filled: F32 }

// 1 where the metal has risen over this point, and 0 where it hasn't.
pub fn Filling.covers(self, point: Vec2, light: Light) -> F32 {
  waves = sin(point.x * 0.23 + light.time * 9) * 0.5 + sin(point.x * 0.41 - light.time * 7) * 0.35
  smoothstep(0, light.pixel, point.y - @ladle.level(@filled) - waves) * step(0.001, @filled)
}

// The stream thins away as the mold comes up to full.
fn Filling.flow(self) -> F32 { smoothstep(0, 0.04, @filled) * smoothstep(1, 0.88, @filled) }

// Draws the stream over `color`. Below the mouth, it shows only where the mold is open.
pub fn Filling.with_stream(self, color: Rgb, point: Vec2, openness: F32, light: Light) -> Rgb {
  wobble = noise(vec2(point.y * 0.09 - light.time * 11, 3)) - 0.5
  off_center = (point.x - @ladle.mouth.x - wobble * 1.2).abs()
  half_width = (1.9 + wobble * 0.7) * @flow() - light.pixel
  visible: F32 = if point.y < @ladle.mouth.y + 1 { 1 } else { openness }
  body = smoothstep(light.pixel, 0, off_center - half_width) * (1 - @covers(point, light))
  color.mix(white_hot * smoothstep(3, 0, off_center), body * visible)
}

data Spark { at: Vec2, velocity: Vec2, brightness: F32 }

// Each spark leaps from the mouth again and again, so the time alone says where it is.
fn Filling.spark(self, k: Int) -> Spark {
  age = fract(@filled * (1.5 + random(k * 3)) + random(k * 3 + 1))
  launch = direction(-2.9 + random(k * 3 + 2) * 2.65) * (12 + random(k + 999) * 38)
  gravity = vec2(0, 70)
  Spark {
    at: @ladle.mouth + launch * age + gravity * (age * age / 2),
    velocity: launch + gravity * age,
    brightness: (1 - age).powi(2) * @flow(),
  }
}

pub fn Filling.draw_sparks(self, edit pass: g.RenderPass) {
  if not 0 < @filled < 1 { return }
  pass.draw_quads(
    gpu.Buffer.of(List.filled_by(spark_count, k => @spark(k))),
    :add,
    it => Quad.stroke(it.at - it.velocity * 0.05, it.at, 0.2),
    (pixel, it) => white_hot.with_alpha(
      it.brightness * pixel.uv.x * smoothstep(0.5, 0, (pixel.uv.y - 0.5).abs())
    ),
  )
}
