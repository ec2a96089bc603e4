// The light that everything is drawn in.
import shading { Rgb, Vec2, exp, noise, rgb, smoothstep, vec2 }

// `pixel` is the width of one of the screen's pixels, in cells. `lamp` is the place that the
// inspection lamp is held over. With `shows_order`, the solid is colored by when it froze.
pub data Light { time: F32, pixel: F32, lamp: Vec2, shows_order: Bool }

// Inspectors show up cavities with a red dye.
pub const dye = rgb(0.55, 0.004, 0.03)

// Shadows fall this way.
pub const shadow_direction = vec2(0.55, 0.83)

// From 0 to 1 as `value` passes `level`, over about a pixel, for a field that changes as a Mix
// does.
pub fn Light.edge(self, value: F32, level: F32 = 0.5) -> F32 {
  smoothstep(-0.25, 0.25, (value - level) / @pixel)
}

// The light that something gives off at this temperature.
pub fn glow(temperature: F32) -> Rgb {
  warmth = min(temperature - 1000, 140)
  rgb(0.62 * exp(warmth / 150), 0.07 * exp(warmth / 95), 0.006 * exp(warmth / 70))
}

// Noise at two scales, from 0 to 1. The turn between them hides the noise's own grid.
pub fn mottle(point: Vec2) -> F32 {
  noise(point) * 0.65 + noise(point.rotate(vec2(1.9, 1.4))) * 0.35
}

// Lets bright colors fade gently toward white.
pub fn expose(color: Rgb) -> Rgb { color.map(amount => 1 - exp(amount * -1.25)) }
