// How the metal looks.
import shading { Rgb, Vec2, noise, rgb, smoothstep, vec2 }
import ./light { Light, glow, mottle }
import ./section { Metal, Section }

pub fn color_at(section: Section, point: Vec2, light: Light) -> Rgb {
  here = section.metal_at(point)
  solid = rgb(0.2, 0.12, 0.05) + glow(here.temperature) * 0.3
  liquid(here, point, light)
    .mix(solid, here.solid)
    .mix(rgb(0.004, 0.003, 0.003), smoothstep(0.4, 0.6, here.cavity))
}

// Slow eddies fold brighter streaks into the liquid.
fn liquid(here: Metal, point: Vec2, light: Light) -> Rgb {
  drift = vec2(0, light.time * 0.12)
  eddy = vec2(noise(point * 0.08 + drift), noise(point * 0.08 - drift + 17))
  streaks = mottle(point * 0.1 + eddy * 2.6 + drift)
  superheat = smoothstep(1030, 1130, here.temperature)
  rgb(3.2, 0.75, 0.07).mix(rgb(4.5, 2.0, 0.5), superheat * 0.7 + streaks * streaks * 0.45)
}
