// How the metal looks: liquid, dendrites, hot grains, etched grains and cavities.
import shading { Rgb, Vec2, black, floor, fract, mix, noise, rgb, saturate, sin, smoothstep, vec2 }
import ./crystal { Crystal }
import ./light { Light, dye, glow, mottle, shadow_direction }
import ./outline { edge_share }
import ./section { Metal, Section }

const contour_count: F32 = 20

// `etched` runs from 0, while the metal is hot, to 1 once the acid has been over this point.
pub fn color_at(section: Section, grain: Crystal, point: Vec2, light: Light, etched: F32) -> Rgb {
  here = section.metal_at(point)
  lateness = grain.lateness(point)
  softness = light.pixel * 0.45
  frozen = smoothstep(0, softness, here.solid.pow(1.3) * (1 + softness) - lateness)
  solid = if light.shows_order {
    dyed(contour_map(section, point, light), here)
  } else {
    hot_grain(grain, here, lateness, point, light)
      .mix(dyed(etched_grain(grain, lateness, point, light), here), etched)
  }

  // Liquid leaves the gaps between the arms first, so a cavity has dendrites for its walls.
  spongy = 0.08 + smoothstep(0.6, 0, lateness) * 0.42
  threshold = mix(spongy, 0.5, smoothstep(0.3, 0.05, here.solid))
  hollow = smoothstep(-0.2, 0.2, (here.cavity - threshold) / light.pixel)
  around = section.surroundings_at(point)
  away_from_wall = mix(0.4, 1, smoothstep(0.4, 1, around.metal))
  lip = saturate(section.metal_at(point - shadow_direction * 0.7).cavity - here.cavity)
  color = (liquid(here, point, light) * away_from_wall).mix(brightened(solid, around.thin), frozen)
    * (1 + lip * 1.5)
  color.mix(cavity(section, point, etched), hollow).mix(black, saw_line(section, point, light))
}

// A dark grain is no brighter than the sand, and may be all that there is of thin metal.
fn brightened(color: Rgb, thin: F32) -> Rgb {
  color * max(thin * 0.5 / max(color.r + color.g + color.b, 0.001), 1)
}

// An inspector's red dye bleeds from the casting's cavities, which shows up even the small ones.
fn dyed(color: Rgb, here: Metal) -> Rgb {
  color.mix(dye, smoothstep(0, 0.1, here.cavity) * here.cut_off)
}

// Dashes show where each feeder will be sawn off. They keep out of the cells at the metal's edge,
// so that none is drawn along a wall, or seems to close a narrow joint.
fn saw_line(section: Section, point: Vec2, light: Light) -> F32 {
  here = section.mix_at(point)
  from_line = (here.feeder - 0.5).abs()
  dash = smoothstep(-0.2, 0.2, sin((point.x + point.y * 0.6) * 2.6))
  inside = smoothstep(edge_share, edge_share + 0.07, here.metal)
  (1 - light.edge(from_line, light.pixel * 0.35)) * dash * inside * 0.85
}

// Slow eddies fold brighter streaks into the liquid, which dims as the solid closes in on it.
fn liquid(here: Metal, point: Vec2, light: Light) -> Rgb {
  drift = vec2(0, light.time * 0.12)
  eddy = vec2(noise(point * 0.08 + drift), noise(point * 0.08 - drift + 17))
  streaks = mottle(point * 0.11 + eddy * 3 + drift)
  brightness = smoothstep(1030, 1130, here.temperature) * 0.25 + streaks.powi(3) * 1.1
  fed = rgb(2.7, 0.36, 0.012).mix(rgb(4.5, 1.6, 0.22), brightness)

  // Real metal gives no sign of being cut off, but here it throbs in crimson.
  starved =
    rgb(0.85, 0.008, 0.07).mix(rgb(3, 0.2, 0.3), brightness) * (1 + sin(light.time * 3) * 0.2)
  fed.mix(starved, smoothstep(0.1, 0.5, here.cut_off)) * (1 - here.solid * 0.55)
}

fn hot_grain(grain: Crystal, here: Metal, lateness: F32, point: Vec2, light: Light) -> Rgb {
  cold = etched_grain(grain, lateness, point, light)
  brightness = (cold.r + cold.g + cold.b) / 3
  (cold * 0.5 + rgb(1, 0.5, 0.2) * brightness) * smoothstep(1050, 600, here.temperature) * 0.4
    + glow(here.temperature) * (0.14 + brightness * 2.2)
}

fn etched_grain(grain: Crystal, lateness: F32, point: Vec2, light: Light) -> Rgb {
  sheen = grain.sheen(point, light)
  color = grain.tint(sheen * 0.1 - lateness * 0.07) * (0.33 + sheen * 1.5) + sheen.powi(4) * 0.16
  boundary = smoothstep(0, light.pixel * 2, grain.inwardness)
  color * ((1.15 - lateness * 0.65) * (0.45 + boundary * 0.55))
}

// Each line is where the front once stood. A loop that closes away from a feeder is a hot spot.
fn contour_map(section: Section, point: Vec2, light: Light) -> Rgb {
  band = section.order_at(point) * contour_count
  slope = vec2(section.order_at(point + vec2(0.5, 0)), section.order_at(point + vec2(0, 0.5)))
      * contour_count
    - band
  from_line = (fract(band + 0.5) - 0.5).abs() / max(slope.length() * 2, 0.001)
  order = floor(band) / contour_count
  color = rgb(0.008, 0.02, 0.1)
    .mix(rgb(0.02, 0.25, 0.32), smoothstep(0, 0.45, order))
    .mix(rgb(0.9, 0.85, 0.45), smoothstep(0.35, 1.05, order))
  color * mix(0.4, 1, smoothstep(0.2, 1, from_line / light.pixel))
}

// A little light gets in at the bottom, and shows the knobby far wall.
fn cavity(section: Section, point: Vec2, etched: F32) -> Rgb {
  lit = section.metal_at(point - shadow_direction * 3).cavity
  knobs = saturate(0.4 + (noise(point * 0.9) - noise((point - shadow_direction * 0.3) * 0.9)) * 2)
  rgb(0.03, 0.006, 0.002).mix(rgb(0.011, 0.011, 0.014), etched) * (0.1 + lit * knobs)
}
