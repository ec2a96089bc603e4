// How the mold looks: sand, insulation, chills, and the steel flask that holds them.
import shading { Rgb, Vec2, mix, noise, rgb, saturate, sin, smoothstep, vec2 }
import ./light { Light, dye, glow, mottle, shadow_direction }
import ./section { Section, size }

const sand_color = rgb(0.03, 0.022, 0.017)
const wool_color = rgb(0.5, 0.46, 0.38)
const steel_color = rgb(0.11, 0.2, 0.31)
const casting_tint = rgb(0.5, 0.55, 0.6)
const feeder_tint = rgb(1.3, 0.5, 0.12)

// By the time that a point has been `etched`, it has gone cold.
pub fn color_at(section: Section, point: Vec2, light: Light, etched: F32) -> Rgb {
  (here, sunward) = (section.mix_at(point), section.mix_at(point - shadow_direction * 0.8))
  around = section.surroundings_at(point)

  // A thin wall is drawn cold, or its glow would pass for a frozen skin.
  temperature = mix(around.temperature, 20, max(etched, around.thin))

  (rest, sunward_rest) = (1 - here.metal, 1 - sunward.metal)
  shade = 1 - 0.6 * saturate((sunward.chill + sunward.insulation) * sunward_rest)
  bevel = here.chill * rest - sunward.chill * sunward_rest
  color = (sand(point, temperature) * shade)
    .mix(
      wool(point, here.insulation * max(rest, around.thin), temperature),
      light.edge(here.insulation),
    )
    .mix(steel(point, bevel, temperature), light.edge(here.chill))

  // A thin wall would be lost in the shadows from both of its sides.
  color * max(1 - around.metal, around.thin * 0.7)
}

fn sand(point: Vec2, temperature: F32) -> Rgb {
  grit = noise(point * 2.7) * noise(point.rotate(vec2(1.5, 1.1)))
  embers = glow(mix(temperature, 900, 0.4)) * smoothstep(40, 500, temperature)
  sand_color * (0.5 + mottle(point * 0.07) * 0.5 + grit * 1.3) + embers * (0.6 - grit * 0.6)
}

fn wool(point: Vec2, thickness: F32, temperature: F32) -> Rgb {
  weave = sin((point.x + point.y) * 3.1) * sin((point.x - point.y) * 3.1)
  fibers = 0.6 + weave * 0.13 + mottle(point * 0.9) * 0.35
  (wool_color + glow(temperature) * 0.6) * (fibers * thickness * thickness)
}

// `bevel` is positive along an edge that faces the light. Steel turns purple as it warms.
fn steel(point: Vec2, bevel: F32, temperature: F32) -> Rgb {
  brushed = 0.8 + noise(point * vec2(0.08, 4)) * 0.3 + sin((point.x + point.y) * 0.11) * 0.15
  tempered = steel_color.mix(rgb(0.2, 0.11, 0.22), smoothstep(350, 950, temperature))
  tempered * max(brushed + bevel * 3, 0.2) + glow(temperature) * 0.15
}

// The far wall of the mold, where there's no metal to hide it.
pub fn empty_space(section: Section, point: Vec2, light: Light) -> Rgb {
  here = section.mix_at(point)

  // Thin metal would be all in shadow, and look like a crack in the sand.
  lit = max(
    smoothstep(0.2, 1, section.surroundings_at(point - shadow_direction * 3).metal),
    section.surroundings_at(point).thin,
  )

  tint = casting_tint.mix(feeder_tint, light.edge(here.feeder))
  rim = 1 - light.edge(here.metal, 0.6)
  wall = tint * ((0.012 + lit * 0.075) * (0.7 + mottle(point * 1.7) * 0.5) + rim * 0.55)

  // Red hatching marks where the last casting was hollow.
  hatching = 0.65 + 0.35 * sin((point.x + point.y) * 4)
  wall.mix(dye, smoothstep(0.02, 0.1, section.metal_at(point).cavity) * hatching)
}

// Draws the flask over the edge of the picture.
pub fn in_flask(color: Rgb, point: Vec2, light: Light) -> Rgb {
  from_edges = point.min(size - point)
  inset = min(from_edges.x, from_edges.y)
  ridge = smoothstep(0.5, 0, (inset - 1.5).abs())
  iron = rgb(0.02, 0.021, 0.024) * (0.6 + mottle(point * 0.5) * 0.6 + ridge * 1.2)
  iron.mix(color * (0.45 + 0.55 * smoothstep(2, 6, inset)), smoothstep(0, light.pixel, inset - 2))
}
