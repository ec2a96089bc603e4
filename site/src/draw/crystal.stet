// The grain at a point, and the dendrites inside it, at a finer scale than the cells'.
import math { tau }
import shading { Rgb, Vec2, abs, cos, direction, floor, fract, noise, rgb, sin, smoothstep, vec2 }
import ../samples { read_at }
import ./light { Light }

// In cells. A dendrite is a tree of solid, whose arms stand out at right angles to its trunk.
const trunk_spacing: F32 = 4.6
const arm_spacing: F32 = 1.25

// `inwardness` is 0 on a boundary between grains, and 1 from about a cell inside.
pub data Crystal { angle: F32, origin: Vec2, inwardness: F32 }

// The nine nearest cells vote, each by how near it is, so a boundary is a curve and not a stair.
pub fn crystal_at(cells: [F32], exact: Vec2) -> Crystal {
  point = exact + (vec2(noise(exact * 0.5), noise(exact * 0.5 + 31)) - 0.5) * 0.35
  var angles: [F32; 9] = [0; 9], weights: [F32; 9] = [0; 9]
  for k in 0..9 {
    center = voter(point, k)
    angles[k] = read_at(cells, center).grain_angle
    nearness = max(1 - (center - point).length_squared() / 2.3, 0)
    weights[k] = if angles[k] < 0 { 0 } else { nearness * nearness }
  }

  var best: F32 = 0, runner_up: F32 = 0, angle: F32 = -1, winner = point
  for k in 0..9 {
    var votes: F32 = 0
    for other in 0..9 {
      if angles[other] == angles[k] { votes += weights[other] }
    }

    if votes > best {
      (runner_up, best, angle, winner) = (best, votes, angles[k], voter(point, k))
    } else if angles[k] != angle {
      runner_up = max(runner_up, votes)
    }
  }

  inwardness = (best - runner_up) / max(best + runner_up, 0.001)
  Crystal { angle, origin: read_at(cells, winner).grain_origin, inwardness }
}

inline fn voter(point: Vec2, k: Int) -> Vec2 {
  point.map(floor) + vec2(F32(k % 3), F32(k / 3)) - 0.5
}

// How late a point freezes, from 0 in a trunk to 1 in the last gaps between the arms.
pub fn Crystal.lateness(self, point: Vec2) -> F32 {
  axis = direction(@angle)
  (u, v) = ((point - @origin).dot(axis), (point - @origin).cross(axis))
  (along, across) = if abs(u) > abs(v) { (abs(u), v) } else { (abs(v), u) }

  lane = across / trunk_spacing + 0.5
  from_trunk = abs(fract(lane) - 0.5) * 2
  jitter = noise(vec2(along * 0.45, floor(lane * 2) * 7 + @angle * 40))
  gap = 0.5 + 0.5 * cos(((along - from_trunk * 0.5) / arm_spacing + jitter * 0.9) * tau)
  0.03 + from_trunk * (0.2 + jitter * 0.22) + gap * 0.55 * smoothstep(0.08, 0.4, from_trunk)
}

// Etching cuts tiny facets that lie along a grain's axes, so each flashes as the lamp passes.
pub fn Crystal.sheen(self, point: Vec2, light: Light) -> F32 {
  to_lamp = (light.lamp - point) / 60
  tilt = direction(@angle * 97)
  (0.5 + 0.5 * cos(to_lamp.dot(tilt) * 3 + @angle * 211 + light.time * 0.35)).powi(3)
}

// The etch leaves a film whose thickness, and so its color, depends on how the grain lies.
pub fn Crystal.tint(self, shift: F32) -> Rgb {
  film = fract(@angle * 5.3) * 0.9 + 0.05 + shift
  rgb(0.03, 0.07, 0.22)
    .mix(rgb(0.015, 0.17, 0.3), smoothstep(0.03, 0.2, film))
    .mix(rgb(0.3, 0.42, 0.42), smoothstep(0.24, 0.42, film))
    .mix(rgb(0.75, 0.45, 0.1), smoothstep(0.42, 0.58, film))
    .mix(rgb(0.5, 0.15, 0.035), smoothstep(0.68, 0.88, film))
    .mix(rgb(0.13, 0.03, 0.12), smoothstep(0.9, 1.05, film))
}
