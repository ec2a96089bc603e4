// Crystals grow fastest along their two axes, so each is a square that spreads by its corners. A
// grain that points down the flow of heat keeps ahead of its neighbors, and in time shuts them
// out. This is the "decentered square" method of Gandin and Rappaz.
import math { tau }
import shading { Vec2, direction, random, vec2 }
import ./grid { Place, cell_count }
import ./pockets { Cells }
import ./shapes

// Grains grow only below this temperature. How far a cell is below it is its undercooling.
pub const liquidus = 1040.0

// In cells for each tick. The speed rises with the square of the undercooling.
const speed_at_one_degree = 0.00015
const top_speed = 0.3

// With this much undercooling, a grain starts even in clean liquid that's far from any wall.
const highest_barrier = 150.0

// `axis` is the direction of `angle`, and `origin` is where the grain began.
pub data Grain { angle: F32, axis: Vec2, origin: Vec2 }

// The part of a grain that's growing out of one cell. `reach` is from its center to a corner.
data Square { at: Place, grain: Size, center: Vec2, reach: F32 }

// `owners` says which grain has each cell, and `barriers` how much undercooling starts one there.
pub type Grains {
  pub readonly all: List<Grain> = [],
  pub readonly owners: List<Size?>,
  front: List<Square> = [],
  barriers: List<F64>,
  seed: Int,
}
  claim @owners.size == cell_count and every it in @barriers { it <= highest_barrier }

pub fn Grains.new(cells: Cells, seed: Int) -> Grains {
  barriers = List.filled_by(cell_count, at => barrier(cells, at, dice(seed, at, 0)))
  Grains { owners: List.filled(cell_count, none), barriers, seed }
}

// A number from 0 to 1, which is different for each pour, each cell and each `throw`.
fn dice(seed: Int, at: Place, throw: Int) -> F32 { random((seed * 2 + throw) * cell_count + at) }

// Grains start easily on a wall, and now and then on a speck of dirt in the open liquid. Any cell
// will start one if it's cold enough, so no liquid is left for ever.
fn barrier(cells: Cells, at: Place, luck: F32) -> F64 {
  claim result <= highest_barrier

  is_on_wall = grid.neighbors(at).any(near => cells[near].part == :outside)
  if is_on_wall and luck < 0.6 { return 1.0 + F64(luck) * 3.0 }
  if luck < 0.02 { 9.0 + F64(luck) * 300.0 } else { highest_barrier }
}

// Starts a grain in this wet cell, if it has none and is cold enough.
pub fn Grains.nucleate(edit self, at: Place, temperature: F64) {
  claim if temperature <= liquidus - highest_barrier { @owners[at] is not none }

  if liquidus - temperature < @barriers[at] or @owners[at] is not none { return }
  center = shapes.center_of(at)
  @owners[at] = @all.size
  @front.push(Square { at, grain: @all.size, center, reach: 0 })
  angle = dice(@seed, at, 1) * tau / 4
  @all.push(Grain { angle, axis: direction(angle), origin: center })
}

// A square stays in the front for as long as there's free liquid around its cell.
pub fn Grains.grow(edit self, cells: Cells, temperatures: [F64]) {
  for square in replace(edit @front, []) {
    undercooling = max(liquidus - temperatures[square.at], 0.0)
    speed = min(speed_at_one_degree * undercooling * undercooling, top_speed)
    grown = Square { ..square, reach: square.reach + F32(speed) }
    if @capture_around(grown, cells) { @front.push(grown) }
  }
}

// Takes the free cells that the square has reached, and returns whether any are left.
fn Grains.capture_around(edit self, square: Square, cells: Cells) -> Bool {
  axis = @all[square.grain].axis
  var has_room = false
  for dy in -1..=1 {
    for dx in -1..=1 {
      near = grid.place(grid.column(square.at) + dx, grid.row(square.at) + dy) else continue
      if @owners[near] is not none or not cells[near].is_wet() { continue }
      if square.offshoot(axis, near) is some(offshoot) {
        @owners[near] = square.grain
        @front.push(offshoot)
      } else {
        has_room = true
      }
    }
  }

  has_room
}

// The square that carries on from a cell, or none if this one hasn't reached it. The two share
// their nearest corner, which is how a grain keeps its own direction and not the grid's.
fn Square.offshoot(self, axis: Vec2, at: Place) -> Square? {
  offset = shapes.center_of(at) - @center
  (along, across) = (offset.dot(axis), offset.dot(axis.perpendicular()))
  if along.abs() + across.abs() > @reach { return none }

  toward_corner = if along.abs() > across.abs() {
    axis * along
  } else {
    axis.perpendicular() * across
  }

  // The cell divides the side that passed it in two, and each part counts for at most one cell.
  lean = (along.abs() - across.abs()).abs()
  reach = min((@reach - lean) / 2, 1) + min((@reach + lean) / 2, 1)
  center = @center + toward_corner.normalize_or_zero() * (@reach - reach)
  Square { at, grain: @grain, center, reach }
}
