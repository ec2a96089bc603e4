// Motes that ride the liquid from the feeders to wherever it's freezing, so that the feeding paths
// can be seen. They only show the melt, and change nothing in it.
import random
import shading { Vec2, vec2 }
import ./casting { Casting }
import ./cell { Cell, full_of_liquid }
import ./grid { Place, cell_count }
import ./shapes

const cells_per_mote = 16
const life_in_steps = 120

// Overshooting each correction by this much makes the suction settle in far fewer sweeps.
const over_relaxation: F32 = 1.97
const sweeps_per_step = 3

// `velocity` is in cells for each step, and `age` runs from 0 to 1.
pub data Mote { at: Vec2, velocity: Vec2 = Vec2.zero(), age: F32 = 0 }

// The liquid flows toward greater `suction`. `openness` is 0 wherever there's no fed liquid.
pub type Currents {
  pub readonly motes: List<Mote> = [],
  suction: List<F32> = List.filled(cell_count, 0),
  openness: List<F32> = List.filled(cell_count, 0),
  dice: random.Rng,
}

pub fn Currents.new(seed: u32) -> Currents { Currents { dice: random.new(seed) } }

pub fn Currents.step(edit self, casting: Casting) {
  cells = casting.melt.cells
  fed = casting.melt.pockets.filter(it => it.has_feeder(cells)).flat_map(it => it.places)
  @openness.fill(0)
  for at in fed { @openness[at] = F32(cells[at].liquid) / F32(full_of_liquid) }

  for _ in 0..sweeps_per_step {
    for at in fed { @relax(at, cells[at]) }
  }

  @motes = @motes.filter_map(mote => @moved(mote))
  for _ in 0..4 {
    if @motes.size * cells_per_mote >= fed.size { break }
    @motes.push(Mote { at: shapes.center_of(fed[@dice.below(fed.size)]) })
  }
}

// Every cell that's freezing sucks liquid in, and a feeder's open surface lets it go.
fn Currents.relax(edit self, at: Place, here: Cell) {
  if here.part == :feeder and here.cavity > 0 {
    @suction[at] = 0
    return
  }

  var pull: F32 = if here.solid > 0 { @openness[at] } else { 0 }, ease: F32 = 1e-6
  for near in grid.neighbors(at) {
    link = @openness[at] * @openness[near]
    pull += link * @suction[near]
    ease += link
  }

  @suction[at] += (pull / ease - @suction[at]) * over_relaxation
}

// A mote lasts until it's old, or meets solid, or its pocket is cut off.
fn Currents.moved(self, mote: Mote) -> Mote? {
  at = try shapes.place_at(mote.at)
  if mote.age >= 1 or @openness[at] < 0.6 { return none }

  [left, right, above, below] = grid.neighbors(at)
  flow = vec2(@flow(at, right) - @flow(at, left), @flow(at, below) - @flow(at, above))
  speed = min(flow.length().sqrt() * 0.06, 0.5)
  velocity = mote.velocity.mix(flow.normalize_or_zero() * speed, 0.2)
  Mote { at: mote.at + velocity, velocity, age: mote.age + 1 / F32(life_in_steps) }
}

fn Currents.flow(self, from: Place, to: Place) -> F32 {
  (@suction[to] - @suction[from]) * @openness[to]
}
