// Pours that take too long for the gate: the largest and slowest molds, and many sets of grains.
// `stet run slow/pours.stet` takes about six minutes, and `-- 200` after that tries 200 sets.
import parallel
import shading { vec2 }
import /site/src/casting { Casting }
import /site/src/cell { room }
import /site/src/mold { Material, Mold }
import /site/src/patterns { Pattern }
import /site/src/report { Ledger }
import /site/src/shapes { bar, box }

// At its usual speed, the page takes about four minutes to reach this.
const most_ticks = 100_000

data Outcome { is_right: Bool, summary: Text }

fn main() -> u8 {
  sets = if Env.args().first() is some(word) {
    word.to_int() else panic("{word} isn't a number")
  } else {
    24
  }

  var outcomes = parallel.map([3, 10, 20, 30], margin => pour_largest(margin))
  for pattern in Pattern.all.filter(it => it.has_cure()) {
    // Each run draws new seeds as the page does, and a failure names its own.
    seeds = List.filled_by(sets, _ => Random.below(1_000_000))
    outcomes.append(parallel.map(seeds, seed => pour_with_cure(pattern, seed)))
  }

  outcomes.append(parallel.map(List.filled_by(sets, _ => Random.below(1_000_000)), pour_fan))
  for it in outcomes {
    Console.print("{if it.is_right { "ok" } else { "FAILED" }}: {it.summary}")
  }

  if outcomes.all(it => it.is_right) { 0 } else { 1 }
}

// A block that comes within `margin` of the grid's edges, under a feeder. It starts in sand, is
// chilled for a while, and then has all the rest of the grid packed with insulation.
fn pour_largest(margin: Int) -> Outcome {
  edge = F32(margin)
  var mold = Mold()
  mold.paint(box(edge, edge + 20, 192 - edge, 144 - edge), :casting)
  mold.paint(box(edge, edge, 192 - edge, edge + 20), :feeder)
  var casting = Casting.pour(mold, margin)
  for rigging in [Material.chill, :insulation] {
    for _ in 0..50 { casting.tick() }
    mold.paint(box(0, 0, 192, 144), rigging)
    casting.refit(mold)
  }

  finish(edit casting)
  Outcome {
    is_right: casting.is_solid() and Ledger.of(casting).liquid == 0,
    summary: "a block {margin} mm from the edges took {casting.ticks} ticks",
  }
}

fn pour_with_cure(pattern: Pattern, seed: Int) -> Outcome {
  var plain = Casting.pour(pattern.mold(), seed), cured = Casting.pour(pattern.cured(), seed)
  finish(edit plain)
  finish(edit cured)
  (hollows, pinholes) = (plain.hollows().size, Ledger.of(cured).casting_cavity)
  Outcome {
    is_right: plain.is_solid()
      and hollows > 0
      and cured.is_solid()
      and cured.hollows().is_empty()
      and pinholes * 2 < room,
    summary: "{pattern.name} with seed {seed} has {hollows} hollows, and its cure {pinholes} specks",
  }
}

// Its thin bars sometimes leave a hollow, and always leave enough cavity to scrap it.
fn pour_fan(seed: Int) -> Outcome {
  tips: List<(F32, F32)> = [
    (20, 75), (30, 105), (60, 130), (96, 138), (132, 130), (162, 105), (172, 75),
  ]
  var mold = Mold()
  for (x, y) in tips { mold.paint(bar(vec2(96, 60), vec2(x, y), 2), :casting) }
  mold.paint(bar(vec2(96, 25), vec2(96, 55), 20), :feeder)
  var casting = Casting.pour(mold, seed)
  finish(edit casting)
  cavity = Ledger.of(casting).casting_cavity
  Outcome {
    is_right: casting.is_solid() and cavity >= room,
    summary: "the fan with seed {seed} has {casting.hollows().size} hollows, and {cavity} specks",
  }
}

fn finish(edit casting: Casting) {
  while not casting.is_solid() and casting.ticks < most_ticks { casting.tick() }
}
