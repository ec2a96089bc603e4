// What a pour starts from, and what a change to the mold does to it.
import shading { Vec2, vec2 }
import /site/src/drafting { Brush, Tool }
import /site/src/foundry { metal_in, mold_in, steps_to_fill }
import ../helpers/working { dab, pour, poured_unfed_ball, run_for }

fn grain_angles(seed: u32) -> List<F32> {
  var shop = poured_unfed_ball()
  pour(edit shop, seed: seed)
  run_for(edit shop, 100)
  metal_in(shop).grains.all.map(it => it.angle)
}

test "a pour's seed picks its grains" {
  first = grain_angles(7)
  expect first.size > 10 and grain_angles(7) == first
  expect not grain_angles(each(8, 999_999)).any(angle => first.has(angle))
}

test "a chill that's placed during the freeze hastens it" {
  var plain = poured_unfed_ball(), chilled = poured_unfed_ball()
  dab(edit chilled, :chill, 10, (50, 60))
  run_for(edit plain, 30)
  run_for(edit chilled, 30)
  expect 2 * chilled.report().ledger.solid > 3 * plain.report().ledger.solid
}

test "changing the shape empties the mold, and so does changing a solid casting's rigging" {
  var reshaped = poured_unfed_ball(), finished = poured_unfed_ball()
  dab(edit reshaped, :feeder, 10, (50, 35))
  expect reshaped.report().stage == :empty

  run_for(edit finished, 700)
  dab(edit finished, :chill, 2, (50, 50))  // This is inside the casting, and changes nothing.
  expect finished.report().stage == :solid
  dab(edit finished, :chill, 10, (50, 60))
  expect finished.report().stage == :empty
}

type Move = press(Tool, u8, u8) | drag(u8, u8) | release | undo | pour | wait

// Some of these points are outside the grid, as a pointer's may be.
fn pointer_at(x: u8, y: u8) -> Vec2 { vec2(F32(x), F32(y)) - 10 }

test "whatever she does, the metal is in the mold that's drawn, and the ledger adds up" (
  moves: List<Move>,
) {
  set_time_limit(360s)
  var shop = poured_unfed_ball()
  for move in moves {
    match move {
      :press(tool, x, y) => shop.obey(:press(pointer_at(x, y), Brush { tool, radius: 6 }))
      :drag(x, y) => shop.obey(:drag(pointer_at(x, y)))
      :release => shop.obey(:release)
      :undo => shop.obey(:undo)
      :pour => {
        shop.obey(:pour(1))
        run_for(edit shop, steps_to_fill)
      }
      :wait => run_for(edit shop, 10)
    }

    ledger = shop.report().ledger
    expect ledger.poured == ledger.solid + ledger.liquid
    expect ledger.feeder_cavity + ledger.casting_cavity == ledger.solid
    if shop.report().stage != :empty {
      expect metal_in(shop).melt.cells.map(it => it.part) == mold_in(shop).parts()
      expect metal_in(shop).heat.materials == mold_in(shop).materials
    }
  }
}
