// Every pour ends.
import /site/src/drafting { Tool }
import /site/src/foundry
import /site/src/mold { Mold }
import /site/src/shapes { box }
import ../helpers/drawings { Line, Near, Scribble }
import ../helpers/working {
  dab, draw, draw_all, expect_end, holding, poured, poured_unfed_ball, run_for,
}

type Drawing = List<Scribble> where it.size <= 6
type Rigging = insulate | chill | erase
data Meddling { after_steps: u8, rigging: Rigging, from: (Near, Near), to: (Near, Near) }
type Meddlings = List<Meddling> where it.size <= 6

table tool_for(rigging: Rigging) -> Tool {
  :insulate => :insulation
  :chill    => :chill
  :erase    => :eraser
}

test "any mold that she draws freezes solid, however she changes the rigging meanwhile" (
  casting: Scribble,
  drawing: Drawing,
  meddlings: Meddlings,
  seed: u32,
) {
  set_time_limit(360s)
  var shop = foundry.open(:your_own)
  draw_all(edit shop, [Line { ..casting.line(), tool: :casting }])
  draw_all(edit shop, drawing.map(it => it.line()))
  shop.obey(:pour(seed))
  for it in meddlings {
    run_for(edit shop, it.after_steps)
    draw(edit shop, tool_for(it.rigging), 6, it.from, it.to)

    // She has rubbed out some metal, or the pour was already over.
    if shop.report().stage == :empty { shop.obey(:pour(seed)) }
  }

  if shop.report().casting_area == 0 {
    expect shop.report().stage == :empty
  } else {
    expect_end(edit shop, 60)
  }
}

type Oddity = lone_cell | checkerboard | comb | cage

// Whether a cell of a 24 mm square is metal, in shapes where grains are slow to start or to spread.
fn has_metal_at(oddity: Oddity, x: Int, y: Int) -> Bool {
  match oddity {
    :lone_cell => x == 0 and y == 0
    :checkerboard => (x + y) % 2 == 0
    :comb => x % 2 == 0 or y == 0
    :cage => x % 2 == 0 or y % 2 == 0
  }
}

test "metal that's a single cell thick freezes solid, even deep in insulation" {
  set_time_limit(360s)
  oddity = each(Oddity.lone_cell, :checkerboard, :comb, :cage)
  var mold = Mold()
  mold.paint(box(20, 20, 84, 84), :insulation)
  for y in 0..24 {
    for x in 0..24 {
      if not has_metal_at(oddity, x, y) { continue }
      cell = box(F32(40 + x), F32(40 + y), F32(41 + x), F32(41 + y))
      mold.paint(cell, if y < 8 and x > 0 { :feeder } else { :casting })
    }
  }

  var shop = poured(holding(mold))
  expect_end(edit shop, 60)
}

test "a pour ends though its rigging is swapped at every step" {
  set_time_limit(120s)
  var shop = poured_unfed_ball()
  for k in 0..200 {
    dab(edit shop, tool_for(Rigging.all[k % 3]), 20, (50, 65))
    shop.step()
    if shop.report().stage != :freezing { break }
  }

  expect_end(edit shop, 60)
}

test "insulation that's packed around a freezing ball delays its end, but doesn't prevent it" {
  var plain = poured_unfed_ball(), wrapped = poured_unfed_ball()
  run_for(edit wrapped, 50)
  dab(edit wrapped, :insulation, 20, (50, 50))
  run_for(edit plain, 700)
  run_for(edit wrapped, 650)
  expect plain.report().stage == :solid and wrapped.report().stage == :freezing
  expect_end(edit wrapped, 60)
}
