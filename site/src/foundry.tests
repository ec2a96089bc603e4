import shading { vec2 }
import ./cell { room }
import ./drafting { Tool }
import ./page/words
import ./shapes { box }

fn dab(edit foundry: Foundry, tool: Tool, x: F32, y: F32, radius: F32 = 10) {
  foundry.obey(:press(vec2(x, y), Brush { tool, radius }))
  foundry.obey(:release)
}

fn run_for(edit foundry: Foundry, steps: Int) {
  for _ in 0..steps { foundry.step() }
}

// A ball of 316 cells that has no feeder, just after the mold has filled.
fn poured_ball() -> Foundry {
  var foundry = open(:blank)
  dab(edit foundry, :casting, 50, 50)
  foundry.obey(:pour(1))
  run_for(edit foundry, filling_steps)
  foundry
}

test "a pour is reported from the first liquid to the last hollow" {
  var foundry = poured_ball()
  start = foundry.report()
  expect start.stage == :freezing
    and start.ledger == Ledger { poured: 316 * 480, liquid: 316 * 480 }
  expect start.marks.map(it => (it.specks, it.is_frozen)) == [(316 * room / 16, false)]

  run_for(edit foundry, 700)
  end = foundry.report()
  expect end.stage == :solid and end.ledger.solid == 316 * 480
  expect (end.ledger.casting_cavity, end.ledger.feeder_cavity) == (316 * room / 16, 0)
  expect end.marks is [mark] and mark.is_frozen and (mark.top - vec2(50, 44)).length() < 5
}

// Separate strips with no feeder, each one cell high. Eight cells shrink by just half of one.
fn poured_strips(lengths: [F32]) -> Foundry {
  var mold = Mold()
  for k, length in lengths {
    mold.paint(box(20, 20 + 10 * F32(k), 20 + length, 21 + 10 * F32(k)), :casting)
  }

  var foundry = open(:blank)
  foundry.load(:blank, mold)
  foundry.obey(:pour(1))
  run_for(edit foundry, filling_steps)
  foundry
}

// The verdict, and the size of each label in specks.
fn judged(foundry: Foundry) -> (Text, List<Int>) {
  latest = foundry.report()
  (words.verdict(latest).headline, latest.marks.map(it => it.specks))
}

test "half a square millimeter is labeled and scraps the casting, and less doesn't" {
  var under = poured_strips([7]), exact = poured_strips([8])
  expect judged(under) == ("Fed so far", []) and judged(exact) == ("1 pocket cut off", [3840])

  run_for(edit under, 200)
  run_for(edit exact, 200)
  expect judged(under) == ("Sound, but for pinholes", [])
  expect judged(exact) == ("Scrap, with 1 hollow", [3840])
  expect under.report().ledger.casting_cavity == 3360
}

test "pinholes don't add up to a hollow, but the ledger counts them all" {
  var pinholes = poured_strips([7, 7, 7]), mixed = poured_strips([7, 9, 7])
  run_for(edit pinholes, 200)
  run_for(edit mixed, 200)
  expect judged(pinholes) == ("Sound, but for pinholes", [])
  expect judged(mixed) == ("Scrap, with 1 hollow", [4320])
  expect pinholes.report().ledger.casting_cavity == 21 * 480
  expect mixed.report().ledger.casting_cavity == 23 * 480
  expect mixed.report().marks[0].top.y == 30.5
}

test "a chill that's placed during the freeze hastens it" {
  var plain = poured_ball(), chilled = poured_ball()
  dab(edit chilled, :chill, 50, 60)
  run_for(edit plain, 30)
  run_for(edit chilled, 30)
  expect 2 * chilled.report().ledger.solid > 3 * plain.report().ledger.solid
}

test "changing the shape empties the mold, and so does changing a solid casting's rigging" {
  var reshaped = poured_ball(), finished = poured_ball()
  dab(edit reshaped, :feeder, 50, 35)
  expect reshaped.report().stage == :empty

  run_for(edit finished, 700)
  dab(edit finished, :chill, 50, 50, radius: 2)  // This is inside the casting, and changes nothing.
  expect finished.report().stage == :solid
  dab(edit finished, :chill, 50, 60)
  expect finished.report().stage == :empty
}

type Move = press(Tool, u8, u8) | drag(u8, u8) | release | undo | pour | wait

// Some of these points are outside the grid, as a pointer's may be.
fn point(x: u8, y: u8) -> Vec2 { vec2(F32(x), F32(y)) - 10 }

test "whatever she does, the metal is in the mold that's drawn, and the ledger adds up" (
  moves: List<Move>,
) {
  set_time_limit(360s)
  var foundry = poured_ball()
  for move in moves {
    match move {
      :press(tool, x, y) => foundry.obey(:press(point(x, y), Brush { tool, radius: 6 }))
      :drag(x, y) => foundry.obey(:drag(point(x, y)))
      :release => foundry.obey(:release)
      :undo => foundry.obey(:undo)
      :pour => {
        foundry.obey(:pour(1))
        run_for(edit foundry, filling_steps)
      }
      :wait => run_for(edit foundry, 10)
    }

    ledger = foundry.report().ledger
    expect ledger.poured == ledger.solid + ledger.liquid
    expect ledger.feeder_cavity + ledger.casting_cavity == ledger.solid
    if foundry.metal is some(pour) {
      expect pour.casting.melt.cells.map(it => it.part) == foundry.mold().parts()
      expect pour.casting.heat.materials == foundry.mold().materials
    }
  }
}

test "undoing the choice of a pattern brings back the one before, by name too" {
  var foundry = open(:bell)
  foundry.obey(:choose(:anvil))
  foundry.obey(:cure)
  expect foundry.mold() == Pattern.anvil.cured()
  foundry.obey(:undo)
  foundry.obey(:undo)
  expect foundry.report().pattern == :bell and foundry.mold() == Pattern.bell.mold()
}
