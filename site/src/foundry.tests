import shading { vec2 }
import ./cell { room }
import ./drafting { Tool }
import ./page/words
import ./shapes { box }
import ./tests/helpers/drawings { Line, Near, Scribble, fan, strips }
import ./tests/helpers/working {
  dab, draw, draw_all, drawn, drawn_cavities, holding, pour, poured, poured_unfed_ball, run_for,
}

fn metal_in(shop: Foundry) -> read Casting {
  if shop.metal is some(it) { it.casting() } else { panic("the mold is empty") }
}

test "a pour is reported from the first liquid to the last hollow" {
  var shop = poured_unfed_ball()
  start = shop.report()
  expect start.stage == :freezing
    and start.ledger == Ledger { poured: 316 * 480, liquid: 316 * 480 }
  expect start.marks.map(it => (it.specks, it.is_frozen)) == [(316 * room / 16, false)]

  run_for(edit shop, 700)
  end = shop.report()
  expect end.stage == :solid and end.ledger.solid == 316 * 480
  expect (end.ledger.casting_cavity, end.ledger.feeder_cavity) == (316 * room / 16, 0)
  expect end.marks is [mark] and mark.is_frozen and (mark.top - vec2(50, 44)).length() < 5
}

// The verdict, and the size of each label in specks.
fn judged(shop: Foundry) -> (Text, List<Int>) {
  latest = shop.report()
  (words.verdict(latest).headline, latest.marks.map(it => it.specks))
}

test "half a square millimeter is labeled and scraps the casting, and less doesn't" {
  var under = poured(holding(strips([7]))), exact = poured(holding(strips([8])))
  expect judged(under) == ("Only pinholes so far", [])
  expect judged(exact) == ("1 pocket cut off", [3840])

  run_for(edit under, 200)
  run_for(edit exact, 200)
  expect judged(under) == ("Sound, but for pinholes", [])
  expect judged(exact) == ("Scrap: 1 pocket starved", [3840])
  expect under.report().ledger.casting_cavity == 3360
}

test "pinholes scrap the casting once they total a square millimeter, and get no labels" {
  (lengths, warning, verdict, cells): (List<F32>, Str, Str, Int) = each(
    ([7, 7, 1], "Only pinholes so far", "Sound, but for pinholes", 15),
    ([7, 7, 2], "Too many pinholes", "Scrap: too many pinholes", 16),
    ([7, 7, 7], "Too many pinholes", "Scrap: too many pinholes", 21),
  )
  var shop = poured(holding(strips(lengths)))
  expect judged(shop) == (warning, [])
  run_for(edit shop, 200)
  expect judged(shop) == (verdict, [])
  expect shop.report().ledger.casting_cavity == cells * 480
}

test "a hollow takes precedence over the pinholes beside it, but the ledger counts them all" {
  var mixed = poured(holding(strips([7, 9, 7])))
  expect judged(mixed) == ("1 pocket cut off", [4320])
  run_for(edit mixed, 200)
  expect judged(mixed) == ("Scrap: 1 pocket starved", [4320])
  expect mixed.report().ledger.casting_cavity == 23 * 480
  expect mixed.report().marks[0].top.y == 30.5
}

test "a fan of thin bars is scrap whatever its grains, and mostly for its pinholes" {
  set_time_limit(720s)
  var shop = drawn(fan), headlines = List<Text>()
  for seed in [u32(1), 2, 3, 3008, 999_999] {
    shop.obey(:pour(seed))
    expect_end(edit shop, 60)
    expect 2.15 < F64(shop.report().ledger.casting_cavity) / room < 2.65
    headlines.push(judged(shop).0)
  }

  expect headlines.all(it => it.starts_with("Scrap"))
  expect headlines.count(it => it == "Scrap: too many pinholes") >= 3
}

test "a pocket that leaves two hollows isn't told as one hollow" {
  var mold = Mold()
  for x in [F32(30), 70] { mold.paint(shapes.disk(vec2(x, 50), 10), :casting) }
  mold.paint(box(30, 48, 70, 52), :casting)
  var shop = poured(holding(mold))
  run_for(edit shop, 700)

  // Each ball is hollow, and there's a sound stretch of metal between them.
  hollow = [box(20, 40, 38, 60), box(38, 40, 42, 60), box(62, 40, 80, 60)].map(
    area => area.places().sum(at => metal_in(shop).melt.cells[at].cavity) / room
  )
  expect hollow[0] > 15 and hollow[1] == 0 and hollow[2] > 15
  expect judged(shop) == ("Scrap: 1 pocket starved", [712 * 480])
}

fn grain_angles(seed: u32) -> List<F32> {
  var shop = poured_unfed_ball()
  pour(edit shop, seed: seed)
  run_for(edit shop, 100)
  metal_in(shop).grains.all.map(it => it.angle)
}

test "a pour's seed picks its grains" {
  first = grain_angles(7)
  expect first.size > 10 and grain_angles(7) == first
  expect not grain_angles(each(8, 999_999)).any(angle => first.has(angle))
}

test "a chill that's placed during the freeze hastens it" {
  var plain = poured_unfed_ball(), chilled = poured_unfed_ball()
  dab(edit chilled, :chill, 10, (50, 60))
  run_for(edit plain, 30)
  run_for(edit chilled, 30)
  expect 2 * chilled.report().ledger.solid > 3 * plain.report().ledger.solid
}

test "changing the shape empties the mold, and so does changing a solid casting's rigging" {
  var reshaped = poured_unfed_ball(), finished = poured_unfed_ball()
  dab(edit reshaped, :feeder, 10, (50, 35))
  expect reshaped.report().stage == :empty

  run_for(edit finished, 700)
  dab(edit finished, :chill, 2, (50, 50))  // This is inside the casting, and changes nothing.
  expect finished.report().stage == :solid
  dab(edit finished, :chill, 10, (50, 60))
  expect finished.report().stage == :empty
}

test "a new drawing isn't marked with the hollows of the one that was cleared away" {
  var shop = poured_unfed_ball()
  run_for(edit shop, 700)
  expect drawn_cavities(shop).has(1)
  shop.obey(:clear)
  dab(edit shop, :casting, 20, (50, 50))
  expect drawn_cavities(shop).count(it => it > 0) == 0
}

type Move = press(Tool, u8, u8) | drag(u8, u8) | release | undo | pour | wait

// Some of these points are outside the grid, as a pointer's may be.
fn point(x: u8, y: u8) -> Vec2 { vec2(F32(x), F32(y)) - 10 }

test "whatever she does, the metal is in the mold that's drawn, and the ledger adds up" (
  moves: List<Move>,
) {
  set_time_limit(360s)
  var shop = poured_unfed_ball()
  for move in moves {
    match move {
      :press(tool, x, y) => shop.obey(:press(point(x, y), Brush { tool, radius: 6 }))
      :drag(x, y) => shop.obey(:drag(point(x, y)))
      :release => shop.obey(:release)
      :undo => shop.obey(:undo)
      :pour => {
        shop.obey(:pour(1))
        run_for(edit shop, filling_steps)
      }
      :wait => run_for(edit shop, 10)
    }

    ledger = shop.report().ledger
    expect ledger.poured == ledger.solid + ledger.liquid
    expect ledger.feeder_cavity + ledger.casting_cavity == ledger.solid
    if shop.metal is not none {
      expect metal_in(shop).melt.cells.map(it => it.part) == shop.mold().parts()
      expect metal_in(shop).heat.materials == shop.mold().materials
    }
  }
}

test "undoing the choice of a pattern brings back the one before, by name too" {
  var shop = open(:bell)
  shop.obey(:choose(:anvil))
  shop.obey(:cure)
  expect shop.mold() == Pattern.anvil.cured()
  shop.obey(:undo)
  shop.obey(:undo)
  expect shop.report().pattern == :bell and shop.mold() == Pattern.bell.mold()
}

// ## Every pour ends

type Drawing = List<Scribble> where it.size <= 6

type Rigging = insulate | chill | erase
data Meddling { after_steps: u8, rigging: Rigging, from: (Near, Near), to: (Near, Near) }
type Meddlings = List<Meddling> where it.size <= 6

table tool_for(rigging: Rigging) -> Tool {
  :insulate => :insulation
  :chill    => :chill
  :erase    => :eraser
}

// The pour is solid within `seconds` at the usual speed, and each label stands on a cavity.
fn expect_end(edit shop: Foundry, seconds: Int) {
  var steps = 0
  while shop.metal is some(it) and it.stage() != :solid and steps < 60 * seconds {
    shop.step()
    steps += 1
  }

  end = shop.report()
  expect end.stage == :solid and end.ledger.liquid == 0
  expect end.ledger.solid == (end.casting_area + end.feeder_area) * 480
  expect metal_in(shop).heat.temperatures.all(it => 19.9 < it < 1130.0)
  for k, hollow in metal_in(shop).hollows() {
    under = shapes.place_at(end.marks[k].top) else panic("a label is outside the grid")
    expect hollow.places.has(under) and metal_in(shop).melt.cells[under].cavity > 0
  }
}

test "any mold that she draws freezes solid, however she changes the rigging meanwhile" (
  casting: Scribble,
  drawing: Drawing,
  meddlings: Meddlings,
  seed: u32,
) {
  set_time_limit(360s)
  var shop = open(:blank)
  draw_all(edit shop, [Line { ..casting.line(), tool: :casting }])
  draw_all(edit shop, drawing.map(it => it.line()))
  shop.obey(:pour(seed))
  for it in meddlings {
    run_for(edit shop, it.after_steps)
    draw(edit shop, tool_for(it.rigging), 6, it.from, it.to)

    // She has rubbed out some metal, or the pour was already over.
    if shop.metal is none { shop.obey(:pour(seed)) }
  }

  if shop.report().casting_area == 0 {
    expect shop.report().stage == :empty
  } else {
    expect_end(edit shop, 60)
  }
}

type Oddity = lone_cell | checkerboard | comb | cage

// Whether a cell of a 24 mm square is metal, in shapes where grains are slow to start or to spread.
fn is_metal(oddity: Oddity, x: Int, y: Int) -> Bool {
  match oddity {
    :lone_cell => x == 0 and y == 0
    :checkerboard => (x + y) % 2 == 0
    :comb => x % 2 == 0 or y == 0
    :cage => x % 2 == 0 or y % 2 == 0
  }
}

test "metal that's a single cell thick freezes solid, even deep in insulation" {
  set_time_limit(360s)
  oddity = each(Oddity.lone_cell, :checkerboard, :comb, :cage)
  var mold = Mold()
  mold.paint(box(20, 20, 84, 84), :insulation)
  for y in 0..24 {
    for x in 0..24 {
      if not is_metal(oddity, x, y) { continue }
      cell = box(F32(40 + x), F32(40 + y), F32(41 + x), F32(41 + y))
      mold.paint(cell, if y < 8 and x > 0 { :feeder } else { :casting })
    }
  }

  var shop = poured(holding(mold))
  expect_end(edit shop, 60)
}

test "a pour ends though its rigging is swapped at every step" {
  set_time_limit(120s)
  var shop = poured_unfed_ball()
  for k in 0..200 {
    dab(edit shop, tool_for(Rigging.all[k % 3]), 20, (50, 65))
    shop.step()
    if shop.report().stage != :freezing { break }
  }

  expect_end(edit shop, 60)
}

test "insulation that's packed around a freezing ball delays its end, but doesn't prevent it" {
  var plain = poured_unfed_ball(), wrapped = poured_unfed_ball()
  run_for(edit wrapped, 50)
  dab(edit wrapped, :insulation, 20, (50, 50))
  run_for(edit plain, 700)
  run_for(edit wrapped, 650)
  expect plain.report().stage == :solid and wrapped.report().stage == :freezing
  expect_end(edit wrapped, 60)
}

// ## The marks of the last hollows

type Mending = stroke(Scribble) | choose_her_own | clear | undo
type Mendings = List<Mending> where it.size <= 6

test "the last hollows stay marked just where the casting has been there ever since" (
  mendings: Mendings,
) {
  set_time_limit(360s)
  var shop = open(:blank)
  dab(edit shop, :casting, 10, (16, 20))
  pour(edit shop)
  run_for(edit shop, 100)
  var expected = drawn_cavities(shop)
  expect expected.any(it => it > 0)

  dab(edit shop, :feeder, 10, (30, 20))
  for mending in mendings {
    match mending {
      :stroke(it) => draw_all(edit shop, [it.line()])
      :choose_her_own => shop.obey(:choose(:blank))
      :clear => shop.obey(:clear)
      :undo => shop.obey(:undo)
    }

    for at, material in shop.mold().materials {
      if material != :casting { expected[at] = 0 }
    }

    expect drawn_cavities(shop) == expected
  }
}

test "pinholes stay marked while she mends the rigging, until that part of the casting is gone" {
  var shop = poured(holding(strips([1, 7, 9])))
  expect shop.snapshot().spots == []
  run_for(edit shop, 200)
  etched = shop.snapshot().spots
  expect etched.map(it => (grid.row(it.at), it.is_pinhole)) == [(20, true), (30, true), (40, false)]

  dab(edit shop, :feeder, 10, (40, 30))
  expect shop.report().stage == :empty and shop.snapshot().spots == etched
  dab(edit shop, :eraser, 6, (23, 30))
  shop.obey(:undo)
  expect shop.snapshot().spots == [etched[0], etched[2]]
  shop.obey(:choose(:dumbbell))
  expect shop.snapshot().spots == []
}

test "the flywheel's cure passes with no labels, and each of its pinholes is marked" {
  set_time_limit(120s)
  var shop = open(:flywheel)
  shop.obey(:cure)
  shop.obey(:pour(1))
  expect_end(edit shop, 60)
  expect judged(shop) == ("Sound, but for pinholes", [])
  expect words.square_mm(shop.report().ledger.casting_cavity) == "0.4 mm²"

  shown = shop.snapshot().spots
  expect shown.size == metal_in(shop).feeding.starvations.size and shown.all(it => it.is_pinhole)
}

// ## Her drawing

test "Your own brings back her drawing unpoured, and pressing it again takes no step of Undo" {
  var shop = poured_unfed_ball()
  dab(edit shop, :chill, 10, (50, 60))
  drawing = copy shop.mold()
  shop.obey(:choose(:bell))
  dab(edit shop, :chill, 10, (20, 20))
  for _ in 0..2 {
    shop.obey(:choose(:blank))
    expect shop.mold() == drawing and shop.report().stage == :empty
    shop.obey(:pour(1))
  }

  shop.obey(:undo)
  expect shop.pattern() == :bell
}

test "Undo takes back the tour and then Clear, a step at a time" {
  var shop = poured_unfed_ball()
  drawing = copy shop.mold()
  shop.obey(:clear)
  shop.obey(:exhibit(:bell, false))
  shop.obey(:undo)
  expect shop.pattern() == :blank and shop.mold() == Mold()
  shop.obey(:undo)
  expect shop.mold() == drawing and shop.drafting.drawing == drawing
}

type Doing =
  | stroke(Scribble)
  | choose_her_own
  | choose_bell
  | tour
  | open_link
  | cure
  | clear
  | undo

type Doings = List<Doing> where it.size <= 12

fn do(edit shop: Foundry, doing: Doing) {
  match doing {
    :stroke(it) => draw_all(edit shop, [it.line()])
    :choose_her_own => shop.obey(:choose(:blank))
    :choose_bell => shop.obey(:choose(:bell))
    :tour => shop.obey(:exhibit(:ingot, false))
    :open_link =>
      shop.obey(:open_link(link.write(Draft { pattern: :blank, mold: Pattern.bell.mold() })))
    :cure => shop.obey(:cure)
    :clear => shop.obey(:clear)
    :undo => shop.obey(:undo)
  }
}

test "her drawing is the mold as it last stood under Your own, and only she changes it" (
  doings: Doings,
) {
  set_time_limit(360s)
  var shop = poured_unfed_ball()
  var last_seen = copy shop.mold()
  for doing in doings {
    may_change = shop.pattern() == :blank and doing is :stroke(_) | :clear | :undo
    do(edit shop, doing)
    if shop.pattern() == :blank {
      expect may_change or shop.mold() == last_seen
      last_seen = copy shop.mold()
    }

    expect shop.drafting.drawing == last_seen
  }
}

test "Undo brings back another tab's drawing, if she has cleared it from a bench that was blank" {
  var shop = open(:blank)
  drawing = copy poured_unfed_ball().mold()
  shop.obey(:recall(Kept.of(drawing)))
  expect shop.mold() == Mold() and shop.take_unsaved() is none
  shop.obey(:clear)
  expect shop.take_unsaved() == Kept.of(Mold())
  shop.obey(:undo)
  expect shop.mold() == drawing and shop.take_unsaved() == Kept.of(drawing)
}
