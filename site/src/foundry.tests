import shading { vec2 }
import ./cell { room }
import ./drafting { Tool }
import ./page/words
import ./shapes { box }
import ./tests/helpers/working { drawn_cavities }

fn dab(edit foundry: Foundry, tool: Tool, x: F32, y: F32, radius: F32 = 10) {
  foundry.obey(:press(vec2(x, y), Brush { tool, radius }))
  foundry.obey(:release)
}

fn run_for(edit foundry: Foundry, steps: Int) {
  for _ in 0..steps { foundry.step() }
}

// A ball of 316 cells that has no feeder, just after the mold has filled.
fn poured_ball() -> Foundry {
  var foundry = open(:blank)
  dab(edit foundry, :casting, 50, 50)
  foundry.obey(:pour(1))
  run_for(edit foundry, filling_steps)
  foundry
}

fn poured_into(mold: Mold) -> Foundry {
  var foundry = open(:blank)
  foundry.load(:blank, mold)
  foundry.obey(:pour(1))
  run_for(edit foundry, filling_steps)
  foundry
}

test "a pour is reported from the first liquid to the last hollow" {
  var foundry = poured_ball()
  start = foundry.report()
  expect start.stage == :freezing
    and start.ledger == Ledger { poured: 316 * 480, liquid: 316 * 480 }
  expect start.marks.map(it => (it.specks, it.is_frozen)) == [(316 * room / 16, false)]

  run_for(edit foundry, 700)
  end = foundry.report()
  expect end.stage == :solid and end.ledger.solid == 316 * 480
  expect (end.ledger.casting_cavity, end.ledger.feeder_cavity) == (316 * room / 16, 0)
  expect end.marks is [mark] and mark.is_frozen and (mark.top - vec2(50, 44)).length() < 5
}

// Separate strips with no feeder, each one cell high. Eight cells shrink by just half of one.
fn poured_strips(lengths: [F32]) -> Foundry {
  var mold = Mold()
  for k, length in lengths {
    mold.paint(box(20, 20 + 10 * F32(k), 20 + length, 21 + 10 * F32(k)), :casting)
  }

  poured_into(mold)
}

// The verdict, and the size of each label in specks.
fn judged(foundry: Foundry) -> (Text, List<Int>) {
  latest = foundry.report()
  (words.verdict(latest).headline, latest.marks.map(it => it.specks))
}

test "half a square millimeter is labeled and scraps the casting, and less doesn't" {
  var under = poured_strips([7]), exact = poured_strips([8])
  expect judged(under) == ("Only pinholes so far", [])
  expect judged(exact) == ("1 pocket cut off", [3840])

  run_for(edit under, 200)
  run_for(edit exact, 200)
  expect judged(under) == ("Sound, but for pinholes", [])
  expect judged(exact) == ("Scrap: 1 pocket starved", [3840])
  expect under.report().ledger.casting_cavity == 3360
}

test "pinholes scrap the casting once they total a square millimeter, and get no labels" {
  (lengths, warning, verdict, cells): (List<F32>, Str, Str, Int) = each(
    ([7, 7, 1], "Only pinholes so far", "Sound, but for pinholes", 15),
    ([7, 7, 2], "Too many pinholes", "Scrap: too many pinholes", 16),
    ([7, 7, 7], "Too many pinholes", "Scrap: too many pinholes", 21),
  )
  var foundry = poured_strips(lengths)
  expect judged(foundry) == (warning, [])
  run_for(edit foundry, 200)
  expect judged(foundry) == (verdict, [])
  expect foundry.report().ledger.casting_cavity == cells * 480
}

test "a hollow takes precedence over the pinholes beside it, but the ledger counts them all" {
  var mixed = poured_strips([7, 9, 7])
  expect judged(mixed) == ("1 pocket cut off", [4320])
  run_for(edit mixed, 200)
  expect judged(mixed) == ("Scrap: 1 pocket starved", [4320])
  expect mixed.report().ledger.casting_cavity == 23 * 480
  expect mixed.report().marks[0].top.y == 30.5
}

// Seven thin bars that spread out from under a large feeder.
fn fan() -> Foundry {
  var foundry = open(:blank)
  ends: List<(F32, F32)> = [
    (20, 75), (30, 105), (60, 130), (96, 138), (132, 130), (162, 105), (172, 75),
  ]
  for (x, y) in ends {
    foundry.obey(:press(vec2(96, 60), Brush { tool: :casting, radius: 2 }))
    foundry.obey(:drag(vec2(x, y)))
  }

  foundry.obey(:press(vec2(96, 25), Brush { tool: :feeder, radius: 20 }))
  foundry.obey(:drag(vec2(96, 55)))
  foundry.obey(:release)
  foundry
}

test "a fan of thin bars is scrap whatever its grains, and mostly for its pinholes" {
  set_time_limit(720s)
  var foundry = fan(), headlines = List<Text>()
  for seed in [u32(1), 2, 3, 3008, 999_999] {
    foundry.obey(:pour(seed))
    expect_end(edit foundry, 60)
    expect 2.15 < F64(foundry.report().ledger.casting_cavity) / room < 2.65
    headlines.push(judged(foundry).0)
  }

  expect headlines.all(it => it.starts_with("Scrap"))
  expect headlines.count(it => it == "Scrap: too many pinholes") >= 3
}

test "a pocket that leaves two hollows isn't told as one hollow" {
  var mold = Mold()
  for x in [F32(30), 70] { mold.paint(shapes.disk(vec2(x, 50), 10), :casting) }
  mold.paint(box(30, 48, 70, 52), :casting)
  var foundry = poured_into(mold)
  run_for(edit foundry, 700)

  // Each ball is hollow, and there's a sound stretch of metal between them.
  pour = foundry.metal else panic("it has just been poured")
  hollow = [box(20, 40, 38, 60), box(38, 40, 42, 60), box(62, 40, 80, 60)].map(
    area => area.places().sum(at => pour.casting().melt.cells[at].cavity) / room
  )
  expect hollow[0] > 15 and hollow[1] == 0 and hollow[2] > 15
  expect judged(foundry) == ("Scrap: 1 pocket starved", [712 * 480])
}

fn grain_angles(seed: u32) -> List<F32> {
  var foundry = poured_ball()
  foundry.obey(:pour(seed))
  run_for(edit foundry, filling_steps + 100)
  pour = foundry.metal else panic("it has just been poured")
  pour.casting().grains.all.map(it => it.angle)
}

test "a pour's seed picks its grains" {
  first = grain_angles(7)
  expect first.size > 10 and grain_angles(7) == first
  expect not grain_angles(each(8, 999_999)).any(angle => first.has(angle))
}

test "a chill that's placed during the freeze hastens it" {
  var plain = poured_ball(), chilled = poured_ball()
  dab(edit chilled, :chill, 50, 60)
  run_for(edit plain, 30)
  run_for(edit chilled, 30)
  expect 2 * chilled.report().ledger.solid > 3 * plain.report().ledger.solid
}

test "changing the shape empties the mold, and so does changing a solid casting's rigging" {
  var reshaped = poured_ball(), finished = poured_ball()
  dab(edit reshaped, :feeder, 50, 35)
  expect reshaped.report().stage == :empty

  run_for(edit finished, 700)
  dab(edit finished, :chill, 50, 50, radius: 2)  // This is inside the casting, and changes nothing.
  expect finished.report().stage == :solid
  dab(edit finished, :chill, 50, 60)
  expect finished.report().stage == :empty
}

test "a new drawing isn't marked with the hollows of the one that was cleared away" {
  var foundry = poured_ball()
  run_for(edit foundry, 700)
  expect drawn_cavities(foundry).has(1)
  foundry.obey(:clear)
  dab(edit foundry, :casting, 50, 50, radius: 20)
  expect drawn_cavities(foundry).count(it => it > 0) == 0
}

type Move = press(Tool, u8, u8) | drag(u8, u8) | release | undo | pour | wait

// Some of these points are outside the grid, as a pointer's may be.
fn point(x: u8, y: u8) -> Vec2 { vec2(F32(x), F32(y)) - 10 }

test "whatever she does, the metal is in the mold that's drawn, and the ledger adds up" (
  moves: List<Move>,
) {
  set_time_limit(360s)
  var foundry = poured_ball()
  for move in moves {
    match move {
      :press(tool, x, y) => foundry.obey(:press(point(x, y), Brush { tool, radius: 6 }))
      :drag(x, y) => foundry.obey(:drag(point(x, y)))
      :release => foundry.obey(:release)
      :undo => foundry.obey(:undo)
      :pour => {
        foundry.obey(:pour(1))
        run_for(edit foundry, filling_steps)
      }
      :wait => run_for(edit foundry, 10)
    }

    ledger = foundry.report().ledger
    expect ledger.poured == ledger.solid + ledger.liquid
    expect ledger.feeder_cavity + ledger.casting_cavity == ledger.solid
    if foundry.metal is some(pour) {
      expect pour.casting().melt.cells.map(it => it.part) == foundry.mold().parts()
      expect pour.casting().heat.materials == foundry.mold().materials
    }
  }
}

test "undoing the choice of a pattern brings back the one before, by name too" {
  var foundry = open(:bell)
  foundry.obey(:choose(:anvil))
  foundry.obey(:cure)
  expect foundry.mold() == Pattern.anvil.cured()
  foundry.obey(:undo)
  foundry.obey(:undo)
  expect foundry.report().pattern == :bell and foundry.mold() == Pattern.bell.mold()
}

// ## Every pour ends

// Strokes are kept to the grid's top left corner, so that they often meet each other and the rim.
type Near = Int where -4 <= it <= 36
type Radius = Int where 2 <= it <= 8
data Line { tool: Tool, from: (Near, Near), to: (Near, Near), radius: Radius }
type Drawing = List<Line> where it.size <= 6

type Rigging = insulate | chill | erase
data Meddling { after_steps: u8, rigging: Rigging, from: (Near, Near), to: (Near, Near) }
type Meddlings = List<Meddling> where it.size <= 6

fn draw(edit foundry: Foundry, line: Line) {
  brush = Brush { tool: line.tool, radius: F32(line.radius) }
  foundry.obey(:press(vec2(F32(line.from.0), F32(line.from.1)), brush))
  foundry.obey(:drag(vec2(F32(line.to.0), F32(line.to.1))))
  foundry.obey(:release)
}

table tool_for(rigging: Rigging) -> Tool {
  :insulate => :insulation
  :chill    => :chill
  :erase    => :eraser
}

// The pour is solid within `seconds` at the usual speed, and each label stands on a cavity.
fn expect_end(edit foundry: Foundry, seconds: Int) {
  var steps = 0
  while foundry.metal is some(pour) and pour.stage() != :solid and steps < 60 * seconds {
    foundry.step()
    steps += 1
  }

  end = foundry.report()
  expect end.stage == :solid and end.ledger.liquid == 0
  expect end.ledger.solid == (end.casting_area + end.feeder_area) * 480
  pour = foundry.metal else panic("a solid casting is still in its mold")
  expect pour.casting().heat.temperatures.all(it => 19.9 < it < 1130.0)
  for k, hollow in pour.casting().hollows() {
    under = shapes.place_at(end.marks[k].top) else panic("a label is outside the grid")
    expect hollow.places.has(under) and pour.casting().melt.cells[under].cavity > 0
  }
}

test "any mold that she draws freezes solid, however she changes the rigging meanwhile" (
  casting: Line,
  drawing: Drawing,
  meddlings: Meddlings,
  seed: u32,
) {
  set_time_limit(360s)
  var foundry = open(:blank)
  draw(edit foundry, Line { ..casting, tool: :casting })
  for line in drawing { draw(edit foundry, line) }
  foundry.obey(:pour(seed))
  for it in meddlings {
    run_for(edit foundry, it.after_steps)
    draw(edit foundry, Line { tool: tool_for(it.rigging), from: it.from, to: it.to, radius: 6 })

    // She has rubbed out some metal, or the pour was already over.
    if foundry.metal is none { foundry.obey(:pour(seed)) }
  }

  if foundry.report().casting_area == 0 {
    expect foundry.report().stage == :empty
  } else {
    expect_end(edit foundry, 60)
  }
}

type Oddity = lone_cell | checkerboard | comb | cage

// Whether a cell of a 24 mm square is metal, in shapes where grains are slow to start or to spread.
fn is_metal(oddity: Oddity, x: Int, y: Int) -> Bool {
  match oddity {
    :lone_cell => x == 0 and y == 0
    :checkerboard => (x + y) % 2 == 0
    :comb => x % 2 == 0 or y == 0
    :cage => x % 2 == 0 or y % 2 == 0
  }
}

test "metal that's a single cell thick freezes solid, even deep in insulation" {
  set_time_limit(360s)
  oddity = each(Oddity.lone_cell, :checkerboard, :comb, :cage)
  var mold = Mold()
  mold.paint(box(20, 20, 84, 84), :insulation)
  for y in 0..24 {
    for x in 0..24 {
      if not is_metal(oddity, x, y) { continue }
      cell = box(F32(40 + x), F32(40 + y), F32(41 + x), F32(41 + y))
      mold.paint(cell, if y < 8 and x > 0 { :feeder } else { :casting })
    }
  }

  var foundry = poured_into(mold)
  expect_end(edit foundry, 60)
}

test "a pour ends though its rigging is swapped at every step" {
  set_time_limit(120s)
  var foundry = poured_ball()
  for k in 0..200 {
    dab(edit foundry, tool_for(Rigging.all[k % 3]), 50, 65, radius: 20)
    foundry.step()
    if foundry.report().stage != :freezing { break }
  }

  expect_end(edit foundry, 60)
}

test "insulation that's packed around a freezing ball delays its end, but doesn't prevent it" {
  var plain = poured_ball(), wrapped = poured_ball()
  run_for(edit wrapped, 50)
  dab(edit wrapped, :insulation, 50, 50, radius: 20)
  run_for(edit plain, 700)
  run_for(edit wrapped, 650)
  expect plain.report().stage == :solid and wrapped.report().stage == :freezing
  expect_end(edit wrapped, 60)
}

// ## The marks of the last hollows

type Mending = stroke(Line) | choose_her_own | clear | undo
type Mendings = List<Mending> where it.size <= 6

test "the last hollows stay marked just where the casting has been there ever since" (
  mendings: Mendings,
) {
  set_time_limit(360s)
  var foundry = open(:blank)
  dab(edit foundry, :casting, 16, 20)
  foundry.obey(:pour(1))
  run_for(edit foundry, filling_steps + 100)
  var expected = drawn_cavities(foundry)
  expect expected.any(it => it > 0)

  dab(edit foundry, :feeder, 30, 20)
  for mending in mendings {
    match mending {
      :stroke(line) => draw(edit foundry, line)
      :choose_her_own => foundry.obey(:choose(:blank))
      :clear => foundry.obey(:clear)
      :undo => foundry.obey(:undo)
    }

    for at, material in foundry.mold().materials {
      if material != :casting { expected[at] = 0 }
    }

    expect drawn_cavities(foundry) == expected
  }
}

test "pinholes stay marked while she mends the rigging, until that part of the casting is gone" {
  var foundry = poured_strips([1, 7, 9])
  expect foundry.snapshot().spots == []
  run_for(edit foundry, 200)
  etched = foundry.snapshot().spots
  expect etched.map(it => (grid.row(it.at), it.is_pinhole)) == [(20, true), (30, true), (40, false)]

  dab(edit foundry, :feeder, 40, 30)
  expect foundry.report().stage == :empty and foundry.snapshot().spots == etched
  dab(edit foundry, :eraser, 23, 30, radius: 6)
  foundry.obey(:undo)
  expect foundry.snapshot().spots == [etched[0], etched[2]]
  foundry.obey(:choose(:dumbbell))
  expect foundry.snapshot().spots == []
}

test "the flywheel's cure passes with no labels, and each of its pinholes is marked" {
  set_time_limit(120s)
  var foundry = open(:flywheel)
  foundry.obey(:cure)
  foundry.obey(:pour(1))
  expect_end(edit foundry, 60)
  expect judged(foundry) == ("Sound, but for pinholes", [])
  expect words.square_mm(foundry.report().ledger.casting_cavity) == "0.4 mm²"

  pour = foundry.metal else panic("it has just been poured")
  shown = foundry.snapshot().spots
  expect shown.size == pour.casting().feeding.starvations.size and shown.all(it => it.is_pinhole)
}

// ## Her drawing

test "Your own brings back her drawing unpoured, and pressing it again takes no step of Undo" {
  var foundry = poured_ball()
  dab(edit foundry, :chill, 50, 60)
  drawing = copy foundry.mold()
  foundry.obey(:choose(:bell))
  dab(edit foundry, :chill, 20, 20)
  for _ in 0..2 {
    foundry.obey(:choose(:blank))
    expect foundry.mold() == drawing and foundry.report().stage == :empty
    foundry.obey(:pour(1))
  }

  foundry.obey(:undo)
  expect foundry.pattern() == :bell
}

test "Undo takes back the tour and then Clear, a step at a time" {
  var foundry = poured_ball()
  drawing = copy foundry.mold()
  foundry.obey(:clear)
  foundry.obey(:exhibit(:bell, false))
  foundry.obey(:undo)
  expect foundry.pattern() == :blank and foundry.mold() == Mold()
  foundry.obey(:undo)
  expect foundry.mold() == drawing and foundry.drafting.drawing == drawing
}

type Doing = stroke(Line) | choose_her_own | choose_bell | tour | open_link | cure | clear | undo
type Doings = List<Doing> where it.size <= 12

fn do(edit foundry: Foundry, doing: Doing) {
  match doing {
    :stroke(line) => draw(edit foundry, line)
    :choose_her_own => foundry.obey(:choose(:blank))
    :choose_bell => foundry.obey(:choose(:bell))
    :tour => foundry.obey(:exhibit(:ingot, false))
    :open_link =>
      foundry.obey(:open_link(link.write(Draft { pattern: :blank, mold: Pattern.bell.mold() })))
    :cure => foundry.obey(:cure)
    :clear => foundry.obey(:clear)
    :undo => foundry.obey(:undo)
  }
}

test "her drawing is the mold as it last stood under Your own, and only she changes it" (
  doings: Doings,
) {
  set_time_limit(360s)
  var foundry = poured_ball()
  var last_seen = copy foundry.mold()
  for doing in doings {
    may_change = foundry.pattern() == :blank and doing is :stroke(_) | :clear | :undo
    do(edit foundry, doing)
    if foundry.pattern() == :blank {
      expect may_change or foundry.mold() == last_seen
      last_seen = copy foundry.mold()
    }

    expect foundry.drafting.drawing == last_seen
  }
}

test "Undo brings back another tab's drawing, if she has cleared it from a bench that was blank" {
  var foundry = open(:blank)
  drawing = copy poured_ball().mold()
  foundry.obey(:recall(Kept.of(drawing)))
  expect foundry.mold() == Mold() and foundry.take_unsaved() is none
  foundry.obey(:clear)
  expect foundry.take_unsaved() == Kept.of(Mold())
  foundry.obey(:undo)
  expect foundry.mold() == drawing and foundry.take_unsaved() == Kept.of(drawing)
}
