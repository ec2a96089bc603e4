import shading { vec2 }
import ./cell { room }
import ./report { Ledger }
import ./shapes { box, disk }
import ./tests/helpers/sketch { at }
import ./tests/helpers/drawings { chilled_plate, twins_on_one_feeder }

fn finish(edit casting: Casting) {
  while not casting.is_solid() {
    casting.tick()
    expect casting.ticks < 5000
  }
}

fn block() -> Mold {
  var mold = Mold()
  mold.paint(box(20, 20, 44, 44), :casting)
  mold
}

test "a block with no feeder freezes from the walls in, around a hollow above its middle" {
  var casting = Casting.pour(block(), 1)
  finish(edit casting)
  cells = casting.melt.cells
  expect cells.sum(it => it.cavity) == 24 * 24 * room / 16
  expect cells[at(32, 30)].cavity > room / 2 and cells[at(32, 38)].cavity == 0
  expect casting.frozen_at[at(21, 32)] < casting.frozen_at[at(26, 32)]
  expect casting.frozen_at[at(26, 32)] < casting.frozen_at[at(31, 33)]
}

fn grains_along(casting: Casting, y: Int) -> Int {
  Set.of(List.filled_by(60, x => casting.grains.owners[at(30 + x, y)])).size
}

test "the grains that grow up from a chill are long, and crowd each other out" {
  var mold = Mold()
  mold.paint(box(20, 20, 100, 50), :casting)
  mold.paint(box(10, 10, 110, 50), :insulation)
  mold.paint(box(10, 50, 110, 62), :chill)
  var casting = Casting.pour(mold, 1)
  finish(edit casting)
  expect grains_along(casting, 49) > 2 * grains_along(casting, 30)

  // A few grains start on dirt in the open liquid, but most have come all the way up.
  long = List
    .filled_by(60, x => casting.grains.owners[at(30 + x, 30)])
    .count(owner => owner is some(it) and casting.grains.all[it].origin.y > 45)
  expect long > 45
}

test "a pocket that's cut off ends with just the cavity that was foretold, and nothing else has any" {
  var mold = block()
  mold.paint(box(44, 30, 60, 34), :casting)
  mold.paint(box(60, 10, 84, 44), :feeder)
  var casting = Casting.pour(mold, 1)
  finish(edit casting)
  cells = casting.melt.cells
  [hollow] = casting.hollows() else panic("there should be one hollow")
  expect hollow.tick > 0 and hollow.places.has(at(32, 32))
  for it in casting.feeding.starvations {
    expect it.places.sum(place => cells[place].cavity) == it.specks
  }

  for place, here in cells {
    expect here.cavity == 0 or here.part == :feeder or casting.feeding.is_cut_off[place]
  }
}

test "the hollow that's foretold includes what opened as the feeder gave out" {
  var casting = Casting.pour(chilled_plate(), 1)
  finish(edit casting)
  cells = casting.melt.cells
  expect casting.hollows().map(it => it.specks)
    == [cells.sum(it => if it.part == :casting { it.cavity } else { 0 })]
  for place, here in cells {
    expect here.cavity == 0 or here.part == :feeder or casting.feeding.is_cut_off[place]
  }
}

test "two castings that share a feeder are two pockets once it has given out" {
  var casting = Casting.pour(twins_on_one_feeder(), 1)
  while casting.hollows().is_empty() and not casting.is_solid() { casting.tick() }
  expect casting.hollows().map(it => (it.places.has(at(81, 80)), it.places.has(at(111, 80))))
    == [(true, false), (false, true)]
}

test "a casting with no feeder is cut off from the start" {
  expect Casting.pour(block(), 1).hollows().map(it => (it.tick, it.specks)) == [(0, 24 * 24 * 480)]
}

test "a feeder below the casting drains away from it, and leaves it hollow" {
  var mold = block()
  mold.paint(box(17, 44, 47, 80), :feeder)
  mold.paint(box(12, 44, 52, 85), :insulation)
  var casting = Casting.pour(mold, 1)
  while casting.hollows().is_empty() and not casting.is_solid() { casting.tick() }
  expect casting.hollows().size > 0 and casting.melt.cells[at(32, 60)].solid == 0
}

type Side = above | below

// A square block, and a sleeved feeder that meets it along a joint of this width. It's poured, and
// left until the block is solid.
fn fed_from(side: Side, block_width: F32, joint_width: F32) -> Casting {
  (face, outward): (F32, F32) = if side == :above { (50, -1) } else { (50 + block_width, 1) }
  middle = vec2(32, face + outward * 18)
  var mold = Mold()
  mold.paint(box(32 - block_width / 2, 50, 32 + block_width / 2, 50 + block_width), :casting)
  mold.paint(:block(middle, vec2(joint_width / 2, 18)), :feeder)
  mold.paint(:block(middle + vec2(0, outward * 2.5), vec2(20, 20.5)), :insulation)

  var casting = Casting.pour(mold, 1)
  while casting.melt.cells.any(it => it.part == :casting and it.is_wet()) { casting.tick() }
  casting
}

fn hollow_mm(casting: Casting) -> F64 { F64(Ledger.of(casting).casting_cavity) / room }

// The block shrinks by 36 mm² in all.
test "a feeder that keeps a block sound from above fails it from below, the sooner the narrower" {
  set_time_limit(120s)
  (joint_width, least, most): (F32, F64, F64) =
    each((8, 27.0, 28.0), (16, 3.5, 4.0), (24, 1.0, 1.2))
  expect hollow_mm(fed_from(:above, 24, joint_width)) == 0.0

  hanging = fed_from(:below, 24, joint_width)
  expect hanging.hollows().size == 1 and least < hollow_mm(hanging) < most

  // The joint has drained and not frozen, and there's still liquid under it.
  expect hanging.melt.cells[at(32, 74)].cavity > room / 2
  expect hanging.melt.cells[at(32, 90)].is_wet()
}

test "a feeder below a small block leaves only pinholes, if the joint is wide" {
  hanging = fed_from(:below, 12, 24)
  expect hanging.hollows().is_empty() and hollow_mm(hanging) < 0.05
}
