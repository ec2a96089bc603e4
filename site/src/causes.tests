import shading { Vec2, vec2 }
import ./casting { Casting }
import ./cell { Cell, room }
import ./mold { Mold }
import ./shapes { Shape, bar, box, disk }
import ./tests/helpers/sketch { at }
import ./tests/helpers/drawings { Radius, chilled_plate, twins_on_one_feeder }

// A ball with these feeders is poured until it's cut off. This is the hollow's size, and why.
fn ball_with(feeders: [Shape]) -> (F64, Finding) {
  var mold = Mold()
  mold.paint(disk(vec2(96, 90), 20), :casting)
  for feeder in feeders { mold.paint(feeder, :feeder) }
  var casting = Casting.pour(mold, 1)
  while casting.findings.is_empty() and not casting.is_solid() { casting.tick() }
  (F64(casting.hollows()[0].specks) / room, casting.findings[0])
}

fn upright(top: F32, foot: F32, radius: F32) -> Shape { bar(vec2(96, top), vec2(96, foot), radius) }

test "a ball that its feeder doesn't reach was never fed, and has no choke" {
  expect ball_with([upright(30, 40, 12)]) == (79.0, Finding { cause: :never_fed, solid: 0 })
}

test "a small feeder runs short, however much there is in one that doesn't touch" {
  far_off: List<Shape> = each([], [disk(vec2(30, 30), 20)])
  (size, finding) = ball_with([upright(64, 70, 4)] + far_off)
  expect 61.5 < size < 63.0 and finding.cause is :feeder_ran_short(_)
}

test "a neck that gives out under a full feeder is a path that closed, at its foot" {
  (size, finding) = ball_with([upright(50, 72, 3), upright(30, 35, 20)])
  expect 56.5 < size < 57.5
  expect finding.cause is :path_closed(choke) and grid.row(choke.at) == 69
}

// A row that was all one pocket, until the cells between its first and its `last` froze. The hollow
// is that last cell.
fn row_finding(row: Str, last: Int, specks: Int) -> Finding {
  var cells = sketch.cells([row])
  earlier = pockets.find(cells)
  for x in 1..last {
    while cells[x].is_wet() { cells[x].starve() }
  }

  find(Starvation { places: [last], specks, tick: 1 }, earlier, cells)
}

test "a feeder has enough if its liquid would just fill the hollow" {
  choke = Choke { at: 2, beside: 3 }
  expect row_finding("FF##", 3, room) == Finding { cause: :path_closed(choke), solid: 960 }
  expect row_finding("FF##", 3, room + 1).cause == :feeder_ran_short(choke)
}

test "a dead end that freezes in the same tick isn't the choke" {
  var cells = sketch.cells(["###F"])
  earlier = pockets.find(cells)
  for x in [0, 2] {
    while cells[x].is_wet() { cells[x].starve() }
  }

  hollow = Starvation { places: [1], specks: room, tick: 1 }
  expect find(hollow, earlier, cells).cause.choke() == Choke { at: 2, beside: 1 }
}

// ## A slow model

// All that can be reached from these places, by way of those that are open.
fn reach(from: [Place], is_open: fn(Place) -> Bool) -> Set<Place> {
  var reached = Set.of(from), waiting: List<Place> = from
  while waiting.pop() is some(last) {
    for near in grid.neighbors(last) {
      if reached.has(near) or not is_open(near) { continue }
      reached.add(near)
      waiting.push(near)
    }
  }

  reached
}

fn expect_true(finding: Finding, hollow: Starvation, before: Cells, after: Cells) {
  inside = Set.of(hollow.places)
  choke = finding.cause.choke() else panic("it was fed until this tick")
  expect inside.has(choke.beside) and grid.neighbors(choke.beside).has(choke.at)
  expect not inside.has(choke.at) and before[choke.at].is_wet() and not after[choke.at].is_wet()
  expect reach([choke.at], it => before[it].is_wet() and not inside.has(it))
    .any(it => before[it].part == :feeder)

  var joints = List<Place>(), drops = 0
  for it in reach(hollow.places, near => before[near].is_wet()) {
    if before[it].part == :feeder { joints.push(it) }
  }

  for it in reach(joints, near => before[near].part == :feeder) { drops += after[it].liquid }
  expect (finding.cause is :path_closed(_)) == (drops * 16 >= hollow.specks)
  expect finding.solid == after.sum(it => it.solid)
}

// Pours it, and compares each finding with the model. Returns how many had chokes.
fn checked_chokes(mold: Mold, seed: Int) -> Int {
  var casting = Casting.pour(mold, seed)
  unfed = casting.hollows().size
  expect casting.findings == List.filled(unfed, Finding { cause: :never_fed, solid: 0 })
  while casting.melt.pockets.any(it => it.has_feeder(casting.melt.cells)) {
    (before, known) = (copy casting.melt.cells, casting.findings.size)
    casting.tick()
    hollows = casting.hollows()
    expect casting.findings.size == hollows.size
    for k in known..hollows.size {
      expect_true(casting.findings[k], hollows[k], before, casting.melt.cells)
    }
  }

  casting.findings.size - unfed
}

type Inside = Int where 4 <= it <= 44
data Limb { is_feeder: Bool, to: (Inside, Inside), radius: Radius }
type Limbs = List<Limb> where it.size <= 6

test "in any chain of castings and feeders, each finding agrees with a slow model" (
  limbs: Limbs,
  seed: u32,
) {
  set_time_limit(360s)
  var mold = Mold(), from = vec2(24, 24)
  mold.paint(disk(from, 8), :casting)
  mold.paint(disk(vec2(24, 14), 4), :feeder)
  for limb in limbs {
    to = vec2(F32(limb.to.0), F32(limb.to.1))
    mold.paint(bar(from, to, F32(limb.radius)), if limb.is_feeder { :feeder } else { :casting })
    from = to
  }

  _ = checked_chokes(mold, seed)
}

test "two castings that lose their one feeder in the same tick each have a choke" {
  expect checked_chokes(twins_on_one_feeder(), 1) == 2
}

test "a hollow has a choke though part of it was drained as the feeder gave out" {
  expect checked_chokes(chilled_plate(), 1) == 1
}
