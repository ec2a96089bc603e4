import ./tests/helpers/sketch { at }

// A whole stroke, at size 4.
fn sweep(edit drafting: Drafting, tool: Tool, from: Vec2, to: Vec2) {
  drafting.press(from, Brush { tool, radius: 4 }, copy drafting.draft().mold)
  drafting.drag(to, copy drafting.draft().mold)
  drafting.release()
}

// A bar of casting, with a bar of feeder that carries on from its right end.
fn two_bars() -> Drafting {
  var drafting = Drafting(:your_own)
  sweep(edit drafting, :casting, vec2(20, 20), vec2(60, 20))
  sweep(edit drafting, :feeder, vec2(60, 20), vec2(100, 20))
  drafting
}

fn along_bars(drafting: Drafting) -> (Material, Material) {
  (drafting.draft().mold.materials[at(40, 20)], drafting.draft().mold.materials[at(80, 20)])
}

test "a stroke paints all the way between two places" {
  expect along_bars(two_bars()) == (:casting, :feeder)
}

test "moving the pointer paints nothing once it's released" {
  var drafting = two_bars()
  drafting.drag(vec2(100, 100), copy drafting.draft().mold)
  expect drafting.draft().mold == two_bars().draft().mold
}

test "a chill has corners, and insulation doesn't" {
  var drafting = Drafting(:your_own)
  sweep(edit drafting, :chill, vec2(20, 20), vec2(20, 20))
  sweep(edit drafting, :insulation, vec2(40, 20), vec2(40, 20))
  expect drafting.draft().mold.materials[at(23, 23)] == :chill
  expect drafting.draft().mold.materials[at(43, 20)] == :insulation
  expect drafting.draft().mold.materials[at(43, 23)] == :sand
}

test "the eraser takes the casting only if it starts on it" {
  var from_feeder = two_bars(), from_casting = two_bars()
  sweep(edit from_feeder, :eraser, vec2(100, 20), vec2(20, 20))
  sweep(edit from_casting, :eraser, vec2(20, 20), vec2(100, 20))
  expect along_bars(from_feeder) == (:casting, :sand)
  expect along_bars(from_casting) == (:sand, :sand)
}

test "undo takes back a whole stroke or a swap, and skips a stroke that changed nothing" {
  var drafting = two_bars()
  sweep(edit drafting, :chill, vec2(30, 20), vec2(40, 20))
  drafting.load(Draft { pattern: :bell, mold: Pattern.bell.mold() })
  drafting.undo()
  expect drafting.draft().pattern == :your_own
  expect along_bars(drafting) == (:casting, :feeder)
  drafting.undo()
  expect along_bars(drafting) == (:casting, :sand)
  drafting.undo()
  expect drafting.draft().mold == Mold() and not drafting.can_undo()
}

// ## Two tabs

type Column = Int where 1 <= it <= 3
type Turn = dab(Column) | erase(Column) | clear | undo | your_own | bell | tour
type Turns = List<(Bool, Turn)> where it.size <= 24

fn take_turn(edit tab: Drafting, turn: Turn) {
  match turn {
    :dab(x) => sweep(edit tab, :casting, vec2(F32(x * 20), 9), vec2(F32(x * 20), 9))
    :erase(x) => sweep(edit tab, :eraser, vec2(F32(x * 20), 9), vec2(F32(x * 20), 9))
    :clear => tab.clear()
    :undo => tab.undo()
    :your_own => tab.choose(:your_own)
    :bell => tab.load(Draft { pattern: :bell, mold: Mold() })
    :tour => tab.exhibit(Draft { pattern: :ingot, mold: Mold() })
  }
}

// Only an Undo of this tab's own work may replace what's kept for good, as there's no Redo.
test "whatever two tabs do, one Undo brings back the kept drawing that a change has replaced" (
  turns: Turns,
) {
  set_time_limit(360s)
  var tabs = [Drafting(:your_own), Drafting(:your_own)], kept = Mold(), is_news = [false, false]
  for (is_first, turn) in turns {
    (this, other) = if is_first { (0, 1) } else { (1, 0) }
    take_turn(edit tabs[this], turn)
    saved = tabs[this].take_unsaved() else continue
    if saved != kept {
      if turn != :undo or is_news[this] {
        var trial = copy tabs[this]
        trial.undo()
        expect trial.draft() == Draft { pattern: :your_own, mold: kept }
          and trial.take_unsaved() == kept
      }

      (kept, is_news[other]) = (saved, true)
      tabs[other].recall(saved)
    }

    is_news[this] = false
  }
}

// The places along the top row that have been dabbed.
fn dabs(mold: Mold) -> List<Int> {
  [1, 2, 3].filter(x => mold.materials[at(x * 20, 9)] == :casting)
}

test "after the other tab's drawing, Undo goes back through this tab's own steps, once each" {
  (own_turns, expected): (List<Turn>, List<List<Int>>) = each(
    ([:erase(1)], [[3], [1, 2], [1], []]),
    ([:clear], [[3], [1, 2], [1], []]),
    ([:undo], [[3], []]),
    ([:erase(1), :dab(3)], [[2], [3], [1, 2], [1], []]),
    ([:your_own, :dab(1)], [[3], [1, 2], [1], []]),
    ([:your_own, :clear], [[3], [1, 2], [1], []]),
    ([:your_own, :undo], [[3], [1], []]),
  )
  var tab = Drafting(:your_own), other = Drafting(:your_own), seen = List<List<Int>>()
  for x in [1, 2] { take_turn(edit tab, :dab(x)) }
  take_turn(edit other, :dab(3))
  tab.recall(other.drawing)
  for turn in own_turns { take_turn(edit tab, turn) }
  while tab.can_undo() and seen.size < 9 {
    tab.undo()
    expect tab.take_unsaved() == tab.draft().mold
    seen.push(dabs(tab.draft().mold))
  }

  expect seen == expected
}
