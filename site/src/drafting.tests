import ./sketch { at }

fn draw(edit drafting: Drafting, tool: Tool, from: Vec2, to: Vec2) {
  drafting.press(from, Brush { tool, radius: 4 }, copy drafting.draft.mold)
  drafting.drag(to, copy drafting.draft.mold)
  drafting.release()
}

// A bar of casting, with a bar of feeder that carries on from its right end.
fn two_bars() -> Drafting {
  var drafting = Drafting(:blank)
  draw(edit drafting, :casting, vec2(20, 20), vec2(60, 20))
  draw(edit drafting, :feeder, vec2(60, 20), vec2(100, 20))
  drafting
}

fn along_bars(drafting: Drafting) -> (Material, Material) {
  (drafting.draft.mold.materials[at(40, 20)], drafting.draft.mold.materials[at(80, 20)])
}

test "a stroke paints all the way between two places" {
  expect along_bars(two_bars()) == (:casting, :feeder)
}

test "moving the pointer paints nothing once it's released" {
  var drafting = two_bars()
  drafting.drag(vec2(100, 100), copy drafting.draft.mold)
  expect drafting.draft.mold == two_bars().draft.mold
}

test "a chill has corners, and insulation doesn't" {
  var drafting = Drafting(:blank)
  draw(edit drafting, :chill, vec2(20, 20), vec2(20, 20))
  draw(edit drafting, :insulation, vec2(40, 20), vec2(40, 20))
  expect drafting.draft.mold.materials[at(23, 23)] == :chill
  expect drafting.draft.mold.materials[at(43, 20)] == :insulation
  expect drafting.draft.mold.materials[at(43, 23)] == :sand
}

test "the eraser takes the casting only if it starts on it" {
  var from_feeder = two_bars(), from_casting = two_bars()
  draw(edit from_feeder, :eraser, vec2(100, 20), vec2(20, 20))
  draw(edit from_casting, :eraser, vec2(20, 20), vec2(100, 20))
  expect along_bars(from_feeder) == (:casting, :sand)
  expect along_bars(from_casting) == (:sand, :sand)
}

test "undo takes back a whole stroke or a load, and skips a stroke that changed nothing" {
  var drafting = two_bars()
  draw(edit drafting, :chill, vec2(30, 20), vec2(40, 20))
  drafting.load(Draft { pattern: :bell, mold: Pattern.bell.mold() })
  drafting.undo()
  expect drafting.draft.pattern == :blank
  expect along_bars(drafting) == (:casting, :feeder)
  drafting.undo()
  expect along_bars(drafting) == (:casting, :sand)
  drafting.undo()
  expect drafting.draft.mold == Mold() and not drafting.can_undo()
}
