// Turns the pointer's strokes into changes to the mold, each of which can be undone.
import shading { Vec2, vec2 }
import extra/undo
import ./grid { Place }
import ./mold { Material, Mold }
import ./patterns { Pattern }
import ./shapes { Shape }

pub table Tool | material: Material {
  casting      | :casting
  feeder       | :feeder
  insulation   | :insulation
  chill        | :chill
  eraser       | :sand
}

// `radius` is in cells.
pub data Brush { tool: Tool, radius: F32 }

// A chill is a block, so its brush is square.
pub fn Brush.is_square(self) -> Bool { @tool == :chill }

fn Brush.shape_at(self, point: Vec2) -> Shape {
  if @is_square() { :block(point, vec2(@radius, @radius)) } else { shapes.disk(point, @radius) }
}

// A mold, and the pattern that it started from.
pub data Draft { pattern: Pattern, mold: Mold }

pub fn Draft.of(pattern: Pattern, is_cured: Bool = false) -> Draft {
  Draft { pattern, mold: if is_cured { pattern.cured() } else { pattern.mold() } }
}

// It's under Your own, or it isn't just a pattern or its cure.
fn Draft.has_her_work(self) -> Bool {
  @pattern == :your_own or (@mold != @pattern.mold() and @mold != @pattern.cured())
}

// The first of these that differs between two drafts. It's `rigging` even if they're the same.
pub type Difference = casting | pattern | rigging

fn Draft.difference_from(self, other: Draft) -> Difference {
  if not @mold.has_same_casting(other.mold) { return :casting }
  if @pattern != other.pattern { :pattern } else { :rigging }
}

// How the draft has been changed. A swap puts a whole draft in its place, as a link does too. The
// Undo of a stroke counts as a stroke.
pub type Change = stroke | swap(Difference) | undo_of_swap(Difference) | link

// A draft as Undo keeps it. `follows_stroke` is whether just a stroke lies between it and the
// version before, and otherwise a swap does.
data Version { draft: Draft, follows_stroke: Bool = false }

// `erases` is the strongest material that the eraser takes in this stroke.
data Stroke {
  brush: Brush,
  last: Vec2,
  erases: Material,
  before: Version,
  has_painted: Bool = false,
}

// `drawing` is the mold as she last left it under Your own, whichever pattern is on the bench.
// `needs_saving` is whether she has changed it since it was last taken to be saved.
// `is_from_elsewhere` is whether another tab or visit has changed it since she last did so here.
pub type Drafting {
  current: Version,
  history: undo.History<Version>,
  stroke: Stroke? = none,
  pub readonly drawing: Mold = Mold(),
  pub readonly needs_saving: Bool = false,
  is_from_elsewhere: Bool = false,
}

pub fn Drafting.new(pattern: Pattern) -> Drafting {
  Drafting {
    current: Version { draft: Draft.of(pattern) },
    history: undo.History<Version>.new(max_steps: 50),
  }
}

// What's on the bench.
pub fn Drafting.draft(self) -> read Draft { @current.draft }

fn Drafting.is_under_your_own(self) -> Bool { @draft().pattern == :your_own }

// ## Strokes

// Whether a stroke is under way.
pub spec fn Drafting.is_stroking(self) -> Bool { @stroke is not none }

// The eraser spares the casting unless it starts there, so rigging can be scrubbed off freely.
pub fn Drafting.press(edit self, point: Vec2, brush: Brush, shown: Mold) -> ignorable Change? {
  @release()
  is_on_casting = shapes.place_at(point) is some(at) and counts_as_casting(shown, at)
  erases: Material = if is_on_casting { :casting } else { :feeder }
  @stroke = Stroke { brush, last: point, erases, before: @current }
  @drag(point, shown)
}

// Thin casting is hard to hit, so the bare sand within two cells of it will do.
fn counts_as_casting(mold: Mold, at: Place) -> Bool {
  if mold.materials[at] != :sand { return mold.materials[at] == :casting }
  nearby = Shape.block(shapes.center_of(at), vec2(2, 2))
  nearby.places().any(near => mold.materials[near] == :casting)
}

// Dabs the brush along the way, since a quick pointer jumps many cells at a time. It paints
// the mold that's `shown`, which is an earlier one while a pour is wound back. If that changes it,
// the result is her new draft.
pub fn Drafting.drag(edit self, point: Vec2, shown: Mold) -> ignorable Change? {
  if edit @stroke is some(stroke) {
    var mold = shown
    dabs = ((point - stroke.last).length() * 2).ceil().to_int_clamped(1, 1000)
    for k in 1..=dabs {
      shape = stroke.brush.shape_at(stroke.last.mix(point, F32(k) / F32(dabs)))
      match stroke.brush.tool {
        :eraser => mold.erase(shape, stroke.erases)
        else => mold.paint(shape, stroke.brush.tool.material)
      }
    }

    stroke.last = point
    if mold != shown {
      (@current.draft.mold, stroke.has_painted) = (mold, true)
      return :stroke
    }
  }

  none
}

pub fn Drafting.release(edit self) {
  stroke = @stroke.take() else return
  if not stroke.has_painted { return }

  // While she's wound back, she may only have made the same change sooner.
  if stroke.before.draft != @draft() {
    @history.record(stroke.before)
    @current.follows_stroke = true
  }

  if @is_under_your_own() { @finish_change(stroke.before.draft.mold) }
}

// ## Swaps

pub fn Drafting.choose(edit self, pattern: Pattern) -> ignorable Change {
  @release()
  @load(Draft { pattern, mold: if pattern == :your_own { @drawing } else { pattern.mold() } })
}

pub fn Drafting.cure(edit self) -> Change? {
  pattern = @draft().pattern
  if pattern.has_cure() { @load(Draft.of(pattern, is_cured: true)) } else { none }
}

pub fn Drafting.clear(edit self) -> ignorable Change? {
  if not @is_under_your_own() { return none }
  before = copy @draft().mold
  change = @load(Draft { pattern: :your_own, mold: Mold() })
  @finish_change(before)
  change
}

// Swaps in a draft for the tour or a link. Only her work takes a step of Undo, or a long tour would
// use them all.
pub fn Drafting.exhibit(edit self, take other: Draft) -> ignorable Change {
  @release()
  difference = other.difference_from(@draft())
  if @draft().has_her_work() { @swap_as_step(other) } else { @swap_without_step(other) }
  :swap(difference)
}

pub fn Drafting.open_link(edit self, take sent: Draft) -> Change {
  @exhibit(sent)
  :link
}

// Swaps in another draft, as one step of Undo.
pub fn Drafting.load(edit self, take other: Draft) -> ignorable Change {
  @release()
  difference = other.difference_from(@draft())
  @swap_as_step(other)
  :swap(difference)
}

fn Drafting.swap_as_step(edit self, take other: Draft) {
  if other != @draft() {
    @history.record(replace(edit @current, Version { draft: other }))
  }
}

fn Drafting.swap_without_step(edit self, take other: Draft) {
  if other != @draft() { @current = Version { draft: other } }
}

// ## Undo

pub fn Drafting.can_undo(self) -> Bool { @history.can_undo() }

// Whether a stroke is under way, or is the last thing that was done.
pub spec fn Drafting.would_undo_stroke(self) -> Bool { @is_stroking() or @current.follows_stroke }

pub fn Drafting.undo(edit self) -> ignorable Change? {
  @release()
  undone = copy @current
  was_under_your_own = @is_under_your_own()
  if not @history.undo(edit @current) { return none }

  if was_under_your_own and @is_under_your_own() {
    @add_step_to_replaced_drawing()
    @update_drawing()
  } else if @is_under_your_own() {
    // This only leaves another pattern, so it doesn't take back what another tab has drawn since.
    @swap_without_step(Draft { pattern: :your_own, mold: @drawing })
  }

  if undone.follows_stroke {
    :stroke
  } else {
    :undo_of_swap(@draft().difference_from(undone.draft))
  }
}

// ## Her drawing

// Ends a stroke or Clear that she has made under Your own, to the mold that was there `before`.
fn Drafting.finish_change(edit self, before: Mold) {
  // If she began from the drawing, Undo leads back to it already.
  if before != @drawing { @add_step_to_replaced_drawing() }
  @update_drawing()
}

// If the draft is about to replace a drawing from elsewhere, the next Undo has to bring that back.
// So it's as if that drawing had been on the bench, and the draft had been swapped in for it.
fn Drafting.add_step_to_replaced_drawing(edit self) {
  if not @is_from_elsewhere or @drawing == @draft().mold { return }
  hers = copy @draft()
  @swap_without_step(Draft { pattern: :your_own, mold: @drawing })
  @swap_as_step(hers)
}

fn Drafting.update_drawing(edit self) {
  (@drawing, @needs_saving, @is_from_elsewhere) = (@current.draft.mold, true, false)
}

pub fn Drafting.take_unsaved(edit self) -> Mold? {
  if replace(edit @needs_saving, false) { @drawing } else { none }
}

// Takes in what an earlier visit or another tab has saved. It isn't put on the bench until she asks
// for it.
pub fn Drafting.recall(edit self, take saved: Mold) {
  if saved != @drawing { (@drawing, @is_from_elsewhere) = (saved, true) }
}
