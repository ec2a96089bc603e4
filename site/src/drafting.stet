// Turns the pointer's strokes into changes to the mold, each of which can be undone.
import shading { Vec2, vec2 }
import extra/undo
import ./grid { Place }
import ./mold { Material, Mold }
import ./patterns { Pattern }
import ./shapes { Shape }

pub table Tool | material: Material {
  casting      | :casting
  feeder       | :feeder
  insulation   | :insulation
  chill        | :chill
  eraser       | :sand
}

// `radius` is in cells.
pub data Brush { tool: Tool, radius: F32 }

// A chill is a block, so its brush is square.
pub fn Brush.is_square(self) -> Bool { @tool == :chill }

fn Brush.shape_at(self, point: Vec2) -> Shape {
  if @is_square() { :block(point, vec2(@radius, @radius)) } else { shapes.disk(point, @radius) }
}

// A mold, and the pattern that it started from.
pub data Draft { pattern: Pattern, mold: Mold }

fn Draft.is_her_own(self) -> Bool {
  @pattern == :your_own or (@mold != @pattern.mold() and @mold != @pattern.cured())
}

// `erases` is the strongest material that the eraser takes in this stroke.
data Stroke { brush: Brush, last: Vec2, erases: Material, before: Draft, has_painted: Bool = false }

// What Undo goes back to.
data Step { draft: Draft, follows_stroke: Bool }

// What an Undo has taken back. A swap is any change of the whole mold for another.
pub type Undone = nothing | stroke | swap

// `drawing` is the mold as she last left it under Your own, whichever pattern is on the bench.
// `needs_saving` is whether she has changed it since it was last taken to be saved.
// `is_from_elsewhere` is whether another tab or visit has changed it since she last did so here.
// `follows_stroke` is whether just a stroke lies between the draft and the last step of `history`.
pub type Drafting {
  pub readonly draft: Draft,
  pub readonly drawing: Mold = Mold(),
  pub readonly needs_saving: Bool = false,
  is_from_elsewhere: Bool = false,
  pub readonly follows_stroke: Bool = false,
  history: undo.History<Step>,
  stroke: Stroke? = none,
}

pub fn Drafting.new(pattern: Pattern) -> Drafting {
  Drafting {
    draft: Draft { pattern, mold: pattern.mold() },
    history: undo.History<Step>.new(max_steps: 50),
  }
}

// Whether a stroke is under way.
pub spec fn Drafting.is_stroking(self) -> Bool { @stroke is not none }

// The eraser spares the casting unless it starts there, so rigging can be scrubbed off freely.
pub fn Drafting.press(edit self, point: Vec2, brush: Brush, shown: Mold) -> ignorable Bool {
  @release()
  is_on_casting = shapes.place_at(point) is some(at) and counts_as_casting(shown, at)
  erases: Material = if is_on_casting { :casting } else { :feeder }
  @stroke = Stroke { brush, last: point, erases, before: @draft }
  @drag(point, shown)
}

// Thin casting is hard to hit, so the bare sand within two cells of it will do.
fn counts_as_casting(mold: Mold, at: Place) -> Bool {
  if mold.materials[at] != :sand { return mold.materials[at] == :casting }
  nearby = Shape.block(shapes.center_of(at), vec2(2, 2))
  nearby.places().any(near => mold.materials[near] == :casting)
}

// Dabs the brush along the way, since a quick pointer jumps many cells at a time. It paints
// the mold that's `shown`, which is an earlier one while a pour is wound back. If that changes it,
// the result is her new draft, and this returns true.
pub fn Drafting.drag(edit self, point: Vec2, shown: Mold) -> ignorable Bool {
  if edit @stroke is some(stroke) {
    var mold = shown
    dabs = ((point - stroke.last).length() * 2).ceil().to_int_clamped(1, 1000)
    for k in 1..=dabs {
      shape = stroke.brush.shape_at(stroke.last.mix(point, F32(k) / F32(dabs)))
      match stroke.brush.tool {
        :eraser => mold.erase(shape, stroke.erases)
        else => mold.paint(shape, stroke.brush.tool.material)
      }
    }

    stroke.last = point
    if mold != shown {
      (@draft.mold, stroke.has_painted) = (mold, true)
      return true
    }
  }

  false
}

pub fn Drafting.release(edit self) {
  stroke = @stroke.take() else return
  if not stroke.has_painted { return }

  // While she's wound back, she may only have made the same change sooner.
  if stroke.before != @draft { @record(stroke.before, is_stroke: true) }
  @keep(undoes_to: stroke.before.mold)
}

fn Drafting.record(edit self, take before: Draft, is_stroke: Bool = false) {
  @history.record(Step { draft: before, follows_stroke: replace(edit @follows_stroke, is_stroke) })
}

// Swaps in another draft, and takes no step of Undo.
fn Drafting.put(edit self, take other: Draft) {
  if other != @draft { (@draft, @follows_stroke) = (other, false) }
}

// Follows each change that she makes herself. If that replaces another tab's drawing, the next Undo
// has to bring that back, so it takes a step of its own unless the change `undoes_to` it anyway.
fn Drafting.keep(edit self, undoes_to: Mold? = none) {
  if @draft.pattern != :your_own { return }
  if @is_from_elsewhere and @drawing != @draft.mold and @drawing != undoes_to {
    @follows_stroke = false
    @record(Draft { pattern: :your_own, mold: @drawing })
  }

  (@drawing, @needs_saving, @is_from_elsewhere) = (@draft.mold, true, false)
}

pub fn Drafting.take_unsaved(edit self) -> Mold? {
  if replace(edit @needs_saving, false) { @drawing } else { none }
}

// Takes in what an earlier visit or another tab has saved. It isn't put on the bench until she asks
// for it.
pub fn Drafting.recall(edit self, take saved: Mold) {
  if saved != @drawing { (@drawing, @is_from_elsewhere) = (saved, true) }
}

pub fn Drafting.choose(edit self, pattern: Pattern) {
  @release()
  @load(Draft { pattern, mold: if pattern == :your_own { @drawing } else { pattern.mold() } })
}

pub fn Drafting.clear(edit self) {
  if @draft.pattern != :your_own { return }
  before = copy @draft.mold
  @load(Draft { pattern: :your_own, mold: Mold() })
  @keep(undoes_to: before)
}

// Swaps in another draft, as one step that can be undone.
pub fn Drafting.load(edit self, take other: Draft) {
  @release()
  if other != @draft { @record(replace(edit @draft, other)) }
}

// Swaps in a draft for the tour or a link. Only her own work takes a step, or a long tour would use
// them all.
pub fn Drafting.exhibit(edit self, take other: Draft) {
  @release()
  if @draft.is_her_own() { @load(other) } else { @put(other) }
}

pub fn Drafting.can_undo(self) -> Bool { @history.can_undo() }

pub fn Drafting.undo(edit self) -> ignorable Undone {
  @release()
  var step = Step { draft: @draft, follows_stroke: @follows_stroke }
  if not @history.undo(edit step) { return :nothing }

  was_under_her_own = @draft.pattern == :your_own
  undone: Undone = if @follows_stroke { :stroke } else { :swap }
  (@draft, @follows_stroke) = (step.draft, step.follows_stroke)
  if was_under_her_own {
    @keep()
  } else if @draft.pattern == :your_own {
    // This only leaves another pattern, so it doesn't take back what another tab has drawn since.
    @put(Draft { pattern: :your_own, mold: @drawing })
  }

  undone
}
