// The mold on the bench, and the metal that's in it. This runs as Wasm, and the page holds only a
// handle to it.
import shading { Vec2 }
import ./casting { Casting }
import ./currents { Mote }
import ./drafting { Brush, Change, Draft, Drafting }
import ./entries { Entry }
import ./kept { Kept }
import ./ladle { Ladle }
import ./link
import ./marks { Marks }
import ./mold { Mold }
import ./patterns { Pattern }
import ./report { Ledger, Report, Slider, Stage }
import ./samples { Sample }
import ./spots { Spot }
import ./timeline { Timeline }

const filling_steps = 80
const etching_steps = 100

// The mold fills, the metal freezes, and then acid is wiped over it. `filled` and `etched` count
// the steps of the first and the last, which are only for show.
type Pour { timeline: Timeline, ladle: Ladle, filled: Int = 0, etched: Int = 0 }

fn Pour.new(mold: Mold, seed: u32) -> Pour {
  proved require mold.materials.has(:casting)

  Pour { timeline: Timeline(mold, seed), ladle: Ladle.over(mold) }
}

fn Pour.casting(self) -> read Casting { @timeline.casting() }

// The marks are shown only while there's no metal.
pub unique type Foundry { drafting: Drafting, metal: Pour? = none, marks: Marks = Marks {} }

// All that's needed to draw a frame. `filled` and `etched` run from 0 to 1.
pub data Snapshot {
  cells: List<F32>,
  spots: List<Spot> = [],
  motes: List<Mote> = [],
  ladle: Ladle = Ladle {},
  filled: F32 = 0,
  etched: F32 = 0,
}

export fn open(pattern: Pattern) -> Foundry { Foundry { drafting: Drafting(pattern) } }

// Her latest mold, and the one in the picture. They differ only while a pour is wound back.
fn Foundry.mold(self) -> read Mold { @drafting.draft().mold }

fn Foundry.shown_mold(self) -> Mold {
  if @metal is some(pour) { pour.timeline.mold() } else { @mold() }
}

fn Foundry.pattern(self) -> Pattern { @drafting.draft().pattern }

// There's no pour on the bench, and nothing that one has left.
spec fn Foundry.is_unmarked(self) -> Bool {
  @metal is none
    and @marks.spots.is_empty()
    and @marks.chokes.is_empty()
    and every cavity in @marks.cavities { cavity == 0 }
}

// ## Taking orders

// Points are in cells.
pub type Order =
  | choose(pattern: Pattern)
  | cure
  | exhibit(pattern: Pattern, is_cured: Bool)
  | press(point: Vec2, brush: Brush)
  | drag(point: Vec2)
  | release
  | clear
  | undo
  | recall(saved: Kept)
  | open_link(fragment: Text)
  | pour(seed: u32)
  | wind(moment: Size)

export fn Foundry.obey(edit self, order: Order) {
  // Her drawing is changed or saved only under Your own, and there only by a stroke, Clear or Undo.
  spec is_her_change =
    old @pattern() == :your_own and (old @drafting.is_stroking() or order is :clear | :undo)
  claim is_her_change or @drafting.needs_saving == old @drafting.needs_saving
  claim order is :recall(_)
    or @drafting.drawing == old @drafting.drawing
    or (is_her_change and @drafting.needs_saving)

  // Your own brings it back, unpoured.
  claim if order == :choose(:your_own) { @mold() == @drafting.drawing and @metal is none }

  // Looking back never changes her drawing, what's kept, or Undo.
  claim if order is :wind(_) { identical(@drafting, old @drafting) }

  // Marks never pass to another casting, unless it's by a stroke or the Undo of one.
  claim order is :press(_, _) | :drag(_)
    or (order == :undo and old @drafting.would_undo_stroke())
    or @mold().has_same_casting(old @mold())
    or @is_unmarked()

  // A link puts its mold on the bench, unpoured and unmarked. A damaged one leaves the bench alone.
  claim if order is :open_link(fragment) {
    if link.read(fragment) is some(sent) {
      @drafting.draft() == sent and @is_unmarked()
    } else {
      identical(@drafting, old @drafting) and identical(@metal, old @metal)
    }
  }

  match order {
    :choose(pattern) => @follow(@drafting.choose(pattern))
    :cure => @follow(@drafting.cure())
    :exhibit(pattern, is_cured) => @follow(@drafting.exhibit(Draft.of(pattern, is_cured: is_cured)))
    :press(point, brush) => @follow(@drafting.press(point, brush, @shown_mold()))
    :drag(point) => @follow(@drafting.drag(point, @shown_mold()))
    :release => @drafting.release()
    :clear => @follow(@drafting.clear())
    :undo => @follow(@drafting.undo())
    :recall(saved) => @drafting.recall(saved.mold())
    :open_link(fragment) => if link.read(fragment) is some(sent) {
      @follow(@drafting.open_link(sent))
    }
    :pour(seed) => if @mold().materials.has(:casting) { @metal = Pour(@mold(), seed) }
    :wind(moment) => if edit @metal is some(pour) { pour.wind(moment) }
  }
}

// Brings the pour and the marks into line with a change to the mold, as `marks.what_stays` has it.
fn Foundry.follow(edit self, change: Change?) {
  stays = marks.what_stays(change else return)
  mold = @drafting.draft().mold
  if stays.pour and edit @metal is some(pour) and pour.take_on(mold) { return }

  var ended = @metal.take()
  if stays.marks {
    if edit ended is some(pour) { @marks = pour.leave_marks() }
    @marks.trim_to(mold)
  } else {
    @marks = Marks {}
  }
}

// A casting that's still freezing at the moment shown carries on from there with new chills and
// insulation. Any other change calls for a new pour, and then this returns false.
fn Pour.take_on(edit self, mold: Mold) -> Bool {
  if @casting().is_solid() or not @casting().fits(mold) { return @timeline.mold() == mold }
  @timeline.refit(mold)
  true
}

// They're those of the latest moment, whichever is shown.
fn Pour.leave_marks(edit self) -> Marks {
  @timeline.reach_latest()
  Marks.of(@timeline.latest(), @entries())
}

// The slider may still be that of a pour whose later moments have just been dropped.
fn Pour.wind(edit self, moment: Size) {
  if moment <= @timeline.latest_moment() { @timeline.wind(moment) }
}

// Her drawing, if she has changed it since this was last called.
export fn Foundry.take_unsaved(edit self) -> Kept? { @drafting.take_unsaved().map(Kept.of) }

// What follows the `#` in a link to her latest mold. There's none without a casting.
export fn Foundry.link(self) -> Text? {
  claim (result is not none) == @mold().materials.has(:casting)
  claim if result is some(fragment) {
    link.read(fragment) is some(opened)
      and opened.mold == @mold()
      and opened.pattern == if @pattern().has_cure() { @pattern() } else { :sent }
  }

  if @mold().materials.has(:casting) { link.write(@drafting.draft()) } else { none }
}

// ## Passing time

// At its usual speed, the page calls this 60 times a second.
export fn Foundry.step(edit self) {
  if edit @metal is some(pour) {
    match pour.stage() {
      :filling => pour.filled += 1
      :freezing => {
        pour.timeline.step()

        // A replay ends with the acid too.
        if pour.stage() == :solid { pour.etched = 0 }
      }
      else => pour.etched = min(pour.etched + 1, etching_steps)
    }
  }
}

// After winding, it takes some steps for the metal to reach the moment on the slider.
export fn Foundry.is_catching_up(self) -> Bool {
  @metal is some(pour) and pour.timeline.is_catching_up()
}

fn Pour.stage(self) -> Stage {
  if @filled < filling_steps {
    :filling
  } else if @casting().is_solid() {
    :solid
  } else {
    :freezing
  }
}

// ## Looking

fn Pour.spots(self) -> List<Spot> {
  if @casting().is_solid() { spots.find(@casting()) } else { [] }
}

fn Pour.entries(self) -> List<Entry> {
  if @stage() == :filling { [] } else { entries.list(@timeline) }
}

// There's none until the mold is full.
export fn Foundry.slider(self) -> Slider? {
  pour = try @metal
  if pour.stage() == :filling { return none }
  Slider {
    moment: pour.timeline.moment,
    latest: pour.timeline.latest_moment(),
    percent_solid: report.percent_solid(pour.timeline.solid_drops(), pour.casting()),
  }
}

export fn Foundry.report(self) -> Report {
  claim if @metal is some(pour) {
    result.is_true_of(pour.casting())
  } else {
    result.stage == :empty and result.hollows.is_empty()
  }

  plan = Report { ..Report.of_mold(@mold()), pattern: @pattern(), can_undo: @drafting.can_undo() }
  pour = @metal else return Report { ..plan, spots: @marks.spots, chokes: @marks.chokes }
  listed = pour.entries()
  Report {
    ..plan,
    stage: pour.stage(),
    ledger: Ledger.of(pour.casting()),
    hollows: if pour.stage() == :filling { [] } else { report.hollows(pour.casting()) },
    spots: pour.spots(),
    chokes: entries.chokes(listed, pour.timeline.latest()),
    entries: listed,
    has_starved: not pour.casting().feeding.starvations.is_empty(),
    foretold: pour.casting().feeding.starvations.sum(it => it.specks),
  }
}

export fn Foundry.snapshot(self) -> Snapshot {
  // Every pocket that was cut off can be seen in the solid casting, however small it is.
  claim if @metal is some(pour) and pour.casting().is_solid() {
    spots.show_all_of(result.spots, pour.casting())
  }

  mold = @shown_mold()
  materials = mold.materials
  pour = @metal else return Snapshot {
    cells: samples.write(at => Sample.of_mold(materials[at], @marks.cavities[at])),
    spots: @marks.spots,
  }

  Snapshot {
    cells: samples.write(at => Sample.of_casting(materials[at], pour.casting(), at)),
    spots: pour.spots(),
    motes: pour.timeline.currents().motes,
    ladle: pour.ladle,
    filled: F32(pour.filled) / F32(filling_steps),
    etched: if pour.stage() == :solid { F32(pour.etched) / F32(etching_steps) } else { 0 },
  }
}
