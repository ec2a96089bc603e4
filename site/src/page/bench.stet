// The page's state: the foundry, and what the apprentice has in her hand.
import router
import shading { Vec2 }
import storage
import ../drafting { Brush, Tool }
import ../entries { Entry }
import ../foundry { Foundry, Order }
import ../kept { Kept }
import ../mold { Mold }
import ../patterns { Pattern }
import ../report { Report, Slider }
import ../tour { Tour }

pub table Speed | steps_per_second: F64 {
  paused        | 0.0
  normal        | 60.0
  fast          | 300.0
}

pub const first_pattern = Pattern.dumbbell

// A frame stops stepping after this long, so a slow machine falls behind and doesn't stutter.
const most_work = 14ms

// Catching up with the slider may take more of a frame, since nothing is moving meanwhile.
const most_catching_up = 40ms

// The last picture stays for this long, so that a short wind doesn't flash the moments before it.
const longest_hold = 0.4

live kept =
  storage.slot("drawing", Kept.of(Mold()), shows_notice: false, on.outside_change: recall_drawing())

pub live is_kept_unreadable = @kept.is_unreadable
pub live has_save_failed = @kept.has_failed

// A var can't hold the foundry, so orders wait here for the task that does.
var orders: List<Order> = [:recall(@kept.value)]
var steps_due = 0.0
var seconds_behind = 0.0
var tour = Tour()

pub var latest = Report { pattern: first_pattern }
pub var slider: Slider? = none
pub var speed = Speed.normal
pub var is_touring = false
pub var shows_order = false
pub var brush = Brush { tool: :chill, radius: 6 }

// The hollow whose entry she last pressed, for as long as it's listed.
pub var singled_out: Int? = none

// What follows the `#` in a link to her latest mold. It's kept ready, since a browser only lets a
// page copy right after a press.
pub var link_fragment: Text? = none

pub live has_orders = not @orders.is_empty()
pub live can_pour = @latest.casting_area > 0

// In cells, while it's over the mold.
pub var pointer: Vec2? = none

fn recall_drawing() { @orders.push(:recall(@kept.value)) }

pub fn carry_out_orders(edit shop: Foundry) {
  if @orders.is_empty() { return }
  for order in replace(edit @orders, []) {
    shop.obey(order)
    if shop.take_unsaved() is some(drawing) { @kept.set(drawing) }
  }

  @link_fragment = shop.link()
}

// Returns false if the last picture should stay.
pub fn advance(edit shop: Foundry, seconds: F64) -> Bool {
  started = Clock.monotonic()
  while shop.is_catching_up() and Clock.monotonic() - started < most_catching_up { shop.step() }

  @steps_due += seconds * @speed.steps_per_second
  while @steps_due >= 1.0 {
    @steps_due -= 1.0
    if Clock.monotonic() - started < most_work { shop.step() }
  }

  @slider = shop.slider()
  @seconds_behind = if shop.is_catching_up() { @seconds_behind + seconds } else { 0.0 }
  if 0.0 < @seconds_behind < longest_hold { return false }

  @latest = shop.report()
  if not @latest.entries.any(it => it.hollow == @singled_out) { @singled_out = none }
  if @is_touring and @latest.stage == :solid and @speed != :paused and @tour.admire(seconds) {
    pour_for_tour()
  }

  true
}

pub fn toggle_tour() {
  @is_touring = not @is_touring
  if @is_touring { pour_for_tour() }
}

pub fn end_tour() { @is_touring = false }

fn pour_for_tour() {
  queue(@tour.order())
  start_pour()
}

fn start_pour() {
  forget_link()
  @orders.push(:pour(u32(Random.below(1_000_000))))
  if @speed == :paused { @speed = :normal }
}

// The tour ends as soon as the apprentice does anything to the mold herself.
fn give(take order: Order) {
  @is_touring = false
  forget_link()
  queue(order)
}

// Most orders may bring her drawing back or replace it, if only by ending a stroke, and a tab that
// has slept may not have heard of the latest.
fn queue(take order: Order) {
  if order is not (:drag(_) | :wind(_)) { @kept.read_again() }
  @orders.push(order)
}

pub fn open_link(fragment: Str) {
  @is_touring = false
  queue(:open_link(fragment))
}

// The address only keeps a link while the bench is as that left it. Otherwise it would be copied as
// if it had her changes, and pasting the link again would do nothing.
pub fn forget_link() {
  (path, fragment) = router.url.cut('#')
  if fragment is not none and Href.on_this_site(path) is some(page) { router.replace(page) }
}

pub fn choose(chosen: Pattern) {
  give(:choose(chosen))
  if chosen == :your_own { pick_up(:casting) }
}

pub fn show_cure() {
  give(:cure)
  start_pour()
}

pub fn pour() {
  @is_touring = false
  start_pour()
}

pub fn wind(moment: Size) {
  give(:wind(moment))
  @speed = :paused

  // The thumb stays where she has put it until the next frame.
  if edit @slider is some(it) { it.moment = moment }
}

pub fn look_into(entry: Entry) {
  wind(entry.last_fed)
  @singled_out = entry.hollow
}

pub fn clear() { give(:clear) }
pub fn undo() { give(:undo) }

// Pressing a speed's button again goes back to the usual speed.
pub fn toggle_speed(chosen: Speed) {
  @speed = if @speed == chosen { :normal } else { chosen }
}

pub fn toggle_order() { @shows_order = not @shows_order }

pub fn pick_up(tool: Tool) { @brush.tool = tool }
pub fn resize_brush(radius: Int) { @brush.radius = F32(radius) }

pub fn hover(point: Vec2) { @pointer = point }
pub fn leave() { @pointer = none }

pub fn press(point: Vec2) {
  @pointer = point
  give(:press(point, @brush))
}

pub fn drag(point: Vec2) {
  @pointer = point
  give(:drag(point))
}

pub fn release() { give(:release) }
