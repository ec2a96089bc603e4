// The page's state: the foundry, and what the apprentice has in her hand.
import shading { Vec2 }
import ../drafting { Brush, Tool }
import ../foundry { Foundry, Order }
import ../patterns { Pattern }
import ../report { Report }

pub table Speed | steps_per_second: F64 {
  paused        | 0.0
  normal        | 60.0
  fast          | 300.0
}

pub const first_pattern = Pattern.dumbbell

// A frame stops stepping after this long, so a slow machine falls behind and doesn't stutter.
const most_work = 14ms

// A var can't hold the foundry, so orders wait here for the next frame.
var orders: List<Order> = []
var steps_due = 0.0
var is_pressed = false

pub var latest = Report { pattern: first_pattern }
pub var speed = Speed.normal
pub var shows_order = false
pub var brush = Brush { tool: :chill, radius: 6 }

// In cells, while it's over the mold.
pub var pointer: Vec2? = none

pub fn advance(edit shop: Foundry, seconds: F64) {
  for order in replace(edit @orders, []) { shop.obey(order) }

  started = Clock.monotonic()
  @steps_due += seconds * @speed.steps_per_second
  while @steps_due >= 1.0 {
    @steps_due -= 1.0
    if Clock.monotonic() - started < most_work { shop.step() }
  }

  @latest = shop.report()
}

pub fn choose(chosen: Pattern) {
  @orders.push(:choose(chosen))
  if chosen == :blank { pick_up(:casting) }
}

pub fn show_cure() {
  @orders.push(:cure)
  pour()
}

pub fn pour() {
  @orders.push(:pour(u32(Random.below(1_000_000))))
  if @speed == :paused { @speed = :normal }
}

pub fn undo() { @orders.push(:undo) }

// Pressing a speed's button again goes back to the usual speed.
pub fn toggle_speed(chosen: Speed) {
  @speed = if @speed == chosen { :normal } else { chosen }
}

pub fn toggle_order() { @shows_order = not @shows_order }

pub fn pick_up(tool: Tool) { @brush.tool = tool }
pub fn resize_brush(radius: Int) { @brush.radius = F32(radius) }

pub fn press(point: Vec2) {
  @pointer = point
  @orders.push(:press(point, @brush))
  @is_pressed = true
}

pub fn move_to(point: Vec2) {
  @pointer = point
  if @is_pressed { @orders.push(:drag(point)) }
}

pub fn release() {
  @is_pressed = false
  @orders.push(:release)
}

pub fn leave() { @pointer = none }
