// Finds room in the picture for each hollow's label. It works in cells, and sets aside the share of
// the picture that a label needs on a phone, so one layout serves for every screen.
import shading { Vec2, vec2 }
import ./cell { room }
import ./grid
import ./report { Hollow }
import ./shapes
import ./spots { Spot }

pub const width = 56
pub const height = 9

// A choke's diamond reaches this far from its cell.
pub const choke_reach: F32 = 4.5

// Any more would hide the casting that they're about.
const most_labels = 12

// The room that's set aside for a label, which is always inside the picture.
pub data Berth { left: Int, top: Int }
  where 0 <= left <= grid.width - width and 0 <= top <= grid.height - height

pub fn Berth.center(self) -> Vec2 { vec2(F32(@left) + width / 2.0, F32(@top) + height / 2.0) }

fn Berth.is_clear_of(self, other: Berth) -> Bool {
  @left + width <= other.left
    or other.left + width <= @left
    or @top + height <= other.top
    or other.top + height <= @top
}

// `number` is its hollow's position in the list. A line runs from its berth to that hollow.
pub data Label { key number: Int, berth: Berth }

pub fn lay_out(hollows: [Hollow], spots: [Spot]) -> List<Label> {
  // Twelve always fit, none covers another, and no pocket has two.
  claim result.size == min(hollows.size, 12)
  claim every k, label in result {
    0 <= label.number < hollows.size and every j in 0..k {
      result[j].number != label.number and result[j].berth.is_clear_of(label.berth)
    }
  }

  // Only the smallest hollows go without.
  claim every number, hollow in hollows {
    (any label in result { label.number == number })
      or every label in result { hollows[label.number].specks >= hollow.specks }
  }

  var labels = List<Label>(), is_slot_taken = List.filled(slot_count, false)
  numbers = largest(hollows)
  for k, number in numbers {
    invariant every j, label in labels { label.number == numbers[j] }
    invariant is_slot_taken.size == slot_count and is_slot_taken.count(it => it) <= 4 * k
    invariant every n in 0..slot_count {
      is_slot_taken[n] or every label in labels { label.berth.is_clear_of(slot(n)) }
    }

    // The claims say nothing of a call that panics, so this step is what shows that twelve fit.
    prove is_slot_taken.has(false)
    spare = is_slot_taken.find(false) else panic("eleven labels can't take all the slots")
    berth = Obstacles { hollows, spots, labels }.best_berth(hollows[number].top, slot(spare))
    take_slots(edit is_slot_taken, berth)
    labels.push(Label { number, berth })
  }

  labels
}

// They're in the order that they were cut off, so that a new label doesn't move the earlier ones.
pub fn largest(hollows: [Hollow]) -> List<Int> {
  claim result.size == min(hollows.size, most_labels) and result.all_distinct(it => it)
  claim every number in result { 0 <= number < hollows.size }
  claim every number, hollow in hollows {
    result.has(number) or every other in result { hollows[other].specks >= hollow.specks }
  }

  ranked = List.filled_by(hollows.size, k => k).sorted_by(k => -hollows[k].specks)
  ranked[..min(hollows.size, most_labels)].sorted()
}

// ## There's always room

// The picture is divided into 48 slots. A berth covers at most four, so the twelfth finds one
// spare.
const slots_across = grid.width / width
const slot_count = slots_across * (grid.height / height)

fn slot(n: Int) -> Berth {
  Berth { left: n % slots_across * width, top: n / slots_across * height }
}

fn take_slots(edit is_taken: [Bool], berth: Berth) {
  proved require is_taken.size == slot_count
  claim is_taken.count(it => it) <= (old is_taken).count(it => it) + 4
  claim every n in 0..slot_count {
    is_taken[n] or (not (old is_taken)[n] and berth.is_clear_of(slot(n)))
  }

  (left, right) = (berth.left / width, min((berth.left + width - 1) / width, slots_across - 1))
  (top, bottom) = (berth.top / height, (berth.top + height - 1) / height)
  is_taken[top * slots_across + left] = true
  is_taken[top * slots_across + right] = true
  is_taken[bottom * slots_across + left] = true
  is_taken[bottom * slots_across + right] = true
}

// ## Choosing a good place

// A label's home is this far above its pocket, or below one that's at the top of the picture.
const stem = 4

// Other berths are tried at these intervals.
const step_across = 4
const step_down = 2

// It would rather move this far than do one of these things.
const hiding_a_hollow: F32 = 2000
const hiding_a_choke: F32 = 500
const hiding_a_cavity: F32 = 80
const hiding_a_line: F32 = 80
const hiding_a_spot: F32 = 25

// What's in the picture so far.
data Obstacles { hollows: [Hollow], spots: [Spot], labels: [Label] }

fn Obstacles.has_room_for(self, berth: Berth) -> Bool {
  @labels.all(it => it.berth.is_clear_of(berth))
}

fn Obstacles.best_berth(self, pocket: Vec2, spare: Berth) -> Berth {
  proved require @has_room_for(spare)
  claim @has_room_for(result)

  above = pocket.y - stem - height
  home = Berth {
    left: (pocket.x - width / 2.0).to_int_clamped(0, grid.width - width),
    top: (if above >= 0 { above } else { pocket.y.ceil() + stem }).to_int_clamped(
      0,
      grid.height - height,
    ),
  }

  var best = if @has_room_for(home) { home } else { spare }
  var least = distance(best, home) + @harm(best, pocket)
  for top in home.top % step_down..=grid.height - height by step_down {
    for left in home.left % step_across..=grid.width - width by step_across {
      berth = Berth { left, top }
      if distance(berth, home) >= least or not @has_room_for(berth) { continue }
      cost = distance(berth, home) + @harm(berth, pocket)
      if cost < least { (best, least) = (berth, cost) }
    }
  }

  best
}

fn distance(a: Berth, b: Berth) -> F32 { (a.center() - b.center()).length() }

fn Obstacles.harm(self, berth: Berth, pocket: Vec2) -> F32 {
  hidden_lines = @labels.count(
    it => it.berth.hides_line(pocket, berth) or berth.hides_line(@hollows[it.number].top, it.berth)
  )
  hiding_a_hollow * F32(@hollows.count(it => berth.hides(it.top, margin: 3)))
    + hiding_a_choke * F32(@hollows.count(it => berth.hides_choke(it)))
    + hiding_a_cavity * F32(@hollows.count(it => berth.hides_cavity(it)))
    + hiding_a_line * F32(hidden_lines)
    + hiding_a_spot * F32(@spots.count(it => berth.hides(shapes.center_of(it.at), margin: 2)))
}

pub fn Berth.hides(self, point: Vec2, margin: F32 = 0) -> Bool {
  offset = (point - @center()).abs()
  offset.x < width / 2.0 + margin and offset.y < height / 2.0 + margin
}

fn Berth.hides_choke(self, hollow: Hollow) -> Bool {
  hollow.choke is some(choke) and @hides(shapes.center_of(choke.at), margin: choke_reach)
}

// A label that has made way for a choke is tempted to drop onto the cavity under it. That's taken
// to be twice as deep as a square of its size.
fn Berth.hides_cavity(self, hollow: Hollow) -> Bool {
  side = (F32(hollow.specks) / F32(room)).sqrt()
  hollow.choke is not none and [side, 2 * side].any(depth => @hides(hollow.top + vec2(0, depth)))
}

// Whether the line from a pocket to its own berth passes under this one.
fn Berth.hides_line(self, pocket: Vec2, own: Berth) -> Bool {
  (middle, half) = ((pocket + own.center()) / 2 - @center(), (own.center() - pocket) / 2)
  middle.x.abs() < width / 2.0 + half.x.abs()
    and middle.y.abs() < height / 2.0 + half.y.abs()
    and middle.cross(half).abs() < width / 2.0 * half.y.abs() + height / 2.0 * half.x.abs()
}
