// Finds room beside each choke for a tag with its entry's number. Like a label, a tag is given the
// share of the picture that it needs on a phone.
import shading { Vec2, vec2 }
import ./entries { NumberedChoke }
import ./grid
import ./labels { Label }
import ./shapes

// The picture is divided into square slots of this many cells, and each tag has one to itself.
pub const size = 9
const slots_across = grid.width / size
const slot_count = slots_across * (grid.height / size)

// It would rather move this far than do one of these things.
const hiding_a_choke: F32 = 2000
const hiding_a_label: F32 = 200
const hiding_a_pocket: F32 = 25

pub data Tag { choke: NumberedChoke, slot: Int }

pub fn Tag.center(self) -> Vec2 { center_of(@slot) }

fn center_of(slot: Int) -> Vec2 {
  (vec2(F32(slot % slots_across), F32(slot / slots_across)) + 0.5) * size
}

// `starved` has a point in each pocket that's labeled or has a spot.
pub fn lay_out(chokes: [NumberedChoke], starved: [Vec2], placed: [Label]) -> List<Tag> {
  // Each choke has a tag, and no two share a slot, even if two hollows have the same choke.
  claim result.map(it => it.choke) == chokes and result.all_distinct(it => it.slot)

  var tags = List<Tag>(), free = List.filled_by(slot_count, slot => slot)
  for choke in chokes {
    slot = free.min_by(it => cost(center_of(it), choke, chokes, starved, placed))
      else panic("there are far more slots than entries")
    free.retain(it => it != slot)
    tags.push(Tag { choke, slot })
  }

  tags
}

fn cost(
  center: Vec2,
  own: NumberedChoke,
  chokes: [NumberedChoke],
  starved: [Vec2],
  placed: [Label],
) -> F32 {
  (center - shapes.center_of(own.at)).length()
    + hiding_a_choke * F32(chokes.count(it => is_near(center, shapes.center_of(it.at))))
    + hiding_a_label * F32(placed.count(it => it.berth.hides(center, margin: size / 2.0)))
    + hiding_a_pocket * F32(starved.count(it => is_near(center, it)))
}

fn is_near(center: Vec2, point: Vec2) -> Bool {
  (center - point).max_abs_component() < size / 2.0 + labels.choke_reach
}
