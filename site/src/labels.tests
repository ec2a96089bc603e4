import ./causes { Choke }
import ./tests/helpers/sketch { at }
import ./tests/helpers/drawings { Places }

fn hollow_at(x: Int, y: Int) -> Hollow {
  Hollow { top: shapes.center_of(at(x, y)), specks: 3840, is_frozen: true }
}

test "a label stands above its pocket, or below it at the top of the picture" {
  placed = lay_out([hollow_at(96, 70), hollow_at(3, 3)], [])
  expect placed.map(it => it.berth) == [Berth { left: 68, top: 57 }, Berth { left: 0, top: 8 }]
}

test "a label keeps off a pinhole's spot" {
  pinhole = Spot { at: at(100, 62), is_pinhole: true }
  [label] = lay_out([hollow_at(96, 70)], [pinhole]) else panic("there's one hollow")

  // It has moved up from 57, and ends at 60.
  expect label.berth == Berth { left: 68, top: 51 }
}

test "a label keeps off a choke, and doesn't drop onto its own cavity instead" {
  choke = Choke { at: at(96, 62), beside: at(96, 63) }
  hub = Hollow { ..hollow_at(96, 72), specks: 54 * room, choke }
  overhead = Spot { at: at(96, 52), is_pinhole: true }
  [label] = lay_out([hub], [overhead]) else panic("there's one hollow")
  for y in 59..=86 { expect not label.berth.hides(vec2(96.5, F32(y))) }
}

test "the lines of three labels side by side pass under none of the others" {
  hollows = [hollow_at(84, 68), hollow_at(96, 68), hollow_at(108, 68)]
  placed = lay_out(hollows, [])
  for label in placed {
    for k in 0..=100 {
      point = hollows[label.number].top.mix(label.berth.center(), F32(k) / 100)
      expect placed.all(other => other == label or not other.berth.hides(point))
    }
  }
}

test "no label hides a hollow, wherever twelve of them are" (places: Places) {
  hollows = places.map(((x, y)) => hollow_at(x, y))
  for label in lay_out(hollows, []) { expect not hollows.any(it => label.berth.hides(it.top)) }
}
