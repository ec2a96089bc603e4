import ./causes { Choke }
import ./report { Hollow }
import ./tests/helpers/sketch { at }
import ./tests/helpers/drawings { Across, Down, Places }

// Each hollow is right under its choke.
fn expect_clear(places: [(Across, Down)]) {
  chokes = places.map(((x, y)) => Choke { at: at(x, y), beside: at(x, y + 1) })
  hollows = chokes.map(it => Hollow {
    top: shapes.center_of(it.beside),
    specks: 3840,
    is_frozen: true,
    choke: it,
  })

  placed = labels.lay_out(hollows, [])
  numbered = List.filled_by(chokes.size, k => NumberedChoke {
    hollow: k,
    number: k + 1,
    at: chokes[k].at,
    anchor: 0,
  })

  tags = lay_out(numbered, hollows.map(it => it.top), placed)
  for k, tag in tags {
    center = tag.center()
    expect 4.5 <= center.x <= 187.5 and 4.5 <= center.y <= 139.5
    expect tags[..k].all(it => (it.center() - center).max_abs_component() >= 9)
    expect chokes.all(it => (shapes.center_of(it.at) - center).max_abs_component() >= 9)
    expect not placed.any(it => it.berth.hides(center, margin: 4.5))
    expect not placed.any(it => it.berth.hides(shapes.center_of(tag.choke.at)))
  }
}

test "no tag hides a choke, a label or another tag, and no label hides a choke" (places: Places) {
  set_time_limit(120s)
  expect_clear(places)
}

test "twelve hollows with the same choke have twelve tags, even in a corner" {
  place: (Across, Down) = each((3, 3), (96, 70), (188, 140))
  expect_clear(List.filled(12, place))
}

test "a tag with nothing in its way is right by its choke, and makes way for a spot" {
  choke = NumberedChoke { hollow: 0, number: 1, at: at(95, 95), anchor: 0 }
  expect lay_out([choke], [], []).map(it => it.center()) == [vec2(94.5, 85.5)]
  expect lay_out([choke], [vec2(90, 84)], []).map(it => it.center()) == [vec2(85.5, 94.5)]
}
