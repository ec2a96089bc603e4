import ./patterns { Pattern }

fn stream_for(edit casting: Casting, edit currents: Currents, ticks: Int) {
  for _ in 0..ticks {
    casting.tick()
    currents.step(casting)
  }
}

test "motes stream along the dumbbell's bar until it freezes, and then leave the far ball" {
  var casting = Casting.pour(Pattern.dumbbell.mold(), 1), currents = Currents(1)
  stream_for(edit casting, edit currents, 150)
  in_bar = currents.motes.filter(mote => 82 < mote.at.x < 110 and mote.age > 0.05)
  expect in_bar.size > 2 and in_bar.all(mote => mote.velocity.x > mote.velocity.y.abs())

  stream_for(edit casting, edit currents, 400)
  expect currents.motes.size > 50 and currents.motes.all(mote => mote.at.x < 96)
}
