import ./cell { room }
import ./shapes { box }
import ./sketch { at }

fn finish(edit casting: Casting) {
  while not casting.is_solid() {
    casting.tick()
    expect casting.ticks < 5000
  }
}

fn block() -> Mold {
  var mold = Mold()
  mold.paint(box(20, 20, 44, 44), :casting)
  mold
}

test "a block with no feeder freezes from the walls in, around a hollow above its middle" {
  var casting = Casting.pour(block(), 1)
  finish(edit casting)
  cells = casting.melt.cells
  expect cells.sum(it => it.cavity) == 24 * 24 * room / 16
  expect cells[at(32, 27)].cavity > room / 2 and cells[at(32, 38)].cavity == 0
  expect casting.frozen_at[at(21, 32)] < casting.frozen_at[at(26, 32)]
  expect casting.frozen_at[at(26, 32)] < casting.frozen_at[at(31, 33)]
}
