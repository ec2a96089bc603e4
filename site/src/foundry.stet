// The mold on the bench, and the casting that's in it, if there is one. This runs as Wasm, and the
// page holds only a handle to it.
import ./casting { Casting }
import ./mold { Mold }
import ./patterns { Pattern }
import ./samples { Sample }

const ticks_per_step = 2
const etching_steps: F32 = 100

// `etched` runs from 0 to 1 as acid is wiped across a casting that has frozen.
pub unique type Foundry { mold: Mold, casting: Casting? = none, etched: F32 = 0 }

// All that's needed to draw a frame.
pub data Snapshot { cells: List<F32>, is_poured: Bool, etched: F32 }

export fn open(pattern: Pattern) -> Foundry { Foundry { mold: pattern.mold() } }

export fn Foundry.pour(edit self, seed: Int) {
  (@casting, @etched) = (Casting.pour(@mold, seed), 0)
}

// The page calls this 60 times for each second that passes.
export fn Foundry.step(edit self) {
  if edit @casting is some(casting) {
    for _ in 0..ticks_per_step {
      if not casting.is_solid() { casting.tick() }
    }

    if casting.is_solid() { @etched = min(@etched + 1 / etching_steps, 1) }
  }
}

export fn Foundry.snapshot(self) -> Snapshot {
  cells = if @casting is some(casting) {
    samples.write(at => Sample.of_casting(@mold.materials[at], casting, at))
  } else {
    samples.write(at => Sample.of_mold(@mold.materials[at]))
  }

  Snapshot { cells, is_poured: @casting is not none, etched: @etched }
}
