// The mold on the bench, and the casting that's in it, if there is one.
import ./casting { Casting }
import ./mold { Mold }
import ./patterns { Pattern }

const ticks_per_step = 2

pub type Foundry { pub readonly mold: Mold, pub readonly casting: Casting? = none }

pub fn Foundry.new(pattern: Pattern) -> Foundry { Foundry { mold: pattern.mold() } }

pub fn Foundry.pour(edit self, seed: Int) { @casting = Casting.pour(@mold, seed) }

// The page calls this 60 times for each second that passes.
pub fn Foundry.step(edit self) {
  if edit @casting is some(casting) {
    for _ in 0..ticks_per_step {
      if not casting.is_solid() { casting.tick() }
    }
  }
}
