// Lets tests see what a foundry keeps private. Its own tests are in tests/foundry, by subject.

pub const steps_to_fill = filling_steps

// Her latest mold, and her drawing.
pub fn mold_in(shop: Foundry) -> Mold { shop.mold() }
pub fn drawing_in(shop: Foundry) -> Mold { shop.drafting.drawing }

pub fn metal_in(shop: Foundry) -> read Casting {
  if shop.metal is some(pour) { pour.casting() } else { panic("the mold is empty") }
}

pub fn is_unfinished(shop: Foundry) -> Bool { shop.metal is some(pour) and pour.stage() != :solid }
