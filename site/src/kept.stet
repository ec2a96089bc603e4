// Her drawing, as the browser keeps it.
import json { Json }
import ./mold { Material, Mold }

// There's a letter for each cell, in rows from the top.
pub data Kept { letters: Text } where read_mold(letters) is not none
pub Kept is Json

// Drawings that have been saved rely on these, so they can't be changed.
table letter_for(material: Material) -> u8 {
  :sand       => '.'
  :insulation => 'i'
  :chill      => 'c'
  :feeder     => 'F'
  :casting    => '#'
}

pub fn Kept.of(drawing: Mold) -> Kept {
  // It comes back cell for cell.
  claim read_mold(result.letters) == drawing

  var letters = ""
  for material in drawing.materials { letters.push(letter_for(material)) }

  // Without this step, the claim would lean on the test that Kept's `where` makes as it runs.
  prove read_mold(letters) == drawing
  Kept { letters }
}

pub fn Kept.mold(self) -> Mold { read_mold(@letters) else panic("a Kept is always readable") }

fn read_mold(letters: [u8]) -> Mold? {
  var materials = List<Material>()
  for letter in letters {
    materials.push(try Material.all.first_where(it => letter_for(it) == letter))
  }

  Mold.of(materials)
}
