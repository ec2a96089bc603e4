import ./grid { cell_count }
import ./patterns { Pattern }
import ./tests/helpers/sketch { at }

fn read(text: Str) -> Mold? { json.try_decode<Kept>(text)?.mold() }

fn saved(letters: Str) -> Text { json.fill(`{"letters": ?}`, letters) }

test "a mold comes back from its text, cell for cell" {
  drawing = each(Pattern.your_own, :ingot, :flywheel).cured()
  expect read(json.encode(Kept.of(drawing))) == drawing
}

test "each material is saved as the letter that it has always had" {
  start = at(3, 3)
  drawing = read(saved(".".repeat(start) + "#Fic" + ".".repeat(cell_count - start - 4)))
    else panic("that should be readable")
  expect drawing.materials[start..start + 5] == [:casting, :feeder, :insulation, :chill, :sand]
}

test "text that isn't a mold that she could have drawn can't be read" {
  half = ".".repeat(at(96, 72))
  rest = ".".repeat(cell_count - half.size - 1)
  expect read(saved("{half}#{rest}")) is not none
  for letters in ["", "{half}{rest}", "{half}##{rest}", "{half}?{rest}", "#{half}{rest}"] {
    expect read(saved(letters)) is none
  }

  expect read("nonsense") is none
}
