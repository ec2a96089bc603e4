import shading { vec2 }
import ./patterns { Pattern }

test "the stream falls into the first of two feeders, and not between them" {
  expect Ladle.over(Pattern.dumbbell.cured()) == Ladle { mouth: vec2(49.5, 15.5), floor: 125 }
}
