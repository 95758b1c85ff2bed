// Splits the largest cells in many shapes, to see that no edit holds up the others for long.
import random
import ./support/timing { are_in_time, split_of }
import ./support/volumes { cell_of_shape, fragment_count, Shape }

fn scattered_groups(size: Size, edit rng: random.Rng) -> Text {
  var marks = List.filled_by(fragment_count, id => "{id}")
  rng.shuffle(edit marks)
  "{marks[..size].join(",")} {marks[size..2 * size].join(",")}"
}

fn main() -> u8 {
  var rng = random.new(1), is_late = false
  for shape in Shape.all {
    text = cell_of_shape(shape, edit rng)
    scattered = scattered_groups(500 + rng.below(4_500), edit rng)
    splits = [split_of("0 {fragment_count - 1}"), split_of("0 1"), split_of(scattered)]
    if not are_in_time(shape.name, text, splits) { is_late = true }
  }

  if is_late { 1 } else { 0 }
}
