// Adds up to three hubs to each of the largest shapes, to see that they make no split slow.
import random
import ./support/timing { are_in_time, split_of }
import ./support/volumes { cell_of_shape, fragment_count, Shape }

// The first few fragments become hubs, with weak links to all of the shape or to some of it.
fn hub_links(edit rng: random.Rng) -> Text {
  (hub_count, step) = (1 + rng.below(3), [1, 1, 10][rng.below(3)])
  (least, spread) = (step * (5 + rng.below(10)), step * [1, 20][rng.below(2)])
  var text = ""
  for hub in 1..=hub_count {
    for id in 1_000..fragment_count by step {
      text.add("link {hub} {id} 0.{(least + rng.below(spread)).zero_pad(6)}\n")
    }
  }

  text
}

fn main() -> u8 {
  var rng = random.new(1), is_late = false
  for shape in Shape.all {
    text = cell_of_shape(shape, edit rng) + hub_links(edit rng)
    (low, high) = (1_000 + rng.below(40_000), 50_000 + rng.below(50_000))
    if not are_in_time(shape.name, text, [split_of("{low} {high}")]) { is_late = true }
  }

  if is_late { 1 } else { 0 }
}
