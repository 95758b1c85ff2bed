// Volumes, and parts of them, that several scripts use.
import random

pub const sample: [u8] = embed "../../sample/volume.txt"

pub const fragment_count = 100_000  // in the largest volume

pub fn lines(from: Int, to: Int, line: fn(Int) -> Text) -> Text {
  List.filled_by(to - from, i => "{line(from + i)}\n").join("")
}

// Two chains of `length` fragments, which count up from `first`, and the many weak links between
// them.
pub fn two_chains(first: Int, length: Int) -> (Text, List<Text>) {
  var text = "threshold 0.000001\n", weak = List<Text>()
  for a in first..first + length {
    if a > first {
      text.add("link {a - 1} {a} 1\nlink {a + length - 1} {a + length} 1\n")
    }

    for b in a + length..min(a + 8, first + length) + length {
      text.add("link {a} {b} 0.000001\n")
      weak.push("{a}-{b}")
    }
  }

  (text, weak)
}

pub type Shape = chain | band | sheet | star | tree | spiny_branch | side_by_side

// Returns a fragment's links to lower ones, with their scores in millionths.
fn links_below(shape: Shape, id: Int, edit rng: random.Rng) -> List<(Int, Int)> {
  (score, other_score) = (500_000 + rng.below(500_000), 500_000 + rng.below(500_000))
  links: List<(Int, Int)> = match shape {
    :chain => [(id - 1, score)]
    :band => [(id - 1, score), (id - 5, other_score)]
    :sheet => [(id - 1, score), (id - 316, other_score)]
    :star => [(0, score)]
    :tree => [(max(id - 1 - rng.below(20), 0), score)]
    :spiny_branch => if id % 2 == 0 { [(id - 2, 500_000 + id)] } else { [(id - 1, 700_000)] }
    :side_by_side => [(id - 2, 999_999), (id - 1, 1 + rng.below(10))]
  }

  links.filter(((other, _)) => other >= 0)
}

// Returns a volume that is one cell of the largest size.
pub fn cell_of_shape(shape: Shape, edit rng: random.Rng) -> Text {
  var text = "threshold 0.000001\n"
  for id in 1..fragment_count {
    for (other, score) in links_below(shape, id, edit rng) {
      text.add("link {other} {id} 0.{score.zero_pad(6)}\n")
    }
  }

  text
}
