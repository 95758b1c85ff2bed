import random

test "a volume has the fragments that its lines name" {
  volume = parse("# A comment\nthreshold 0.7\n\nlink 9 2 0.25  # weak\r\nfragment 5\nfragment 2\n")
  expect volume.threshold == 0.7
  expect volume.fragments.keys().map(id => Int(id)).sorted() == [2, 5, 9]
  expect volume.links.size == 1 and volume.links.get((FragmentId(2), FragmentId(9))) == 0.25
}

test "a bad line is reported with its number" {
  for (line, expected) in [
    ("1 2 0.5", Problem.unknown_line),
    ("link 3 4", :unknown_line),
    ("fragment -1", :bad_fragment),
    ("fragment 9223372036854775808", :bad_fragment),
    ("link 3 4 1.000001", :bad_score),
    ("link 3 4 -0.1", :bad_score),
    ("link 3 4 0.1234567", :bad_score),
    ("threshold 0", :no_threshold),
    ("link 3 3 0.5", :self_link),
    ("link 2 1 0.5", :repeated),
  ] {
    expect parse("link 1 2 0.5\n{line}") fails InvalidLine { line_number: 2, problem }
      and problem == expected
  }
}

test "every link in a file is loaded, or its first bad line is reported by number" (seed: u32) {
  var rng = random.new(seed), text = "", links = Map<Pair, Score>(), first_bad: Int? = none
  line_count = rng.below(12)
  for number in 1..=line_count {
    var line: Text = ["", " ", "\t"][rng.below(3)]
    match rng.below(12) {
      0 => {
        line.add("link {number} 0")
        first_bad = first_bad else number
      }
      1..=7 => {
        line.add("link {number} 0 0.5")
        links[(FragmentId(0), FragmentId(number))] = 0.5
      }
      else => {}
    }

    line.add(["", "#", " # link 98 99 1"][rng.below(3)])
    line.add(["\n", "\r\n", "\r", ""][rng.below(if number == line_count { 4 } else { 3 })])

    // After a CR, an LF is the rest of the same line end.
    text.add(if text.ends_with("\r") and line == "\n" { "\r\n" } else { line })
  }

  if first_bad is some(expected) {
    expect parse(text) fails InvalidLine { line_number, .. } and line_number == expected
  } else {
    expect parse(text).links == links
  }
}

test "a volume can't have too many fragments" {
  var text = ""
  for id in 0..=max_fragments { text.add("fragment {id}\n") }
  expect parse(text) fails InvalidLine { line_number: 100_001, problem: :too_large }
}

test "a volume can't have too many links" {
  set_time_limit(120s)
  var text = ""
  for i in 0..=500_000 { text.add("link {i / 1_000} {1_000 + i % 1_000} 1\n") }
  expect parse(text) fails InvalidLine { line_number: 500_001, problem: :too_large }
}
