import ./helpers { sample_after }

test "an edit's excerpts of any size fit together, and just the last one says that it's last" {
  state = sample_after([
    "SPLIT 1,2 4,c2",
    "MERGE 9 10",
    "SCORE 1 2 0.5",
    "UNDO 1",
    "SPLIT 1 10",
    "WITHDRAW 5",
  ])
  (id, size) = (EditId(each(1..7)), each(1..16))

  var joined = "", start = 0
  loop {
    part = excerpt_of_edit(state, id, start, start + size)
    expect part.text != ""
    joined.add(part.text)
    if part.is_last() { break }
    start += size
  }

  expect joined == describe_edit(state, id)
}
