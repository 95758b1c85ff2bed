expect show(0) == "#f03c3c" and show(120) == "#3cf03c" and show(240) == "#3c3cf0"
expect show(60) == "#f0f03c" and show(330) == "#f03c96"

test "360 cells in a row all get different colors" {
  expect Set.of(List.filled_by(360, i => show(for_cell(CellId(i + 1))))).size == 360
}
