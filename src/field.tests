fn walked(field: [Row]) -> Text {
  path(field).map(plot => "{plot.row},{plot.column}").join(" ")
}

test "the path turns at the end of each row" {
  expect walked(["...", "...", ".."]) == "1,1 1,2 1,3 2,3 2,2 2,1 3,1 3,2"
}

test "the path skips unusable ground" { expect walked([".#.", " .."]) == "1,1 1,3 2,3 2,2" }

test "the path doesn't turn in an alley" {
  expect walked(["..", "##", "", ".."]) == "1,1 1,2 4,2 4,1"
}

test "the path leaves out no usable plot" (ground: List<List<Bool>>) {
  field = ground.map(row => Row(row.map(is_good => if is_good { "." } else { "#" }).join("")))
  expect path(field).size == ground.sum(row => row.count(is_good => is_good))
}
