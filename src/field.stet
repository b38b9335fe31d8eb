// A field's outline, and the serpentine path over its usable ground.

// Rows count from 1 at the top of the outline, and columns from 1 at its left.
pub data Plot { row: Size, column: Size }

// Says that two plots share a side or a corner.
pub spec fn touch(a: Plot, b: Plot) -> Bool {
  a != b and -1 <= a.row - b.row <= 1 and -1 <= a.column - b.column <= 1
}

pub fn Plot.neighbors(self) -> List<Plot> {
  claim every other: Plot { result.has(other) == touch(self, other) }

  var found = List<Plot>()
  for row in max(@row - 1, 0)..@row + 2 {
    for column in max(@column - 1, 0)..@column + 2 {
      invariant every other: Plot {
        is_passed = other.row < row or (other.row == row and other.column < column)
        found.has(other) == (touch(self, other) and is_passed)
      }

      plot = Plot { row, column }
      if plot != self { found.push(plot) }
    }
  }

  found
}

// Each character is a plot: "." is usable, and "#" or a space isn't. Rows may differ in length.
pub type Row = Text
  where it.bytes.all(mark => mark is '.' | '#' | ' '), "may hold only '.', '#' and spaces"

pub spec fn is_usable(field: [Row], plot: Plot) -> Bool {
  1 <= plot.row <= field.size
    and 1 <= plot.column <= field[plot.row - 1].size
    and field[plot.row - 1][plot.column - 1] == '.'
}

// Lists the usable plots in walking order. The path turns only after a row that has some, so an
// alley across the field doesn't send anyone back to the far end.
pub fn path(field: [Row]) -> List<Plot> {
  claim every plot in result { is_usable(field, plot) }
  claim result.all_distinct(plot => plot)

  var plots = List<Plot>(), is_rightward = true
  for at, marks in field {
    for step in 0..marks.size {
      invariant every plot in plots {
        is_passed = if is_rightward { plot.column <= step } else { plot.column > marks.size - step }
        plot.row <= at or (plot.row == at + 1 and is_passed)
      }

      column = if is_rightward { step + 1 } else { marks.size - step }
      if marks[column - 1] == '.' { plots.push(Plot { row: at + 1, column }) }
    }

    if marks.has('.') { is_rightward = not is_rightward }
  }

  plots
}
