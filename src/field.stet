// A field's outline, and the serpentine path over its usable ground.

// Rows count from 1 at the top of the outline, and columns from 1 at its left.
pub data Plot { row: Size, column: Size }

// Each character is a plot: "." is usable, and "#" or a space isn't. Rows may differ in length.
pub type Row = Text
  where it.bytes.all(mark => mark is '.' | '#' | ' '), "may hold only '.', '#' and spaces"

pub spec fn is_usable(field: [Row], plot: Plot) -> Bool {
  1 <= plot.row <= field.size
    and 1 <= plot.column <= field[plot.row - 1].size
    and field[plot.row - 1][plot.column - 1] == '.'
}

// Lists the usable plots in walking order. The path turns only after a row that has some, so an
// alley across the field doesn't send anyone back to the far end.
pub fn path(field: [Row]) -> List<Plot> {
  claim every plot in result { is_usable(field, plot) }
  claim result.all_distinct(plot => plot)

  var plots = List<Plot>(), is_rightward = true
  for at, marks in field {
    invariant plots.all_distinct(plot => plot)
    invariant every plot in plots { plot.row <= at }

    for step in 0..marks.size {
      invariant plots.all_distinct(plot => plot)
      invariant every plot in plots {
        is_passed = if is_rightward { plot.column <= step } else { plot.column > marks.size - step }
        plot.row <= at or (plot.row == at + 1 and is_passed)
      }

      column = if is_rightward { step + 1 } else { marks.size - step }
      if marks[column - 1] == '.' { plots.push(Plot { row: at + 1, column }) }
    }

    if marks.has('.') { is_rightward = not is_rightward }
  }

  plots
}
