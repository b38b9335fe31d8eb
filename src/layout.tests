import ./design { Entry }
import ./field { Row }

// Each letter is an entry.
fn design_of(letters: Str, rows: [Row], blocks: Size? = none) -> Design {
  Design {
    name: "test",
    seed: "0123456789abcdef",
    entries: letters.char_list().map(letter => Entry { name: "{letter}" }),
    field: copy rows,
    blocks,
  }
}

// Returns the outline with each planted plot replaced by its variety's letter.
fn map_of(design: Design) -> List<Text> {
  var rows = design.field.map(row => copy row.bytes)
  for planting in derive(design).plantings {
    rows[planting.plot.row - 1][planting.plot.column - 1] = design.entries[planting.entry].name[0]
  }

  rows.map(row => row.utf8_lossy())
}

// If this fails, the change would move the varieties of trials that are already sown.
test "a seed always gives the same layout" {
  expect map_of(design_of("ABCD", [".....", "..#..", "....."])) == ["ABDCC", "BD#BA", "DAC.."]
}

test "the order of the entries and the trial's name don't move anything" {
  rows: List<Row> = ["......", "......"]
  expect map_of(Design { ..design_of("DBAC", rows), name: "other" })
    == map_of(design_of("ABCD", rows))
}

test "blocks follow one another along the path" {
  laid_out = derive(design_of("ABC", ["....", "....", "..."]))
  expect laid_out.plantings.map(planting => planting.block) == [0, 0, 0, 1, 1, 1, 2, 2, 2]
}

test "ground is left over when fewer blocks are asked for than fit" {
  expect map_of(design_of("AB", ["..", ".."], blocks: 1))[1] == ".."
}

test "a field that's too small is refused" {
  expect derive(design_of("ABC", ["..#"])) fails :too_small(0)
  expect derive(design_of("A", [])) fails :too_small(0)
  expect derive(design_of("AB", ["....."], blocks: 3)) fails :too_small(2)
}
