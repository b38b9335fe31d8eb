import ./field { Row }

table height_of(letter: Char) -> Height {
  'T'..='Z' => :tall
  'a'..='z' => :short
  else      => :medium
}

// Each letter is an entry. T to Z are tall, the other capitals medium, and small letters short.
fn design_of(letters: Str, rows: [Row], blocks: Size? = none) -> Design {
  Design {
    name: "test",
    seed: "0123456789abcdef",
    entries: letters.char_list()
      .map(letter => Entry { name: "{letter}", height: height_of(letter) }),
    field: copy rows,
    blocks,
  }
}

// Returns the outline with each planted plot replaced by its variety's letter.
fn drawing(design: Design, plantings: [Planting]) -> List<Text> {
  var rows = design.field.map(row => copy row.bytes)
  for planting in plantings {
    rows[planting.plot.row - 1][planting.plot.column - 1] = design.entries[planting.entry].name[0]
  }

  rows.map(row => row.utf8_lossy())
}

fn map_of(design: Design) -> List<Text> { drawing(design, derive(design).plantings) }

// If this fails, the change would move the varieties of trials that are already sown.
test "a seed always gives the same layout" {
  expect map_of(design_of("ABCD", [".....", "..#..", "....."])) == ["ABDCC", "BD#BA", "DAC.."]
}

test "the order of the entries and the trial's name don't move anything" {
  rows: List<Row> = ["......", "......"]
  expect map_of(Design { ..design_of("DBAC", rows), name: "other" })
    == map_of(design_of("ABCD", rows))
}

test "blocks follow one another along the path" {
  laid_out = derive(design_of("ABC", ["....", "....", "..."]))
  expect laid_out.plantings.map(planting => planting.block) == [0, 0, 0, 1, 1, 1, 2, 2, 2]
}

test "each block keeps to its stretch of the path when it has gaps and heights to keep apart" {
  set_time_limit(120s)
  design = design_of("TUab", ["......", "......", "......"], blocks: 3)
  laid_out = derive(Design { ..design, seed: "0123456789abcdef{each(0..2)}" })
  expect laid_out.block_size == 6
  expect laid_out.plantings.all(planting => planting.plot.row == planting.block + 1)
}

test "ground is left over when fewer blocks are asked for than fit" {
  expect map_of(design_of("AB", ["..", ".."], blocks: 1))[1] == ".."
}

test "a field that's too small is refused" {
  expect derive(design_of("ABC", ["..#"])) fails :too_small(0)
  expect derive(design_of("A", [])) fails :too_small(0)
  expect derive(design_of("AB", ["....."], blocks: 3)) fails :too_small(2)
}

test "a seed always gives the same layout when heights have to be kept apart" {
  expect map_of(design_of("TUMNab", ["......", "..#....", "......", "......"]))
    == ["TNUMba", "UT#NMba", "TUMbaN", "UTMbaN"]
  expect map_of(design_of("TUab", ["......", "......", "......"], blocks: 3))
    == ["ab..UT", "ab.U.T", "ab.T.U"]
}

// test/sown.py has more of these, which need the optimized build.
test "a seed always gives the same layout to 40 entries in 4 blocks, with only two of them medium" {
  set_time_limit(120s)
  heights =
    List.filled(19, Height.tall) + List.filled(2, Height.medium) + List.filled(19, Height.short)
  design = Design {
    name: "test",
    seed: "a-seed-that-was-sown-39",
    entries: List.filled_by(40, at => Entry { name: "Entry {at}", height: heights[at] }),
    field: List.filled(5, Row(".".repeat(40))),
    blocks: 4,
  }

  expect derive(design).fingerprint() == "a1cc91591e4c685b"
}

test "a medium variety is put between a tall and a short one, with no gap" {
  expect map_of(design_of("TMa", ["...."]))[0] is "TMa." | "aMT."
}

test "a gap is left when there's no medium variety" {
  expect map_of(design_of("Ta", ["...."]))[0] is "T.a." | "a.T."
}

test "unusable ground keeps a tall and a short variety apart" {
  expect map_of(design_of("Ta", [".#."]))[0] is "T#a" | "a#T"
}

test "a field is refused if tall and short would have to touch, even at a corner" {
  expect derive(design_of("Ta", [".."])) fails :too_crowded
  expect derive(design_of("Ta", [".#", "#."])) fails :too_crowded
}

test "blocks that were asked for aren't given up for gaps" {
  expect derive(design_of("Ta", ["...."], blocks: 2)) fails :too_crowded
  expect derive(design_of("Ta", ["...."])).block_count == 1
}

test "a tight field is filled when its only medium variety has to run down one column" {
  design = design_of("TUVWXMabcdef", List.filled(4, Row("............")), blocks: 4)
  expect derive(Design { ..design, seed: "0123456789abcdef{each(0..20)}" }).plantings.size == 48
}

// Says whether any order of the letters fits one row, by trying them all.
fn fits_in_a_row(letters: Str, previous: Height = :medium) -> Bool {
  if letters.is_empty() { return true }
  letters.char_list().any(letter => {
    height = height_of(letter)
    is_clash = height != previous and height != :medium and previous != :medium
    not is_clash and fits_in_a_row(letters.replace("{letter}", ""), height)
  })
}

test "the search fills a short row whenever some order fits it" {
  set_time_limit(120s)
  letters = "TUV"[..each(1..4)] + "MN"[..each(0..3)] + "abc"[..each(0..4)]
  design = design_of(letters, [".".repeat(letters.size)])
  if fits_in_a_row(letters) {
    expect derive(design).plantings.size == letters.size
  } else {
    expect derive(design) fails :too_crowded
  }
}

// Each count has a mean of 150 and a standard deviation of 11.
test "no variety is favored for a plot over another of its height, or by being tall or short" {
  design = design_of("TUMab", ["....."])
  firsts = List.filled_by(600, number => {
    map_of(Design { ..design, seed: "0123456789abcdef{number}" })[0][0]
  })

  for letter in "TUab".bytes { expect 110 <= firsts.count(first => first == letter) <= 190 }
}

test "once a trial is sown, an edit that would move a variety is refused" {
  design = design_of("TMNa", ["....", "...."])
  sown = Design { ..design, sown: derive(design).fingerprint() }
  expect map_of(sown) == map_of(design)
  expect derive(Design { ..sown, seed: "fedcba9876543210" }) fails :not_as_sown
  expect derive(Design { ..sown, field: ["#....", "...."] }) fails :not_as_sown
  expect derive(Design { ..sown, blocks: 1 }) fails :not_as_sown
  expect derive(Design { ..sown, entries: design_of("TMOa", []).entries }) fails :not_as_sown
}

fn with_height(design: Design, entry: Size, height: Height) -> Design {
  entries = List.filled_by(design.entries.size, at => {
    if at == entry { Entry { ..design.entries[at], height } } else { design.entries[at] }
  })

  Design { ..design, entries }
}

test "once a trial is sown, a new height that only reorders the same plots is refused" {
  design = design_of("TMNa", ["....", "...."])
  edited = with_height(design, entry: 1, height: :short)
  expect map_of(design) == ["aNTM", "aNMT"]
  expect map_of(edited) == ["TNaM", "TNMa"]
  expect derive(Design { ..edited, sown: derive(design).fingerprint() }) fails :not_as_sown
}

test "once a trial is sown, a new height is refused just when it would move a variety" {
  set_time_limit(120s)
  design = Design { ..design_of("TMNOa", [".....", "....."]), seed: "0123456789abcdef{each(0..5)}" }
  edited = with_height(design, entry: each(0..5), height: each(Height.all))
  sown = Design { ..edited, sown: derive(design).fingerprint() }
  if map_of(edited) == map_of(design) {
    expect map_of(sown) == map_of(design)
  } else {
    expect derive(sown) fails :not_as_sown
  }
}

// One try of the search, for two blocks that each have a row of five with one gap. So few blocks
// need few swaps, where a long search would shuffle away any bias in the draw.
fn rows_with_a_gap(seed: Str) -> List<Text> {
  design = design_of("TUMa", [".....", "", "....."])
  path = field.path(design.field)
  drawn = draw.blocks(seed, design.entries, block_count: 2, gaps: 1)
  drawing(design, plant(spaced(drawn, design.entries, path, block_size: 5, seed), path))
}

// The scorer is granted all that NOTES.md admits, which is the gaps and each plot's height.
test "wherever the gaps fall, they don't tell apart two varieties of one height, or link their plots" {
  set_time_limit(120s)
  var tosses = Map<(Text, Text), List<Bool>>()
  for number in 0..3000 {
    rows = rows_with_a_gap("seed {number}")
    t_leads = rows.map(row => not row.cut('T').0.has('U'))
    for look in ["any", rows[0].replace("U", "T")] {
      tosses.get_or_insert((look, "T comes before U"), []).push(t_leads[0])
      tosses.get_or_insert((look, "both blocks have one order"), []).push(t_leads[0] == t_leads[2])
    }
  }

  // There are 18 ways for a row to look.
  expect tosses.size == 2 * (1 + 18)
  for _, results in tosses {
    // Heads and tails differ by at most four standard deviations.
    lead = 2 * results.count(is_heads => is_heads) - results.size
    expect lead * lead <= 16 * results.size
  }
}
