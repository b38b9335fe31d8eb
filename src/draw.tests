const entries: List<Entry> = ["A", "B", "C"].map(name => Entry { name, height: :medium })

fn orders(seed: Str, block_count: Size) -> List<Text> {
  blocks(seed, entries, block_count, gaps: 0)
    .chunks(entries.size)
    .map(block => block.map(slot => entries[slot.entry else panic("a gap")].name[..]).join(""))
}

// Each count has a mean of 200 and a standard deviation of 13.
fn is_even_handed(drawn: [Text]) -> Bool {
  ["ABC", "ACB", "BAC", "BCA", "CAB", "CBA"].all(order => {
    150 <= drawn.count(other => other == order) <= 250
  })
}

test "every order is about as likely in one block as in the next" {
  expect is_even_handed(orders("one seed", 1200))
}

test "every order is about as likely with one seed as with the next" {
  expect is_even_handed(List.filled_by(1200, number => orders("seed {number}", 1)[0]))
}
