// A scorer is told which plots are planted, and so where the gaps are. This proves that each try of
// the search places them by height alone.
part of layout

// Take two draws that have the same height, or a gap, at each place. Whatever their varieties are,
// they plant the same plots in the same blocks, and one is kept just if the other is.
pub proof fn gaps_show_only_heights(
  a: [Slot],
  a_entries: [Entry],
  b: [Slot],
  b_entries: [Entry],
  path: [Plot],
  block_size: Size,
  seed: Str,
) {
  require stand_alike(a, a_entries, b, b_entries)

  claim if spaced(a, a_entries, path, block_size, seed) returns a_slots
      and spaced(b, b_entries, path, block_size, seed) returns b_slots {
    (one, other) = (planted(a_slots, path), planted(b_slots, path))
    grow_alike(one, a_entries, other, b_entries)
      and is_spaced(one, a_entries) == is_spaced(other, b_entries)
  }

  if spaced(a, a_entries, path, block_size, seed) returns a_slots
      and spaced(b, b_entries, path, block_size, seed) returns b_slots {
    prove heights_of(a, a_entries) == heights_of(b, b_entries)
    planted_alike(a_slots, a_entries, b_slots, b_entries, path)
    spaced_alike(planted(a_slots, path), a_entries, planted(b_slots, path), b_entries)
  }
}

spec fn stand_alike(a: [Slot], a_entries: [Entry], b: [Slot], b_entries: [Entry]) -> Bool {
  a.size == b.size and every at, slot in a {
    slot.block == b[at].block and match (slot.entry, b[at].entry) {
      (some(one), some(other)) => one < a_entries.size
        and other < b_entries.size
        and a_entries[one].height == b_entries[other].height
      (none, none) => true
      else => false
    }
  }
}

spec fn grow_alike(a: [Planting], a_entries: [Entry], b: [Planting], b_entries: [Entry]) -> Bool {
  a.size == b.size and every at, planting in a {
    planting.plot == b[at].plot
      and planting.block == b[at].block
      and a_entries.get(planting.entry)?.height == b_entries.get(b[at].entry)?.height
  }
}

proof fn planted_alike(a: [Slot], a_entries: [Entry], b: [Slot], b_entries: [Entry], path: [Plot]) {
  require stand_alike(a, a_entries, b, b_entries)
  claim grow_alike(planted(a, path), a_entries, planted(b, path), b_entries)

  if a.size > 0 {
    planted_alike(a[..a.size - 1], a_entries, b[..b.size - 1], b_entries, path)
  }
}

proof fn spaced_alike(a: [Planting], a_entries: [Entry], b: [Planting], b_entries: [Entry]) {
  require grow_alike(a, a_entries, b, b_entries)
  claim is_spaced(a, a_entries) == is_spaced(b, b_entries)
}
