// A scorer is told which plots are planted, and so where the gaps are. This proves that each try of
// the search places them by height alone.
part of layout

// Take two draws that have the same height, or a gap, at each place. Whatever their varieties are,
// they plant the same plots in the same blocks, and one is kept just if the other is.
pub proof fn gaps_show_only_heights(
  a: [Slot],
  a_entries: [Entry],
  b: [Slot],
  b_entries: [Entry],
  path: [Plot],
  block_size: Size,
  seed: Str,
) {
  require stand_alike(a, a_entries, b, b_entries)

  claim if spaced(a, a_entries, path, block_size, seed) returns a_slots
      and spaced(b, b_entries, path, block_size, seed) returns b_slots {
    (one, other) = (planted(a_slots, path), planted(b_slots, path))
    grow_alike(one, a_entries, other, b_entries)
      and is_spaced(one, a_entries) == is_spaced(other, b_entries)
  }

  if spaced(a, a_entries, path, block_size, seed) returns a_slots
      and spaced(b, b_entries, path, block_size, seed) returns b_slots {
    prove heights_of(a, a_entries) == heights_of(b, b_entries)
    planted_alike(a_slots, a_entries, b_slots, b_entries, path)
    spaced_alike(planted(a_slots, path), a_entries, planted(b_slots, path), b_entries)
  }
}

spec fn stand_alike(a: [Slot], a_entries: [Entry], b: [Slot], b_entries: [Entry]) -> Bool {
  a.size == b.size and every at, slot in a {
    slot.block == b[at].block and match (slot.entry, b[at].entry) {
      (some(one), some(other)) => one < a_entries.size
        and other < b_entries.size
        and a_entries[one].height == b_entries[other].height
      (none, none) => true
      else => false
    }
  }
}

spec fn grow_alike(a: [Planting], a_entries: [Entry], b: [Planting], b_entries: [Entry]) -> Bool {
  a.size == b.size and every at, planting in a {
    planting.plot == b[at].plot
      and planting.block == b[at].block
      and a_entries.get(planting.entry)?.height == b_entries.get(b[at].entry)?.height
  }
}

proof fn planted_alike(a: [Slot], a_entries: [Entry], b: [Slot], b_entries: [Entry], path: [Plot]) {
  require stand_alike(a, a_entries, b, b_entries)
  claim grow_alike(planted(a, path), a_entries, planted(b, path), b_entries)

  if a.size > 0 {
    planted_alike(a[..a.size - 1], a_entries, b[..b.size - 1], b_entries, path)
  }
}

proof fn spaced_alike(a: [Planting], a_entries: [Entry], b: [Planting], b_entries: [Entry]) {
  require grow_alike(a, a_entries, b, b_entries)
  claim is_spaced(a, a_entries) == is_spaced(b, b_entries)
}

// Whatever is done to a trial's notes, it has the same layout and the same fingerprint.
pub proof fn notes_move_nothing(a: Design, b: Design) {
  require differ_only_in_notes(a, b)

  claim if derive(a) returns one and derive(b) returns other {
    one.plantings == other.plantings and one.fingerprint() == other.fingerprint()
  }

  if derive(a) returns one and derive(b) returns other {
    searched_alike(a, b)
    listed_alike(one, other, one.plantings.size)
  }
}

spec fn differ_only_in_notes(a: Design, b: Design) -> Bool {
  identical(b, Design { ..a, notes: b.notes })
}

proof fn searched_alike(a: Design, b: Design) {
  require differ_only_in_notes(a, b)
  claim if search(a) returns one and search(b) returns other { one.plantings == other.plantings }

  if search(a) returns _ and search(b) returns _ {
    tried_alike(a, b, min(search.given(a).passes(), search.given(b).passes()))
  }
}

proof fn tried_alike(a: Design, b: Design, tries: Int) {
  require differ_only_in_notes(a, b), tries >= 0
  require search.given(a).reaches(tries), search.given(b).reaches(tries)
  claim search.given(a).after(tries).gaps == search.given(b).after(tries).gaps

  if tries > 0 { tried_alike(a, b, tries - 1) }
}

proof fn listed_alike(a: Layout, b: Layout, count: Size) {
  require a.plantings == b.plantings, a.design.entries == b.design.entries
  claim if Layout.fingerprint.given(a).reaches(count)
      and Layout.fingerprint.given(b).reaches(count) {
    Layout.fingerprint.given(a).after(count).listing
      == Layout.fingerprint.given(b).after(count).listing
  }

  if count > 0 { listed_alike(a, b, count - 1) }
}
