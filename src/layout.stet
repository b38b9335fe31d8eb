// Which variety grows in which plot.
part proofs/layout

import ./design { Design, Entry, Height }
import ./draw { Slot }
import ./field { Plot }
import ./spacing

// Blocks count from 0, and `entry` is an index into the design's entries.
pub data Planting { plot: Plot, block: Size, entry: Size }

// The plantings are in walking order.
pub type Layout {
  pub readonly design: Design,
  pub readonly block_count: Size,
  pub readonly block_size: Size,  // how many plots of the path each block takes, with its gaps
  pub readonly plantings: List<Planting>,
}
  // There are as many blocks as were asked for.
  claim @block_count >= 1 and (@design.blocks is none or @design.blocks == @block_count)
  // Every variety appears exactly once in each block, and nothing else is planted.
  claim every block: Size, entry: Size {
    is_wanted = block < @block_count and entry < @design.entries.size
    times_planted(@plantings, block, entry) == if is_wanted { 1 } else { 0 }
  }
  claim every planting in @plantings { planting.entry < @design.entries.size }
  claim every planting in @plantings { planting.block < @block_count }
  // Nothing is planted on unusable ground, and no plot is planted twice.
  claim every planting in @plantings { field.is_usable(@design.field, planting.plot) }
  claim @plantings.all_distinct(planting => planting.plot)
  // No tall variety shares a side or a corner with a short one.
  claim is_spaced(@plantings, @design.entries)

spec fn is_spaced(plantings: [Planting], entries: [Entry]) -> Bool {
  every a in plantings {
    every b in plantings {
      if entries.get(a.entry)?.height == :tall and entries.get(b.entry)?.height == :short {
        not field.touch(a.plot, b.plot)
      }
    }
  }
}

// Says that the plantings are in the path's order, and that each block has one stretch of the path
// to itself: block 0 the first `block_size` plots, block 1 the next, and so on.
spec fn follows_path(plantings: [Planting], path: [Plot], block_size: Int) -> Bool {
  is_in_order = every later, b in plantings {
    every earlier in 0..later {
      position(path, plantings[earlier].plot) < position(path, b.plot)
    }
  }

  is_in_order and every planting in plantings {
    planting.block * block_size <= position(path, planting.plot) < (planting.block + 1) * block_size
  }
}

spec fn position(path: [Plot], plot: Plot) -> Int { path.find(plot) else -1 }

spec fn times_planted(plantings: [Planting], block: Int, entry: Int) -> Int {
  plantings.count(planting => planting.block == block and planting.entry == entry)
}

// Sums up where each variety grows. It's keyed by the seed, so it's safe to show to anyone.
pub fn Layout.fingerprint(self) -> Text {
  var listing = "fingerprint"
  for planting in @plantings {
    name = @design.entries[planting.entry].name
    listing.add("\n{planting.plot.row},{planting.plot.column} {planting.block} {name}")
  }

  draw.lot(@design.seed, listing).hex(16)
}

pub type Problem = too_small(blocks_that_fit: Size) | too_crowded | not_as_sown

pub Problem is Shown {
  fn text(self) -> LogLine {
    match self {
      :too_small(0) => "the field has fewer usable plots than there are entries"
      :too_small(count) => "the field has room for only {count} of the blocks"
      :too_crowded =>
        "found no way to keep tall varieties from short ones: try fewer blocks or more ground"
      :not_as_sown =>
        "this isn't the layout that was sown: restore the seed, entries, field and blocks"
    }
  }
}

// It may use no clock, file or fresh random number, so that a restart never moves a variety.
pub fn derive(design: Design) -> Layout fails Problem uses nothing {
  claim if succeeds { result.design == design }
  claim if succeeds {
    follows_path(result.plantings, field.path(design.field), result.block_size)
  }

  // Unless a number of blocks was asked for, the ground that's left over is too small for another.
  claim if succeeds and design.blocks is none {
    field.path(design.field).size < (result.block_count + 1) * result.block_size
  }

  claim if succeeds and design.sown is some(sown) { result.fingerprint() == sown }

  // A sown trial is refused only if its layout has changed.
  claim if search(design) returns laid_out
      and (design.sown is none or design.sown == laid_out.fingerprint()) {
    succeeds and identical(result, laid_out)
  }

  found = search(design)
  if design.sown is some(sown) and found.fingerprint() != sown { fail :not_as_sown }
  found
}

spec fn has_room(design: Design, path: [Plot]) -> Bool {
  (design.blocks else 1) * design.entries.size <= path.size
}

spec fn mixes_tall_and_short(entries: [Entry]) -> Bool {
  entries.any(entry => entry.height is :tall) and entries.any(entry => entry.height is :short)
}

// Tries blocks with no gaps first, and then with more and more, until one try has no clash.
// Changing how the gaps grow would move the varieties of trials that are already sown.
fn search(design: Design) -> Layout fails Problem {
  claim if succeeds { result.design == design }
  claim if succeeds {
    follows_path(result.plantings, field.path(design.field), result.block_size)
  }

  claim if succeeds and design.blocks is none {
    field.path(design.field).size < (result.block_count + 1) * result.block_size
  }

  // A field that's big enough is refused, or given gaps, only if there are heights to keep apart.
  claim if has_room(design, field.path(design.field)) and not mixes_tall_and_short(design.entries) {
    succeeds and result.block_size == design.entries.size
  }

  path = field.path(design.field)
  fewest_blocks = design.blocks else 1
  max_gaps = path.size / fewest_blocks - design.entries.size
  if max_gaps < 0 { fail :too_small(path.size / design.entries.size) }

  var gaps = 0
  loop {
    block_size = design.entries.size + gaps
    block_count = design.blocks else (path.size / block_size)
    drawn = draw.blocks(design.seed, design.entries, block_count, gaps)
    plantings = plant(spaced(drawn, design.entries, path, block_size, design.seed), path)

    // Each planting counts itself, so its block and its entry are among those that were drawn.
    prove every planting in plantings {
      times_planted(plantings, planting.block, planting.entry) > 0
    }

    if has_no_clash(plantings, design.entries) {
      return Layout { design, block_count, block_size, plantings }
    }

    if gaps == max_gaps { fail :too_crowded }
    gaps = min(gaps + 1 + gaps / 4, max_gaps)
  }
}

// Reorders each block so as to keep tall from short, if it can.
fn spaced(
  drawn: [Slot],
  entries: [Entry],
  path: [Plot],
  block_size: Size,
  seed: Str,
) -> List<Slot> {
  claim is_permutation(result, drawn)
  claim if draw.is_in_blocks(drawn, block_size) { draw.is_in_blocks(result, block_size) }

  order = spacing.order(heights_of(drawn, entries), path, block_size, draw.lot(seed, "spacing"))
  order.map(from => drawn[from])
}

// A gap clashes with nothing, just as a medium variety doesn't.
fn heights_of(slots: [Slot], entries: [Entry]) -> List<Height> {
  slots.map(slot => if slot.entry is some(at) { entries[at].height } else { :medium })
}

fn has_no_clash(plantings: [Planting], entries: [Entry]) -> Bool {
  claim result == is_spaced(plantings, entries)

  var tall_plots = Set<Plot>()
  for planting in plantings {
    if entries[planting.entry].height is :tall { tall_plots.add(planting.plot) }
  }

  prove every planting in plantings {
    if entries.get(planting.entry)?.height == :tall { tall_plots.has(planting.plot) }
  }

  prove every plot in tall_plots {
    any planting in plantings {
      planting.plot == plot and entries.get(planting.entry)?.height == :tall
    }
  }

  for planting in plantings {
    if entries[planting.entry].height is not :short { continue }
    if planting.plot.neighbors().any(plot => tall_plots.has(plot)) { return false }
  }

  true
}

spec fn planted(slots: [Slot], path: [Plot]) -> [Planting] {
  last = slots.last() else return []
  before = planted(slots[..slots.size - 1], path)
  entry = last.entry else return before
  plot = path.get(slots.size - 1) else return before
  before + [Planting { plot, block: last.block, entry }]
}

// Puts each slot but a gap on the plot at the same position of the path.
fn plant(slots: [Slot], path: [Plot]) -> List<Planting> {
  proved require path.all_distinct(plot => plot)
  claim every block: Size, entry: Size {
    times_planted(result, block, entry) == slots.count_of(Slot { block, entry })
  }

  claim result == planted(slots, path)
  claim every planting in result { path.has(planting.plot) }
  claim result.all_distinct(planting => planting.plot)
  claim every block_size: Size {
    if draw.is_in_blocks(slots, block_size) { follows_path(result, path, block_size) }
  }

  var plantings = List<Planting>()
  for at, slot in slots {
    invariant every planting in plantings {
      0 <= position(path, planting.plot) < at
        and slots[position(path, planting.plot)].block == planting.block
    }

    entry = slot.entry else continue
    plantings.push(Planting { plot: path[at], block: slot.block, entry })
  }

  plantings
}
