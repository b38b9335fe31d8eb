// Which variety grows in which plot.
import ./design { Design }
import ./draw { Slot }
import ./field { Plot }

// Blocks count from 0, and `entry` is an index into the design's entries.
pub data Planting { plot: Plot, block: Size, entry: Size }

// The plantings are in walking order.
pub type Layout {
  pub readonly design: Design,
  pub readonly block_count: Size,
  pub readonly plantings: List<Planting>,
}
  // There are as many blocks as were asked for.
  claim @block_count >= 1 and (@design.blocks is none or @design.blocks == @block_count)
  // Every variety appears exactly once in each block, and nothing else is planted.
  claim every block: Size, entry: Size {
    is_wanted = block < @block_count and entry < @design.entries.size
    times_planted(@plantings, block, entry) == if is_wanted { 1 } else { 0 }
  }
  // Nothing is planted on unusable ground, and no plot is planted twice.
  claim every planting in @plantings { field.is_usable(@design.field, planting.plot) }
  claim @plantings.all_distinct(planting => planting.plot)

spec fn times_planted(plantings: [Planting], block: Int, entry: Int) -> Int {
  plantings.count(planting => planting.block == block and planting.entry == entry)
}

pub type Problem = too_small(blocks_that_fit: Size)

pub Problem is Shown {
  fn text(self) -> LogLine {
    match self {
      :too_small(0) => "the field has fewer usable plots than there are entries"
      :too_small(count) => "the field has room for only {count} of the blocks"
    }
  }
}

pub fn derive(design: Design) -> Layout fails Problem {
  claim if succeeds { result.design == design }

  path = field.path(design.field)
  blocks_that_fit = path.size / design.entries.size
  if blocks_that_fit < (design.blocks else 1) { fail :too_small(blocks_that_fit) }
  block_count = design.blocks else blocks_that_fit
  slots = draw.blocks(design.seed, design.entries, block_count)
  Layout { design, block_count, plantings: plant(slots, path) }
}

// Puts each slot on the plot at the same position of the path.
fn plant(slots: [Slot], path: [Plot]) -> List<Planting> {
  proved require path.all_distinct(plot => plot)
  claim every block: Size, entry: Size {
    times_planted(result, block, entry) == slots.count_of(Slot { block, entry })
  }

  claim every planting in result { path.has(planting.plot) }
  claim result.all_distinct(planting => planting.plot)

  var plantings = List<Planting>()
  for at, slot in slots {
    plantings.push(Planting { plot: path[at], block: slot.block, entry: slot.entry })
  }

  plantings
}
