// The random draw of each block's order. Changing it would move the varieties of trials that are
// already sown.
import sha256
import ./design { Entry }

// A place on the field's path. Blocks count from 0, and `entry` is an index into the entries, or
// none for a gap that's left unplanted.
pub data Slot { block: Size, entry: Size? }

// Says that the slots hold each entry once in each block, and no other entry.
pub spec fn is_complete(slots: [Slot], block_count: Int, entry_count: Int) -> Bool {
  every block: Size, entry: Size {
    is_wanted = block < block_count and entry < entry_count
    slots.count_of(Slot { block, entry }) == if is_wanted { 1 } else { 0 }
  }
}

// Says that the first `block_size` slots are block 0, the next are block 1, and so on.
pub spec fn is_in_blocks(slots: [Slot], block_size: Int) -> Bool {
  every at, slot in slots {
    slot.block * block_size <= at < (slot.block + 1) * block_size
  }
}

// Lists the blocks one after another, each with its gaps and in an order of its own.
pub fn blocks(seed: Str, entries: [Entry], block_count: Size, gaps: Size) -> List<Slot> {
  claim is_complete(result, block_count, entries.size)
  claim is_in_blocks(result, entries.size + gaps)

  var slots = List<Slot>()
  for block in 0..block_count {
    invariant slots.size == block * (entries.size + gaps)

    slots.append(one_block(seed, entries, block, gaps))
  }

  slots
}

// Sorting by a keyed hash, unlike a seeded shuffle, tells nothing of one block to someone who knows
// another. It also makes the order of the entries in the file irrelevant.
fn one_block(seed: Str, entries: [Entry], block: Size, gaps: Size) -> List<Slot> {
  claim result.size == entries.size + gaps and every slot in result { slot.block == block }
  claim every other: Size, entry: Size {
    is_wanted = other == block and entry < entries.size
    result.count_of(Slot { block: other, entry }) == if is_wanted { 1 } else { 0 }
  }

  lots = entries.map(entry => lot(seed, "block {block} entry {entry.name}"))
    + List.filled_by(gaps, gap => lot(seed, "block {block} gap {gap}"))
  var order = List.filled_by(lots.size, at => Size(at))
  order.sort_by(at => lots[at])
  order.map(at => Slot { block, entry: if at < entries.size { at } else { none } })
}

// Returns 64 bits that can't be predicted without the seed.
pub fn lot(seed: Str, purpose: Str) -> u64 { sha256.hmac_bytes(seed, purpose).load_le64(0) }
