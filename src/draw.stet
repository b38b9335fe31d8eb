// The random draw of each block's order. Changing it would move the varieties of trials that are
// already sown.
import sha256
import ./design { Entry }

// A place on the field's path. Blocks count from 0, and `entry` is an index into the entries.
pub data Slot { block: Size, entry: Size }

// Says that the slots hold each entry once in each block, and nothing else.
pub spec fn is_complete(slots: [Slot], block_count: Int, entry_count: Int) -> Bool {
  every slot: Slot {
    is_wanted = slot.block < block_count and slot.entry < entry_count
    slots.count_of(slot) == if is_wanted { 1 } else { 0 }
  }
}

// Lists the blocks one after another, each in an order of its own.
pub fn blocks(seed: Str, entries: [Entry], block_count: Size) -> List<Slot> {
  claim is_complete(result, block_count, entries.size)

  var slots = List<Slot>()
  for block in 0..block_count { slots.append(one_block(seed, entries, block)) }

  slots
}

// Sorting by a keyed hash, unlike a seeded shuffle, tells nothing of one block to someone who knows
// another. It also makes the order of the entries in the file irrelevant.
fn one_block(seed: Str, entries: [Entry], block: Size) -> List<Slot> {
  claim every slot: Slot {
    result.count_of(slot) == if slot.block == block and slot.entry < entries.size { 1 } else { 0 }
  }

  lots = entries.map(entry => lot(seed, "block {block} entry {entry.name}"))
  var slots = List<Slot>()
  for entry in 0..entries.size { slots.push(Slot { block, entry }) }

  slots.sort_by(slot => lots[slot.entry])
  slots
}

// Returns 64 bits that can't be predicted without the seed.
fn lot(seed: Str, purpose: Str) -> u64 { sha256.hmac_bytes(seed, purpose).load_le64(0) }
