// Searches for an order of each block that keeps tall varieties away from short ones. It's
// simulated annealing in whole numbers, so that every machine finds the same order. Changing any of
// it would move the varieties of trials that are already sown.
import random
import ./design { Height }
import ./field { Plot }

// As a round cools, it accepts a swap that makes things worse one time in this many for each clash
// that the swap adds. The last has to be huge, or a large field always has a few fresh clashes.
const odds_against = [4, 12, 40, 1 << 40]

// Rounds get longer until they reach both of these, at each of the odds.
const max_tries_per_slot = 200
const max_tries = 200_000

// The height at each position of the path, and the positions that touch it.
type Canopy { heights: List<Height>, neighbors: List<List<Size>> }

// Swaps places within their blocks until nothing clashes, or it gives up. For each position of the
// path, returns the index of the height that goes there. It's told nothing about varieties, so it
// can't favor or give away one among those of the same height.
pub fn order(heights: [Height], path: [Plot], block_size: Size, seed: u64) -> List<Size> {
  claim is_permutation(result, List.filled_by(heights.size, at => Size(at)))
  claim if block_size > 0 {
    every at, from in result { from / block_size == at / block_size }
  }

  var sources = List.filled_by(heights.size, at => Size(at))
  var canopy = Canopy(heights, path), rng = random.new(seed)
  var clashes = canopy.clash_count(), tries = heights.size
  while tries <= 4 * max(max_tries, max_tries_per_slot * heights.size) {
    for odds in odds_against {
      for _ in 0..tries {
        if clashes == 0 { return sources }
        a = rng.below(heights.size)
        b = a - a % block_size + rng.below(block_size)
        added = canopy.try_swap(a, b, odds, edit rng) else continue
        sources.swap(a, b)
        clashes += added
      }
    }

    tries *= 4
  }

  sources
}

fn Canopy.new(heights: [Height], path: [Plot]) -> Canopy {
  plots = path[..heights.size]
  var positions = Map<Plot, Size>()
  for at, plot in plots { positions[plot] = at }

  Canopy {
    heights: copy heights,
    neighbors: plots.map(plot => plot.neighbors().filter_map(other => positions.get(other))),
  }
}

fn Canopy.clashes_at(self, at: Size) -> Int {
  height = @heights[at]
  if height is :medium { return 0 }
  @neighbors[at].count(other => height.clashes_with(@heights[other]))
}

// Each clash is seen from both of its plots.
fn Canopy.clash_count(self) -> Int {
  var seen = 0
  for at in 0..@heights.size { seen += @clashes_at(at) }

  seen / 2
}

// Returns how many clashes the swap added, or none if it wasn't made.
fn Canopy.try_swap(edit self, a: Size, b: Size, odds: Int, edit rng: random.Rng) -> Int? {
  if @heights[a] == @heights[b] { return none }
  before = @clashes_at(a) + @clashes_at(b)
  @heights.swap(a, b)
  added = @clashes_at(a) + @clashes_at(b) - before
  for _ in 0..added {
    if rng.below(odds) != 0 {
      @heights.swap(a, b)
      return none
    }
  }

  added
}
