// The order in which a trial's plots are walked. A route knows nothing about what grows in them.
import ./field { Plot }

pub type Direction = forward | backward

pub data NotOnRoute {}

pub type Route { pub readonly plots: List<Plot> = [], positions: Map<Plot, Size> = Map() }
  claim every at, plot in @plots { @positions.get(plot) == at }
  claim every plot, at in @positions { at < @plots.size and @plots[at] == plot }

pub fn Route.new(plots: [Plot]) -> Route {
  proved require plots.all_distinct(plot => plot)
  claim result.plots == plots

  var positions = Map<Plot, Size>()
  for at, plot in plots { positions[plot] = at }

  Route { plots: copy plots, positions }
}

pub fn Route.has(self, plot: Plot) -> Bool {
  claim result == @plots.has(plot)

  @positions.has(plot)
}

// Returns the position of the plot that comes after `from`, or none at the end of the walk. A
// walker who hasn't started passes none.
pub fn Route.next(self, from: Plot?, direction: Direction) -> Size? fails NotOnRoute {
  claim fails == (from is some(plot) and not @plots.has(plot))
  claim if succeeds and result is some(at) { at < @plots.size }

  position = if from is some(plot) {
    here = @positions.get(plot) else fail NotOnRoute {}
    if direction is :forward { here + 1 } else { here - 1 }
  } else {
    if direction is :forward { 0 } else { @plots.size - 1 }
  }

  if 0 <= position < @plots.size { position } else { none }
}

// Says that the position `at` is still to come for a walker who's at `from`.
pub spec fn Route.is_ahead(self, at: Int, from: Plot?, direction: Direction) -> Bool {
  0 <= at < @plots.size and every here, plot in @plots {
    if from == plot { comes_before(here, at, direction) }
  }
}

pub spec fn comes_before(one: Int, other: Int, direction: Direction) -> Bool {
  if direction is :forward { one < other } else { one > other }
}

// Like `next`, but passes over the plots that aren't wanted.
pub fn Route.next_where(
  self,
  from: Plot?,
  direction: Direction,
  is_wanted: pure fn(Plot) -> Bool,
) -> Size? fails NotOnRoute {
  claim fails == (from is some(plot) and not @plots.has(plot))
  claim if succeeds and result is some(at) {
    @is_ahead(at, from, direction) and is_wanted(@plots[at])
  }

  claim if succeeds {
    every other, plot in @plots {
      if @is_ahead(other, from, direction) and is_wanted(plot) {
        result is some(at) and not comes_before(other, at, direction)
      }
    }
  }

  first = try @next(from, direction)
  match direction {
    :forward => first + try @plots[first..].find_where(is_wanted)
    :backward => @plots[..first + 1].find_last_where(is_wanted)
  }
}

// What a handheld does: it asks for the next plot until there's none. The server never calls this.
// It's here for its claims, which say that every plot is visited once, and that the walk ends.
pub fn Route.walk(self, direction: Direction) -> List<Plot> {
  claim succeeds and result == if direction is :forward { @plots } else { @plots.reversed() }
  claim succeeds and result.all_distinct(plot => plot)
  claim terminates

  var visited = List<Plot>()
  while @next(visited.last(), direction) is some(at) {
    invariant visited.size <= @plots.size
    invariant every step, plot in visited {
      plot == @plots[if direction is :forward { step } else { @plots.size - 1 - step }]
    }

    decreases @plots.size - visited.size

    visited.push(@plots[at])
  }

  visited
}
