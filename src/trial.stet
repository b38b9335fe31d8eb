// A trial that's being served, and what it tells a handheld.
import ./calendar
import ./layout { Layout }
import ./protocol { Label, Reply, Request, Stop }
import ./route { Route }

pub type Trial { pub readonly layout: Layout, pub readonly route: Route }
  // The route is exactly the planted plots.
  claim @route.plots == @layout.plantings.map(planting => planting.plot)

pub fn Trial.new(take layout: Layout) -> Trial {
  route = Route(layout.plantings.map(planting => planting.plot))
  Trial { layout, route }
}

// The caller has to check that the request's key fits its role.
pub fn Trial.answer(self, request: Request, now: Moment) -> Reply {
  stage = calendar.stage_for(@layout.design.stages, request.stage, now) catch _ {
    return :refused(:unknown_stage)
  }

  next = @route.next(request.from, request.direction) catch _ { return :refused(:not_planted) }
  at = next else return :end
  planting = @layout.plantings[at]
  :plot(Stop {
    plot: planting.plot,
    label: Label { block: planting.block + 1, number: at + 1 },
    stage,
    variety: match request.role {
      :scorer => none
      :manager => @layout.design.entries[planting.entry].name
    },
  })
}
