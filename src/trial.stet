// A trial that's being served, and what it tells a handheld.
import ./access { Role }
import ./calendar { Assessment, Stage }
import ./field { Plot }
import ./layout { Layout }
import ./note { NoteText }
import ./protocol { Label, Mark, Refusal, Reply, Step, Stop }
import ./route { Direction, Route }
import ./score { Cell, Sheet, TrialId }
import ./word { Word }

pub type Trial {
  pub readonly layout: Layout,
  pub readonly route: Route,
  pub readonly id: TrialId,
  notes: Map<Plot, NoteText>,
}
  claim @id.name == @layout.design.name and @id.fingerprint == @layout.fingerprint()
  // The route is exactly the planted plots.
  claim @route.plots == @layout.plantings.map(planting => planting.plot)
  claim every plot in @route.plots {
    note.is_written_for(@notes.get(plot), plot, @layout.design.notes)
  }

pub fn Trial.new(take layout: Layout) -> Trial fails note.Problem {
  claim succeeds
    == note.all_fit(layout.design.notes, layout.plantings.map(planting => planting.plot))
  claim if succeeds { result.layout == layout }

  route = Route(layout.plantings.map(planting => planting.plot))
  id = TrialId { name: layout.design.name, fingerprint: layout.fingerprint() }
  notes = note.by_plot(layout.design.notes, route)
  Trial { layout, route, id, notes }
}

// The caller has to check that the request's key fits its role.
pub fn Trial.next(self, step: Step, role: Role, now: Moment) -> Reply {
  // Only a plot that isn't planted, or a stage that doesn't exist, is refused.
  claim (result is :refused(_))
    == ((step.from is some(plot) and not @route.plots.has(plot))
      or (step.stage is some(name) and every stage in @layout.design.stages { stage.name != name }))

  // The refusal says which it was. If it's both, the stage is reported.
  claim if result is :refused(refusal) {
    is_unknown_stage = step.stage is some(name)
      and every stage in @layout.design.stages { stage.name != name }
    if is_unknown_stage { refusal is :unknown_stage } else { refusal is :not_planted }
  }

  claim if result is :end { @route.next(step.from, step.direction) is none }
  claim if result is :plot(stop) {
    @route.next(step.from, step.direction) is some(at)
      and stop.plot == @route.plots[at]
      and stop.label.number == at + 1
      and calendar.stage_for(@layout.design.stages, step.stage, now) returns stage
      and stop.stage == stage?.name
      and stop.due == (stage?.due() else [])
  }

  // A plot comes with its own note, and with no other.
  claim if result is :plot(stop) {
    note.is_written_for(stop.note, stop.plot, @layout.design.notes)
  }

  // A label names the block that its plot is in.
  claim if result is :plot(stop) {
    1 <= stop.label.block <= @layout.block_count and every planting in @layout.plantings {
      if planting.plot == stop.plot { stop.label.block == planting.block + 1 }
    }
  }

  // A manager is told what really grows in the plot, and a scorer is told no variety.
  claim if result is :plot(stop) {
    every planting in @layout.plantings {
      name = @layout.design.entries[planting.entry].name
      planting.plot != stop.plot
        or if role is :manager { stop.variety == name } else { stop.variety is none }
    }
  }

  stage = calendar.stage_for(@layout.design.stages, step.stage, now) catch _ {
    return :refused(:unknown_stage)
  }

  next = @route.next(step.from, step.direction) catch _ { return :refused(:not_planted) }
  :plot(@stop_at(next else return :end, role, stage?.name, stage?.due() else []))
}

spec fn is_lacking(sheet: Sheet, stage: Stage, measurement: Word, plot: Plot) -> Bool {
  sheet.standing(Assessment { stage: stage.name, measurement }, plot) is none
}

spec fn lacks_a_score(sheet: Sheet, stage: Stage?, plot: Plot) -> Bool {
  stage is some(current)
    and any measurement in current.measurements { is_lacking(sheet, current, measurement, plot) }
}

// Answers as `next` does, but passes over the plots that have every score that's due.
pub fn Trial.missed(self, step: Step, role: Role, sheet: Sheet, now: Moment) -> Reply {
  claim if result is :refused(_) or @next(step, role, now) is :refused(_) {
    result == @next(step, role, now)
  }

  // The plot is one that's ahead and lacks a score, and just what it lacks is due.
  claim if result is :plot(stop) {
    calendar.stage_for(@layout.design.stages, step.stage, now) returns some(stage)
      and lacks_a_score(sheet, stage, stop.plot)
      and stop.stage == stage.name
      and stop.due
        == stage.due().filter(due => is_lacking(sheet, stage, due.measurement, stop.plot))
      and any at in 0..@route.plots.size {
        @route.is_ahead(at, step.from, step.direction)
          and stop == @stop_at(at, role, stop.stage, stop.due)
      }
  }

  claim if result is :plot(stop) {
    note.is_written_for(stop.note, stop.plot, @layout.design.notes)
  }

  // No plot that lacks a score is passed over.
  claim if result is not :refused(_)
      and calendar.stage_for(@layout.design.stages, step.stage, now) returns stage {
    every at, plot in @route.plots {
      if @route.is_ahead(at, step.from, step.direction) and lacks_a_score(sheet, stage, plot) {
        result is :plot(stop) and not route.comes_before(at, stop.label.number - 1, step.direction)
      }
    }
  }

  stage = calendar.stage_for(@layout.design.stages, step.stage, now) catch _ {
    return :refused(:unknown_stage)
  }

  var due = stage?.due() else []
  next = next_lacking(@route, step, due, sheet) catch _ { return :refused(:not_planted) }
  at = next else return :end
  plot = @route.plots[at]
  if stage is some(current) {
    proof filter_same(
      due,
      assessment => sheet.lacks(assessment, plot),
      assessment => is_lacking(sheet, current, assessment.measurement, plot),
    )
  }

  due.retain(assessment => sheet.lacks(assessment, plot))
  :plot(@stop_at(at, role, stage?.name, due))
}

fn next_lacking(walked: Route, step: Step, due: [Assessment], sheet: Sheet) -> Size? {
  walked.next_where(step.from, step.direction, plot => {
    due.any(assessment => sheet.lacks(assessment, plot))
  })
}

// What someone in that role is told of the plot at position `at` of the walk.
pub fn Trial.stop_at(
  self,
  at: Size,
  role: Role,
  take stage: Word?,
  take due: List<Assessment>,
) -> Stop {
  planting = @layout.plantings[at]
  Stop {
    plot: planting.plot,
    label: Label { block: planting.block + 1, number: at + 1 },
    stage,
    due,
    note: @notes.get(planting.plot),
    variety: match role {
      :scorer => none
      :manager => @layout.design.entries[planting.entry].name
    },
  }
}

// What a handheld does: it asks for the next missed plot until there's none. The server never calls
// this. It's here for its claims, which say that just the plots that lack a score are visited, once
// each, and that the walk ends.
pub fn Trial.walk_missed(
  self,
  direction: Direction,
  named: Text?,
  role: Role,
  sheet: Sheet,
  now: Moment,
) -> List<Plot> {
  claim if calendar.stage_for(@layout.design.stages, named, now) returns stage {
    every plot: Plot {
      result.has(plot) == (@route.plots.has(plot) and lacks_a_score(sheet, stage, plot))
    }
  }

  claim result.all_distinct(plot => plot)
  claim terminates

  var visited = List<Plot>()
  while @missed(Step { from: visited.last(), direction, stage: named }, role, sheet, now)
      is :plot(stop) {
    invariant visited.last() is not some(last) or @route.plots.has(last)
    invariant visited.all_distinct(plot => plot)
    invariant every plot in visited { @route.plots.has(plot) }
    invariant every at, plot in @route.plots {
      if visited.has(plot) { not @route.is_ahead(at, visited.last(), direction) }
    }

    invariant if calendar.stage_for(@layout.design.stages, named, now) returns stage {
      every at, plot in @route.plots {
        visited.has(plot)
          == (not @route.is_ahead(at, visited.last(), direction)
            and lacks_a_score(sheet, stage, plot))
      }
    }

    decreases if visited.last() is some(last) and @route.plots.find(last) is some(here) {
      if direction is :forward { @route.plots.size - 1 - here } else { here }
    } else {
      @route.plots.size
    }

    visited.push(stop.plot)
  }

  visited
}

// Returns what the mark is a score for. Any of the stages may be scored, whatever the date.
pub fn Trial.cell_for(self, mark: Mark) -> Cell fails Refusal {
  claim match @layout.design.stages.first_where(stage => stage.name == mark.stage) {
    none => fails :unknown_stage
    some(_) if not @route.plots.has(mark.plot) => fails :not_planted
    some(stage) if stage.measurements.all(listed => listed != mark.measurement) => fails :not_due
    some(_) => succeeds
      and result.trial == @id
      and result.plot == mark.plot
      and result.assessment.stage == mark.stage
      and result.assessment.measurement == mark.measurement
  }

  stage =
    @layout.design.stages.first_where(listed => listed.name == mark.stage) else fail :unknown_stage
  if not @route.has(mark.plot) { fail :not_planted }
  measurement =
    stage.measurements.first_where(listed => listed == mark.measurement) else fail :not_due
  Cell { trial: @id, assessment: Assessment { stage: stage.name, measurement }, plot: mark.plot }
}

// Says that two trials have the same plots, blocks, calendar and notes. Their seeds, their
// varieties and where each one grows may all differ.
pub spec fn look_alike(a: Trial, b: Trial) -> Bool {
  a.route.plots == b.route.plots
    and identical(a.layout.design.stages, b.layout.design.stages)
    and a.layout.design.notes == b.layout.design.notes
    and every at, planting in a.layout.plantings { planting.block == b.layout.plantings[at].block }
}

// A scorer can't tell such trials apart, so no label can link a variety's plots.
pub proof fn scorer_is_blind(a: Trial, b: Trial, step: Step, now: Moment) {
  require look_alike(a, b)

  claim identical(a.next(step, :scorer, now), b.next(step, :scorer, now))
}

pub proof fn missed_is_blind(a: Trial, b: Trial, step: Step, sheet: Sheet, now: Moment) {
  require look_alike(a, b)

  claim identical(a.missed(step, :scorer, sheet, now), b.missed(step, :scorer, sheet, now))
}
