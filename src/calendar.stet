// A trial's growth stages, and the measurements that are due at each.
import json { Json }
import ./word { Word }

// A stage's list as its file gives it, with any repeats. The limit keeps a reply within one
// Ethernet frame.
pub type Measurements = List<Word> where it.size <= 32, "can't have more than 32 measurements"

// A stage lasts from `from` until the next one begins.
pub data Stage is Json { name: Word, from: Moment, measurements: Measurements = [] }

// One measurement at one stage, for which each plot gets a score.
pub data Assessment { stage: Word, measurement: Word }

pub fn Assessment.heading(self) -> Text { "{@stage}.{@measurement}" }

// What each plot has to be scored for. Replies and the results all go by this. A measurement that's
// listed twice has only one score, so it's due once, where it first appears.
pub fn Stage.due(self) -> List<Assessment> {
  claim result.all_distinct(assessment => assessment)
  claim every assessment: Assessment {
    result.has(assessment)
      == (assessment.stage == @name and @measurements.has(assessment.measurement))
  }

  var seen = Set<Str>(), found = List<Assessment>()
  seen.reserve(@measurements.size)
  found.reserve(@measurements.size)
  for measurement in @measurements {
    invariant every assessment: Assessment {
      found.has(assessment) == (assessment.stage == @name and seen.has(assessment.measurement))
    }

    if seen.add(measurement) { found.push(Assessment { stage: @name, measurement }) }
  }

  found
}

// Stages may be listed in any order.
pub type Calendar = List<Stage>
  where Set.of(it.map(stage => stage.name)).size == it.size, "names a stage twice",
    Set.of(it.map(stage => stage.from.micros())).size == it.size,
    "has two stages that begin together"

pub data UnknownStage {}

// Returns the stage that the handheld named, or else the one that the calendar gives for `now`,
// which is none before the first.
pub fn stage_for(stages: [Stage], named: Str?, now: Moment) -> read Stage? fails UnknownStage {
  claim fails == (named is some(name) and every stage in stages { stage.name != name })
  claim if succeeds and named is some(name) { result is some(stage) and stage.name == name }
  claim if succeeds and result is some(stage) { stages.has(stage) }

  // Nothing is due early, and nothing stays due once a later stage has begun.
  claim if succeeds and named is none {
    match result {
      some(current) => current.from <= now
        and every stage in stages { stage.from <= current.from or stage.from > now }
      none => every stage in stages { stage.from > now }
    }
  }

  if named is some(name) {
    return stages.first_where(stage => stage.name == name) else fail UnknownStage {}
  }

  latest = try stages.max_by(stage => (stage.from <= now, stage.from))
  if latest.from <= now { latest } else { none }
}
