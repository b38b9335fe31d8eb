fn day(number: Int) -> Moment { Moment.epoch() + 24h * number }

fn stage_on(now: Moment, named: Str? = none) -> Text {
  unsorted = [Stage { name: "heading", from: day(20) }, Stage { name: "tillering", from: day(10) }]
  stage_for(unsorted, named, now)?.name else "none"
}

test "a stage runs from its first moment until the next stage, and the last one never ends" {
  expect stage_on(day(10) - 1us) == "none"
  expect stage_on(day(10)) == "tillering"
  expect stage_on(day(20) - 1us) == "tillering"
  expect stage_on(day(20)) == "heading"
  expect stage_on(day(1_000_000)) == "heading"
}

test "a stage that's named wins over the calendar" {
  expect stage_on(day(each(0, 15, 25)), "tillering") == "tillering"
  expect stage_on(day(15), "ripe") fails UnknownStage {}
}

test "an empty calendar has no stage" { expect stage_for([], none, day(1)) is none }
