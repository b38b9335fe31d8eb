// What's due: MISSED, and a measurement that a stage lists twice.
import server/scenarios { move_clock }
import ./harness {
  ask, manager, refusal_of, result_lines, scorer, scorer_key, with_scores, with_server,
}
import ./paper { Trait }
import ./sample_scores { score_and_correct, score_heights }
import ./trial_files { example, set_heading, sown_example, sown_tiny }

with scenarios

test "a handheld is sent to the next plot that lacks a score, and told what it lacks" {
  with_scores(() => {
    score_and_correct()
    score_heights()
    second = "plot=1,2 label=B1-002 stage=heading due=rust"
    for (request, reply) in [
      ("MISSED 7 wheat start forward {scorer} heading", "PLOT 7 {second}"),
      ("MISSED 7 wheat start forward {manager} heading", "PLOT 7 {second} variety=Fir"),
      ("MISSED 8 wheat 1,1 forward {scorer} heading", "PLOT 8 {second}"),
      ("MISSED 9 wheat 1,2 backward {scorer} heading", "END 9"),
      (
        "MISSED 10 wheat start forward {scorer} tillering",
        "PLOT 10 plot=1,1 label=B1-001 stage=tillering due=vigor",
      ),
      ("MISSED 10 wheat start forward {scorer} harvested", "END 10"),
      (
        "NEXT 11 wheat start forward {scorer} heading",
        "PLOT 11 plot=1,1 label=B1-001 stage=heading due=height,rust",
      ),
    ] {
      expect ask(request) == "{reply}\n"
    }
  })
}

test "what's missed goes by the calendar, and nothing is missed before the first stage" {
  with_scores(() => {
    request = "MISSED 1 wheat start backward {scorer}"
    expect ask(request) == "END 1\n"
    move_clock(24h * 15)
    expect ask(request) == "PLOT 1 plot=4,3 label=B4-024 stage=tillering due=vigor\n"
  })
}

test "MISSED with several faults is told of the first, in a fixed order" {
  with_scores(() => {
    expect ask("MISSED 1 barley 9,9 north scorer guess ripe") == "ERROR 1 bad-request\n"
    expect ask("MISSED 2 barley 9,9 forward manager {scorer_key} ripe") == "ERROR 2 denied\n"
    expect ask("MISSED 3 barley 9,9 forward {scorer} ripe") == "ERROR 3 unknown-trial\n"
    expect ask("MISSED 4 wheat 9,9 forward {scorer} ripe") == "ERROR 4 unknown-stage\n"
    expect ask("MISSED 5 wheat 9,9 forward {scorer} harvested") == "ERROR 5 not-planted\n"
    expect ask("MISSED 6 wheat 9,9 forward {scorer}") == "ERROR 6 not-planted\n"
  })
}

test "a measurement that a stage lists twice is due once, where it first appears" {
  with_scores(trial: set_heading(sown_example(), ["rust", "height", "rust"]), () => {
    first = "plot=1,1 label=B1-001 stage=heading"
    for verb in ["NEXT", "MISSED"] {
      expect ask("{verb} 1 wheat start forward {scorer} heading")
        == "PLOT 1 {first} due=rust,height\n"
    }

    expect ask("SCORE 2 wheat 1,1 {scorer} heading height 1 90") == "SAVED 2\n"
    expect ask("MISSED 3 wheat start forward {scorer} heading") == "PLOT 3 {first} due=rust\n"
    expect result_lines()[0].ends_with(",tillering.vigor,heading.rust,heading.height")
  })
}

type Listing = List<Trait> where it.size <= 6

test "what's due is one score for each column of the results, in their order" (listing: Listing) {
  with_scores(trial: set_heading(sown_tiny(), listing.map(kind => Text(kind.name))), () => {
    columns =
      result_lines()[0].split(',').list()[5..].map(name => Text(name.trim_prefix("heading.")))
    expect Set.of(columns) == Set.of(listing.map(kind => Text(kind.name)))
    for at, column in columns {
      for (verb, due) in [("NEXT", columns[..]), ("MISSED", columns[at..])] {
        expect ask("{verb} 1 wheat start forward {scorer} heading")
          == "PLOT 1 plot=1,1 label=B1-001 stage=heading due={due.join(",")}\n"
      }

      expect ask("SCORE 1 wheat 1,1 {scorer} heading {column} 1 5") == "SAVED 1\n"
    }
  })
}

test "repeats count toward a stage's limit of 32 measurements" {
  with_server(trial: set_heading(example, List.filled(32, Text("rust"))), () => {
    expect ask("NEXT 1 wheat start forward {scorer} heading")
      == "PLOT 1 plot=1,1 label=B1-001 stage=heading due=rust\n"
  })

  expect refusal_of(set_heading(example, List.filled(33, Text("rust"))))
    .contains("can't have more than 32 measurements")
}
