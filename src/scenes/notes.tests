// Notes on plots. Those that give a variety away are in blinding.tests.
import json
import server/scenarios { checkpoint, run_command }
import ./harness {
  ask, manager, printing, refusal_by_both, restart_with, result_lines, scorer, warnings_of,
  with_scores,
}
import ./sample_scores { with_some_scores }
import ./trial_files {
  add_notes, annotated_example, example_fingerprint, four_blocks, sown_example, three_notes,
}

with scenarios

const wet = `note="Wet corner"`
const drill = `note="Drill blocked, skip the first metre"`

test "a trial with notes keeps its fingerprint, and starts with no warning" {
  expect warnings_of(annotated_example(), four_blocks(example_fingerprint)) == []
}

test "the results are the same with notes, with an empty list of them and with none" {
  with_some_scores(() => {
    before = run_command(printing)
    expect before.stdout.lines()[2] == "B1-002,1,1,2,Fir,,NA,"
    for trial in [annotated_example(), add_notes(sown_example(), []), sown_example()] {
      restart_with(trial)
      expect run_command(printing) == before
    }
  })
}

test "a note's text is refused unless it's one short line with no double quote" {
  text = each("é".repeat(50) + "x", "", "Wet corner ", `A 6\" gap`, `Wet\ncorner`, `Wet\tcorner`)
  expect refusal_by_both(annotated_example(text)).contains("must be 1 to 100 bytes")
}

test "a note is refused, with its plot, if that isn't planted or already has one" {
  for plot in ["1,5", "2,4", "9,9", "0,0", "-1,2", "1,9223372036854775807", "1,2"] {
    fault = if plot == "1,2" { "has more than one note" } else { "has a note, but isn't planted" }
    expect refusal_by_both(add_notes(sown_example(), three_notes() + [(plot, "Rabbits")]))
      .contains("\"wheat\": the plot {plot} {fault}")
  }
}

test "a plot's note comes after what's due, and before a manager's variety" {
  with_some_scores(() => {
    restart_with(annotated_example())
    expect ask("NEXT 1 wheat start forward {scorer} heading")
      == "PLOT 1 plot=1,1 label=B1-001 stage=heading due=height,rust {wet}\n"
    second = "PLOT 2 plot=1,2 label=B1-002 stage=heading due=height,rust {drill}"
    expect ask("NEXT 2 wheat 1,1 forward {scorer} heading") == "{second}\n"
    expect ask("NEXT 2 wheat 1,1 forward {manager} heading") == "{second} variety=Fir\n"
    expect ask("NEXT 3 wheat 1,2 forward {scorer} heading")
      == "PLOT 3 plot=1,3 label=B1-003 stage=heading due=height,rust\n"
  })
}

test "a note is shown going backward, with nothing due, and before the first stage" {
  with_some_scores(() => {
    restart_with(annotated_example())
    expect ask("NEXT 4 wheat start backward {scorer} harvested")
      == "PLOT 4 plot=4,3 label=B4-024 stage=harvested due= note=\"Grêle on 3 June; about 20% flattened\"\n"
    expect ask("NEXT 5 wheat 3,5 backward {scorer} harvested")
      == "PLOT 5 plot=3,4 label=B3-015 stage=harvested due=\n"

    for trial in [annotated_example(), annotated_example().cut_text(",\n  \"stages\"").0 + "}"] {
      restart_with(trial)
      expect ask("NEXT 6 wheat start forward {scorer}")
        == "PLOT 6 plot=1,1 label=B1-001 stage= due= {wet}\n"
    }
  })
}

test "MISSED shows a note, but neither stops nor passes over a plot for one" {
  with_some_scores(() => {
    restart_with(annotated_example())
    expect ask("MISSED 7 wheat start forward {scorer} heading")
      == "PLOT 7 plot=1,2 label=B1-002 stage=heading due=rust {drill}\n"
    expect ask("MISSED 7 wheat 1,3 backward {manager} heading")
      == "PLOT 7 plot=1,2 label=B1-002 stage=heading due=rust {drill} variety=Fir\n"
    expect ask("SCORE 8 wheat 1,2 {scorer} heading rust 1 2") == "SAVED 8\n"
    expect ask("MISSED 9 wheat start forward {scorer} heading")
      == "PLOT 9 plot=1,3 label=B1-003 stage=heading due=height,rust\n"
  })
}

test "a note that's moved is shown at its new plot alone, and moves no variety or score" {
  with_some_scores(() => {
    restart_with(annotated_example())
    before = result_lines()
    since = checkpoint()
    restart_with(annotated_example().replace(`"column": 1,`, `"column": 3,`))
    expect since.output().starts_with("trial wheat: {four_blocks(example_fingerprint)}\n")
    expect ask("NEXT 10 wheat start forward {manager} heading")
      == "PLOT 10 plot=1,1 label=B1-001 stage=heading due=height,rust variety=Cedar\n"
    expect ask("NEXT 11 wheat 1,2 forward {manager} heading")
      == "PLOT 11 plot=1,3 label=B1-003 stage=heading due=height,rust {wet} variety=Elm 7\n"
    expect result_lines() == before
  })
}

test "a note's text is sent whole, as it was written" {
  text = each("é".repeat(50), "Gre\u{302}le", `N\S  edge, due=6”`)
  with_scores(trial: annotated_example().replace(`"Wet corner"`, json.encode(text)), () => {
    expect ask("NEXT 1 wheat start forward {scorer}")
      == "PLOT 1 plot=1,1 label=B1-001 stage= due= note=\"{text}\"\n"
  })
}
