// --results: the sowing plan, its columns, and the scores in them.
import server/scenarios { run_command, send_sigterm, write_file }
import ./harness {
  ask, command_on, has_all, printing, refusal_of, restart_with, result_lines, scorer, with_scores,
}
import ./sample_scores { score_and_correct, score_heights, with_some_scores }
import ./trial_files { example, renamed, set_heading, set_name, set_sown, sown_example }

with scenarios

test "without scores, the results are the sowing plan" {
  ended = command_on(renamed(`Cedar, \"Red\"`))
  lines = ended.stdout.lines()
  expect ended.exit_code == 0 and ended.stderr == ""
  expect lines.size == 25 and ended.stdout.count("\n") == 25 and not ended.stdout.has('\r')
  expect lines[0] == "label,block,row,column,variety,tillering.vigor,heading.height,heading.rust"
  expect lines.count(line => line.ends_with(`,"Cedar, ""Red""",,,`)) == 4
}

test "the results have each standing score beside its variety, while the server runs" {
  with_some_scores(() => {
    lines = result_lines()
    expect lines.size == 25
    expect lines[..4] + lines[24..] == [
      "label,block,row,column,variety,tillering.vigor,heading.height,heading.rust",
      "B1-001,1,1,1,Cedar,,92.50,4",
      "B1-002,1,1,2,Fir,,NA,",
      "B1-003,1,1,3,Elm 7,,,",
      "B4-024,4,4,3,Elm 7,-0.5,,",
    ]

    write_file("trial.json", example)
    expect result_lines() == lines
  })
}

test "the columns go by when stages begin, and a measurement that's listed twice has one" {
  trial = set_heading(example, ["height", "rust", "height"]).replace("2027-03-15", "2027-06-15")
  expect command_on(trial).stdout
    .starts_with("label,block,row,column,variety,heading.height,heading.rust,tillering.vigor\n")
}

test "a measurement that's renamed keeps its old column" {
  with_some_scores(() => {
    restart_with(sown_example().replace("rust", "yellow-rust"))
    lines = result_lines()
    expect lines[0].ends_with(",heading.height,heading.yellow-rust,heading.rust")
    expect lines[1] == "B1-001,1,1,1,Cedar,,92.50,,4"
    expect ask("MISSED 15 wheat start forward {scorer} heading")
      == "PLOT 15 plot=1,1 label=B1-001 stage=heading due=yellow-rust\n"
    expect ask("SCORE 1 wheat 1,1 {scorer} heading rust 2 4") == "ERROR 1 not-due\n"
  })
}

test "columns that are no longer listed go in the byte order of their whole headings" {
  with_scores(trial: sown_example().replace("tillering", "heading-2"), () => {
    score_and_correct()
    score_heights()
    expect ask("SCORE 1 wheat 1,1 {scorer} heading-2 vigor 1 9") == "SAVED 1\n"
    restart_with(sown_example().replace(`"heading"`, `"ripe"`))
    expect result_lines()[..2] == [
      "label,block,row,column,variety,tillering.vigor,ripe.height,ripe.rust,heading-2.vigor,heading.height,heading.rust",
      "B1-001,1,1,1,Cedar,,,,9,92.50,4",
    ]
  })
}

test "the results refuse and warn of a trial as the server does" {
  for trial in [
    renamed("King's", "King’s"),
    set_heading(example, ["height", "rust", "vsAlder"]),
    set_sown(example, "0"),
  ] {
    expect command_on(trial) == scenarios.CommandResult { exit_code: 2, stderr: refusal_of(trial) }
  }

  warned = command_on(set_heading(example, ["height", "rust", "vsalder"]))
  expect warned.exit_code == 0 and warned.stdout.starts_with("label,")
  expect warned.stderr.lines() is [line] and has_all(line, ["wheat", "vsalder", "Alder"])
}

test "the results take one trial, and no address" {
  ended = command_on(
    example,
    each(
      "--results",
      "--results trial.json trial.json",
      "--results --listen 127.0.0.1:8090 trial.json",
      "trial.json",
    ),
  )
  expect ended.exit_code == 2 and ended.stdout == ""
}

test "the results need their folder to exist, and to be readable" {
  for (folder, exit_code) in [("nowhere", 2), ("trial.json", 1)] {
    ended = command_on(example, "--results --scores {folder} trial.json")
    expect ended.exit_code == exit_code and ended.stdout == "" and ended.stderr.contains(folder)
  }

  expect command_on(example, "--results --scores . trial.json") == command_on(example)
}

test "a trial that's renamed has no scores, and one with new dates keeps them, with no warning" {
  with_scores(() => {
    expect ask("SCORE 1 wheat 1,1 {scorer} heading rust 1 9") == "SAVED 1\n"
    send_sigterm()
    for (trial, first_plot) in [
      (set_name(sown_example(), "wheat27"), "B1-001,1,1,1,Cedar,,,"),
      (sown_example().replace("2027-", "2028-"), "B1-001,1,1,1,Cedar,,,9"),
    ] {
      write_file("trial.json", trial)
      ended = run_command(printing)
      expect ended.exit_code == 0 and ended.stderr == "" and ended.stdout.lines()[1] == first_plot
    }
  })
}

test "a name like a formula is printed as it is" {
  ended = command_on(renamed("=1+1"))
  expect ended.exit_code == 0
    and ended.stdout.lines().count(line => line.ends_with(",=1+1,,,")) == 4
}
