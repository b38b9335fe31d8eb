// These tests run the real main on a simulated network and clock.
import bytes
import codec
import tasks
import server/scenarios {
  checkpoint, count_writes_containing, kill, power_loss, read_file_bytes, remove_file, run_command,
  send_sigterm, set_disk_fault, start, udp_connect_to, wait_for, write_file,
}
import server/wal
import ./calendar
import ./field
import ./scenes/harness {
  ask, command_on, has_all, listening, manager, manager_key, printing, recording, refusal_of,
  restart_with, result_lines, scorer, with_scores, with_server,
}
import ./scenes/paper { Season, play }
import ./scenes/sample_scores {
  rust_score, score_and_correct, score_and_crash, score_heights, standing_revision,
  with_some_scores,
}
import ./scenes/trial_files {
  another_layout, example, example_fingerprint, renamed, set_heading, set_sown, sown_example,
  sown_tiny,
}

with scenarios

test "without scores, the results are the sowing plan" {
  ended = command_on(renamed(`Cedar, \"Red\"`))
  lines = ended.stdout.lines()
  expect ended.exit_code == 0 and ended.stderr == ""
  expect lines.size == 25 and ended.stdout.count("\n") == 25 and not ended.stdout.has('\r')
  expect lines[0] == "label,block,row,column,variety,tillering.vigor,heading.height,heading.rust"
  expect lines.count(line => line.ends_with(`,"Cedar, ""Red""",,,`)) == 4
}

test "the columns go by when stages begin, and a measurement that's listed twice has one" {
  trial = set_heading(example, ["height", "rust", "height"]).replace("2027-03-15", "2027-06-15")
  expect command_on(trial).stdout
    .starts_with("label,block,row,column,variety,heading.height,heading.rust,tillering.vigor\n")
}

test "the results refuse and warn of a trial as the server does" {
  for trial in [
    renamed("King's", "King’s"),
    set_heading(example, ["height", "rust", "vsAlder"]),
    set_sown(example, "0"),
  ] {
    expect command_on(trial) == scenarios.CommandResult { exit_code: 2, stderr: refusal_of(trial) }
  }

  warned = command_on(set_heading(example, ["height", "rust", "vsalder"]))
  expect warned.exit_code == 0 and warned.stdout.starts_with("label,")
  expect warned.stderr.lines() is [line] and has_all(line, ["wheat", "vsalder", "Alder"])
}

test "the results take one trial, and no address" {
  ended = command_on(
    example,
    each(
      "--results",
      "--results trial.json trial.json",
      "--results --listen 127.0.0.1:8090 trial.json",
      "trial.json",
    ),
  )
  expect ended.exit_code == 2 and ended.stdout == ""
}

test "a score is saved once, and replaced only by its next revision" {
  with_scores(score_and_correct)
}

test "a faulty score is refused, and saves nothing" {
  with_scores(() => {
    sound = "SCORE 12 wheat 1,3 {scorer} heading rust 1 2"
    for (part, change, code) in [
      ("rust 1 2", "rust 1 2,5", "bad-request"),
      ("rust 1 2", "rust 1 .5", "bad-request"),
      ("rust 1 2", "rust 1 2.", "bad-request"),
      ("rust 1 2", "rust 1 1e3", "bad-request"),
      ("rust 1 2", "rust 1 na", "bad-request"),
      ("rust 1 2", "rust 0 2", "bad-request"),
      ("1,3", "start", "bad-request"),
      (scorer[..], manager[..], "denied"),
      ("heading", "ripening", "unknown-stage"),
      ("1,3", "1,5", "not-planted"),
      ("rust", "vigor", "not-due"),
    ] {
      expect ask(sound.replace(part, change)) == "ERROR 12 {code}\n"
    }

    expect count_writes_containing("wheat") == 0
    expect ask(sound) == "SAVED 12\n"
    expect count_writes_containing("wheat") == 1
  })
}

test "a score with several faults is told of the first, in a fixed order" {
  with_scores(() => {
    expect ask("SCORE 1 barley 9,9 {manager} ripe smut 0 1") == "ERROR 1 bad-request\n"
    expect ask("SCORE 2 barley 9,9 {manager} ripe smut 2 1") == "ERROR 2 denied\n"
    expect ask("SCORE 3 barley 9,9 scorer {manager_key} ripe smut 2 1") == "ERROR 3 denied\n"
    expect ask("SCORE 4 barley 9,9 {scorer} ripe smut 2 1") == "ERROR 4 unknown-trial\n"
    expect ask("SCORE 5 wheat 9,9 {scorer} ripe smut 2 1") == "ERROR 5 unknown-stage\n"
    expect ask("SCORE 6 wheat 9,9 {scorer} heading smut 2 1") == "ERROR 6 not-planted\n"
    expect ask("SCORE 7 wheat 1,1 {scorer} heading smut 2 1") == "ERROR 7 not-due\n"
  })
}

test "scores are recorded only with a folder, and for a trial that's sown" {
  (trial, options) = each((sown_example(), Text(listening)), (Text(example), recording))
  with_server(trial: trial, options: options, () => {
    expect ask("SCORE 12 wheat 1,3 {scorer} heading rust 1 2") == "ERROR 12 not-recording\n"
    expect ask("SCORE 1 wheat 9,9 {scorer} ripe smut 1 2") == "ERROR 1 not-recording\n"
    expect ask("MISSED 1 wheat start forward {scorer} heading") == "ERROR 1 not-recording\n"
    expect ask("MISSED 1 wheat 9,9 forward {manager} ripe") == "ERROR 1 not-recording\n"
    expect ask("SCORE 2 barley 1,3 {scorer} heading rust 1 2") == "ERROR 2 unknown-trial\n"
    expect ask("NEXT 3 wheat start forward {scorer} heading")
      == "PLOT 3 plot=1,1 label=B1-001 stage=heading due=height,rust\n"
  })
}

test "a score outlasts a crash" { with_scores(score_and_crash) }

test "a second server on the folder, or a folder that can't be read, is exit code 1" {
  with_scores(() => {
    folder = each("scores", "trial.json")
    ended = run_command("--listen 127.0.0.1:8091 --scores {folder} trial.json")
    expect ended.exit_code == 1 and ended.stderr.contains(folder)
    score_and_correct()
  })
}

test "the results have each standing score beside its variety, while the server runs" {
  with_some_scores(() => {
    lines = result_lines()
    expect lines.size == 25
    expect lines[..4] + lines[24..] == [
      "label,block,row,column,variety,tillering.vigor,heading.height,heading.rust",
      "B1-001,1,1,1,Cedar,,92.50,4",
      "B1-002,1,1,2,Fir,,NA,",
      "B1-003,1,1,3,Elm 7,,,",
      "B4-024,4,4,3,Elm 7,-0.5,,",
    ]

    write_file("trial.json", example)
    expect result_lines() == lines
  })
}

test "a measurement that's renamed keeps its old column" {
  with_some_scores(() => {
    restart_with(sown_example().replace("rust", "yellow-rust"))
    lines = result_lines()
    expect lines[0].ends_with(",heading.height,heading.yellow-rust,heading.rust")
    expect lines[1] == "B1-001,1,1,1,Cedar,,92.50,,4"
    expect ask("MISSED 15 wheat start forward {scorer} heading")
      == "PLOT 15 plot=1,1 label=B1-001 stage=heading due=yellow-rust\n"
    expect ask("SCORE 1 wheat 1,1 {scorer} heading rust 2 4") == "ERROR 1 not-due\n"
  })
}

test "columns that are no longer listed go in the byte order of their whole headings" {
  with_scores(trial: sown_example().replace("tillering", "heading-2"), () => {
    score_and_correct()
    score_heights()
    expect ask("SCORE 1 wheat 1,1 {scorer} heading-2 vigor 1 9") == "SAVED 1\n"
    restart_with(sown_example().replace(`"heading"`, `"ripe"`))
    expect result_lines()[..2] == [
      "label,block,row,column,variety,tillering.vigor,ripe.height,ripe.rust,heading-2.vigor,heading.height,heading.rust",
      "B1-001,1,1,1,Cedar,,,,9,92.50,4",
    ]
  })
}

test "another layout can't take a name that has scores, and leaves them alone under a new name" {
  with_some_scores(() => {
    before = result_lines()
    send_sigterm()
    resown = set_sown(another_layout(), "31ccdd84e0eeb024")
    for trial in [resown, another_layout()] {
      write_file("trial.json", trial)
      for ended in [run_command("{recording} trial.json"), run_command(printing)] {
        expect ended.exit_code == 2 and not ended.stdout.contains("label")
        expect has_all(ended.stderr, ["wheat", example_fingerprint])
      }
    }

    write_file("trial.json", resown.replace(`"wheat"`, `"wheat28"`))
    start([])
    expect result_lines()[1..].all(line => line.ends_with(",,,"))
    expect ask("SCORE 1 wheat28 1,1 {scorer} heading rust 1 8") == "SAVED 1\n"
    restart_with(sown_example())
    expect result_lines() == before
  })
}

test "a name with no scores is free for another layout" {
  with_scores(() => {
    expect ask("SCORE 1 wheat 1,1 {scorer} heading rust 2 8") == "CONFLICT 1 revision=0 value=\n"
    restart_with(set_sown(another_layout(), "31ccdd84e0eeb024"))
    expect ask("SCORE 2 wheat 1,1 {scorer} heading rust 1 8") == "SAVED 2\n"
  })
}

test "the results need their folder to exist, and to be readable" {
  for (folder, exit_code) in [("nowhere", 2), ("trial.json", 1)] {
    ended = command_on(example, "--results --scores {folder} trial.json")
    expect ended.exit_code == exit_code and ended.stdout == "" and ended.stderr.contains(folder)
  }

  expect command_on(example, "--results --scores . trial.json") == command_on(example)
}

test "of handhelds that score one plot at once, one is saved and the others are told its value" {
  with_scores(trial: sown_tiny(), () => {
    for number in 0..4 { udp_connect_to("handheld-{number}", 8090) }

    replies = simulate(only: [], () => tasks.map_index(4, number => {
      ask("SCORE {number} wheat 1,1 {scorer} heading rust 1 {number}", "handheld-{number}")
    }))

    winner = replies.find_where(reply => reply.starts_with("SAVED")) else panic("one is saved")
    for number, reply in replies {
      lost = "CONFLICT {number} revision=1 value={winner}\n"
      expect reply == if number == winner { "SAVED {number}\n" } else { lost }
    }
  })
}

test "whatever fails, an acknowledged score stands, and sending one again saves it" {
  with_scores(trial: sown_tiny(), () => {
    expect ask(rust_score("1,1", 1)) == "SAVED 1\n"

    // Each datagram has its own handheld, so that a late reply isn't taken for the next one's.
    for number in 0..4 { udp_connect_to("handheld-{number}", 8090) }

    var acknowledged = 1
    simulate(() => {
      for number, revision in [2, 2, 3, 1] {
        if ask(rust_score("1,1", revision), "handheld-{number}") == "SAVED 1\n" {
          acknowledged = max(acknowledged, revision)
        }
      }
    })

    // After a crash on a full disk, saving takes some seconds to work again.
    wait_for(1m, () => ask(rust_score("1,2", 1)) == "SAVED 1\n")
    standing = standing_revision("1,1")
    expect standing >= acknowledged
    for revision in standing..=3 { expect ask(rust_score("1,1", revision)) == "SAVED 1\n" }

    power_loss()
    start([])
    expect standing_revision("1,1") == 3 and standing_revision("1,2") == 1
  })
}

test "a power cut straight after a reply doesn't lose the score" {
  with_scores(
    () => for revision in 1..=3 {
      expect ask(rust_score("1,1", revision)) == "SAVED 1\n"
      power_loss()
      start([])
      expect standing_revision("1,1") == revision
    }
  )
}

test "while the disk fails, a score gets try-again and its plot is still missed" {
  with_scores(() => {
    score_heights()
    set_disk_fault(each(:full, :error))
    expect ask(rust_score("1,1", 1)) == "ERROR 1 try-again\n"
    expect standing_revision("1,1") == 0
    expect ask("MISSED 2 wheat start forward {scorer} heading")
      == "PLOT 2 plot=1,1 label=B1-001 stage=heading due=rust\n"
    expect result_lines()[1] == "B1-001,1,1,1,Cedar,,92.50,"

    set_disk_fault(:ok)
    expect ask(rust_score("1,1", 1)) == "SAVED 1\n"
  })
}

test "a server that restarts on a full disk keeps its scores, and saves again once there's room" {
  with_scores(() => {
    expect ask(rust_score("1,1", 1)) == "SAVED 1\n"
    kill()
    set_disk_fault(:full)
    start([])
    expect ask("NEXT 1 wheat 1,1 backward {scorer}") == "END 1\n"
    expect ask(rust_score("1,1", 1)) == "SAVED 1\n"
    expect ask(rust_score("1,1", 2)) == "ERROR 1 try-again\n"

    set_disk_fault(:ok)
    expect ask(rust_score("1,1", 2)) == "SAVED 1\n"
  })
}

// Leaves the log as a server does that's killed between writing revision 1 and syncing it.
fn write_without_sync() {
  cell = score.Cell {
    trial: score.TrialId { name: "wheat", fingerprint: example_fingerprint },
    assessment: calendar.Assessment { stage: "heading", measurement: "rust" },
    plot: field.Plot { row: 1, column: 1 },
  }

  record = score.Record { cell, score: score.Score { revision: 1, value: "1" } }
  var log = wal.open("scores", "scores", _ => true)
  with wal.Wal = edit log { _ = wal.write(bytes.encode(record)) }
  wal.crashed(log)
}

test "a score that was never synced isn't acknowledged until the disk has room to make it safe" {
  with_scores(() => {
    kill()
    write_without_sync()
    set_disk_fault(:full)
    start([])
    for revision in [1, 2] {
      expect ask(rust_score("1,1", revision)) == "ERROR 1 try-again\n"
    }

    set_disk_fault(:ok)
    wait_for(1m, () => ask(rust_score("1,1", 1)) == "SAVED 1\n")
    power_loss()
    start([])
    expect standing_revision("1,1") == 1
  })
}

test "a folder that has lost part of its log isn't taken for one with no scores" {
  with_some_scores(() => {
    send_sigterm()
    remove_file(each("scores/scores.0", "scores/scores.1"))
    ended = run_command(printing)
    expect ended.exit_code == 1 and ended.stdout == ""
  })
}

test "a damaged log is exit code 1, for the server and the results" {
  with_some_scores(() => {
    send_sigterm()
    for file in ["scores/scores.0", "scores/scores.1"] {
      write_file(file, bytes_of(file).replace("92.50", "92.60"))
    }

    expect run_command("{recording} trial.json").exit_code == 1
    expect run_command(printing).exit_code == 1
  })
}

fn score_three_and_stop() {
  expect ask("SCORE 1 wheat 1,1 {scorer} heading rust 1 9") == "SAVED 1\n"
  expect ask("SCORE 2 wheat 1,1 {scorer} heading rust 2 3") == "SAVED 2\n"
  expect ask("SCORE 3 wheat 1,2 {scorer} heading rust 1 5") == "SAVED 3\n"
  send_sigterm()
}

fn bytes_of(file: Str) -> List<u8> { read_file_bytes(file) else panic("it's there") }

fn expect_damaged() {
  for _ in 0..2 {
    printed = run_command(printing)
    expect printed.exit_code == 1 and printed.stdout == "" and printed.stderr.contains("damaged")
    served = run_command("{recording} trial.json")
    expect served.exit_code == 1 and served.stderr.contains("damaged")
  }
}

test "a log that's cut short after a clean stop is damaged, every time" {
  with_scores(() => {
    score_three_and_stop()
    whole = run_command(printing)
    expect whole.exit_code == 0 and whole.stderr == ""
    expect whole.stdout.lines()[1..3] == ["B1-001,1,1,1,Cedar,,,3", "B1-002,1,1,2,Fir,,,5"]

    write_file("scores/scores.0", bytes_of("scores/scores.0")[..each(150, 104, 20)])
    expect_damaged()
  })
}

test "a log whose last page of scores is zeroed after a clean stop is damaged" {
  with_scores(() => {
    for revision in 1..=300 { expect ask(rust_score("1,1", revision)) == "SAVED 1\n" }

    send_sigterm()
    var log = bytes_of("scores/scores.0")
    expect log.find_last('\n') is some(end) and end / 4096 == 6
    for at in 6 * 4096..7 * 4096 { log[at] = 0 }

    write_file("scores/scores.0", log)
    expect_damaged()
  })
}

// What befalls the end of a file. `size` counts back from the last byte that isn't zero.
data Loss { size: u16, is_zeroed: Bool }

fn Loss.strike(self, file: Str) {
  whole = bytes_of(file)
  used = (whole.find_last_where(byte => byte != 0) else return) + 1
  var left = copy whole[..used - Int(@size) % (used + 1)]
  if @is_zeroed { left.grow_to(whole.size, 0) }
  write_file(file, left)
}

test "after a clean stop, a log that loses its end gives every score or exit code 1" (
  season: Season,
  loss: Loss,
  is_run_again: Bool,
) {
  with_scores(trial: sown_tiny(), () => {
    paper = play(season)
    send_sigterm()
    if is_run_again {
      start([])
      power_loss()
    }

    // The scores are in one of the two files, and the other has only a heading.
    log = ["scores/scores.0", "scores/scores.1"].max_by(file => bytes_of(file).size)
    loss.strike(log else panic("there are two"))
    if run_command(printing).exit_code != 0 {
      expect_damaged()
    } else {
      start([])
      paper.check_results()
    }
  })
}

// The log that `score_three_and_stop` left when a folder held nothing but the log's two files.
const bare_log: List<Text> = [
  "0a323138343231333439362031200a0a323636393031313338352031352082ba4269f48294918eb9413901836707",
  "a444295782df277559010182df30f7fe45776865617450383234326330373962383734333136658277128d8f4768",
  "656164696e6744727573740a0a31363032303133393930203130342082ba4269f48294918eb9413302836707a444",
  "295782df277559010182df30f7fe45776865617450383234326330373962383734333136658277128d8f47686561",
  "64696e6744727573740a0a3339363237303536203139342082ba4269f48294918eb9413501836707a444295782df",
  "277559020182df30f7fe45776865617450383234326330373962383734333136658277128d8f4768656164696e67",
  "44727573740a0a34303934353639303130203d3238320a",
]

fn write_bare_folder() {
  var log = codec.from_hex(bare_log.join("")) else panic("it's hex")
  log.grow_to(69_632, 0)
  write_file("scores/scores.0", log)
  write_file("scores/scores.1", "\n{"-".repeat(62)}\n")
}

fn first_rust_scores() -> List<Text> {
  result_lines()[1..4].map(line => Text(line.cut_last(',').1 else panic("it has columns")))
}

test "neither a running server nor a crash makes a folder damaged, even one with only its log" {
  with_scores(() => {
    if each(true, false) {
      score_three_and_stop()
    } else {
      kill()
      write_bare_folder()
    }

    start([])
    expect ask("SCORE 4 wheat 1,3 {scorer} heading rust 1 7") == "SAVED 4\n"
    expect first_rust_scores() == ["3", "5", "7"]
    kill()
    expect first_rust_scores() == ["3", "5", "7"]
    start([])
    expect ask("SCORE 5 wheat 1,3 {scorer} heading rust 1 8") == "CONFLICT 5 revision=1 value=7\n"
  })
}

test "a folder with only its log is protected from its next clean stop" {
  with_scores(() => {
    kill()
    write_bare_folder()
    start([])
    send_sigterm()
    write_file("scores/scores.0", bytes_of("scores/scores.0")[..150])
    expect_damaged()
  })
}

const tally_file = "scores/last-stop.json"

test "a damaged folder is left as it is, and gives the scores that remain once its tally is removed" {
  with_scores(() => {
    score_three_and_stop()
    left = copy bytes_of("scores/scores.0")[..250]
    write_file("scores/scores.0", left)
    expect_damaged()
    expect bytes_of("scores/scores.0") == left

    remove_file(tally_file)
    expect first_rust_scores() == ["3", "", ""]
    start([])
    expect ask("SCORE 3 wheat 1,2 {scorer} heading rust 1 5") == "SAVED 3\n"
    send_sigterm()
    expect first_rust_scores() == ["3", "5", ""]
  })
}

test "a log that was rewritten after a crash, and then cut, gives its scores to a new log" {
  with_scores(() => {
    score_three_and_stop()
    log = bytes_of("scores/scores.0")
    write_file("scores/scores.0", log[..283])  // The last score isn't marked as synced.
    start([])
    send_sigterm()
    left = copy bytes_of("scores/scores.1")[..250]
    write_file("scores/scores.1", left)
    expect_damaged()
    remove_file(tally_file)
    expect_damaged()

    for file in ["scores/scores.0", "scores/scores.1"] { remove_file(file) }

    start([])
    send_sigterm()
    records = left.trim_start().cut('\n').1 else panic("a heading comes first")
    write_file("scores/scores.0", concat([bytes_of("scores/scores.0"), records]))
    expect first_rust_scores() == ["3", "", ""]
  })
}

test "a folder is damaged if its log is gone, or is another that's as long" {
  with_scores(() => {
    for revision in 1..=3 { expect ask(rust_score("1,1", revision)) == "SAVED 1\n" }

    send_sigterm()
    for file in ["scores/scores.0", "scores/scores.1"] { remove_file(file) }

    if each(true, false) { write_bare_folder() }
    expect_damaged()
  })
}

test "a tally that's cut short isn't taken for a smaller one, or for none" {
  with_scores(trial: sown_tiny(), () => {
    score_three_and_stop()
    whole = bytes_of(tally_file)
    for size in 0..whole.trim_end().size {
      write_file(tally_file, whole[..size])
      expect_damaged()
    }
  })
}

test "a stop that can't be tallied is exit code 1, and leaves the folder sound" {
  with_scores(() => {
    score_three_and_stop()
    start([])
    expect ask("SCORE 4 wheat 1,3 {scorer} heading rust 1 7") == "SAVED 4\n"
    set_disk_fault(each(:full, :error))
    expect ask("SCORE 5 wheat 1,3 {scorer} heading rust 2 8") == "ERROR 5 try-again\n"
    since = checkpoint()
    send_sigterm()
    expect since.exit_codes() == [1] and since.was_logged("couldn't tally the scores")

    set_disk_fault(:ok)
    start([])
    send_sigterm()
    expect first_rust_scores() == ["3", "5", "7"]
  })
}

test "whatever failed while scores were saved, a clean stop leaves a sound folder" {
  with_scores(trial: sown_tiny(), () => {
    for number in 1..=2 { udp_connect_to("handheld-{number}", 8090) }

    simulate(() => for number in 1..=2 { _ = ask(rust_score("1,1", number), "handheld-{number}") })
    wait_for(1m, () => ask(rust_score("1,2", 1)) == "SAVED 1\n")
    send_sigterm()
    power_loss()
    expect result_lines()[2].ends_with(",,1")
  })
}

test "whatever fails as the server stops and starts, the folder isn't damaged" {
  with_scores(trial: sown_tiny(), () => {
    expect ask(rust_score("1,1", 1)) == "SAVED 1\n"
    send_sigterm()
    start([])
    expect ask(rust_score("1,1", 2)) == "SAVED 1\n"
    simulate(() => {
      send_sigterm()
      start([])
    })

    power_loss()
    expect result_lines()[1].ends_with(",,2")
    start([])
    expect standing_revision("1,1") == 2
  })
}
