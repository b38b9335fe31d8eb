// A folder that has lost scores is called damaged, and a sound one never is.
import codec
import server/scenarios {
  checkpoint, kill, power_loss, read_file_bytes, remove_file, run_command, send_sigterm,
  set_disk_fault, start, start_command, udp_connect_to, wait_for, write_file,
}
import ./harness {
  ask, printing, recording, result_lines, scorer, start_and_connect, with_files, with_scores,
}
import ./paper { Season, play }
import ./sample_scores { rust_score, standing_revision, with_some_scores }
import ./trial_files { example, set_name, set_sown, sown_example, sown_tiny }

with scenarios

const tally_file = "scores/last-stop.json"

fn score_three_and_stop() {
  expect ask("SCORE 1 wheat 1,1 {scorer} heading rust 1 9") == "SAVED 1\n"
  expect ask("SCORE 2 wheat 1,1 {scorer} heading rust 2 3") == "SAVED 2\n"
  expect ask("SCORE 3 wheat 1,2 {scorer} heading rust 1 5") == "SAVED 3\n"
  send_sigterm()
}

fn bytes_of(file: Str) -> List<u8> { read_file_bytes(file) else panic("it's there") }

fn expect_damaged() {
  for _ in 0..2 {
    printed = run_command(printing)
    expect printed.exit_code == 1 and printed.stdout == "" and printed.stderr.contains("damaged")
    served = run_command("{recording} trial.json")
    expect served.exit_code == 1 and served.stderr.contains("damaged")
  }
}

fn first_rust_scores() -> List<Text> {
  result_lines()[1..4].map(line => Text(line.cut_last(',').1 else panic("it has columns")))
}

// The log that `score_three_and_stop` left when a folder held nothing but the log's two files.
const bare_log: List<Text> = [
  "0a323138343231333439362031200a0a323636393031313338352031352082ba4269f48294918eb9413901836707",
  "a444295782df277559010182df30f7fe45776865617450383234326330373962383734333136658277128d8f4768",
  "656164696e6744727573740a0a31363032303133393930203130342082ba4269f48294918eb9413302836707a444",
  "295782df277559010182df30f7fe45776865617450383234326330373962383734333136658277128d8f47686561",
  "64696e6744727573740a0a3339363237303536203139342082ba4269f48294918eb9413501836707a444295782df",
  "277559020182df30f7fe45776865617450383234326330373962383734333136658277128d8f4768656164696e67",
  "44727573740a0a34303934353639303130203d3238320a",
]

fn write_bare_folder() {
  var log = codec.from_hex(bare_log.join("")) else panic("it's hex")
  log.grow_to(69_632, 0)
  write_file("scores/scores.0", log)
  write_file("scores/scores.1", "\n{"-".repeat(62)}\n")
}

test "a folder that has lost part of its log isn't taken for one with no scores" {
  with_some_scores(() => {
    send_sigterm()
    remove_file(each("scores/scores.0", "scores/scores.1"))
    ended = run_command(printing)
    expect ended.exit_code == 1 and ended.stdout == ""
  })
}

test "a damaged log is exit code 1, for the server and the results" {
  with_some_scores(() => {
    send_sigterm()
    for file in ["scores/scores.0", "scores/scores.1"] {
      write_file(file, bytes_of(file).replace("92.50", "92.60"))
    }

    expect run_command("{recording} trial.json").exit_code == 1
    expect run_command(printing).exit_code == 1
  })
}

test "a log that's cut short after a clean stop is damaged, every time" {
  with_scores(() => {
    score_three_and_stop()
    whole = run_command(printing)
    expect whole.exit_code == 0 and whole.stderr == ""
    expect whole.stdout.lines()[1..3] == ["B1-001,1,1,1,Cedar,,,3", "B1-002,1,1,2,Fir,,,5"]

    write_file("scores/scores.0", bytes_of("scores/scores.0")[..each(150, 104, 20)])
    expect_damaged()
  })
}

test "a log whose last page of scores is zeroed after a clean stop is damaged" {
  with_scores(() => {
    for revision in 1..=300 { expect ask(rust_score("1,1", revision)) == "SAVED 1\n" }

    send_sigterm()
    var log = bytes_of("scores/scores.0")
    expect log.find_last('\n') is some(end) and end / 4096 == 6
    for at in 6 * 4096..7 * 4096 { log[at] = 0 }

    write_file("scores/scores.0", log)
    expect_damaged()
  })
}

// What befalls the end of a file. `size` counts back from the last byte that isn't zero.
data Loss { size: u16, is_zeroed: Bool }

fn Loss.strike(self, file: Str) {
  whole = bytes_of(file)
  used = (whole.find_last_where(byte => byte != 0) else return) + 1
  var left = copy whole[..used - Int(@size) % (used + 1)]
  if @is_zeroed { left.grow_to(whole.size, 0) }
  write_file(file, left)
}

test "after a clean stop, a log that loses its end gives every score or exit code 1" (
  season: Season,
  loss: Loss,
  is_run_again: Bool,
) {
  with_scores(trial: sown_tiny(), () => {
    paper = play(season)
    send_sigterm()
    if is_run_again {
      start([])
      power_loss()
    }

    // The scores are in one of the two files, and the other has only a heading.
    log = ["scores/scores.0", "scores/scores.1"].max_by(file => bytes_of(file).size)
    loss.strike(log else panic("there are two"))
    if run_command(printing).exit_code != 0 {
      expect_damaged()
    } else {
      start([])
      paper.check_results()
    }
  })
}

test "a folder is damaged if its log is gone, or is another that's as long" {
  with_scores(() => {
    for revision in 1..=3 { expect ask(rust_score("1,1", revision)) == "SAVED 1\n" }

    send_sigterm()
    for file in ["scores/scores.0", "scores/scores.1"] { remove_file(file) }

    if each(true, false) { write_bare_folder() }
    expect_damaged()
  })
}

test "a tally that's cut short isn't taken for a smaller one, or for none" {
  with_scores(trial: sown_tiny(), () => {
    score_three_and_stop()
    whole = bytes_of(tally_file)
    for size in 0..whole.trim_end().size {
      write_file(tally_file, whole[..size])
      expect_damaged()
    }
  })
}

test "a folder with only its log is protected from its next clean stop" {
  with_scores(() => {
    kill()
    write_bare_folder()
    start([])
    send_sigterm()
    write_file("scores/scores.0", bytes_of("scores/scores.0")[..150])
    expect_damaged()
  })
}

test "a damaged folder is left as it is, and gives the scores that remain once its tally is removed" {
  with_scores(() => {
    score_three_and_stop()
    left = copy bytes_of("scores/scores.0")[..250]
    write_file("scores/scores.0", left)
    expect_damaged()
    expect bytes_of("scores/scores.0") == left

    remove_file(tally_file)
    expect first_rust_scores() == ["3", "", ""]
    start([])
    expect ask("SCORE 3 wheat 1,2 {scorer} heading rust 1 5") == "SAVED 3\n"
    send_sigterm()
    expect first_rust_scores() == ["3", "5", ""]
  })
}

test "a log that was rewritten after a crash, and then cut, gives its scores to a new log" {
  with_scores(() => {
    score_three_and_stop()
    log = bytes_of("scores/scores.0")
    write_file("scores/scores.0", log[..283])  // The last score isn't marked as synced.
    start([])
    send_sigterm()
    left = copy bytes_of("scores/scores.1")[..250]
    write_file("scores/scores.1", left)
    expect_damaged()
    remove_file(tally_file)
    expect_damaged()

    for file in ["scores/scores.0", "scores/scores.1"] { remove_file(file) }

    start([])
    send_sigterm()
    records = left.trim_start().cut('\n').1 else panic("a heading comes first")
    write_file("scores/scores.0", concat([bytes_of("scores/scores.0"), records]))
    expect first_rust_scores() == ["3", "", ""]
  })
}

test "neither a running server nor a crash makes a folder damaged, even one with only its log" {
  with_scores(() => {
    if each(true, false) {
      score_three_and_stop()
    } else {
      kill()
      write_bare_folder()
    }

    start([])
    expect ask("SCORE 4 wheat 1,3 {scorer} heading rust 1 7") == "SAVED 4\n"
    expect first_rust_scores() == ["3", "5", "7"]
    kill()
    expect first_rust_scores() == ["3", "5", "7"]
    start([])
    expect ask("SCORE 5 wheat 1,3 {scorer} heading rust 1 8") == "CONFLICT 5 revision=1 value=7\n"
  })
}

test "a stop that can't be tallied is exit code 1, and leaves the folder sound" {
  with_scores(() => {
    score_three_and_stop()
    start([])
    expect ask("SCORE 4 wheat 1,3 {scorer} heading rust 1 7") == "SAVED 4\n"
    set_disk_fault(each(:full, :error))
    expect ask("SCORE 5 wheat 1,3 {scorer} heading rust 2 8") == "ERROR 5 try-again\n"
    since = checkpoint()
    send_sigterm()
    expect since.exit_codes() == [1] and since.was_logged("couldn't tally the scores")

    set_disk_fault(:ok)
    start([])
    send_sigterm()
    expect first_rust_scores() == ["3", "5", "7"]
  })
}

test "whatever failed while scores were saved, a clean stop leaves a sound folder" {
  with_scores(trial: sown_tiny(), () => {
    for number in 1..=2 { udp_connect_to("handheld-{number}", 8090) }

    simulate(() => for number in 1..=2 { _ = ask(rust_score("1,1", number), "handheld-{number}") })
    wait_for(1m, () => ask(rust_score("1,2", 1)) == "SAVED 1\n")
    send_sigterm()
    power_loss()
    expect result_lines()[2].ends_with(",,1")
  })
}

test "whatever fails as the server stops and starts, the folder isn't damaged" {
  with_scores(trial: sown_tiny(), () => {
    expect ask(rust_score("1,1", 1)) == "SAVED 1\n"
    send_sigterm()
    start([])
    expect ask(rust_score("1,1", 2)) == "SAVED 1\n"
    simulate(() => {
      send_sigterm()
      start([])
    })

    power_loss()
    expect result_lines()[1].ends_with(",,2")
    start([])
    expect standing_revision("1,1") == 2
  })
}

test "a folder that has lost one trial's score is damaged for every trial" {
  wheat = sown_example()
  reseeded = example.replace("2f6c1d0a9b8e47c3a5d4e1f07b39c862", "another-seed-for-barley")
  barley = set_sown(set_name(reseeded, "barley"), "8a7e4832bfb41f6f")
  arguments = "{recording} wheat.json barley.json"
  with_files([("wheat.json", wheat), ("barley.json", barley)], arguments: arguments, () => {
    start_and_connect()
    expect ask("SCORE 1 wheat 1,1 {scorer} heading rust 1 9") == "SAVED 1\n"
    expect ask("SCORE 2 barley 1,1 {scorer} heading rust 01 4") == "SAVED 2\n"
    expect ask("SCORE 3 barley 1,1 {scorer} heading rust 1 4") == "SAVED 3\n"
    send_sigterm()
    expect result_lines("wheat.json")[1] == "B1-001,1,1,1,Cedar,,,9"
    expect result_lines("barley.json")[1] == "B1-001,1,1,1,Birch Gold,,,4"

    write_file("scores/scores.0", bytes_of("scores/scores.0")[..150])
    for file in ["wheat.json", "barley.json"] {
      expect run_command("--results --scores scores {file}").exit_code == 1
    }

    remove_file(tally_file)
    expect result_lines("wheat.json")[1] == "B1-001,1,1,1,Cedar,,,9"
    expect result_lines("barley.json")[1] == "B1-001,1,1,1,Birch Gold,,,"
  })
}

test "Ctrl-C is a clean stop too" {
  trial = sown_example()
  with_files([("trial.json", trial)], () => {
    server = start_command("{recording} trial.json")
    wait_for(1m, () => server.stdout().contains("listening"))
    udp_connect_to("handheld", 8090)
    expect ask("SCORE 1 wheat 1,1 {scorer} heading rust 1 9") == "SAVED 1\n"
    server.signal(:int)
    expect server.wait_for_exit(1m) == 0 and read_file_bytes(tally_file) is not none

    write_file("scores/scores.0", bytes_of("scores/scores.0")[..50])
    expect_damaged()
  })
}
