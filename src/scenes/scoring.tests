// SCORE: which scores are saved, and which trial and folder they belong to.
import tasks
import server/scenarios {
  count_writes_containing, run_command, send_sigterm, start, udp_connect_to, write_file,
}
import ./harness {
  ask, has_all, listening, manager, manager_key, printing, recording, restart_with, result_lines,
  scorer, with_scores, with_server,
}
import ./sample_scores { score_and_correct, with_some_scores }
import ./trial_files {
  another_layout, example, example_fingerprint, set_name, set_sown, sown_example, sown_tiny,
}

with scenarios

test "a score is saved once, and replaced only by its next revision" {
  with_scores(score_and_correct)
}

test "of handhelds that score one plot at once, one is saved and the others are told its value" {
  with_scores(trial: sown_tiny(), () => {
    for number in 0..4 { udp_connect_to("handheld-{number}", 8090) }

    replies = simulate(only: [], () => tasks.map_index(4, number => {
      ask("SCORE {number} wheat 1,1 {scorer} heading rust 1 {number}", "handheld-{number}")
    }))

    winner = replies.find_where(reply => reply.starts_with("SAVED")) else panic("one is saved")
    for number, reply in replies {
      lost = "CONFLICT {number} revision=1 value={winner}\n"
      expect reply == if number == winner { "SAVED {number}\n" } else { lost }
    }
  })
}

test "a faulty score is refused, and saves nothing" {
  with_scores(() => {
    sound = "SCORE 12 wheat 1,3 {scorer} heading rust 1 2"
    for (part, change, code) in [
      ("rust 1 2", "rust 1 2,5", "bad-request"),
      ("rust 1 2", "rust 1 .5", "bad-request"),
      ("rust 1 2", "rust 1 2.", "bad-request"),
      ("rust 1 2", "rust 1 1e3", "bad-request"),
      ("rust 1 2", "rust 1 na", "bad-request"),
      ("rust 1 2", "rust 0 2", "bad-request"),
      ("1,3", "start", "bad-request"),
      (scorer[..], manager[..], "denied"),
      ("heading", "ripening", "unknown-stage"),
      ("1,3", "1,5", "not-planted"),
      ("rust", "vigor", "not-due"),
    ] {
      expect ask(sound.replace(part, change)) == "ERROR 12 {code}\n"
    }

    expect count_writes_containing("wheat") == 0
    expect ask(sound) == "SAVED 12\n"
    expect count_writes_containing("wheat") == 1
  })
}

test "a score with several faults is told of the first, in a fixed order" {
  with_scores(() => {
    expect ask("SCORE 1 barley 9,9 {manager} ripe smut 0 1") == "ERROR 1 bad-request\n"
    expect ask("SCORE 2 barley 9,9 {manager} ripe smut 2 1") == "ERROR 2 denied\n"
    expect ask("SCORE 3 barley 9,9 scorer {manager_key} ripe smut 2 1") == "ERROR 3 denied\n"
    expect ask("SCORE 4 barley 9,9 {scorer} ripe smut 2 1") == "ERROR 4 unknown-trial\n"
    expect ask("SCORE 5 wheat 9,9 {scorer} ripe smut 2 1") == "ERROR 5 unknown-stage\n"
    expect ask("SCORE 6 wheat 9,9 {scorer} heading smut 2 1") == "ERROR 6 not-planted\n"
    expect ask("SCORE 7 wheat 1,1 {scorer} heading smut 2 1") == "ERROR 7 not-due\n"
  })
}

test "scores are recorded only with a folder, and for a trial that's sown" {
  (trial, options) = each((sown_example(), Text(listening)), (Text(example), recording))
  with_server(trial: trial, options: options, () => {
    expect ask("SCORE 12 wheat 1,3 {scorer} heading rust 1 2") == "ERROR 12 not-recording\n"
    expect ask("SCORE 1 wheat 9,9 {scorer} ripe smut 1 2") == "ERROR 1 not-recording\n"
    expect ask("MISSED 1 wheat start forward {scorer} heading") == "ERROR 1 not-recording\n"
    expect ask("MISSED 1 wheat 9,9 forward {manager} ripe") == "ERROR 1 not-recording\n"
    expect ask("SCORE 2 barley 1,3 {scorer} heading rust 1 2") == "ERROR 2 unknown-trial\n"
    expect ask("NEXT 3 wheat start forward {scorer} heading")
      == "PLOT 3 plot=1,1 label=B1-001 stage=heading due=height,rust\n"
  })
}

test "a second server on the folder, or a folder that can't be read, is exit code 1" {
  with_scores(() => {
    folder = each("scores", "trial.json")
    ended = run_command("--listen 127.0.0.1:8091 --scores {folder} trial.json")
    expect ended.exit_code == 1 and ended.stderr.contains(folder)
    score_and_correct()
  })
}

test "another layout can't take a name that has scores, and leaves them alone under a new name" {
  with_some_scores(() => {
    before = result_lines()
    send_sigterm()
    resown = set_sown(another_layout(), "31ccdd84e0eeb024")
    for trial in [resown, another_layout()] {
      write_file("trial.json", trial)
      for ended in [run_command("{recording} trial.json"), run_command(printing)] {
        expect ended.exit_code == 2 and not ended.stdout.contains("label")
        expect has_all(ended.stderr, ["wheat", example_fingerprint])
      }
    }

    write_file("trial.json", set_name(resown, "wheat28"))
    start([])
    expect result_lines()[1..].all(line => line.ends_with(",,,"))
    expect ask("SCORE 1 wheat28 1,1 {scorer} heading rust 1 8") == "SAVED 1\n"
    restart_with(sown_example())
    expect result_lines() == before
  })
}

test "a name with no scores is free for another layout" {
  with_scores(() => {
    expect ask("SCORE 1 wheat 1,1 {scorer} heading rust 2 8") == "CONFLICT 1 revision=0 value=\n"
    restart_with(set_sown(another_layout(), "31ccdd84e0eeb024"))
    expect ask("SCORE 2 wheat 1,1 {scorer} heading rust 1 8") == "SAVED 2\n"
  })
}
