// An acknowledged score outlasts crashes, power cuts and a failing disk.
import bytes
import server/scenarios { kill, power_loss, set_disk_fault, start, udp_connect_to, wait_for }
import server/wal
import ../calendar
import ../field
import ../score
import ./harness { ask, result_lines, scorer, with_scores }
import ./sample_scores { rust_score, score_and_crash, score_heights, standing_revision }
import ./trial_files { example_fingerprint, sown_tiny }

with scenarios

test "a score outlasts a crash" { with_scores(score_and_crash) }

test "a power cut straight after a reply doesn't lose the score" {
  with_scores(
    () => for revision in 1..=3 {
      expect ask(rust_score("1,1", revision)) == "SAVED 1\n"
      power_loss()
      start([])
      expect standing_revision("1,1") == revision
    }
  )
}

test "whatever fails, an acknowledged score stands, and sending one again saves it" {
  with_scores(trial: sown_tiny(), () => {
    expect ask(rust_score("1,1", 1)) == "SAVED 1\n"

    // Each datagram has its own handheld, so that a late reply isn't taken for the next one's.
    for number in 0..4 { udp_connect_to("handheld-{number}", 8090) }

    var acknowledged = 1
    simulate(() => {
      for number, revision in [2, 2, 3, 1] {
        if ask(rust_score("1,1", revision), "handheld-{number}") == "SAVED 1\n" {
          acknowledged = max(acknowledged, revision)
        }
      }
    })

    // After a crash on a full disk, saving takes some seconds to work again.
    wait_for(1m, () => ask(rust_score("1,2", 1)) == "SAVED 1\n")
    standing = standing_revision("1,1")
    expect standing >= acknowledged
    for revision in standing..=3 { expect ask(rust_score("1,1", revision)) == "SAVED 1\n" }

    power_loss()
    start([])
    expect standing_revision("1,1") == 3 and standing_revision("1,2") == 1
  })
}

test "while the disk fails, a score gets try-again and its plot is still missed" {
  with_scores(() => {
    score_heights()
    set_disk_fault(each(:full, :error))
    expect ask(rust_score("1,1", 1)) == "ERROR 1 try-again\n"
    expect standing_revision("1,1") == 0
    expect ask("MISSED 2 wheat start forward {scorer} heading")
      == "PLOT 2 plot=1,1 label=B1-001 stage=heading due=rust\n"
    expect result_lines()[1] == "B1-001,1,1,1,Cedar,,92.50,"

    set_disk_fault(:ok)
    expect ask(rust_score("1,1", 1)) == "SAVED 1\n"
  })
}

test "a server that restarts on a full disk keeps its scores, and saves again once there's room" {
  with_scores(() => {
    expect ask(rust_score("1,1", 1)) == "SAVED 1\n"
    kill()
    set_disk_fault(:full)
    start([])
    expect ask("NEXT 1 wheat 1,1 backward {scorer}") == "END 1\n"
    expect ask(rust_score("1,1", 1)) == "SAVED 1\n"
    expect ask(rust_score("1,1", 2)) == "ERROR 1 try-again\n"

    set_disk_fault(:ok)
    expect ask(rust_score("1,1", 2)) == "SAVED 1\n"
  })
}

// Leaves the log as a server does that's killed between writing revision 1 and syncing it.
fn write_without_sync() {
  cell = score.Cell {
    trial: score.TrialId { name: "wheat", fingerprint: example_fingerprint },
    assessment: calendar.Assessment { stage: "heading", measurement: "rust" },
    plot: field.Plot { row: 1, column: 1 },
  }

  record = score.Record { cell, score: score.Score { revision: 1, value: "1" } }
  var log = wal.open("scores", "scores", _ => true)
  with wal.Wal = edit log { _ = wal.write(bytes.encode(record)) }
  wal.crashed(log)
}

test "a score that was never synced isn't acknowledged until the disk has room to make it safe" {
  with_scores(() => {
    kill()
    write_without_sync()
    set_disk_fault(:full)
    start([])
    for revision in [1, 2] {
      expect ask(rust_score("1,1", revision)) == "ERROR 1 try-again\n"
    }

    set_disk_fault(:ok)
    wait_for(1m, () => ask(rust_score("1,1", 1)) == "SAVED 1\n")
    power_loss()
    start([])
    expect standing_revision("1,1") == 1
  })
}
