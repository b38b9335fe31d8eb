// These tests run the real main on a simulated network and clock.
import server/scenarios { checkpoint, run_command, send_sigterm, udp_connect_to, write_bytes }

with scenarios

const wheat = `
  {
    "name": "wheat",
    "seed": "c0ffee00c0ffee00",
    "entries": [{"name": "Alder", "height": "tall"}, {"name": "Birch Gold", "height": "medium"}],
    "field": ["..#", "..."]
  }
  `

fn with_server(scene: fn()) {
  scenarios.run(
    main,
    settings: ["--listen", "127.0.0.1:8090", "wheat.json"],
    files: [("wheat.json", wheat)],
    () => {
      udp_connect_to("handheld", 8090)
      scene()
    },
  )
}

fn ask(request: Str, handheld: Str = "handheld") -> Text {
  write_bytes(handheld, request, 1s).bytes().utf8_lossy()
}

// Returns what the server says when it refuses to start with this trial.
fn refusal_of(trial: Str, files: Str = "trial.json") -> Text {
  var message = ""
  scenarios.run(main, autostart: false, files: [("trial.json", trial)], () => {
    ended = run_command("--listen 127.0.0.1:8090 {files}")
    expect ended.exit_code == 2
    message = ended.stderr
  })

  message
}

test "a handheld is told the next plot, and when its walk is over" {
  with_server(() => {
    expect ask("NEXT 1 wheat start forward") == "PLOT 1 plot=1,1\n"
    expect ask("NEXT 2 wheat 1,2 forward") == "PLOT 2 plot=2,3\n"
    expect ask("NEXT 3 wheat 2,2 forward") == "END 3\n"
    expect ask("NEXT 4 wheat start backward") == "PLOT 4 plot=2,2\n"
  })
}

test "a request that can't be answered is told why" {
  with_server(() => {
    expect ask("NEXT 1 wheat start north") == "ERROR 1 bad-request\n"
    expect ask("NEXT 2 barley start forward") == "ERROR 2 unknown-trial\n"
    expect ask("NEXT 3 wheat 1,3 forward") == "ERROR 3 not-planted\n"
    expect ask("NEXT 4 wheat 2,1 forward") == "ERROR 4 not-planted\n"
  })
}

test "a datagram that isn't a request gets no reply" {
  with_server(() => {
    expect ask("ERROR 1 bad-request\n") == ""
    expect ask("NEXT 2 {"x".repeat(max_request_size)}") == ""
    expect ask("NEXT 3") == "ERROR 3 bad-request\n"
  })
}

test "the server doesn't start without sound trials" {
  expect refusal_of(wheat, files: "").contains("at least one trial")
  expect refusal_of(wheat, files: "trial.json trial.json").contains("two trials are named wheat")
  expect refusal_of(wheat.replace("#", "x")).contains("field: may hold only")
  expect refusal_of(wheat.replace("c0ffee00c0ffee00", "42")).contains("at least 16 characters")
  expect refusal_of(wheat.replace("Birch Gold", "ALDER")).contains("names a variety twice")
  expect refusal_of(wheat.replace("Birch Gold", `Birch\nGold`)).contains("on one line")
  expect refusal_of(wheat.replace(`"field"`, `"blocks": 3, "field"`)).contains("room for only 2")
  crowded = wheat.replace("medium", "short").replace(`"..."]`, `".."]`)
  expect refusal_of(crowded).contains("found no way to keep tall varieties from short ones")
}

test "the server stops cleanly when it's told to" {
  with_server(() => {
    since = checkpoint()
    send_sigterm()
    expect since.exit_codes() == [0]
  })
}
