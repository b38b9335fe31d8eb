// Starting and stopping: the keys, a trial's file, and trials that share a seed.
import server/scenarios { checkpoint, send_sigterm }
import ./harness {
  ask, both_keys, listening, refusal_of, scorer, scorer_key, start_and_connect, with_files,
  with_server,
}
import ./trial_files { set_sown, sown_tiny, tiny }

with scenarios

test "the server doesn't start without two long, different keys" {
  for (setting, reason) in [
    ("OTHER=1", "isn't set"),
    ("MANAGER_KEY=short", "16 to 128"),
    ("MANAGER_KEY=a key with some spaces", "no spaces"),
    ("MANAGER_KEY={scorer_key}", "must differ"),
  ] {
    expect refusal_of(tiny, keys: [both_keys[0], setting]).contains(reason)
  }
}

test "the server doesn't start without sound trials" {
  expect refusal_of(tiny, files: "").contains("at least one trial")
  expect refusal_of(tiny, files: "trial.json trial.json").contains("two trials are named wheat")
  expect refusal_of(tiny.replace("#", "x")).contains("field: may hold only")
  expect refusal_of(tiny.replace("c0ffee00c0ffee00", "42")).contains("at least 16 characters")
  expect refusal_of(tiny.replace("Birch Gold", "ALDER")).contains("names a variety twice")
  expect refusal_of(tiny.replace("Birch Gold", `Birch\nGold`)).contains("on one line")
  expect refusal_of(tiny.replace(`"field"`, `"blocks": 3, "field"`)).contains("room for only 2")
  expect refusal_of(tiny.replace("harvested", "heading")).contains("names a stage twice")
  expect refusal_of(tiny.replace("08-01T00", "05-31T22")).contains("begin together")
  expect refusal_of(tiny.replace("rust", "leaf rust")).contains("letters, digits")
  expect refusal_of(tiny.replace("rust", "vs-alder")).contains("vs-alder, which names a variety")
  expect refusal_of(tiny.replace(`"field"`, `"sown": "0", "field"`)).contains("that was sown")
  crowded = tiny.replace("medium", "short").replace(`"..."]`, `".."]`)
  expect refusal_of(crowded).contains("found no way to keep tall varieties from short ones")
}

test "a seed is measured in characters, and not in bytes" {
  expect refusal_of(tiny.replace("c0ffee00c0ffee00", "éééééééé")).contains("at least 16 characters")
}

fn second_site() -> Text { tiny.replace(`"wheat"`, `"north"`).replace("..#", "...") }

test "a trial that's copied for a second site needs a seed of its own" {
  trial = each(second_site(), set_sown(second_site(), "5141187ab55c39e5"))
  files = each("tiny.json trial.json", "trial.json tiny.json")
  expect refusal_of(trial, files).contains("same seed")
}

test "two trials that are already sown with one seed are served, with a warning" {
  first = sown_tiny()
  second = set_sown(second_site(), "5141187ab55c39e5")
  arguments = "{listening} first.json second.json"
  with_files([("first.json", first), ("second.json", second)], arguments: arguments, () => {
    since = checkpoint()
    start_and_connect()
    expect since.was_logged("was sown with the same seed")
    for trial in ["wheat", "north"] {
      expect ask("NEXT 1 {trial} start forward {scorer}")
        == "PLOT 1 plot=1,1 label=B1-001 stage= due=\n"
    }
  })
}

test "the server stops cleanly when it's told to" {
  with_server(() => {
    since = checkpoint()
    send_sigterm()
    expect since.exit_codes() == [0]
  })
}
