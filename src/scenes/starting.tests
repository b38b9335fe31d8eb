// Starting and stopping: the keys, a trial's file, trials that share a seed, and the order of
// refusals and warnings.
import server/scenarios { checkpoint, run_command, send_sigterm }
import ./harness {
  ask, both_keys, command_on, listening, refusal_by_both, refusal_of, scorer, scorer_key,
  start_and_connect, warnings_of, with_files, with_server,
}
import ./trial_files {
  add_notes, another_layout, four_blocks, renamed, set_heading, set_name, set_sown, sown_example,
  sown_tiny, tiny, tiny_fingerprint,
}

with scenarios

test "the server doesn't start without two long, different keys" {
  for (setting, reason) in [
    ("OTHER=1", "isn't set"),
    ("MANAGER_KEY=short", "16 to 128"),
    ("MANAGER_KEY=a key with some spaces", "no spaces"),
    ("MANAGER_KEY={scorer_key}", "must differ"),
  ] {
    expect refusal_of(tiny, keys: [both_keys[0], setting]).contains(reason)
  }
}

test "the server doesn't start without sound trials" {
  expect refusal_of(tiny, files: "").contains("at least one trial")
  expect refusal_of(tiny, files: "trial.json trial.json").contains("two trials are named wheat")
  expect refusal_of(tiny.replace("#", "x")).contains("field: may hold only")
  expect refusal_of(tiny.replace("c0ffee00c0ffee00", "42")).contains("at least 16 characters")
  expect refusal_of(tiny.replace("Birch Gold", "ALDER")).contains("names a variety twice")
  expect refusal_of(tiny.replace("Birch Gold", `Birch\nGold`)).contains("on one line")
  expect refusal_of(tiny.replace(`"field"`, `"blocks": 3, "field"`)).contains("room for only 2")
  expect refusal_of(tiny.replace("harvested", "heading")).contains("names a stage twice")
  expect refusal_of(tiny.replace("08-01T00", "05-31T22")).contains("begin together")
  expect refusal_of(tiny.replace("rust", "leaf rust")).contains("letters, digits")
  expect refusal_of(tiny.replace("rust", "vs-alder")).contains("vs-alder, which names a variety")
  expect refusal_of(tiny.replace(`"field"`, `"sown": "0", "field"`)).contains("that was sown")
  crowded = tiny.replace("medium", "short").replace(`"..."]`, `".."]`)
  expect refusal_of(crowded).contains("found no way to keep tall varieties from short ones")
}

test "a seed is measured in characters, and not in bytes" {
  expect refusal_of(tiny.replace("c0ffee00c0ffee00", "éééééééé")).contains("at least 16 characters")
}

fn second_site() -> Text { set_name(tiny, "north").replace("..#", "...") }

test "a trial that's copied for a second site needs a seed of its own" {
  trial = each(second_site(), set_sown(second_site(), "5141187ab55c39e5"))
  files = each("tiny.json trial.json", "trial.json tiny.json")
  expect refusal_of(trial, files).contains("same seed")
}

test "two trials that are already sown with one seed are served, with a warning" {
  first = sown_tiny()
  second = set_sown(second_site(), "5141187ab55c39e5")
  arguments = "{listening} first.json second.json"
  with_files([("first.json", first), ("second.json", second)], arguments: arguments, () => {
    since = checkpoint()
    start_and_connect()
    expect since.was_logged("was sown with the same seed")
    for trial in ["wheat", "north"] {
      expect ask("NEXT 1 {trial} start forward {scorer}")
        == "PLOT 1 plot=1,1 label=B1-001 stage= due=\n"
    }
  })
}

test "three sites with one seed are each warned of the earlier ones, in order" {
  sown = sown_example()
  (north, south) = (set_name(sown, "north"), set_name(sown, "south"))
  files: List<(Str, [u8])> = [("w.json", sown), ("n.json", north), ("s.json", south)]
  with_files(files, arguments: "{listening} w.json n.json s.json", () => {
    since = checkpoint()
    start_and_connect()
    expect since.log_lines() is [first, second, third]
      and is_seed_warning(first, "north", "wheat")
      and is_seed_warning(second, "south", "wheat")
      and is_seed_warning(third, "south", "north")
    for name in ["wheat", "north", "south"] {
      expect ask("NEXT 1 {name} start forward {scorer}").starts_with("PLOT 1 plot=1,1 ")
    }
  })
}

fn is_seed_warning(line: Str, later: Str, earlier: Str) -> Bool {
  line == "\"{later}\" was sown with the same seed as {earlier}, so each unblinds the other"
}

// Returns the one message with which the server and --results both refuse a copy of the example.
fn sole_refusal(damson: Str, measurements: [Text], note: (Text, Text), blocks: Str) -> Text {
  trial = add_notes(set_heading(renamed(damson: damson), measurements), [note])
  message = refusal_by_both(trial.replace(`"blocks": 4`, blocks))
  expect message.lines().size == 1
  message
}

test "a trial with several faults is refused for the first, in a fixed order, with no warning" {
  sound: List<Text> = ["height", "rust"]
  telling = sound + ["vsAlder"]
  spare: (Text, Text) = ("1,1", "Spare Fir seed")
  rabbits: (Text, Text) = ("9,9", "Rabbits")
  (nine, four) = (`"blocks": 9`, `"blocks": 4`)
  expect sole_refusal("CEDAR", telling, spare, nine)
    .contains("names a variety twice, as Cedar and CEDAR")
  expect sole_refusal("Ce-dar", telling, spare, nine)
    .contains("vsAlder, which names a variety (Alder)")
  expect sole_refusal("Ce-dar", sound, spare, nine).contains("reword the note for 1,1")
  expect sole_refusal("Ce-dar", sound, rabbits, nine).contains("room for only 4 of the blocks")
  expect sole_refusal("Ce-dar", sound, rabbits, four).contains("set sown to 85f8cce3dc2aa3ea")
  expect sole_refusal("Ce-dar", sound, rabbits, `"blocks": 4, "sown": "85f8cce3dc2aa3ea"`)
    .contains("the plot 9,9 has a note, but isn't planted")
}

test "a trial's warnings come in a fixed order, from the server and from --results" {
  respelled = another_layout().replace("Cedar", "King's").replace("Damson", "King’s")
  hinting =
    add_notes(set_heading(respelled, ["height", "rust", "vsalder"]), [("1,1", "Birch leaves")])
  trial = set_sown(hinting, "94b0547003ad4f38")
  expected: List<Text> = [
    `warning: wheat: the entries "King's" and "King’s" are one variety, so it was sown more than once in each block`,
    "warning: wheat: scorers are sent vsalder, which has part of the name Alder",
    `warning: wheat: scorers are sent the note for 1,1, which has part of the name "Birch Gold"`,
    "warning: wheat: Alder is the only tall variety, so scorers can recognize it",
  ]

  expect warnings_of(trial, four_blocks("94b0547003ad4f38")) == expected
  expect command_on(trial).stderr == "{expected.join("\n")}\n"
}

test "what's said of each trial comes before a later refusal" {
  (first, second) = (sown_tiny(), set_sown(second_site(), "0"))
  with_files([("first.json", first), ("second.json", second)], () => {
    ended = run_command("{listening} first.json second.json")
    expect ended.exit_code == 2
    expect ended.stdout == "trial wheat: blocks=2 plots=4 fingerprint={tiny_fingerprint}\n"
    expect ended.stderr.lines() is [medium, tall, seed, refusal]
      and medium.contains("only medium variety")
      and tall.contains("only tall variety")
      and is_seed_warning(seed, "north", "wheat")
      and refusal.contains("that was sown")
  })
}

test "the server stops cleanly when it's told to" {
  with_server(() => {
    since = checkpoint()
    send_sigterm()
    expect since.exit_codes() == [0]
  })
}
