// Runs the real main on a simulated disk, network and clock, for the scenes in this folder.
import server/scenarios {
  checkpoint, run_command, send_sigterm, start, udp_connect_to, write_bytes, write_file,
}
import ../main
import ./trial_files { sown_example, tiny }

pub const scorer_key = "scorer-key-123456"
pub const manager_key = "manager-key-123456"
pub const scorer: Text = "scorer {scorer_key}"
pub const manager: Text = "manager {manager_key}"
pub const both_keys: List<Text> = ["SCORER_KEY={scorer_key}", "MANAGER_KEY={manager_key}"]

pub const listening = "--listen 127.0.0.1:8090"
pub const recording: Text = "{listening} --scores scores"

// Nothing has been started when the scene begins. `start([])` gives the server these arguments.
pub fn with_files(
  files: [(Str, [u8])],
  scene: fn(),
  arguments: Str = "",
  keys: [Text] = both_keys,
) {
  settings = keys.map(key => key[..]) + arguments.words().list()
  scenarios.run(main.main, autostart: false, settings: settings, files: files, scene)
}

pub fn start_and_connect() {
  start([])
  udp_connect_to("handheld", 8090)
}

// The trial is in trial.json.
pub fn with_server(scene: fn(), trial: Str = tiny, options: Str = listening) {
  with_files([("trial.json", trial)], arguments: "{options} trial.json", () => {
    start_and_connect()
    scene()
  })
}

pub fn with_scores(scene: fn(), trial: Str = sown_example()) {
  with_server(scene, trial, recording)
}

pub fn ask(request: Str, handheld: Str = "handheld") -> Text {
  write_bytes(handheld, request, 1s).bytes().utf8_lossy()
}

pub fn restart_with(trial: Str) {
  send_sigterm()
  write_file("trial.json", trial)
  start([])
}

pub const printing = "SCORER_KEY= MANAGER_KEY= --results --scores scores trial.json"

pub fn result_lines(file: Str = "trial.json") -> List<Text> {
  ended = run_command(printing.replace("trial.json", file))
  expect ended.exit_code == 0
  ended.stdout.lines().map(line => Text(line))
}

// Runs a command with no keys set. The trial is in trial.json.
pub fn command_on(trial: Str, arguments: Str = "--results trial.json") -> scenarios.CommandResult {
  var ended = scenarios.CommandResult {}
  with_files([("trial.json", trial)], keys: [], () => { ended = run_command(arguments) })
  ended
}

// Returns what the server says when it refuses to start. The trial is in trial.json, beside
// tiny.json.
pub fn refusal_of(trial: Str, files: Str = "trial.json", keys: [Text] = both_keys) -> Text {
  var message = ""
  with_files([("trial.json", trial), ("tiny.json", tiny)], keys: keys, () => {
    ended = run_command("{listening} {files}")
    expect ended.exit_code == 2
    message = ended.stderr
  })

  message
}

// Returns what the server and --results both say when they refuse the trial.
pub fn refusal_by_both(trial: Str) -> Text {
  message = refusal_of(trial)
  expect command_on(trial) == scenarios.CommandResult { exit_code: 2, stderr: message }
  message
}

pub fn ask_nothing() {}

// Starts the server on a copy of the example, and returns the lines that it logs.
pub fn warnings_of(trial: Str, printed: Str, scene: fn() = ask_nothing) -> List<Text> {
  var lines = List<Text>()
  with_files([("trial.json", trial)], arguments: "{listening} trial.json", () => {
    since = checkpoint()
    start_and_connect()
    expect since.output() == "trial wheat: {printed}\nlistening on 127.0.0.1:8090\n"
    lines = since.log_lines()
    scene()
  })

  lines
}

pub fn has_all(line: Str, texts: [Str]) -> Bool { texts.all(text => line.contains(text)) }
