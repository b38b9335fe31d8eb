// SCORER_KEY=… MANAGER_KEY=… plotguide --listen HOST:PORT [--scores FOLDER] TRIAL...
// plotguide --results [--scores FOLDER] TRIAL
//
// Loads each trial's file, and then answers handhelds over UDP until it's told to stop. With
// --results, it prints one trial's results instead.
import cli
import net
import settings
import server/config
import server/wal
import ./access
import ./admission
import ./design { Design }
import ./desk { Desk }
import ./ledger { Ledger }
import ./office { Office }
import ./results
import ./score { Book }
import ./trial { Trial }
import ./udp_loop
import ./warning

// Nothing is sent but the desk's answers, so the claims about those cover every datagram.
claim never uses Udp except [net.listen_udp, Udp.receive, Udp.reply]

claim before Udp.reply(_, _, bytes) {
  any Desk.answer(_, _, _) returned some(line) { bytes == line.bytes }
}

// Every score that's saved has been judged against the one that stands.
claim never uses wal.BlockingLog.append except [Ledger.submit]

// No folder is served from until its fingerprints have been checked.
claim never uses ledger.open except [open_ledger]

// Tells handhelds which plot of a crop trial comes next, and records their scores.
data Options {
  listen: net.Address?,    // where handhelds send their requests
  results: Bool,           // print one trial's results as CSV, in place of listening
  scores: cli.File?,       // the folder that scores are kept in
  trials: List<cli.File>,  // each trial's JSON file
}

Options is cli.Cli { trials as "TRIAL" }

spec fn may_all_run_together(trials: Map<Text, Trial>) -> Bool {
  every name, one in trials {
    every other_name, other in trials {
      name == other_name or admission.may_run_together(one.layout.design, other.layout.design)
    }
  }
}

fn load_trials(files: [cli.File]) -> Map<Text, Trial> {
  claim if succeeds { may_all_run_together(result) }

  // Each trial is served under its own name, and none skips the checks.
  claim if succeeds {
    every name, served in result {
      served.layout.design.name == name and admission.is_sound(served)
    }
  }

  // No trial is served without its warnings.
  claim if succeeds {
    every _, served in result { warning.log_all(served.layout.design) returned _ }
  }

  if files.is_empty() { fail config.exit_error(2, "name at least one trial's file") }
  var trials = Map<Text, Trial>()
  for file in files {
    served = load_trial(file, trials)
    Console.line(
      "trial {served.id.name}: blocks={served.layout.block_count} plots={served.layout.plantings.size} fingerprint={served.id.fingerprint}"
    )
    trials[served.id.name] = served
  }

  trials
}

// Reads a trial that's to be served beside the earlier ones, and warns of it.
fn load_trial(file: cli.File, earlier: Map<Text, Trial>) -> Trial {
  claim if succeeds {
    admission.is_sound(result) and admission.may_join(result.layout.design, earlier)
  }

  claim if succeeds { warning.log_all(result.layout.design) returned _ }

  given = settings.json_file<Design>(file.path())
  admission.check_beside(given, earlier)
  warning.log_shared_seeds(given, earlier)
  served = admission.admit(given)
  warning.log_all(given)
  served
}

fn open_ledger(folder: Path, trials: Map<Text, Trial>) -> Ledger {
  claim if succeeds {
    every _, given in trials { result.book.rival_of(given.id) is none }
  }

  kept = ledger.open(folder)
  for _, given in trials { admission.check_fingerprint(given, kept.book) }

  kept
}

fn run_server(address: net.Address, folder: cli.File?, files: [cli.File]) {
  served = Office { keys: access.keys_from_env(), trials: load_trials(files) }
  kept = if folder is some(named) { open_ledger(named.path(), served.trials) } else { none }
  udp_loop.run(address, Desk { office: served, ledger: kept })
}

fn print_results(folder: cli.File?, trials: [cli.File]) {
  claim never uses files except [files.read]
  claim before results.print(printed, book) { book.rival_of(printed.id) is none }

  [file] = trials else fail config.exit_error(2, "--results takes exactly one trial's file")
  given = load_trial(file, earlier: Map())
  book = if folder is some(named) { ledger.read(named.path()) } else { Book() }
  admission.check_fingerprint(given, book)
  results.print(given, book)
}

// The exit code is 2 for a bad option, setting or trial, and 1 for any other failure.
fn main() {
  options = cli.read<Options>("plotguide")
  match (options.listen, options.results) {
    (some(address), false) => run_server(address, options.scores, options.trials)
    (none, true) => print_results(options.scores, options.trials)
    else => fail config.exit_error(2, "give either --listen or --results")
  }
}
