// SCORER_KEY=… MANAGER_KEY=… plotguide --listen HOST:PORT [--scores FOLDER] TRIAL...
// plotguide --results [--scores FOLDER] TRIAL
//
// Loads each trial's file, and then answers handhelds over UDP until it's told to stop. With
// --results, it prints one trial's results instead.
import cli
import net
import server/config
import server/wal
import ./access
import ./admission
import ./desk { Desk }
import ./ledger { Ledger }
import ./loading
import ./office { Office }
import ./results
import ./score { Book }
import ./trial { Trial }
import ./udp_loop

// Nothing is sent but the desk's answers, so the claims about those cover every datagram.
claim never uses Udp except [net.listen_udp, Udp.receive, Udp.reply]

claim before Udp.reply(_, _, bytes) {
  any Desk.answer(_, _, _) returned some(line) { bytes == line.bytes }
}

// Every score that's saved has been judged against the one that stands.
claim never uses wal.BlockingLog.append except [Ledger.submit]

// No folder is served from until its fingerprints have been checked.
claim never uses ledger.open except [loading.open_ledger]

// Tells handhelds which plot of a crop trial comes next, and records their scores.
data Options {
  listen: net.Address?,    // where handhelds send their requests
  results: Bool,           // print one trial's results as CSV, in place of listening
  scores: cli.File?,       // the folder that scores are kept in
  trials: List<cli.File>,  // each trial's JSON file
}

Options is cli.Cli { trials as "TRIAL" }

fn run_server(address: net.Address, folder: cli.File?, files: [cli.File]) {
  served = Office { keys: access.keys_from_env(), trials: loading.load_trials(files, announce) }
  kept = if folder is some(named) { loading.open_ledger(named.path(), served.trials) } else { none }
  udp_loop.run(address, Desk { office: served, ledger: kept })
}

fn announce(served: Trial) {
  Console.line(
    "trial {served.id.name}: blocks={served.layout.block_count} plots={served.layout.plantings.size} fingerprint={served.id.fingerprint}"
  )
}

fn print_results(folder: cli.File?, trials: [cli.File]) {
  claim never uses files except [files.read]
  claim before results.print(printed, book) { book.rival_of(printed.id) is none }

  [file] = trials else fail config.exit_error(2, "--results takes exactly one trial's file")
  given = loading.load_trial(file, earlier: Map())
  book = if folder is some(named) { ledger.read(named.path()) } else { Book() }
  admission.check_fingerprint(given, book)
  results.print(given, book)
}

// The exit code is 2 for a bad option, setting or trial, and 1 for any other failure.
fn main() {
  options = cli.read<Options>("plotguide")
  match (options.listen, options.results) {
    (some(address), false) => run_server(address, options.scores, options.trials)
    (none, true) => print_results(options.scores, options.trials)
    else => fail config.exit_error(2, "give either --listen or --results")
  }
}
