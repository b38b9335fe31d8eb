// SCORER_KEY=… MANAGER_KEY=… plotguide --listen HOST:PORT [--scores FOLDER] TRIAL...
// plotguide --results [--scores FOLDER] TRIAL
//
// Loads each trial's file, and then answers handhelds over UDP until it's told to stop. With
// --results, it prints one trial's results instead.
import cli
import net
import settings
import unicode
import server/config
import server/wal
import ./access
import ./design { Design, Duplicate }
import ./desk { Desk }
import ./layout
import ./ledger { Ledger }
import ./office { Office }
import ./results
import ./score { Book }
import ./spelling
import ./trial { Trial }
import ./udp_loop
import ./warning

// Nothing is sent but the desk's answers, so the claims about those cover every datagram.
claim never uses Udp except [net.listen_udp, Udp.receive, Udp.reply]

claim before Udp.reply(_, _, bytes) {
  any Desk.answer(_, _, _) returned some(line) { bytes == line.bytes }
}

// Every score that's saved has been judged against the one that stands.
claim never uses wal.BlockingLog.append except [Ledger.submit]

// No folder is served from until its fingerprints have been checked.
claim never uses ledger.open except [open_ledger]

// Tells handhelds which plot of a crop trial comes next, and records their scores.
data Options {
  listen: net.Address?,    // where handhelds send their requests
  results: Bool,           // print one trial's results as CSV, in place of listening
  scores: cli.File?,       // the folder that scores are kept in
  trials: List<cli.File>,  // each trial's JSON file
}

Options is cli.Cli { trials as "TRIAL" }

// With one seed, a label would stand for the same variety in two trials. It's too late to change
// that once both are sown.
spec fn may_run_together(a: Design, b: Design) -> Bool {
  a.seed != b.seed or (a.sown is not none and b.sown is not none)
}

spec fn may_all_run_together(trials: Map<Text, Trial>) -> Bool {
  every name, one in trials {
    every other_name, other in trials {
      name == other_name or may_run_together(one.layout.design, other.layout.design)
    }
  }
}

spec fn lists_each_variety_once(given: Design) -> Bool {
  every later, entry in given.entries {
    every earlier in 0..later {
      spelling.key(given.entries[earlier].name) != spelling.key(entry.name)
    }
  }
}

spec fn differs_beyond_case(given: Design) -> Bool {
  every later, entry in given.entries {
    every earlier in 0..later {
      unicode.name_key(given.entries[earlier].name) != unicode.name_key(entry.name)
    }
  }
}

fn load_trials(files: [cli.File]) -> Map<Text, Trial> {
  claim if succeeds { may_all_run_together(result) }

  // Each trial is served under its own name, and none skips the checks.
  claim if succeeds {
    every name, served in result {
      given = served.layout.design
      given.name == name
        and given.giveaway() is none
        and given.giveaway_note() is none
        and differs_beyond_case(given)
        and (given.sown is not none or lists_each_variety_once(given))
        and (given.sown is none or given.sown == served.layout.fingerprint())
    }
  }

  // No trial is served without its warnings.
  claim if succeeds {
    every _, served in result { warning.log_all(served.layout.design) returned _ }
  }

  if files.is_empty() { fail config.exit_error(2, "name at least one trial's file") }
  var trials = Map<Text, Trial>()
  for file in files {
    given = settings.json_file<Design>(file.path())
    if trials.has(given.name) {
      fail config.exit_error(2, "two trials are named {given.name}")
    }

    for _, earlier in trials { check_seeds(given, earlier.layout.design) }

    prove every _, earlier in trials { may_run_together(given, earlier.layout.design) }

    served = lay_out(given)
    Console.line(
      "trial {given.name}: blocks={served.layout.block_count} plots={served.layout.plantings.size} fingerprint={served.id.fingerprint}"
    )
    trials[given.name] = served
  }

  trials
}

fn check_seeds(given: Design, earlier: Design) {
  claim succeeds == may_run_together(given, earlier)

  if given.seed != earlier.seed { return }
  if given.sown is none or earlier.sown is none {
    fail config.exit_error(
      2,
      "{given.name} has the same seed as {earlier.name}: give a new one to a trial that isn't in the ground yet, or if both are, set sown in each",
    )
  }

  Log.line("{given.name} was sown with the same seed as {earlier.name}, so each unblinds the other")
}

pub fn lay_out(given: Design) -> Trial {
  claim if succeeds { result.layout.design == given and given.giveaway() is none }
  claim if succeeds { given.giveaway_note() is none }
  claim if succeeds and given.sown is some(sown) { result.layout.fingerprint() == sown }
  claim if succeeds { differs_beyond_case(given) }
  claim if succeeds and given.sown is none { lists_each_variety_once(given) }
  claim if succeeds { warning.log_all(given) returned _ }

  if given.plain_duplicate() is some(Duplicate { first, again }) {
    fail config.exit_error(
      2,
      "{given.name}: names a variety twice, as {first} and {again}: remove one",
    )
  }

  if given.giveaway() is some((word, variety)) {
    fail config.exit_error(
      2,
      "{given.name}: scorers would be sent {word}, which names a variety ({variety})",
    )
  }

  if given.giveaway_note() is some((note, variety)) {
    fail config.exit_error(
      2,
      "{given.name}: scorers would be sent {note.text}, which names a variety ({variety}): reword the note for {note.place()}",
    )
  }

  laid_out = layout.derive(given) catch problem {
    fail config.exit_error(2, "{given.name}: {problem}")
  }

  if given.sown is none and given.duplicates().first() is some(duplicate) {
    fail config.exit_error(
      2,
      "{given.name}: {duplicate}: remove one, or if the trial is already in the ground, set sown to {laid_out.fingerprint()}",
    )
  }

  served = Trial(laid_out) catch problem { fail config.exit_error(2, "{given.name}: {problem}") }
  warning.log_all(given)
  served
}

// Scores that were given in another layout would be put beside the wrong varieties.
fn check_fingerprint(given: Trial, book: Book) {
  claim succeeds == (book.rival_of(given.id) is none)

  if book.rival_of(given.id) is some(rival) {
    fail config.exit_error(
      2,
      "{rival.name} has scores for the layout {rival.fingerprint}: restore that layout, or give this trial another name",
    )
  }
}

fn open_ledger(folder: Path, trials: Map<Text, Trial>) -> Ledger {
  claim if succeeds {
    every _, given in trials { result.book.rival_of(given.id) is none }
  }

  kept = ledger.open(folder)
  for _, given in trials { check_fingerprint(given, kept.book) }

  kept
}

fn run_server(address: net.Address, folder: cli.File?, files: [cli.File]) {
  served = Office { keys: access.keys_from_env(), trials: load_trials(files) }
  kept = if folder is some(named) { open_ledger(named.path(), served.trials) } else { none }
  udp_loop.run(address, Desk { office: served, ledger: kept })
}

fn print_results(folder: cli.File?, trials: [cli.File]) {
  claim never uses files except [files.read]
  claim before results.print(printed, book) { book.rival_of(printed.id) is none }

  [file] = trials else fail config.exit_error(2, "--results takes exactly one trial's file")
  given = lay_out(settings.json_file<Design>(file.path()))
  book = if folder is some(named) { ledger.read(named.path()) } else { Book() }
  check_fingerprint(given, book)
  results.print(given, book)
}

// The exit code is 2 for a bad option, setting or trial, and 1 for any other failure.
fn main() {
  options = cli.read<Options>("plotguide")
  match (options.listen, options.results) {
    (some(address), false) => run_server(address, options.scores, options.trials)
    (none, true) => print_results(options.scores, options.trials)
    else => fail config.exit_error(2, "give either --listen or --results")
  }
}
