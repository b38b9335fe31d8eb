// Reads the trials' files and opens their scores, with admission's checks and the warnings.
import cli
import settings
import server/config
import ./admission
import ./design { Design }
import ./ledger { Ledger }
import ./trial { Trial }
import ./warning

spec fn may_all_run_together(trials: Map<Text, Trial>) -> Bool {
  every name, one in trials {
    every other_name, other in trials {
      name == other_name or admission.may_run_together(one.layout.design, other.layout.design)
    }
  }
}

// Calls `on_loaded` with each trial as soon as it's accepted, even if a later one is refused.
pub fn load_trials(files: [cli.File], on_loaded: fn(Trial)) -> Map<Text, Trial> {
  claim if succeeds { may_all_run_together(result) }

  // Each trial is served under its own name, and none skips the checks.
  claim if succeeds {
    every name, served in result {
      served.layout.design.name == name and admission.is_sound(served)
    }
  }

  // No trial is served without its warnings.
  claim if succeeds {
    every _, served in result { warning.log_all(served.layout.design) returned _ }
  }

  if files.is_empty() { fail config.exit_error(2, "name at least one trial's file") }
  var trials = Map<Text, Trial>()
  for file in files {
    served = load_trial(file, trials)
    on_loaded(served)
    trials[served.id.name] = served
  }

  trials
}

// Reads a trial that's to be served beside the earlier ones, and warns of it.
pub fn load_trial(file: cli.File, earlier: Map<Text, Trial>) -> Trial {
  claim if succeeds {
    admission.is_sound(result) and admission.may_join(result.layout.design, earlier)
  }

  claim if succeeds { warning.log_all(result.layout.design) returned _ }

  given = settings.json_file<Design>(file.path())
  admission.check_beside(given, earlier)
  warning.log_shared_seeds(given, earlier)
  served = admission.admit(given)
  warning.log_all(given)
  served
}

pub fn open_ledger(folder: Path, trials: Map<Text, Trial>) -> Ledger {
  claim if succeeds {
    every _, given in trials { result.book.rival_of(given.id) is none }
  }

  kept = ledger.open(folder)
  for _, given in trials { admission.check_fingerprint(given, kept.book) }

  kept
}
