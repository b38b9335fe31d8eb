// Which trials may be served. Each refusal is exit code 2, and gives only the first fault.
import error
import unicode
import server/config
import ./design { Design }
import ./layout { Layout }
import ./names/duplicates { Duplicate }
import ./names/giveaways
import ./names/spelling
import ./score { Book }
import ./sent { Leak }
import ./trial { Trial }

// With one seed, a label would stand for the same variety in two trials. It's too late to change
// that once both are sown.
pub spec fn may_run_together(a: Design, b: Design) -> Bool {
  a.seed != b.seed or (a.sown is not none and b.sown is not none)
}

pub spec fn may_join(given: Design, earlier: Map<Text, Trial>) -> Bool {
  not earlier.has(given.name)
    and every _, other in earlier { may_run_together(given, other.layout.design) }
}

// This comes before `admit`, since a new seed changes the fingerprint that its refusals can give.
pub fn check_beside(given: Design, earlier: Map<Text, Trial>) uses nothing {
  claim succeeds == may_join(given, earlier)

  if earlier.has(given.name) { fail refusal("two trials are named {given.name}") }
  for _, other in earlier { check_seeds(given, other.layout.design) }
}

fn check_seeds(given: Design, earlier: Design) {
  claim succeeds == may_run_together(given, earlier)

  if given.seed == earlier.seed and (given.sown is none or earlier.sown is none) {
    fail refusal(
      "{given.name} has the same seed as {earlier.name}: give a new one to a trial that isn't in the ground yet, or if both are, set sown in each"
    )
  }
}

spec fn lists_each_variety_once(given: Design) -> Bool {
  every later, entry in given.entries {
    every earlier in 0..later {
      spelling.key(given.entries[earlier].name) != spelling.key(entry.name)
    }
  }
}

spec fn differs_beyond_case(given: Design) -> Bool {
  every later, entry in given.entries {
    every earlier in 0..later {
      unicode.name_key(given.entries[earlier].name) != unicode.name_key(entry.name)
    }
  }
}

// Says that a trial has passed each of `admit`'s checks that its type doesn't already promise.
pub spec fn is_sound(served: Trial) -> Bool {
  given = served.layout.design
  giveaways.first_in(given) is none
    and differs_beyond_case(given)
    and (given.sown is not none or lists_each_variety_once(given))
    and (given.sown is none or given.sown == served.layout.fingerprint())
}

// Lays a trial out, unless it has a fault of its own. Users see the order of these checks, which
// goes by what each one needs.
pub fn admit(given: Design) -> Trial uses nothing {
  claim if succeeds { result.layout.design == given and is_sound(result) }

  // These need only the file, so nobody waits for the search to hear of them.
  check_duplicates_even_if_sown(given)
  check_giveaways(given)

  laid_out = layout.derive(given) catch problem { fail refusal("{given.name}: {problem}") }

  // The first of these gives the layout's fingerprint, and the second needs its planted plots.
  check_duplicates_unless_sown(laid_out)
  Trial(laid_out) catch problem { fail refusal("{given.name}: {problem}") }
}

fn check_duplicates_even_if_sown(given: Design) {
  claim if succeeds { differs_beyond_case(given) }

  if duplicates.refused_even_if_sown(given.entries) is some(Duplicate { first, again }) {
    fail refusal("{given.name}: names a variety twice, as {first} and {again}: remove one")
  }
}

fn check_giveaways(given: Design) {
  claim if succeeds { giveaways.first_in(given) is none }

  Leak { source, variety } = giveaways.first_in(given) else return
  fail refusal(match source {
    :word(word) => "{given.name}: scorers would be sent {word}, which names a variety ({variety})"
    :note(note) => "{given.name}: scorers would be sent {note.text}, which names a variety ({variety}): reword the note for {note.place()}"
  })
}

fn check_duplicates_unless_sown(laid_out: Layout) {
  claim if succeeds and laid_out.design.sown is none { lists_each_variety_once(laid_out.design) }

  given = laid_out.design
  if given.sown is none
      and duplicates.refused_unless_sown(given.entries).first() is some(duplicate) {
    fail refusal(
      "{given.name}: {duplicate}: remove one, or if the trial is already in the ground, set sown to {laid_out.fingerprint()}"
    )
  }
}

// Scores that were given in another layout would be put beside the wrong varieties.
pub fn check_fingerprint(given: Trial, book: Book) {
  claim succeeds == (book.rival_of(given.id) is none)

  if book.rival_of(given.id) is some(rival) {
    fail refusal(
      "{rival.name} has scores for the layout {rival.fingerprint}: restore that layout, or give this trial another name"
    )
  }
}

fn refusal(take message: LogLine) -> error.Error { config.exit_error(2, message) }
