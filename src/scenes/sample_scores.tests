// Scores that scenes of several subjects begin with.
import server/scenarios { kill, start }
import ./harness { ask, scorer, with_scores }

pub fn score_and_correct() {
  first = "SCORE 1 wheat 1,1 {scorer} heading rust 1 3"
  expect ask(first) == "SAVED 1\n"
  expect ask(first) == "SAVED 1\n"
  expect ask("SCORE 2 wheat 1,1 {scorer} heading rust 1 5") == "CONFLICT 2 revision=1 value=3\n"
  expect ask("SCORE 3 wheat 1,1 {scorer} heading rust 2 4") == "SAVED 3\n"
  expect ask(first) == "CONFLICT 1 revision=2 value=4\n"
  expect ask("SCORE 4 wheat 1,2 {scorer} heading rust 2 4") == "CONFLICT 4 revision=0 value=\n"
}

pub fn score_heights() {
  expect ask("SCORE 5 wheat 1,1 {scorer} heading height 1 92.50") == "SAVED 5\n"
  expect ask("SCORE 6 wheat 1,2 {scorer} heading height 1 NA") == "SAVED 6\n"
}

pub fn score_and_crash() {
  expect ask("SCORE 13 wheat 4,3 {scorer} tillering vigor 1 -0.5") == "SAVED 13\n"
  kill()
  start([])
  expect ask("SCORE 14 wheat 4,3 {scorer} tillering vigor 1 7")
    == "CONFLICT 14 revision=1 value=-0.5\n"
}

pub fn with_some_scores(scene: fn()) {
  with_scores(() => {
    score_and_correct()
    score_heights()
    score_and_crash()
    scene()
  })
}

// Each revision's value is its own number.
pub fn rust_score(plot: Str, revision: Int) -> Text {
  "SCORE 1 wheat {plot} {scorer} heading rust {revision} {revision}"
}

pub fn standing_revision(plot: Str) -> Int {
  reply = ask(rust_score(plot, 99))
  if reply == "CONFLICT 1 revision=0 value=\n" { return 0 }
  [1, 2, 3].first_where(revision => reply == "CONFLICT 1 revision={revision} value={revision}\n")
    else panic("the reply was {reply}")
}
