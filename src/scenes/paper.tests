// Compares generated seasons of scoring with a slow model.
import server/scenarios { power_loss, send_sigterm, start }
import ./harness { ask, manager, result_lines, scorer, with_scores }
import ./trial_files { sown_tiny }

with scenarios

// The four plots of the tiny trial in walking order, and what a handheld may send for them.
pub table Spot | plot: Str | label: Str {
  first        | "1,1"     | "B1-001"
  second       | "1,2"     | "B1-002"
  third        | "2,3"     | "B2-003"
  fourth       | "2,2"     | "B2-004"
}

pub type Trait = height | rust

pub table Written | value: Str {
  whole           | "3"
  with_point      | "3.0"
  unscorable      | "NA"
}

pub type SmallRevision = Int where 1 <= it <= 3
pub type Event = sent(Spot, Trait, SmallRevision, Written) | filled(Spot) | crashed | stopped
pub type Season = List<Event> where it.size <= 20

// A plain model of README.md's rules for SCORE, MISSED and the results, which shares no code with
// the server. It lists the values that were saved, oldest first.
pub type Paper { values: Map<(Spot, Trait), List<Text>> = Map() }

fn Paper.saved(self, spot: Spot, kind: Trait) -> List<Text> { @values.get((spot, kind)) else [] }

fn Paper.send(edit self, spot: Spot, kind: Trait, revision: Int, value: Str) {
  saved = @saved(spot, kind)
  standing = saved.last() else ""
  reply = ask("SCORE 1 wheat {spot.plot} {scorer} heading {kind.name} {revision} {value}")
  if revision == saved.size + 1 or (revision == saved.size and value == standing) {
    expect reply == "SAVED 1\n"
  } else {
    expect reply == "CONFLICT 1 revision={saved.size} value={standing}\n"
  }

  if revision == saved.size + 1 { @values.get_or_insert((spot, kind), []).push(value) }
}

fn Paper.check_walk(self, direction: Str, spots: [Spot]) {
  var from = "start"
  for spot in spots {
    due = Trait.all.filter(kind => @saved(spot, kind).is_empty()).map(kind => kind.name)
    if due.is_empty() { continue }
    expect ask("MISSED 1 wheat {from} {direction} {scorer} heading")
      == "PLOT 1 plot={spot.plot} label={spot.label} stage=heading due={due.join(",")}\n"
    from = spot.plot
  }

  expect ask("MISSED 1 wheat {from} {direction} {scorer} heading") == "END 1\n"
}

pub fn Paper.check_results(self) {
  var from = "start", expected: List<Text> = []
  for spot in Spot.all {
    told = ask("NEXT 1 wheat {from} forward {manager}").trim()
    variety = told.cut_text(" variety=").1 else panic("a manager is told the variety")
    values = Trait.all.map(kind => @saved(spot, kind).last() else "")
    expected.push("{spot.label},{spot.label[1..2]},{spot.plot},{variety},{values.join(",")}")
    from = spot.plot
  }

  expect result_lines()[1..] == expected
}

pub fn play(season: Season) -> Paper {
  var paper = Paper {}
  for event in season {
    match event {
      :sent(spot, kind, revision, written) => paper.send(spot, kind, revision, written.value)
      :filled(spot) => for kind in Trait.all { paper.send(spot, kind, 1, "{Int(spot)}") }
      :crashed => {
        power_loss()
        start([])
      }
      :stopped => {
        send_sigterm()
        start([])
      }
    }
  }

  paper
}

test "replies, missed plots and results agree with scores kept on paper" (season: Season) {
  with_scores(trial: sown_tiny(), () => {
    paper = play(season)
    paper.check_walk("forward", Spot.all)
    paper.check_walk("backward", Spot.all.reversed())
    paper.check_results()
  })
}
