// A trial's results, as a table with a line for each planted plot.
import csv
import io
import ./calendar { Assessment, Stage }
import ./score { Book, Sheet }
import ./trial { Trial }

const plot_headings: List<Text> = ["label", "block", "row", "column", "variety"]

pub fn print(given: Trial, book: Book) {
  sheet = book.sheet(given.id)
  assessments = columns(given.layout.design.stages, sheet)
  io.with_stdout(add => {
    add(line(plot_headings + assessments.map(assessment => assessment.heading())))
    for at in 0..given.layout.plantings.size { add(line(cells(given, sheet, at, assessments))) }
  })
}

// What has scores but is no longer listed comes last.
fn columns(stages: [Stage], sheet: Sheet) -> List<Assessment> {
  // A stage may list a measurement twice.
  var found = Set<Assessment>()
  for stage in stages.sorted_by(stage => stage.from) { found.extend(stage.assessments()) }

  found.extend(sheet.scores.keys().sorted_by(assessment => assessment.heading()))
  found.keys()
}

// The line for the plot at position `at` of the walk.
fn cells(given: Trial, sheet: Sheet, at: Size, assessments: [Assessment]) -> List<Text> {
  stop = given.stop_at(at, :manager, stage: none)
  described: List<Text> = [
    stop.label.written(),
    "{stop.label.block}",
    "{stop.plot.row}",
    "{stop.plot.column}",
    stop.variety else panic("a manager is told the variety"),
  ]

  described + assessments.map(assessment => sheet.standing(assessment, stop.plot)?.value else "")
}

fn line(row: [Text]) -> Text {
  var written = ""
  csv.add_exact_row(edit written, row, ',', line_ending: :lf)
  written
}
