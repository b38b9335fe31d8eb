// A trial's results, as a table with a line for each planted plot.
import csv
import io
import ./calendar { Assessment, Stage }
import ./score { Book, Sheet }
import ./trial { Trial }

const plot_headings: List<Text> = ["label", "block", "row", "column", "variety"]

pub fn print(given: Trial, book: Book) {
  sheet = book.sheet(given.id)
  assessments = columns(given.layout.design.stages, sheet)
  io.with_stdout(add => {
    add(line(headings(assessments)))
    for at in 0..given.layout.plantings.size { add(line(cells(given, sheet, at, assessments))) }
  })
}

// What has scores but is no longer listed comes last.
fn columns(stages: [Stage], sheet: Sheet) -> List<Assessment> {
  claim result.all_distinct(assessment => assessment)
  claim every assessment: Assessment {
    is_listed = any stage in stages { stage.due().has(assessment) }
    result.has(assessment) == (is_listed or sheet.scores.has(assessment))
  }

  var found = Set.of(due_in(stages))
  found.extend(sheet.scores.keys().sorted_by(assessment => assessment.heading()))
  found.keys()
}

// Goes through the stages in the order that they begin.
fn due_in(stages: [Stage]) -> List<Assessment> {
  claim every assessment: Assessment {
    result.has(assessment) == any stage in stages { stage.due().has(assessment) }
  }

  in_order = stages.sorted_by(stage => stage.from)
  in_order.flat_map(stage => stage.due())
}

fn headings(assessments: [Assessment]) -> List<Text> {
  claim result.size == 5 + assessments.size
  claim every column, assessment in assessments { result[5 + column] == assessment.heading() }

  plot_headings + assessments.map(assessment => assessment.heading())
}

// The line for the plot at position `at` of the walk.
fn cells(given: Trial, sheet: Sheet, at: Size, assessments: [Assessment]) -> List<Text> {
  spec planting = given.layout.plantings[at]

  // Each score is beside the plot that it was given for, and the variety that was sown there.
  claim result.size == 5 + assessments.size
  claim result[2] == "{planting.plot.row}" and result[3] == "{planting.plot.column}"
  claim result[4] == given.layout.design.entries[planting.entry].name
  claim every column, assessment in assessments {
    match sheet.standing(assessment, planting.plot) {
      some(score) => result[5 + column] == score.value
      none => result[5 + column] == ""
    }
  }

  stop = given.stop_at(at, :manager, stage: none, due: [])
  described: List<Text> = [
    stop.label.written(),
    "{stop.label.block}",
    "{stop.plot.row}",
    "{stop.plot.column}",
    stop.variety else panic("a manager is told the variety"),
  ]

  described + assessments.map(assessment => sheet.standing(assessment, stop.plot)?.value else "")
}

fn line(row: [Text]) -> Text {
  var written = ""
  csv.add_exact_row(edit written, row, ',', line_ending: :lf)
  written
}
