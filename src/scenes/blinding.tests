// What could give a variety away: its name or a part of it in a text that scorers are sent, and a
// height of its own.
import json
import server/scenarios
import ../design { Design, Entries }
import ./harness { ask, command_on, has_all, refusal_by_both, refusal_of, scorer, warnings_of }
import ./spellings { Typing, written }
import ./trial_files {
  add_notes, annotated_example, another_layout, example, example_fingerprint, four_blocks, renamed,
  set_heading, sown_example, three_notes,
}

with scenarios

test "a name inside a longer word is warned of, and one that's set apart is still refused" {
  expect warnings_of(
    set_heading(example, ["height", "rust", "vsalder"]),
    four_blocks(example_fingerprint),
  ) is [line] and has_all(line, ["wheat", "vsalder", "Alder"])
  expect refusal_of(set_heading(example, ["height", "rust", "vsAlder"]))
    .contains("vsAlder, which names a variety")
}

test "a note that names a variety is refused, wherever that grows and whether or not it's sown" {
  text = each("Resown with spare Cedar seed", "Lodged onto elm-7")
  trial = add_notes(each(sown_example(), Text(example)), three_notes(text))
  expect has_all(refusal_by_both(trial), ["wheat", text, "names a variety", "1,1"])
}

test "the refusal of a note or a measurement gives the variety that it names" {
  expect has_all(refusal_by_both(add_notes(renamed("Asano"), [("1,1", "Scored as a no show")])), [
    "Asano", "1,1",
  ])
  expect has_all(refusal_by_both(set_heading(example, ["height", "rust", "vs-birch-gold"])), [
    "vs-birch-gold", "Birch Gold",
  ])
}

// Where a variety's name can turn up again, to get its trial refused.
type Echo = entry | respelled_entry | stage | measurement | note

type Others = List<Typing> where it.size <= 3

fn trial_with(echo: Echo, names: [Text]) -> Text {
  entries = names.map(name => "\{\"name\": {json.encode(name)}, \"height\": \"medium\"}")
  trial =
    `{"name": "drawn", "seed": "0123456789abcdef", "entries": [], "field": ["....."]}`.replace(
      "[]",
      "[{entries.join(", ")}]",
    )
  stages =
    `"stages": [{"name": "s", "from": "2027-03-15T00:00:00Z", "measurements": ["m"]}], "field"`
  match echo {
    :entry | :respelled_entry => trial
    :stage => trial.replace(`"field"`, stages.replace(`"s"`, `"vsBleDOr"`))
    :measurement => trial.replace(`"field"`, stages.replace(`"m"`, `"bledor"`))
    :note => add_notes(trial, [("1,1", "Spare ble dor")])
  }
}

test "whatever gets a trial refused for a variety, the message has it as entered, and no other" (
  echo: Echo,
  others: Others,
  place: u8,
) {
  var names = List.filled_by(others.size, at => "Other {at}k{written(others[at])}")
  names.insert(Int(place) % (names.size + 1), "Blé d’Or")
  if echo is :entry { names.push("BLÉ D’OR") }
  if echo is :respelled_entry { names.push("Blé d'Or") }

  ended = command_on(trial_with(echo, names))
  expect ended.exit_code == 2 and not ended.stderr.contains("Other")
  expect names.all(name => name.starts_with("Other") or ended.stderr.contains(name))
}

test "part of a name is still sent to scorers, with one warning however many stages have it" {
  trial = set_heading(renamed("KWS Zyatt"), ["height", "rust", "vs-zyatt"])
    .replace("vigor", each("vigor", "vs-zyatt"))
  lines = warnings_of(trial, four_blocks("8ffefcdcf24f2d56"), () => {
    expect ask("NEXT 1 wheat start forward {scorer} heading")
      == "PLOT 1 plot=1,1 label=B1-001 stage=heading due=height,rust,vs-zyatt\n"
  })

  expect lines is [line] and has_all(line, ["wheat", "vs-zyatt", "KWS Zyatt"])
}

test "a note with part of a variety's name is still sent to scorers, with a warning" {
  trial = annotated_example("Birch leaves")
  lines = warnings_of(trial, four_blocks(example_fingerprint), () => {
    expect ask("NEXT 1 wheat start forward {scorer}")
      == "PLOT 1 plot=1,1 label=B1-001 stage= due= note=\"Birch leaves\"\n"
  })

  expect lines is [line] and has_all(line, ["wheat", "note for 1,1", "Birch Gold"])
}

test "a number of four digits is warned of, and a part of three letters isn't" {
  expect warnings_of(
    set_heading(renamed("4711"), ["height", "rust", "vs-4711"]),
    four_blocks("0e9604c54738f149"),
  ) is [line] and has_all(line, ["wheat", "vs-4711", "name 4711"])
  expect warnings_of(
    set_heading(renamed("Red Fife"), ["height", "rust", "red-leaf"]),
    four_blocks("a3421aa4cc3b019b"),
  ) == []
}

const numbered_layout: Text = four_blocks("4f4ad5ddfadeb06e")

test "a note with a numbered variety's name is still sent to scorers, with a warning" {
  text = each("Resown with spare 19-104 seed", "Spare 19/104", "Spare 19 - 104", "Spare 19104")
  lines = warnings_of(add_notes(renamed("19-104"), [("1,1", text)]), numbered_layout, () => {
    expect ask("NEXT 1 wheat start forward {scorer} heading")
      == "PLOT 1 plot=1,1 label=B1-001 stage=heading due=height,rust note=\"{text}\"\n"
  })

  expect lines is [line] and has_all(line, ["1,1", "19-104"])
}

test "a measurement with a numbered variety's name is warned of" {
  expect warnings_of(
    set_heading(renamed("19-104"), ["height", "rust", "vs-19-104"]),
    numbered_layout,
  ) is [line] and has_all(line, ["vs-19-104", "name 19-104"])
}

test "a number is warned of however it's parted, unless it's short, partial or parted by words" {
  for (variety, text, count) in [
    ("19-104", "19 of 104 plants lost", 0),
    ("19-104", "Hail on 19-10", 0),
    ("19104", "Spare 19-104", 1),
    ("1-23", "Spare 1-23", 0),
  ] {
    ended = command_on(add_notes(renamed(variety), [("1,1", text)]))
    expect ended.exit_code == 0 and ended.stderr.lines().size == count
  }
}

test "a variety that's alone in its height is served, with a warning" {
  expect warnings_of(another_layout(), four_blocks("31ccdd84e0eeb024")) is [line]
    and has_all(line, ["wheat", "Alder", "tall"])
}

test "with one variety of each height, each gets a warning" {
  var trial = json.decode<Design>(example)
  trial.entries = Entries(trial.entries.filter(entry => entry.name is "Alder" | "Cedar" | "Fir"))
  trial.blocks = 3
  trial.field = ["...", "...", "..."]
  expect warnings_of(json.encode(trial), "blocks=3 plots=9 fingerprint=e7608a8b07a4f8e8")
      is [short, medium, tall]
    and has_all(short, ["wheat", "Fir", "short"])
    and has_all(medium, ["wheat", "Cedar", "medium"])
    and has_all(tall, ["wheat", "Alder", "tall"])
}
