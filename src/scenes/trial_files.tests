// The trials that the scenes use, as the text of their files, and ways to edit one.
import json

pub const example: Str = embed "../../examples/wheat.json"
pub const example_fingerprint = "8242c079b874316e"

pub fn sown_example() -> Text { set_sown(example, example_fingerprint) }

pub fn another_layout() -> Text {
  example.replace(`"Birch Gold", "height": "tall"`, `"Birch Gold", "height": "medium"`)
}

// The example, with other names for its two medium varieties.
pub fn renamed(cedar: Str = "Cedar", damson: Str = "Damson") -> Text {
  example.replace("Cedar", cedar).replace("Damson", damson)
}

pub fn four_blocks(fingerprint: Str) -> Text { "blocks=4 plots=24 fingerprint={fingerprint}" }

// It has only four plots, so it's quick to lay out, which suits a test that starts the server many
// times. It has the example's name, so that the same requests suit both.
pub const tiny = `
  {
    "name": "wheat",
    "seed": "c0ffee00c0ffee00",
    "entries": [{"name": "Alder", "height": "tall"}, {"name": "Birch Gold", "height": "medium"}],
    "field": ["..#", "..."],
    "stages": [
      {"name": "heading", "from": "2100-06-01T00:00:00+02:00", "measurements": ["height", "rust"]},
      {"name": "harvested", "from": "2100-08-01T00:00:00Z"}
    ]
  }
  `

pub const tiny_fingerprint = "6bbca07f91196755"

pub fn sown_tiny() -> Text { set_sown(tiny, tiny_fingerprint) }

pub fn set_name(trial: Str, name: Str) -> Text { trial.replace(`"wheat"`, "\"{name}\"") }

pub fn set_sown(trial: Str, fingerprint: Str) -> Text {
  trial.replace(`"field"`, "\"sown\": \"{fingerprint}\", \"field\"")
}

// Replaces the measurements of the stage `heading`, in the example or the tiny trial.
pub fn set_heading(trial: Str, measurements: [Text]) -> Text {
  trial.replace(`["height", "rust"]`, json.encode(copy measurements))
}

// Each note is a plot, written as in a request, and a text, written as in JSON.
pub fn add_notes(trial: Str, notes: [(Text, Text)]) -> Text {
  listed = notes.map(((plot, text)) => {
    "\{\"row\": {plot.replace(",", `, "column": `)}, \"text\": \"{text}\"}"
  })

  trial.replace(`"field"`, "\"notes\": [{listed.join(", ")}], \"field\"")
}

pub fn three_notes(on_first_plot: Text = "Wet corner") -> List<(Text, Text)> {
  [
    ("4,3", "Grêle on 3 June; about 20% flattened"),
    ("1,1", on_first_plot),
    ("1,2", "Drill blocked, skip the first metre"),
  ]
}

pub fn annotated_example(on_first_plot: Text = "Wet corner") -> Text {
  add_notes(sown_example(), three_notes(on_first_plot))
}
