import system { FakeLog }
import ./calendar { Stage }
import ./design { Entries, Variety }
import ./names/giveaways
import ./note { Note }

with Log = FakeLog {}

// Returns what's logged of a trial with these entries, stages and notes.
fn logged(entries: List<Entry>, stages: List<Stage> = [], notes: List<Note> = []) -> List<Text> {
  before = Log.lines.size
  log_all(Design {
    name: "oats",
    seed: "0123456789abcdef",
    entries: Entries(entries),
    field: [],
    stages,
    notes,
  })

  Log.lines[before..]
}

fn medium(names: [Text]) -> List<Entry> { names.map(name => Entry { name, height: :medium }) }

fn is_warned_of(variety: Text, word: Word) -> Bool {
  not logged(medium([variety, "Fir"]), [Stage { name: word, from: Moment.epoch() }]).is_empty()
}

test is_warned_of {
  "Winter King", "winter-kill"       => true
  "Red Fife", "FIFE"                 => true
  "Red Fife", "fif"                  => false
  "Red Fife", "fi-fe"                => false
  "Red Fox", "redfoxes"              => false
  "King’s Oak", "stalking"           => true
  "Kingʼs Oak", "stalking"           => true
  "KWS+Zyatt®", "xZyAtTx"            => true
  "KWS\u{a0}Zy\u{ad}att", "vs-zyatt" => true
  "KWS Re\u{200b}d", "red-leaf"      => false
  "KW 12b3", "gs12B34"               => true
  "KW 12-34", "gs1234"               => false
  "KWS Müller", "vs-muller"          => true
  "KWS MU\u{308}LLER", "vs-mueller"  => true
  "KWS Bär", "vs-baer"               => false
  "KWS Ba\u{308}r", "vs-baer"        => false
  "KWS Maß", "biomass"               => false
  "KWS Groß", "gross-yield"          => true
  "Blue ﬂax", "flax-rust"            => true
  "Безостая 1", "bezostaya"          => false
}

// None of these turns up where two others are run together.
table Piece    | written: Str | typed: Str | is_telling: Bool {
  three        | "Red"        | "red"      | false
  four         | "Fife"       | "FIFE"     | true
  five         | "ZYATT"      | "zyatt"    | true
  accented     | "Bléu"       | "Bleu"     | true
  umlaut       | "Müll"       | "muell"    | true
  short_umlaut | "Bär"        | "baer"     | false
  number       | "4711"       | "4711"     | true
  short_number | "932"        | "932"      | false
}

type Pieces = List<Piece> where 1 <= it.size <= 3
type Names = List<Pieces> where 2 <= it.size <= 4
type Words = List<Pieces> where it.size <= 6

fn typed(pieces: [Piece]) -> Word { Word(pieces.map(piece => piece.typed).join("")) }

test "a word gets one warning if it has a telling part, and else none" (
  names: Names,
  words: Words,
) {
  varieties = List.filled_by(names.size, at => {
    "{names[at].map(piece => piece.written).join([" ", "-", "’", "®"][at])} {at}"
  })

  measurements = words.map(pieces => typed(pieces))
  lines = logged(medium(varieties), [
    Stage { name: "early", from: Moment.epoch(), measurements },
    Stage { name: measurements.first() else "late", from: Moment.epoch() + 24h, measurements },
  ])

  var due = Set<Word>()
  for pieces in words {
    word = typed(pieces)
    var allowed = List<Text>()
    for at, name in names {
      if name.any(piece => piece.is_telling and pieces.has(piece)) {
        due.add(word)
        allowed.push(
          "warning: oats: scorers are sent {word}, which has part of the name \"{varieties[at]}\""
        )
      }
    }

    expect lines.count(line => allowed.has(line)) == min(allowed.size, 1)
  }

  expect lines.size == due.size
}

test "a variety is warned of just if it's the only one of its height" {
  counts = [(Height.short, each(0..4)), (Height.medium, each(0..4)), (Height.tall, each(0..4))]
  var entries = List<Entry>(), due = List<Text>()
  for number in 0..3 {
    for (height, count) in counts {
      if number >= count { continue }
      name = Variety("V{entries.size}")
      entries.push(Entry { name, height })
      if count == 1 {
        due.push(
          "warning: oats: {name} is the only {height.name} variety, so scorers can recognize it"
        )
      }
    }
  }

  if not entries.is_empty() { expect logged(entries) == due }
}

fn warnings_of_note(variety: Text, text: note.NoteText) -> Size {
  logged(medium([variety, "Fir"]), notes: [Note { row: 1, column: 2, text }]).size
}

test warnings_of_note {
  "KWS Zyatt", "Spare ZYATT seed, more Zyatt to come" => 1
  "KWS Zyatt", "Spare Zy\u{ad}att seed"               => 1
  "KWS Zyatt", "The first KWS drill"                  => 0
  "Cedar", "Shaded by cedars"                         => 1
  "KWS Mueller", "Grêle, like Müller’s"               => 1
  "Безостая 1", "Пересев: БЕЗОСТАЯ"                   => 1
  "4711", "Resown with 4711"                          => 1
  "20", "About 20% flattened"                         => 0
}

table Sign   | written: Str | is_digit: Bool {
  one        | "1"          | true
  zero       | "0"          | true
  arabic     | "٣"          | true
  full_width | "９"         | true
  letter     | "k"          | false
  cyrillic   | "Ж"          | false
}

// What may come after a letter or a digit.
table Gap   | written: Str | is_break: Bool | has_letter: Bool {
  nothing   | ""           | false          | false
  invisible | "\u{200b}"   | false          | false
  hyphen    | "-"          | true           | false
  spaced    | " – "        | true           | false
  point     | "."          | true           | false
  symbol    | "№"          | true           | false
  modifier  | "\u{2bc}"    | true           | false
  word      | " of "       | true           | true
}

type LongName = List<(Sign, Gap)> where 4 <= it.size <= 8

test "no name of four letters or digits is copied into a note in silence" (name: LongName) {
  for kept in [name, name.map(((sign, gap)) => (if sign.is_digit { sign } else { :one }, gap))] {
    variety = Variety(kept.map(((sign, gap)) => "{sign.written}{gap.written}").join("").trim())
    text = note.NoteText("Spare {variety} seed")
    given = Design {
      name: "oats",
      seed: "0123456789abcdef",
      entries: Entries(medium([variety])),
      field: [],
      notes: [Note { row: 1, column: 2, text }],
    }

    expect giveaways.first_in(given) is not none or warnings_of_note(variety, text) == 1
  }
}

// The gaps after each digit of a variety's name, and after the same digit in a note.
type Gaps = List<(Gap, Gap)> where 1 <= it.size <= 7

fn parted(gaps: [Gap]) -> Text {
  List.filled_by(gaps.size, at => "{at + 1}{gaps[at].written}").join("").trim()
}

test "a number is warned of just if it has four digits, and no letter comes between them" (
  gaps: Gaps,
  is_in_longer_number: Bool,
) {
  (named, noted) = (gaps.map(pair => pair.0), gaps.map(pair => pair.1))
  is_whole = gaps.size >= 4
    and not named.any(gap => gap.has_letter)
    and not noted[..gaps.size - 1].any(gap => gap.has_letter)

  // As in any name, four or more digits in a row are also a part by themselves.
  var has_part = false, start = 0
  for last, gap in named {
    if not gap.is_break and last < named.size - 1 { continue }
    if last - start >= 3 and not noted[start..last].any(inner => inner.is_break) { has_part = true }
    start = last + 1
  }

  text = if is_in_longer_number { "9{parted(noted)}9" } else { parted(noted) }
  expect warnings_of_note(parted(named), text) == if is_whole or has_part { 1 } else { 0 }
}
