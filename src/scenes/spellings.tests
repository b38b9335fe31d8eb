// A variety that's entered twice: when that's refused, and when `sown` excuses it.
import unicode
import server/scenarios
import ../admission
import ../design { Design, Entries, Entry, Variety }
import ./harness { has_all, refusal_by_both, refusal_of, warnings_of }
import ./trial_files { example_fingerprint, four_blocks, renamed, set_sown }

with scenarios

test "a trial of distinct varieties starts with no warning" {
  for (trial, fingerprint) in [
    (renamed(), example_fingerprint),
    (renamed("KW 1-23", "KW 12-3"), "9b1770f8bd9c30c8"),
    (renamed("Мироновская", "Безостая"), "95bfacf2d2fb9cbe"),
    (renamed("Müller", "Muller"), "fa288da591faba4f"),
  ] {
    expect warnings_of(trial, four_blocks(fingerprint)) == []
  }
}

test "a variety that's entered under two spellings is refused, with the fingerprint for sown" {
  expect has_all(refusal_of(renamed("King's", "King’s")), [
    "wheat", "King's", "King’s", "e0567e794f5ccab3",
  ])
}

test "spaces, punctuation and invisible characters don't make a second variety" {
  for (first, second) in [
    ("Elm 7", "Elm7"),
    ("Birch Gold", "Birch-Gold"),
    ("Birch Gold", "Birch\u{a0}Gold"),
    ("Cedar", "Ce\u{200b}dar"),
  ] {
    expect has_all(refusal_of(renamed(damson: second)), [first, second])
  }

  expect has_all(refusal_of(renamed("KW 1-23", "KW 1/23")), ["KW 1-23", "KW 1/23"])
}

test "the refusal of a plainly repeated variety gives both spellings, and no fingerprint" {
  again = each("CEDAR", "Cedar")
  trial = renamed(damson: again)
  message = refusal_by_both(each(copy trial, set_sown(trial, example_fingerprint)))
  expect message.contains("Cedar and {again}") and not message.contains("sown")
}

test "a trial that was sown with a variety entered twice is served, with a warning" {
  sown = set_sown(renamed("King's", "King’s"), "e0567e794f5ccab3")
  expect warnings_of(sown, four_blocks("e0567e794f5ccab3")) is [line]
    and has_all(line, ["wheat", "King's", "King’s"])
}

test "sown doesn't excuse a wrong fingerprint, or names that differ only in case or encoding" {
  expect refusal_of(set_sown(renamed("King's", "King’s"), example_fingerprint))
    .contains("that was sown")
  for trial in [
    renamed(damson: "CEDAR"),
    renamed("Blé", "Ble\u{301}"),
    renamed("Kızıltan", "KıZıLTAN"),
    renamed("ŉ Koring", "ʼN KORING"),
    renamed("İpek", "I\u{307}pek"),
  ] {
    expect refusal_of(set_sown(trial, example_fingerprint)).contains("names a variety twice")
  }
}

test "a Turkish name that's entered again with other i's is refused, or warned of once it's sown" {
  for (first, second, fingerprint) in [
    ("Kızıltan 91", "KIZILTAN 91", "75dac307ecd6b16f"),
    ("Selimiye", "SELİMİYE", "0ddf74db222222c8"),
    ("Kızıltan 91", "Kiziltan 91", "89922b693e3e0d0f"),
  ] {
    trial = renamed(first, second)
    expect has_all(refusal_by_both(trial), [first, second, fingerprint])
    expect warnings_of(set_sown(trial, fingerprint), four_blocks(fingerprint)) is [line]
      and has_all(line, [first, second])
  }
}

// A letter or a digit, in two forms. No two of these are the same to a breeder.
pub table Glyph | usual: Str | other: Str         | is_digit: Bool {
  plain         | "e"        | "E"                | false
  acute         | "é"        | "E\u{301}"         | false
  grave         | "è"        | "e\u{200d}\u{300}" | false
  sharp_s       | "ß"        | "SS"               | false
  turkish       | "ı"        | "İ"                | false
  cyrillic      | "ж"        | "Ж"                | false
  han           | "麦"       | "麦"               | false
  one           | "1"        | "1"                | true
  two           | "2"        | "2"                | true
  arabic        | "٣"        | "٣"                | true
}

// What an application or a typist may put between two of them.
pub table Filler | written: Str        | is_break: Bool {
  nothing        | ""                  | false
  zero_width     | "\u{200b}"          | false
  soft_hyphen    | "\u{ad}"            | false
  byte_order     | "\u{feff}"          | false
  space          | " "                 | true
  no_break       | "\u{a0}"            | true
  straight       | "'"                 | true
  curly          | "’"                 | true
  modifier       | "\u{2bc}"           | true
  dash           | " – "               | true
  slash          | "\u{2060}/\u{200b}" | true
  symbol         | "®\u{fe0f}"         | true
}

pub data Keystroke { filler: Filler, glyph: Glyph, is_usual: Bool }
pub type Typing = List<Keystroke> where 1 <= it.size <= 4

pub fn written(typing: [Keystroke]) -> Variety {
  pieces = typing.map(key => {
    "{if key.is_usual { key.glyph.usual } else { key.glyph.other }}{key.filler.written}"
  })

  Variety(unicode.trim(pieces.join("")))
}

// Lists each glyph, and whether a break parts it from a digit that follows.
fn meant(typing: [Keystroke]) -> List<(Glyph, Bool)> {
  List.filled_by(typing.size, at => {
    key = typing[at]
    is_between_digits =
      key.glyph.is_digit and typing.get(at + 1) is some(next) and next.glyph.is_digit
    (key.glyph, is_between_digits and key.filler.is_break)
  })
}

fn starts_with_both(first: Variety, second: Variety) -> Bool {
  entries = Entries([first, second].map(name => Entry { name, height: :medium }))
  _ = admission.admit(Design {
    name: "drawn",
    seed: "0123456789abcdef",
    entries,
    field: [".."],
  }) catch _ {
    return false
  }

  true
}

test "a trial starts just if its two names mean two varieties" (first: Typing, other: Typing) {
  retyped =
    List.filled_by(first.size, at => Keystroke { ..other[at % other.size], glyph: first[at].glyph })
  for second in [retyped, other] {
    expect starts_with_both(written(first), written(second)) == (meant(first) != meant(second))
  }
}
