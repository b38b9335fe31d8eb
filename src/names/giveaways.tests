import ../calendar { Stage }
import ../note { Note }
import ../word { Word }

fn giveaway_in(variety: Variety, stage: Word, measurement: Word) -> Word? {
  given = Design {
    name: "test",
    seed: "0123456789abcdef",
    entries: [Entry { name: variety, height: :medium }],
    field: [],
    stages: [Stage { name: stage, from: Moment.epoch(), measurements: ["height", measurement] }],
  }

  Word(try first_in(given)?.source.text())
}

test "a stage or a measurement may not name a variety, however it's spelled" {
  word: Word = each("Birch-Gold", "birchgold", "vs_BIRCH_GOLD", "days-after-birch-gold-heads")
  expect giveaway_in("Birch Gold", word, "rust") == word
  expect giveaway_in("Birch Gold", "heading", word) == word
}

test "typographic punctuation in a variety's name doesn't hide it" {
  variety: Variety = each(
    "King’s Gold",
    "Kings–Gold",
    "Kings\u{a0}Gold",
    "‘Kings Gold’",
    "Kings Gold®",
    "Kings Gold®\u{fe0f}",
  )
  expect giveaway_in(variety, "heading", "vs-kings-gold") == "vs-kings-gold"
}

test "a variety is named even though a measurement can't have its accents" {
  expect giveaway_in("Désirée", "heading", "vs-desiree") == "vs-desiree"
  expect giveaway_in("Müller", "heading", "vs-mueller") == "vs-mueller"
  expect giveaway_in("Re\u{301}", "r", "re") == "re"
}

test "a variety is named where only a capital or a digit sets it apart" {
  word: Word = each("heightVsAlder", "AlderRust", "alder2")
  expect giveaway_in("Alder", "heading", word) == word
}

// A syllable as a breeder writes it, and two ways to type it with only ASCII.
table Syllable | written: Str | bare: Str | spelled_out: Str {
  plain        | "ka"         | "ka"      | "ka"
  acute        | "dé"         | "de"      | "de"
  combining    | "re\u{301}"  | "re"      | "re"
  tilde        | "ña"         | "na"      | "na"
  stacked      | "việ"        | "vie"     | "vie"
  a_umlaut     | "Än"         | "an"      | "aen"
  o_umlaut     | "lo\u{308}"  | "lo"      | "loe"
  u_umlaut     | "mü"         | "mu"      | "mue"
  slash        | "sø"         | "so"      | "soe"
  ring         | "gå"         | "ga"      | "gaa"
  stroke       | "Łu"         | "lu"      | "lu"
  sharp_s      | "iß"         | "iss"     | "iss"
  ligature     | "œn"         | "oen"     | "oen"
  full_width   | "Ａｌ"       | "al"      | "al"
  apostrophe   | "gʼs"        | "gs"      | "gs"
  trademark    | "ol™"        | "ol"      | "ol"
}

type Style = kebab | upper_snake | camel

fn Style.join(self, words: [Text]) -> Text {
  match self {
    :kebab => words.join("-")
    :upper_snake => words.join("_").upper_ascii()
    :camel => words.map(word => word[..1].upper_ascii() + word[1..]).join("")
  }
}

type Name = List<(Syllable, Syllable)> where 1 <= it.size <= 2

test "a name is spotted however it's typed" (name: Name, is_spelled_out: Bool, style: Style) {
  variety = Variety(name.map(((a, b)) => "{a.written}{b.written}").join(" "))
  typed = name.map(((a, b)) => {
    if is_spelled_out { "{a.spelled_out}{b.spelled_out}" } else { "{a.bare}{b.bare}" }
  })

  for before in ["", "vs", "GS", "7"] {
    for after in ["", "rust", "2"] {
      words: List<Text> = [before] + typed + [after]
      word = Word(style.join(words.filter(word => not word.is_empty())))
      expect giveaway_in(variety, "heading", word) == word
      expect giveaway_in(variety, word, "rust") == word
    }
  }
}

test "part of a name, or a name inside a longer word, isn't refused" {
  expect giveaway_in("Birch Gold", "birch", "gold") is none
  expect giveaway_in("Ear", "early", "earliness") is none
  expect giveaway_in("Ré", "r", "-") is none
  expect giveaway_in("Re\u{301}", "r", "-") is none
}

test "capitals and digits don't make a name out of a longer word, or out of one letter" {
  expect giveaway_in("Ear", "EARLY", "daysToEarliness") is none
  expect giveaway_in("V1", "V12", "rust") is none
  expect giveaway_in(each("V", "H"), "V6", "pH") is none
  expect giveaway_in("V", "V6", "vs-V") == "vs-V"
}

test "an entry's number isn't taken for a stage's" {
  expect giveaway_in("31", "gs-31", "31") is none
  expect giveaway_in("31", "GS31", "rust") is none
}

fn is_named_in(variety: Variety, text: note.NoteText) -> Bool {
  given = Design {
    name: "test",
    seed: "0123456789abcdef",
    entries: [Entry { name: variety, height: :medium }],
    field: [],
    notes: [Note { row: 1, column: 1, text: "Wet corner" }, Note { row: 1, column: 2, text }],
  }

  first_in(given) is not none
}

test is_named_in {
  "Fir", "Resown (FIR)"                      => true
  "Fir", "Fir’s seed was damp"               => true
  "Fir", "variety=Fir"                       => true
  "Fir", "F\u{200b}ir lodged"                => true
  "Fir", "ﬁr lodged"                         => true
  "Fir", "Fir² lodged"                       => true
  "Fir", "Skip the first metre"              => false
  "Elm 7", "Spare elm7 seed"                 => true
  "Elm 7", "An elm 70 m away"                => false
  "Birch Gold", "Mixed with birch\u{a0}gold" => true
  "Birch Gold", "Birch leaves, some gold"    => false
  "Müller", "Resown with Mueller"            => true
  "Mueller", "Resown with Mu\u{308}ller"     => true
  "Le", "Gre\u{302}le on 3 June"             => false
  "Безостая 1", "Пересев: БЕЗОСТАЯ-1"        => true
  "Ника", "Техника сломалась"                => false
  "Οδός", "ΟΔΟΣ, 3/6"                        => true
  "济麦22", "补种了济麦22的种子"             => true
  "济麦22", "补种了小麦22行"                 => false
  "Alder", "补种了Alder的种子"               => true
  "Ọ̀yọ́ Gold", "Spare Ọ̀yọ́ Gold seed"          => true
  "Безо́стая 1", "Пересев: Безо́стая 1"        => true
  "पूसा गेहूँ", "पूसा गेहूँ का बीज"                  => true
  "V", "Resown with V"                       => true
  "V", "Hail at V6"                          => false
  "20", "About 20% flattened"                => false
}

test "a name is spotted in a note, written or typed" (name: Name, style: Style) {
  variety = Variety(name.map(((a, b)) => "{a.written}{b.written}").join(" "))
  typed = style.join(name.map(((a, b)) => "{a.spelled_out}{b.spelled_out}"))
  for spelled in [Text(variety), unicode.upper(variety), unicode.nfd(variety), typed] {
    for (before, after) in [
      ("", ""),
      ("Grêle on ", "’s edge"),
      ("«", "»"),
      ("2", "3"),
      ("补", "种"),
    ] {
      expect is_named_in(variety, "{before}{spelled}{after}")
    }
  }
}

test "a note can't be just a variety's name, if that has a letter" (variety: Variety) {
  if note.NoteText.of(variety) is some(text) and variety.bytes.any(byte => byte.is_letter()) {
    expect is_named_in(variety, text)
  }
}
