import ./calendar { Stage }

fn giveaway_in(variety: Variety, stage: Word, measurement: Word) -> Word? {
  Design {
    name: "test",
    seed: "0123456789abcdef",
    entries: [Entry { name: variety, height: :medium }],
    field: [],
    stages: [Stage { name: stage, from: Moment.epoch(), measurements: ["height", measurement] }],
  }.giveaway()
}

test "a stage or a measurement may not name a variety, however it's spelled" {
  word: Word = each("Birch-Gold", "birchgold", "vs_BIRCH_GOLD", "days-after-birch-gold-heads")
  expect giveaway_in("Birch Gold", word, "rust") == word
  expect giveaway_in("Birch Gold", "heading", word) == word
}

test "typographic punctuation in a variety's name doesn't hide it" {
  variety: Variety = each(
    "King’s Gold",
    "Kings–Gold",
    "Kings\u{a0}Gold",
    "‘Kings Gold’",
    "Kings Gold®",
    "Kings Gold®\u{fe0f}",
  )
  expect giveaway_in(variety, "heading", "vs-kings-gold") == "vs-kings-gold"
}

test "a variety is named even though a measurement can't have its accents" {
  expect giveaway_in("Désirée", "heading", "vs-desiree") == "vs-desiree"
  expect giveaway_in("Müller", "heading", "vs-mueller") == "vs-mueller"
  expect giveaway_in("Re\u{301}", "r", "re") == "re"
}

test "a variety is named where only a capital or a digit sets it apart" {
  word: Word = each("heightVsAlder", "AlderRust", "alder2")
  expect giveaway_in("Alder", "heading", word) == word
}

test "part of a name, or a name inside a longer word, gives nothing away" {
  expect giveaway_in("Birch Gold", "birch", "gold") is none
  expect giveaway_in("Ear", "early", "earliness") is none
  expect giveaway_in("Ré", "r", "-") is none
  expect giveaway_in("Re\u{301}", "r", "-") is none
}

test "an entry's number isn't taken for a stage's" {
  expect giveaway_in("31", "gs-31", "31") is none
}

test "a seed needs 16 characters, however each is encoded" {
  character = each("e", "é", "e\u{301}", "麦", "🌾")
  expect Seed.of(character.repeat(15)) is none
  expect Seed.of(character.repeat(16)) is not none
}
