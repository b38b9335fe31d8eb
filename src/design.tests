test "a seed needs 16 characters, however each is encoded" {
  character = each("e", "é", "e\u{301}", "麦", "🌾")
  expect Seed.of(character.repeat(15)) is none
  expect Seed.of(character.repeat(16)) is not none
}
