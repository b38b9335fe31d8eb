test "the names in a row are one variety, and no two rows are" {
  rows: List<List<Text>> = [
    ["KW 1-23", "KW 1/23", "kw1 23", "KW 1 – 23.", "KW 1\u{200b}-\u{200b}23"],
    ["KW 12-3"],
    ["KW 123", "KW-123", "KW 1\u{200b}23"],
    ["KW 1-2-3"],
    ["KW 1a23", "KW 1-A-23"],
    ["Blé d’Or", "BLE\u{301} D'OR", "Blé dʼOr®", "Blé dʻOr"],
    ["Ble d’Or"],
    ["+", "-", "\u{200b}"],
  ]

  for row in rows { expect row.all(name => key(name) == key(row[0])) }
  expect Set.of(rows.map(row => key(row[0]))).size == rows.size
}

test "no letter of any alphabet makes another variety in its other case, or decomposed" {
  for code in 0..0x2_0000 {
    char = Char.of(u32(code)) else continue
    if not (unicode.is_letter(char) and (unicode.is_lower(char) or unicode.is_upper(char))) {
      continue
    }

    name = "Ab{char}c"
    for retyped in [unicode.upper(name), unicode.lower(name), unicode.nfd(name)] {
      // The capital of this one begins with an apostrophe. Its pairs are refused even with `sown`.
      if char == 'ŉ' {
        expect unicode.name_key(retyped) == unicode.name_key(name)
      } else {
        expect (name, key(retyped)) == (name, key(name))
      }
    }
  }
}

// The forms in a row are one letter, and no two rows are.
const letters: List<List<Text>> = [
  ["i", "ı", "I", "İ", "i\u{307}", "ı\u{307}", "I\u{307}", "I\u{200d}\u{307}"],
  ["î", "Î", "ı\u{302}", "İ\u{302}", "i\u{307}\u{302}"],
  ["ï", "Ï", "ı\u{308}"],
  ["ị", "Ị", "ı\u{323}", "İ\u{323}", "ị\u{307}"],
  ["z", "Z"],
  ["ż", "Ż", "Z\u{307}"],
  ["ẓ", "Z\u{323}"],
  ["ẓ\u{307}", "Ż\u{323}"],
  ["ş", "Ş"],
  ["s", "S"],
]

test "two names are one variety just if they have the same letters, in whatever form" {
  before = each("", "i", "İ", "ż")
  for row, forms in letters {
    for other_row, other_forms in letters {
      for form in forms {
        for other in other_forms {
          expect (key("{before}{form}n") == key("{before}{other}N")) == (row == other_row)
        }
      }
    }
  }
}
