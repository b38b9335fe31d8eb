test "the names in a row are one variety, and no two rows are" {
  rows: List<List<Text>> = [
    ["KW 1-23", "KW 1/23", "kw1 23", "KW 1 – 23.", "KW 1\u{200b}-\u{200b}23"],
    ["KW 12-3"],
    ["KW 123", "KW-123", "KW 1\u{200b}23"],
    ["KW 1-2-3"],
    ["KW 1a23", "KW 1-A-23"],
    ["Blé d’Or", "BLE\u{301} D'OR", "Blé dʼOr®", "Blé dʻOr"],
    ["Ble d’Or"],
    ["+", "-", "\u{200b}"],
  ]

  for row in rows { expect row.all(name => key(name) == key(row[0])) }
  expect Set.of(rows.map(row => key(row[0]))).size == rows.size
}
