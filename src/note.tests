fn is_allowed(text: Str) -> Bool { NoteText.of(text) is not none }

test is_allowed {
  "x"                   => true
  `A 6” gap \ it's  5%` => true
  " Wet corner"         => false
  "Wet corner\u{a0}"    => false
  "Wet\rcorner"         => false
  "Wet\u{0}corner"      => false
  "Wet\u{7f}corner"     => false
  "Wet\u{85}corner"     => false
  "Wet\u{2028}corner"   => false
  "Wet\u{202e}corner"   => false
}
