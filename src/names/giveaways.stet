// Whether a text names a variety, which gets its trial refused.
//
// A text is cut into pieces, which are its parts, cut again at each capital and digit. It names a
// variety if one part, or one run of neighboring pieces, spells that variety's whole name.
import unicode
import ../design { Design, Entry, Variety }
import ../sent { Leak }
import ./parts

// Returns the first text that names one of the trial's varieties, wherever that grows.
pub fn first_in(given: Design) -> Leak? {
  varieties = varieties_by_name(given.entries)
  for source in sent.texts_of(given) {
    if variety_named(source.text(), varieties) is some(variety) { return Leak { source, variety } }
  }

  none
}

fn variety_named(text: Str, varieties: Map<Text, Variety>) -> Variety? {
  varieties.get(try find_name(text, name => varieties.has(name)))
}

// Finds each variety by its unaccented names. One that's only a number doesn't count, since stages
// and notes often have numbers.
fn varieties_by_name(entries: [Entry]) -> Map<Text, Variety> {
  var varieties = Map<Text, Variety>()
  for entry in entries {
    for name in parts.unaccented(entry.name) {
      if name.to_u64() is none { varieties[name] = entry.name }
    }
  }

  varieties
}

// Returns an unaccented name that's set apart in the text, if there is one. One letter has to be a
// whole part, or a variety "V" would rule out a stage "V6".
fn find_name(text: Str, is_name: fn(Str) -> Bool) -> Text? {
  parts.typed(text).join([]).first_where(part => is_name(part))
    else parts.typed(hyphenated(text)).filter_map(pieces => find_run(pieces, is_name)).first()
}

// "NDVIOfBirch2" becomes "NDVI-Of-Birch-2". Scripts with no capitals often have no spaces either,
// so each of their letters is set apart.
fn hyphenated(text: Str) -> Text {
  chars = unicode.nfc(text).char_list()
  var parted = ""
  for at, char in chars {
    if chars.get(at - 1) is some(before) and not runs_on(before, char, chars.get(at + 1)) {
      parted.push('-')
    }

    parted.push_char(char)
  }

  parted
}

// Says whether `char` carries on the word or the number that `before` is in.
fn runs_on(before: Char, char: Char, after: Char?) -> Bool {
  if unicode.is_digit(char) { return unicode.is_digit(before) }
  if unicode.is_lower(char) { return unicode.is_lower(before) or unicode.is_upper(before) }
  is_capitalized = after is some(next) and unicode.is_lower(next)
  unicode.is_upper(char) and unicode.is_upper(before) and not is_capitalized
}

// The pieces "vs" and "birch" have the runs "vs", "vsbirch" and "birch". One letter isn't a run.
fn find_run(pieces: [Text], is_name: fn(Str) -> Bool) -> Text? {
  for start in 0..pieces.size {
    var run = ""
    for piece in pieces[start..] {
      run.add(piece)
      if run.size > 1 and is_name(run) { return run }
    }
  }

  none
}
