// When two spellings in the manager's files are the same name. They are if they have the same key.
// Ids have the strictest key, then headings, and then sets and climates.
import unicode

// What a person sees of a text, for comparing it. Pasted text may have zero-width characters, and
// an accented letter can be typed as one character or two.
fn as_seen(text: Str) -> Text {
  var seen = ""
  for c in text.chars {
    if not unicode.is_default_ignorable(c) { seen.push_char(c) }
  }

  unicode.nfc(unicode.words(seen).join(" "))
}

pub fn looks_blank(text: Str) -> Bool { as_seen(text).is_empty() }

pub fn id_key(id: Str) -> Text { as_seen(id) }

fn in_lower_case(text: Str) -> Text { unicode.name_key(as_seen(text)) }

pub fn heading_key(heading: Str) -> Text { in_lower_case(heading) }

// This keeps the dots and accents that a climate's key drops.
pub fn climate_as_printed(climate: Str) -> Text { in_lower_case(climate) }

// Case isn't all that varies. Turkish pairs i with İ and ı with I, Greek drops its accents in
// capitals, and word processors curl apostrophes.
fn set_or_climate_key(name: Str) -> Text {
  var key = "", base: Char = ' '
  for c in unicode.nfd(in_lower_case(name)).chars {
    if unicode.category(c) is :nonspacing_mark {
      if not is_ignored_accent(base, c) { key.push_char(c) }
      continue
    }

    base = match c {
      'ı' => 'i'
      '‘' | '’' => '\''
      else => c
    }

    key.push_char(base)
  }

  key
}

// In lower case, İ is an i with this mark.
const dot_above: Char = '\u{307}'

fn is_ignored_accent(base: Char, accent: Char) -> Bool {
  unicode.script(base) is :greek or (base == 'i' and accent == dot_above)
}

// The names of sets, or of climates. Each goes by its first spelling, so that the rest of the
// program can compare them with `==`, and print them.
pub type Names { by_key: Map<Text, Text> }

pub fn Names.new() -> Names { Names { by_key: Map() } }

pub fn Names.first_spelling(edit self, name: Str) -> Text {
  @by_key.get_or_insert(set_or_climate_key(name), name)
}
