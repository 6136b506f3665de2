// These take the files of objects and racks as their examples.
import ./input {
  object_mistakes, objects_heading, objects_in, rack_mistakes, racks_heading, racks_in,
  read_objects, read_racks,
}
import ./store { Object }

const object_columns: List<Text> = [
  "id", "width_mm", "depth_mm", "height_mm", "weight_g", "climate",
]

type Separator = comma | semicolon | tab | bar

test "a missing column is named" {
  expect object_mistakes("id,width_mm,depth_mm,height_mm\n")
    == ["1: the heading row lacks weight_g, climate"]
  expect object_mistakes("").size == 1
}

test "an unread column is named, wherever it is, unless it's wholly blank" {
  at = each(0..=object_columns.size)
  title = each("donor", "", " ")
  entries = [each("", " ", "Ann"), each("", "Bob")]
  var heading = copy object_columns
  heading.insert(at, title)
  var text = heading.join(",")
  for row, entry in entries {
    var cells: List<Text> = ["o{row}", "1", "1", "1", "1", "any"]
    cells.insert(at, entry)
    text.add("\n" + cells.join(","))
  }

  expected: List<Text> = if title == "donor" {
    ["donor"]
  } else if entries.all(entry => entry.is_blank()) {
    []
  } else {
    ["column {at + 1} (no heading)"]
  }

  expect read_objects(text).ignored_columns == expected
}

test "a damaged heading row is the only mistake, since no other row can be read" {
  for (heading, mistake) in [
    (" ID," + objects_heading, "1: two columns have the same name"),
    ("\nsize\"," + objects_heading, "2: an unquoted cell contains a quote"),
  ] {
    expect object_mistakes(heading + "a,1\n") == [mistake]
  }
}

test "a blank row above the headings is skipped" {
  expect objects_in(read_objects(",,,,,,,\n" + objects_heading + "a,1,1,1,1,any,,")).size == 1
}

test "the heading row settles the separator, though the rows under it suggest another" {
  rows = "a,1,1,1,1,any,Jug; blue,\nb,1,1,1,1,any,Jug; red, tall,\nc,1,1,1,1,any,Jug; red, low,\n"
  expect object_mistakes(objects_heading + rows)
    == [3, 4].map(line => "{line}: a row has a different number of cells than the header")
}

// All that comes of reading a text, as either file.
fn readings(text: Str) -> (Text, Text) {
  objects = { "{read_objects(text)}" } catch file { "{file}" }
  racks = {
    sheet = read_racks(text)
    "{racks_in(sheet)} {sheet.ignored_columns} {sheet.multiline_rows}"
  } catch file {
    "{file}"
  }

  (objects, racks)
}

test "a direction mark changes nothing that's read, wherever in a file it's put" {
  files: List<Text> = [
    objects_heading + "a,10,1,1,1,any,\"Tea \"\"A\"\"\r\nset\",yes\r\n\r\nb,1,1,1,1,cool,,\r\n",
    objects_heading + "a,1,1,1,2kg,any,,\na,1,1,1,1,any,,\nc\u{1b},1,1,1,1,any,,",
    racks_heading + "A,cool,10,1,9,0,1,0,0,0,0,,",
  ]

  text = files[each(0..files.size)]
  expected = readings(text)
  marks = "\u{61c}\u{200e}\u{200f}\u{202a}\u{202b}\u{202c}\u{202d}\u{202e}\u{2066}\u{2067}\u{2068}\u{2069}"
  mark = marks.char_list()[each(0..marks.char_count())]
  for at in 0..=text.size {
    expect readings("{text[..at]}{mark}{text[at..]}") == expected
  }
}

test "the largest number is accepted" {
  expect objects_in(read_objects(objects_heading + "a,1,1,1,1000000000,any,,"))[0].weight
    == 1_000_000_000
}

test "a weight is never rounded or guessed at" {
  weight = each("0", "-1", "1.5", "1,200", "1 200", "2kg", "1000000001", "99999999999999999999")
  expect object_mistakes(objects_heading + "a,1,1,1,\"{weight}\",any,,") == [
    "2: weight_g is \"{weight}\", but has to be a whole number from 1 to 1,000,000,000, in digits alone",
  ]
}

test "a row with too many or too few cells doesn't hide the mistakes after it" {
  rows = "Jug, blue,1,1,1,1,any,,\nb,0,1,1,1,any,,\nc,1\nd,1,1,1,1,,,\n"
  expect object_mistakes(objects_heading + rows) == [
    "2: a row has a different number of cells than the header",
    "3: width_mm is \"0\", but has to be a whole number from 1 to 1,000,000,000, in digits alone",
    "4: a row has a different number of cells than the header",
    "5: climate is blank",
  ]
}

// The kinds of row in a generated file.
table RowKind      | cells: Str                   | mistake: Str {
  good             | "#,1,1,1,1,any,,"            | ""
  good_in_quotes   | "#,1,1,1,1,any,\"a, b\","    | ""
  on_two_lines     | "#,1,1,1,1,any,\"a\nb\","    | ""
  empty            | ""                           | ""
  only_spaces      | "  "                         | ""
  only_separators  | ",,"                         | ""
  too_few_cells    | "#,1,1,1,1,any,"             | "a row has a different number of cells than the header"
  too_many_cells   | "#,1,1,1,1,any,a, b,"        | "a row has a different number of cells than the header"
  inch_mark        | "#,1,1,1,1,any,12\" shells," | "an unquoted cell contains a quote"
  text_after_quote | "#,1,1,1,1,any,\"Tea\" set," | "there's text after a cell's closing quote"
  bad_cell         | "#,1,1,1,1,,,"               | "climate is blank"
  two_bad_cells    | "#,,1,1,1,any,,maybe"        | "width_mm is blank"
}

type BlankRow = RowKind where it is :empty | :only_spaces | :only_separators

test "each bad row is reported once, on its own line, whatever comes before it" (
  above_heading: List<BlankRow>,
  kinds: List<RowKind>,
  separator: Separator,
  is_from_windows: Bool,
) {
  var text = above_heading.map(kind => "{kind.cells}\n").join("") + objects_heading
  var expected = List<Text>()
  for at, kind in kinds {
    if kind.mistake != "" { expected.push("{text.count("\n") + 1}: {kind.mistake}") }
    text.add(kind.cells.replace("#", "o{at}") + "\n")
  }

  text = text.replace(",", [",", ";", "\t", "|"][Int(separator)])
  if is_from_windows { text = text.replace("\n", "\r\n") }
  expect object_mistakes(text) == expected
}

test "a quote that's never closed doesn't hide the mistakes after it" {
  rows = "\"a,1,1,1,1,any,,\nb,1,1,1,1,any,,\nc,1,1,1,1,,,\n"
  expect object_mistakes(objects_heading + rows)
    == ["2: a quote isn't closed", "4: climate is blank"]
}

test "two stray quotes don't make one object out of several" {
  ditto_marks = "a,1,1,1,1,any,Tea,\nb,9,9,9,40000,cold,\",no\nc,1,1,1,1,any,\",yes\n"
  expect object_mistakes(objects_heading + ditto_marks)
    == ["3: a quote isn't closed until line 4, so several rows are read as one"]

  inch_mark = "a,1,1,1,1,any,\"Tea,\nb,1,1,1,1,any,,\nc,1,1,1,1,any,Shells 12\",\nd,1,1,1,1,,,\n"
  expect object_mistakes(objects_heading + inch_mark) == [
    "2: a quote isn't closed until line 4, so several rows are read as one",
    "5: climate is blank",
  ]

  expect rack_mistakes("A,\",1,1,9,0,1,0,0,5,5,,\nB,\",1,1,9,0,1,0,0,90,90,,")
    == ["2: a quote isn't closed until line 3, so several rows are read as one"]
}

// What may be written in a column of free text.
table Note   | cell: Str                             | is_well_quoted: Bool {
  plain      | "Jug"                                 | true
  commas     | "\"Jug, 12\"\", blue\""               | true
  two_lines  | "\"Jug\nblue, tall\""                 | true
  prose      | "\"Tea set\ncup, jug, pot, lid, tray, a, b\"" | true
  years      | "\"Shown\n1951,1962,1970,1984,1990\"" | true
  ditto_mark | "\""                                  | false
  unclosed   | "\"Jug"                               | false
  inch_mark  | "Ruler 12\""                          | false
}

type NoteColumn = Int where 0 <= it <= 6

test "a file that's accepted has an object for each row, with that row's figures" (
  notes: (Note, Note, Note),
  column: NoteColumn,
  separator: Separator,
  is_from_windows: Bool,
) {
  written = [notes.0, notes.1, notes.2]
  var heading = copy object_columns, expected = List<Object>()
  heading.insert(column, "notes")
  var text = heading.join(",") + "\n"
  for at, note in written {
    size = at + 1
    expected.push(Object { id: "o{at}", width: size, depth: size, height: size, weight: size })
    var cells: List<Text> = ["o{at}", "{size}", "{size}", "{size}", "{size}", "any"]
    cells.insert(column, note.cell)
    text.add(cells.join(",") + "\n")
  }

  text = text.replace(",", [",", ";", "\t", "|"][Int(separator)])
  if is_from_windows { text = text.replace("\n", "\r\n") }
  sheet = read_objects(text) catch _ {
    expect written.any(note => not note.is_well_quoted)
    return
  }

  expect objects_in(sheet) == expected
}
