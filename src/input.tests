import ./samples
import ./sheets { BadFile }

const objects_heading = "id,width_mm,depth_mm,height_mm,weight_g,climate,set,may_lie\n"
const racks_heading = "id,climate,width_mm,depth_mm,height_mm,first_peg_mm,peg_spacing_mm,shelf_thickness_mm,shelf_weight_g,shelf_limit_g,rack_limit_g,pegs,shelves\n"

fn objects_in(sheet: Sheet<UnmatchedObject>) -> List<Object> {
  make_store(sheet.items, [], samples.handling).objects
}

fn describe(file: BadFile) -> List<Text> {
  file.mistakes.map(mistake => "{mistake.line}: {mistake.message}")
}

fn object_mistakes(text: Str) -> List<Text> {
  _ = read_objects(text) catch file { return describe(file) }
  []
}

fn rack_mistakes(rows: Str) -> List<Text> {
  _ = read_racks(racks_heading + rows) catch file { return describe(file) }
  []
}

test "objects are read as a spreadsheet saves them" {
  sheet = read_objects(
    "\u{feff}Climate; ID ;name;width_mm;depth_mm;height_mm;weight_g;may_lie;Donor\r\n"
      + " Cool ;1990.10;\"Jug;\nblue\";1;2;3; 4 ;YES;Ann\r\n;;;;;;;;\r\nANY;b;;5;6;7;8;;\r\n"
  )

  jug = Object {
    id: "1990.10",
    name: "Jug; blue",
    width: 1,
    depth: 2,
    height: 3,
    weight: 4,
    climate: "cool",
    may_lie: true,
  }

  expect objects_in(sheet) == [jug, Object { id: "b", width: 5, depth: 6, height: 7, weight: 8 }]
  expect sheet.ignored_columns == ["donor"]
}

test "an unread column is named, wherever it is, unless it's wholly blank" {
  at = each(0..=object_columns.size)
  title = each("donor", "", " ")
  entries = [each("", " ", "Ann"), each("", "Bob")]
  var heading = copy object_columns
  heading.insert(at, title)
  var text = heading.join(",")
  for row, entry in entries {
    var cells: List<Text> = ["o{row}", "1", "1", "1", "1", "any"]
    cells.insert(at, entry)
    text.add("\n" + cells.join(","))
  }

  expected: List<Text> = if title == "donor" {
    ["donor"]
  } else if entries.all(entry => entry.is_blank()) {
    []
  } else {
    ["column {at + 1} (no heading)"]
  }

  expect read_objects(text).ignored_columns == expected
}

test "a set is the same one however its name is typed" {
  sheet = read_objects(
    objects_heading + "a,1,1,1,1,any,Tea set,\nb,1,1,1,1,any, tea  SET,\nc,1,1,1,1,any, ,"
  )
  expect objects_in(sheet).map(object => object.set else "-") == ["Tea set", "Tea set", "-"]
}

test "a zero-width space doesn't split a set, or make one" {
  rows = "a,1,1,1,1,any,Tea,\nb,1,1,1,1,any,Tea\u{200b},\nc,1,1,1,1,any,\u{200b},"
  expect objects_in(read_objects(objects_heading + rows)).map(object => object.set else "-")
    == ["Tea", "Tea", "-"]
}

test "an id isn't accepted twice because its accent was typed another way" {
  expect object_mistakes(objects_heading + "\u{e9}1,1,1,1,1,any,,\ne\u{301}1,1,1,1,1,any,,")
    == ["3: the id e\u{301}1 is also on line 2"]
}

// A zero-width space, a soft hyphen, a joiner, a word joiner and a byte-order mark.
const unseen: List<Text> = ["\u{200b}", "\u{ad}", "\u{200d}", "\u{2060}", "\u{feff}"]

test "a character that can't be seen changes no name, wherever it's put" {
  mark = unseen[each(0..unseen.size)]
  typed = "Cafe set"
  at = each(0..=typed.size)
  name = (typed[..at] + mark + typed[at..]).replace("a", each("\u{e1}", "a\u{301}"))
  plain = "C\u{e1}fe set"

  heading = objects_heading.replace("set", "set{mark}").replace("id,", "{mark}id,")
  rows = "a,1,1,1,1,any{mark},{plain},\n{mark}\n{name},1,1,1,1,{name},{name},\n"
  [first, second] = objects_in(read_objects(heading + rows)) else panic("the file has two objects")
  expect first.set == plain and second.set == plain
  expect first.climate is none and second.id == name
  for climate in [name, plain] {
    racks = read_racks(racks_heading + "A,{climate},1,1,9,0,1,0,0,0,0,,").items
    expect second.climate == racks[0].climate
  }

  expect object_mistakes(heading + rows + "{plain},1,1,1,1,any,,\n{mark},1,1,1,1,any,,")
    == ["5: the id {plain} is also on line 4", "6: id is blank"]
}

// All that comes of reading a text, as either file.
fn readings(text: Str) -> (Text, Text) {
  objects = {
    sheet = read_objects(text)
    "{objects_in(sheet)} {sheet.ignored_columns} {sheet.multiline_rows}"
  } catch file {
    "{file}"
  }

  racks = { "{read_racks(text)}" } catch file { "{file}" }
  (objects, racks)
}

test "a direction mark changes nothing that's read, wherever in a file it's put" {
  files: List<Text> = [
    objects_heading + "a,10,1,1,1,any,\"Tea \"\"A\"\"\r\nset\",yes\r\n\r\nb,1,1,1,1,cool,,\r\n",
    objects_heading + "a,1,1,1,2kg,any,,\na,1,1,1,1,any,,\nc\u{1b},1,1,1,1,any,,",
    racks_heading + "A,cool,10,1,9,0,1,0,0,0,0,,",
  ]

  text = files[each(0..files.size)]
  expected = readings(text)
  marks = "\u{61c}\u{200e}\u{200f}\u{202a}\u{202b}\u{202c}\u{202d}\u{202e}\u{2066}\u{2067}\u{2068}\u{2069}"
  mark = marks.char_list()[each(0..marks.char_count())]
  for at in 0..=text.size {
    expect readings("{text[..at]}{mark}{text[at..]}") == expected
  }
}

test "racks are read, with or without a count of pegs and shelves" {
  rows = "A,Cool,1000,500,2000,100,50,25,4000,60000,250000,,\nB,cool,1000,500,2000,100,50,25,4000,60000,250000,30,4"
  expect read_racks(racks_heading + rows).items
    == [samples.rack(), Rack { ..samples.rack(), id: "B", peg_count: 30, shelf_count: 4 }]
}

test "only a yes is permission to lay a box down" {
  for (answer, may_lie) in [
    ("yes", true),
    (" Yes ", true),
    ("no", false),
    ("NO", false),
    ("", false),
  ] {
    expect objects_in(read_objects(objects_heading + "a,1,1,1,1,any,,{answer}"))[0].may_lie
      == may_lie
  }

  without_column = objects_heading.replace(",may_lie", "") + "a,1,1,1,1,any,"
  expect not objects_in(read_objects(without_column))[0].may_lie
}

test "ids that differ only in case are different objects" {
  sheet = read_objects(objects_heading + "1934.1a,1,1,1,1,any,,\n1934.1A,1,1,1,1,any,,")
  expect objects_in(sheet).map(object => object.id) == ["1934.1a", "1934.1A"]
}

fn or_blank(count: Int?) -> Text { count.map(number => "{number}") else "" }

test "every figure of a rack is read as it was written" (drawn: Rack) {
  rack = Rack { ..drawn, id: "A", climate: "cool", first_peg: drawn.first_peg % drawn.height }
  row = "A,cool,{rack.width},{rack.depth},{rack.height},{rack.first_peg},{rack.peg_spacing},"
    + "{rack.shelf_thickness},{rack.shelf_weight},{rack.shelf_limit},{rack.rack_limit},"
    + "{or_blank(rack.peg_count)},{or_blank(rack.shelf_count)}"
  expect read_racks(racks_heading + row).items == [rack]
}

test "the largest number is accepted" {
  expect objects_in(read_objects(objects_heading + "a,1,1,1,1000000000,any,,"))[0].weight
    == 1_000_000_000
}

test "every row with a mistake is reported" {
  rows = "a,1,1,1,1,,,\nb,1,1,1,1,any,,maybe\na,1,1,1,1,any,,\n,1,1,1,1,any,,\nc\u{1b},1,1,1,1,any,,\nd,1\n"
  mistakes = object_mistakes(objects_heading + rows)
  expect mistakes[..5] == [
    "2: climate is blank",
    "3: may_lie has to be yes, no or blank",
    "4: the id a is also on line 2",
    "5: id is blank",
    "6: id has a control character in it",
  ]
  expect mistakes.size == 6 and mistakes[5].starts_with("7: ")
}

test "a row with too many or too few cells doesn't hide the mistakes after it" {
  rows = "Jug, blue,1,1,1,1,any,,\nb,0,1,1,1,any,,\nc,1\nd,1,1,1,1,,,\n"
  expect object_mistakes(objects_heading + rows) == [
    "2: a row has a different number of cells than the header",
    "3: width_mm is \"0\", but has to be a whole number from 1 to 1,000,000,000, in digits alone",
    "4: a row has a different number of cells than the header",
    "5: climate is blank",
  ]
}

// The kinds of row in a generated file.
table RowKind      | cells: Str                   | mistake: Str {
  good             | "#,1,1,1,1,any,,"            | ""
  good_in_quotes   | "#,1,1,1,1,any,\"a, b\","    | ""
  on_two_lines     | "#,1,1,1,1,any,\"a\nb\","    | ""
  empty            | ""                           | ""
  only_spaces      | "  "                         | ""
  only_separators  | ",,"                         | ""
  too_few_cells    | "#,1,1,1,1,any,"             | "a row has a different number of cells than the header"
  too_many_cells   | "#,1,1,1,1,any,a, b,"        | "a row has a different number of cells than the header"
  inch_mark        | "#,1,1,1,1,any,12\" shells," | "an unquoted cell contains a quote"
  text_after_quote | "#,1,1,1,1,any,\"Tea\" set," | "there's text after a cell's closing quote"
  bad_cell         | "#,1,1,1,1,,,"               | "climate is blank"
  two_bad_cells    | "#,,1,1,1,any,,maybe"        | "width_mm is blank"
}

type BlankRow = RowKind where it is :empty | :only_spaces | :only_separators
type Separator = comma | semicolon | tab | bar

test "each bad row is reported once, on its own line, whatever comes before it" (
  above_heading: List<BlankRow>,
  kinds: List<RowKind>,
  separator: Separator,
  is_from_windows: Bool,
) {
  var text = above_heading.map(kind => "{kind.cells}\n").join("") + objects_heading
  var expected = List<Text>()
  for at, kind in kinds {
    if kind.mistake != "" { expected.push("{text.count("\n") + 1}: {kind.mistake}") }
    text.add(kind.cells.replace("#", "o{at}") + "\n")
  }

  text = text.replace(",", [",", ";", "\t", "|"][Int(separator)])
  if is_from_windows { text = text.replace("\n", "\r\n") }
  expect object_mistakes(text) == expected
}

test "a blank row above the headings is skipped" {
  expect objects_in(read_objects(",,,,,,,\n" + objects_heading + "a,1,1,1,1,any,,")).size == 1
}

test "the heading row settles the separator, though the rows under it suggest another" {
  rows = "a,1,1,1,1,any,Jug; blue,\nb,1,1,1,1,any,Jug; red, tall,\nc,1,1,1,1,any,Jug; red, low,\n"
  expect object_mistakes(objects_heading + rows)
    == [3, 4].map(line => "{line}: a row has a different number of cells than the header")
}

test "a quote that's never closed doesn't hide the mistakes after it" {
  rows = "\"a,1,1,1,1,any,,\nb,1,1,1,1,any,,\nc,1,1,1,1,,,\n"
  expect object_mistakes(objects_heading + rows)
    == ["2: a quote isn't closed", "4: climate is blank"]
}

test "two stray quotes don't make one object out of several" {
  ditto_marks = "a,1,1,1,1,any,Tea,\nb,9,9,9,40000,cold,\",no\nc,1,1,1,1,any,\",yes\n"
  expect object_mistakes(objects_heading + ditto_marks)
    == ["3: a quote isn't closed until line 4, so several rows are read as one"]

  inch_mark = "a,1,1,1,1,any,\"Tea,\nb,1,1,1,1,any,,\nc,1,1,1,1,any,Shells 12\",\nd,1,1,1,1,,,\n"
  expect object_mistakes(objects_heading + inch_mark) == [
    "2: a quote isn't closed until line 4, so several rows are read as one",
    "5: climate is blank",
  ]

  expect rack_mistakes("A,\",1,1,9,0,1,0,0,5,5,,\nB,\",1,1,9,0,1,0,0,90,90,,")
    == ["2: a quote isn't closed until line 3, so several rows are read as one"]
}

// What may be written in a column of free text.
table Note   | cell: Str                             | is_well_quoted: Bool {
  plain      | "Jug"                                 | true
  commas     | "\"Jug, 12\"\", blue\""               | true
  two_lines  | "\"Jug\nblue, tall\""                 | true
  prose      | "\"Tea set\ncup, jug, pot, lid, tray, a, b\"" | true
  years      | "\"Shown\n1951,1962,1970,1984,1990\"" | true
  ditto_mark | "\""                                  | false
  unclosed   | "\"Jug"                               | false
  inch_mark  | "Ruler 12\""                          | false
}

type NoteColumn = Int where 0 <= it <= 6

test "a file that's accepted has an object for each row, with that row's figures" (
  notes: (Note, Note, Note),
  column: NoteColumn,
  separator: Separator,
  is_from_windows: Bool,
) {
  written = [notes.0, notes.1, notes.2]
  var heading = copy object_columns, expected = List<Object>()
  heading.insert(column, "notes")
  var text = heading.join(",") + "\n"
  for at, note in written {
    size = at + 1
    expected.push(Object { id: "o{at}", width: size, depth: size, height: size, weight: size })
    var cells: List<Text> = ["o{at}", "{size}", "{size}", "{size}", "{size}", "any"]
    cells.insert(column, note.cell)
    text.add(cells.join(",") + "\n")
  }

  text = text.replace(",", [",", ";", "\t", "|"][Int(separator)])
  if is_from_windows { text = text.replace("\n", "\r\n") }
  sheet = read_objects(text) catch _ {
    expect written.any(note => not note.is_well_quoted)
    return
  }

  expect objects_in(sheet) == expected
}

test "a damaged heading row is the only mistake, since no other row can be read" {
  for (heading, mistake) in [
    (" ID," + objects_heading, "1: two columns have the same name"),
    ("\nsize\"," + objects_heading, "2: an unquoted cell contains a quote"),
  ] {
    expect object_mistakes(heading + "a,1\n") == [mistake]
  }
}

test "a weight is never rounded or guessed at" {
  weight = each("0", "-1", "1.5", "1,200", "1 200", "2kg", "1000000001", "99999999999999999999")
  expect object_mistakes(objects_heading + "a,1,1,1,\"{weight}\",any,,") == [
    "2: weight_g is \"{weight}\", but has to be a whole number from 1 to 1,000,000,000, in digits alone",
  ]
}

test "a missing column is named" {
  expect object_mistakes("id,width_mm,depth_mm,height_mm\n")
    == ["1: the heading row lacks weight_g, climate"]
  expect object_mistakes("").size == 1
}

test "a rack needs a climate of its own and a peg inside it" {
  expect rack_mistakes(
    "A,any,1,1,9,0,1,0,0,0,0,,\nB,cool,1,1,9,9,1,0,0,0,0,,\nC,cool,1,1,9,8,1,0,0,0,0,,0"
  )
    == [
      "2: climate has to name the rack's climate, since \"any\" is for objects",
      "3: first_peg_mm has to be less than height_mm",
    ]
}
