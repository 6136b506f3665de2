// Reads the manager's CSV files. A file with mistakes is refused, with a list of all of them.
import csv
import system
import unicode
import ./installed
import ./listing
import ./names { Names, looks_blank }
import ./store { Amount, Object, Ordinal, Pose, Positive, Rack, Site, Store, max_amount }

pub data Mistake { line: Int, message: Text }
pub data BadFile { mistakes: List<Mistake> }

pub data LineRange { first: Int, last: Int }

// The last two are for warnings. A misspelled optional column would be among `ignored_columns`, and
// rows that stray quotes have joined would be among `multiline_rows`.
pub data Sheet<T> { items: List<T>, ignored_columns: List<Text>, multiline_rows: List<LineRange> }

type BadCell { message: Text }

// What an object's climate cell says if the object has no needs. A blank may be an oversight.
const any_climate = "any"

const separators: List<csv.Separator> = [',', ';', '\t', '|']

const object_columns: List<Text> = [
  "id", "width_mm", "depth_mm", "height_mm", "weight_g", "climate",
]

const optional_object_columns: List<Text> = ["name", "set", "may_lie"]

const rack_columns: List<Text> = [
  "id", "climate", "width_mm", "depth_mm", "height_mm", "first_peg_mm", "peg_spacing_mm",
  "shelf_thickness_mm", "shelf_weight_g", "shelf_limit_g", "rack_limit_g",
]

const optional_rack_columns: List<Text> = ["pegs", "shelves"]

const installed_columns: List<Text> = [
  "id", "rack", "shelf", "position", "peg", "from_left_mm", "pose",
]

// A number in one of the `sizes` shows that a line is a row. A file that `is_printed` by this
// program has a ' before each formula, and rows with a blank rack for what was unplaced.
type Format {
  required: List<Text>,
  optional: List<Text>,
  sizes: List<Text>,
  is_printed: Bool = false,
}

const size_columns: List<Text> = ["width_mm", "depth_mm", "height_mm"]

const objects_format = Format {
  required: object_columns,
  optional: optional_object_columns,
  sizes: size_columns,
}

const racks_format = Format {
  required: rack_columns,
  optional: optional_rack_columns,
  sizes: size_columns,
}

const installed_format = Format {
  required: installed_columns,
  optional: listing.csv_columns,
  sizes: ["from_left_mm"],
  is_printed: true,
}

// Fails with the first line that isn't UTF-8.
pub fn decode(contents: [u8]) -> Str {
  if contents.utf8() is some(text) { return text }
  lines = contents.split('\n').list()
  at = lines.find_where(line => line.utf8() is none) else panic("UTF-8 lines make a UTF-8 file")
  message = "this line isn't UTF-8 text, so save the file as \"CSV UTF-8\""
  fail BadFile { mistakes: [Mistake { line: at + 1, message }] }
}

pub fn read_objects(text: Str) -> Sheet<Object> {
  var sets = Names()
  read_sheet(text, objects_format, row => {
    var object = read_object(row)
    if object.set is some(name) { object.set = sets.first_spelling(name) }

    object
  })
}

pub fn read_racks(text: Str) -> Sheet<Rack> { read_sheet(text, racks_format, read_rack) }

// Gives each climate one spelling in both files, which is that of its first rack if it has any.
pub fn match_climates(edit store: Store) {
  var climates = Names()
  for edit rack in store.racks { rack.climate = climates.first_spelling(rack.climate) }
  for edit object in store.objects {
    if object.climate is some(name) { object.climate = climates.first_spelling(name) }
  }
}

// Returns the store's objects, each with its site if it's installed.
pub fn read_installed(text: Str, take store: Store) -> Sheet<Object> {
  objects = indexes_by_id(store.objects.map(object => names.id_key(object.id)))
  racks = indexes_by_id(store.racks.map(rack => names.id_key(rack.id)))
  var lines = Map<Size, Int>()
  var (sheet, mistakes) = read_rows(text, installed_format, row => {
    object = look_up(row, "id", objects, "objects")
    store.objects[object].installed = read_site(row, look_up(row, "rack", racks, "racks"))
    lines[object] = row.line
  })

  // Leaving out a bad row breaks no rule, so the other rows' racks can be checked in the same run.
  for fault in installed.faults(store, lines) {
    object = store.objects[fault.object]
    site = object.installed else panic("only an installed box has a fault")
    message = "{object.id} in rack {store.racks[site.rack].id} {fault.message}"
    mistakes.push(Mistake { line: lines[fault.object], message })
  }

  if not mistakes.is_empty() {
    fail BadFile { mistakes: mistakes.sorted_by(each => each.line) }
  }

  Sheet {
    items: take store.objects,
    ignored_columns: sheet.ignored_columns,
    multiline_rows: sheet.multiline_rows,
  }
}

// Finds just the mistakes that show without the other two files, for when those can't be used.
pub fn read_installed_alone(text: Str) -> Sheet<Site> {
  read_sheet(text, installed_format, row => read_site(row, 0))
}

fn indexes_by_id(ids: [Text]) -> Map<Text, Size> {
  var indexes = Map<Text, Size>()
  for at, id in ids { indexes[id] = at }
  indexes
}

fn look_up(row: Row, column: Str, indexes: Map<Text, Size>, things: Str) -> Size {
  id = filled_cell(row, column)
  indexes.get(names.id_key(id))
    else fail BadCell { message: "the {column} {id} isn't among the {things}" }
}

fn read_site(row: Row, rack: Size) -> Site {
  Site {
    rack,
    shelf: ordinal(row, "shelf"),
    position: ordinal(row, "position"),
    peg: positive(row, "peg"),
    left: amount(row, "from_left_mm"),
    pose: read_pose(row),
  }
}

fn read_pose(row: Row) -> Pose {
  text = filled_cell(row, "pose")
  if Pose.from_name(text.lower_ascii()) is some(pose) { return pose }
  choices = Pose.all.map(pose => pose.name).join(", ")
  fail BadCell { message: "pose is \"{text}\", but has to be one of {choices}" }
}

fn read_object(row: Row) -> Object {
  climate = names.climate_as_printed(filled_cell(row, "climate"))
  set = cell(row, "set")
  Object {
    id: filled_cell(row, "id"),
    name: cell(row, "name"),
    width: positive(row, "width_mm"),
    depth: positive(row, "depth_mm"),
    height: positive(row, "height_mm"),
    weight: positive(row, "weight_g"),
    climate: if climate == any_climate { none } else { climate },
    set: if looks_blank(set) { none } else { set },
    may_lie: match cell(row, "may_lie").lower_ascii() {
      "yes" => true
      "no" | "" => false
      else => fail BadCell { message: "may_lie has to be yes, no or blank" }
    },
  }
}

fn read_rack(row: Row) -> Rack {
  rack = Rack {
    id: filled_cell(row, "id"),
    climate: names.climate_as_printed(filled_cell(row, "climate")),
    width: positive(row, "width_mm"),
    depth: positive(row, "depth_mm"),
    height: positive(row, "height_mm"),
    first_peg: amount(row, "first_peg_mm"),
    peg_spacing: positive(row, "peg_spacing_mm"),
    peg_count: if cell(row, "pegs").is_empty() { none } else { positive(row, "pegs") },
    shelf_count: if cell(row, "shelves").is_empty() { none } else { amount(row, "shelves") },
    shelf_thickness: amount(row, "shelf_thickness_mm"),
    shelf_weight: amount(row, "shelf_weight_g"),
    shelf_limit: amount(row, "shelf_limit_g"),
    rack_limit: amount(row, "rack_limit_g"),
  }

  if rack.climate == any_climate {
    fail BadCell { message: "climate has to name the rack's climate, since \"any\" is for objects" }
  }

  if not rack.has_peg(1) {
    fail BadCell { message: "first_peg_mm has to be less than height_mm" }
  }

  rack
}

fn read_sheet<T: Owned>(
  contents: Str,
  format: Format,
  read_item: fn(Row) -> T fails BadCell,
) -> Sheet<T> {
  (sheet, mistakes) = read_rows(contents, format, read_item)
  if not mistakes.is_empty() { fail BadFile { mistakes } }
  sheet
}

// Returns the good rows, and the mistakes in the others. It fails only if it can't read the
// heading.
fn read_rows<T: Owned>(
  contents: Str,
  format: Format,
  read_item: fn(Row) -> T fails BadCell,
) -> (Sheet<T>, List<Mistake>) {
  text = without_direction_marks(contents)
  separator = find_separator(text, format.required)
  var rows = Rows(text, separator)
  columns = read_heading(edit rows, format.required) catch BadCell { message } {
    fail BadFile { mistakes: [Mistake { line: rows.line(), message }] }
  }

  var items = List<T>(), mistakes = List<Mistake>(), lines_by_id = Map<Text, Int>()
  var ignored_columns = columns.filter(
    name => not (name.is_empty() or format.required.has(name) or format.optional.has(name))
  )
  loop {
    _ = {
      if not rows.next() { break }
      row = Row { format, columns, cells: rows.reader.row, line: rows.line() }
      if row.cells.size != columns.size { fail syntax_mistake(:wrong_cell_count) }
      refuse_merged_rows(row, separator)
      if format.is_printed and looks_blank(cell(row, "rack")) { continue }
      id = filled_cell(row, "id")
      first_line = lines_by_id.get_or_insert(names.id_key(id), rows.line())
      if first_line != rows.line() {
        fail BadCell { message: "the id {id} is also on line {first_line}" }
      }

      items.push(read_item(row))
      for at, name in columns {
        if name.is_empty() and not looks_blank(row.cells[at]) {
          ignored_columns.push_unique("column {at + 1} (no heading)")
        }
      }
    } catch BadCell { message } {
      mistakes.push(Mistake { line: rows.line(), message })
    }
  }

  (Sheet { items, ignored_columns, multiline_rows: rows.multiline }, mistakes)
}

// Hebrew and Arabic text comes with these unseen marks. They go before the file is split into
// cells, since one may be outside its cell's quotes.
fn without_direction_marks(text: Str) -> Text {
  var kept = ""
  for c in text.chars {
    if not is_direction_mark(c) { kept.push_char(c) }
  }

  kept
}

fn is_direction_mark(c: Char) -> Bool {
  c is '\u{61c}' | '\u{200e}' | '\u{200f}' | '\u{202a}'..='\u{202e}' | '\u{2066}'..='\u{2069}'
}

// The heading row decides, since a guess from the rows under it is misled by bad ones.
fn find_separator(text: Str, required: [Text]) -> csv.Separator {
  var best = csv.guess_separator(text), most_found = 0
  for separator in separators {
    var rows = Rows(text, separator)
    _ = rows.next() catch _ { continue }
    found = rows.reader.row.count(name => required.has(names.heading_key(name)))
    if found > most_found { (best, most_found) = (separator, found) }
  }

  best
}

// Returns the names of the columns, in lower case.
fn read_heading(edit rows: Rows, required: [Text]) -> List<Text> {
  columns: List<Text> = if rows.next() {
    rows.reader.row.map(name => names.heading_key(name))
  } else {
    []
  }

  named = columns.filter(name => not name.is_empty())
  if Set.of(named).size < named.size { fail syntax_mistake(:duplicate_column) }
  missing = required.filter(name => not columns.has(name))
  if not missing.is_empty() {
    fail BadCell { message: "the heading row lacks {missing.join(", ")}" }
  }

  columns
}

// The rows of a file. Unlike a csv.Reader, this can go on after one with a misplaced quote.
type Rows {
  reader: csv.LineReader,
  lines: List<Str>,
  lines_read: Size = 0,
  // Each row so far that ran over several lines, even a blank one.
  multiline: List<LineRange> = [],
}

fn Rows.new(text: Str, separator: csv.Separator) -> Rows {
  var reader = csv.line_reader(separator)
  reader.reread_after_error = true
  reader.max_row_bytes = system.no_limit
  Rows { reader, lines: text.lines() }
}

// Returns the line on which the current row starts.
fn Rows.line(self) -> Int { max(@reader.line, 1) }

// Moves to the next row that isn't blank, or returns false at the end of the file.
fn Rows.next(edit self) -> Bool {
  loop {
    step = if @reader.reread_next() is some(reread) {
      reread
    } else if @lines_read < @lines.size {
      @lines_read += 1
      @reader.add_line(@lines[@lines_read - 1])
    } else if @reader.is_mid_row() {
      @reader.end()
    } else {
      return false
    }

    match step {
      :row => {
        first = @line()
        last = first + @reader.row.sum(each => each.count("\n"))
        if first < last { @multiline.push(LineRange { first, last }) }
        if not @reader.row.all(each => looks_blank(each)) { return true }
      }
      :need_input => {}
      :invalid(kind) => fail syntax_mistake(kind)
    }
  }
}

fn syntax_mistake(kind: csv.ErrorKind) -> BadCell { BadCell { message: "{kind.message()}" } }

// A row that has a cell for each column, and the line on which it starts.
type Row { format: read Format, columns: [Text], cells: [Text], line: Int }

// Two stray quotes, such as ditto marks, are valid CSV for one cell with the rows between inside
// it. Unlike a note with line breaks, that leaves several lines that would each be a row alone.
fn refuse_merged_rows(row: Row, separator: csv.Separator) {
  lines = cells_by_line(row, separator)
  if lines.count(cells => looks_like_row(row, cells)) <= 1 { return }
  last_line = row.line + lines.size - 1
  fail BadCell {
    message: "a quote isn't closed until line {last_line}, so several rows are read as one",
  }
}

// Returns the cells that each of a row's lines would have, if no quotes joined it to another.
fn cells_by_line(row: Row, separator: csv.Separator) -> List<List<Text>> {
  var lines: List<List<Text>> = [[]]
  for text in row.cells {
    if not text.has('\n') {
      lines[lines.size - 1].push(text)
      continue
    }

    for at, line in text.split('\n').list() {
      if at > 0 { lines.push([]) }
      for part in line.split(separator) { lines[lines.size - 1].push(part) }
    }
  }

  lines
}

fn looks_like_row(row: Row, cells: [Text]) -> Bool {
  cells.size == row.columns.size and any at, column in row.columns {
    row.format.sizes.has(column) and cells[at].trim().to_int() is not none
  }
}

// Returns the cell's words with single spaces between them. A column that's left out is blank.
fn cell(row: Row, column: Str) -> Text {
  at = row.columns.find_where(name => name == column) else return ""
  text = unicode.words(row.cells[at]).join(" ")
  if text.char_list().any(c => c.is_unsafe_to_print()) {
    fail BadCell { message: "{column} has a control character in it" }
  }

  if row.format.is_printed { csv.unescape_formula(text) } else { text }
}

fn filled_cell(row: Row, column: Str) -> Text {
  text = cell(row, column)
  if looks_blank(text) { fail BadCell { message: "{column} is blank" } }
  text
}

fn amount(row: Row, column: Str, least: Amount = 0) -> Amount {
  claim if succeeds { result >= least }

  text = filled_cell(row, column)
  if text.parse_digits(10) is some(number) and least <= number <= max_amount { return number }
  range = "from {least} to {max_amount.with_commas()}"
  fail BadCell {
    message: "{column} is \"{text}\", but has to be a whole number {range}, in digits alone",
  }
}

fn positive(row: Row, column: Str) -> Positive { amount(row, column, least: 1) }

// One that's over the usual limit is left for `installed.faults`, which knows the one before it.
fn ordinal(row: Row, column: Str) -> Ordinal {
  if cell(row, column).parse_digits(10) is some(digits) and Ordinal.of(digits) is some(number) {
    return number
  }

  positive(row, column)
}
