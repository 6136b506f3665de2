// Splits a CSV file into rows, each with an id of its own, and reads their cells. It doesn't know
// what the rows stand for. A file with mistakes is refused, with a list of all of them.
import csv
import system
import unicode
import ./names { looks_blank }
import ./store { Amount, Positive, max_amount }

pub data Mistake { line: Int, message: Text }
pub data BadFile { mistakes: List<Mistake> }

pub data LineRange { first: Int, last: Int }

// The last two are for warnings. A misspelled optional column would be among `ignored_columns`, and
// rows that stray quotes have joined would be among `multiline_rows`.
pub data Sheet<T> { items: List<T>, ignored_columns: List<Text>, multiline_rows: List<LineRange> }

pub data BadCell { message: Text }

// One kind of file. The texts are the names of its columns.
pub data Format {
  required: List<Text>,
  optional: List<Text>,
  sizes: List<Text>,  // A number in one of these shows that a line is a row.
  skip_row_if_blank: Text? = none,
  has_escaped_formulas: Bool = false,  // A cell that a spreadsheet would run has a ' before it.
}

// Fails with the first line that isn't UTF-8.
pub fn decode(contents: [u8]) -> Str {
  if contents.utf8() is some(text) { return text }
  lines = contents.split('\n').list()
  at = lines.find_where(line => line.utf8() is none) else panic("UTF-8 lines make a UTF-8 file")
  message = "this line isn't UTF-8 text, so save the file as \"CSV UTF-8\""
  fail BadFile { mistakes: [Mistake { line: at + 1, message }] }
}

pub fn read_sheet<T: Owned>(
  contents: Str,
  format: Format,
  read_item: fn(Row) -> T fails BadCell,
) -> Sheet<T> {
  (sheet, mistakes) = read_rows(contents, format, read_item)
  if not mistakes.is_empty() { fail BadFile { mistakes } }
  sheet
}

// Returns the good rows, and the mistakes in the others. It fails only if it can't read the
// heading.
pub fn read_rows<T: Owned>(
  contents: Str,
  format: Format,
  read_item: fn(Row) -> T fails BadCell,
) -> (Sheet<T>, List<Mistake>) {
  text = without_direction_marks(contents)
  separator = find_separator(text, format.required)
  var rows = Rows(text, separator)
  columns = read_heading(edit rows, format.required) catch BadCell { message } {
    fail BadFile { mistakes: [Mistake { line: rows.line(), message }] }
  }

  var items = List<T>(), mistakes = List<Mistake>(), lines_by_id = Map<Text, Int>()
  var ignored_columns = columns.filter(
    name => not (name.is_empty() or format.required.has(name) or format.optional.has(name))
  )
  loop {
    _ = {
      if not rows.next() { break }
      row = Row { format, columns, cells: rows.reader.row, line: rows.line() }
      if row.cells.size != columns.size { fail syntax_mistake(:wrong_cell_count) }
      refuse_merged_rows(row, separator)
      if format.skip_row_if_blank is some(column) and looks_blank(row.cell(column)) { continue }
      id = row.filled_cell("id")
      first_line = lines_by_id.get_or_insert(names.id_key(id), rows.line())
      if first_line != rows.line() {
        fail BadCell { message: "the id {id} is also on line {first_line}" }
      }

      items.push(read_item(row))
      for at, name in columns {
        if name.is_empty() and not looks_blank(row.cells[at]) {
          ignored_columns.push_unique("column {at + 1} (no heading)")
        }
      }
    } catch BadCell { message } {
      mistakes.push(Mistake { line: rows.line(), message })
    }
  }

  (Sheet { items, ignored_columns, multiline_rows: rows.multiline }, mistakes)
}

// Hebrew and Arabic text comes with these unseen marks. They go before the file is split into
// cells, since one may be outside its cell's quotes.
fn without_direction_marks(text: Str) -> Text {
  var kept = ""
  for c in text.chars {
    if not is_direction_mark(c) { kept.push_char(c) }
  }

  kept
}

fn is_direction_mark(c: Char) -> Bool {
  c is '\u{61c}' | '\u{200e}' | '\u{200f}' | '\u{202a}'..='\u{202e}' | '\u{2066}'..='\u{2069}'
}

const separators: List<csv.Separator> = [',', ';', '\t', '|']

// The heading row decides, since a guess from the rows under it is misled by bad ones.
fn find_separator(text: Str, required: [Text]) -> csv.Separator {
  var best = csv.guess_separator(text), most_found = 0
  for separator in separators {
    var rows = Rows(text, separator)
    _ = rows.next() catch _ { continue }
    found = rows.reader.row.count(name => required.has(names.heading_key(name)))
    if found > most_found { (best, most_found) = (separator, found) }
  }

  best
}

// Returns the names of the columns, in lower case.
fn read_heading(edit rows: Rows, required: [Text]) -> List<Text> {
  columns: List<Text> = if rows.next() {
    rows.reader.row.map(name => names.heading_key(name))
  } else {
    []
  }

  named = columns.filter(name => not name.is_empty())
  if Set.of(named).size < named.size { fail syntax_mistake(:duplicate_column) }
  missing = required.filter(name => not columns.has(name))
  if not missing.is_empty() {
    fail BadCell { message: "the heading row lacks {missing.join(", ")}" }
  }

  columns
}

// The rows of a file. Unlike a csv.Reader, this can go on after one with a misplaced quote.
type Rows {
  reader: csv.LineReader,
  lines: List<Str>,
  lines_read: Size = 0,
  // Each row so far that ran over several lines, even a blank one.
  multiline: List<LineRange> = [],
}

fn Rows.new(text: Str, separator: csv.Separator) -> Rows {
  var reader = csv.line_reader(separator)
  reader.reread_after_error = true
  reader.max_row_bytes = system.no_limit
  Rows { reader, lines: text.lines() }
}

// Returns the line on which the current row starts.
fn Rows.line(self) -> Int { max(@reader.line, 1) }

// Moves to the next row that isn't blank, or returns false at the end of the file.
fn Rows.next(edit self) -> Bool {
  loop {
    step = if @reader.reread_next() is some(reread) {
      reread
    } else if @lines_read < @lines.size {
      @lines_read += 1
      @reader.add_line(@lines[@lines_read - 1])
    } else if @reader.is_mid_row() {
      @reader.end()
    } else {
      return false
    }

    match step {
      :row => {
        first = @line()
        last = first + @reader.row.sum(each => each.count("\n"))
        if first < last { @multiline.push(LineRange { first, last }) }
        if not @reader.row.all(each => looks_blank(each)) { return true }
      }
      :need_input => {}
      :invalid(kind) => fail syntax_mistake(kind)
    }
  }
}

fn syntax_mistake(kind: csv.ErrorKind) -> BadCell { BadCell { message: "{kind.message()}" } }

// A row that has a cell for each column, and the line on which it starts.
pub type Row { format: read Format, columns: [Text], cells: [Text], pub readonly line: Int }

// Two stray quotes, such as ditto marks, are valid CSV for one cell with the rows between inside
// it. Unlike a note with line breaks, that leaves several lines that would each be a row alone.
fn refuse_merged_rows(row: Row, separator: csv.Separator) {
  lines = cells_by_line(row, separator)
  if lines.count(cells => looks_like_row(row, cells)) <= 1 { return }
  last_line = row.line + lines.size - 1
  fail BadCell {
    message: "a quote isn't closed until line {last_line}, so several rows are read as one",
  }
}

// Returns the cells that each of a row's lines would have, if no quotes joined it to another.
fn cells_by_line(row: Row, separator: csv.Separator) -> List<List<Text>> {
  var lines: List<List<Text>> = [[]]
  for text in row.cells {
    if not text.has('\n') {
      lines[lines.size - 1].push(text)
      continue
    }

    for at, line in text.split('\n').list() {
      if at > 0 { lines.push([]) }
      for part in line.split(separator) { lines[lines.size - 1].push(part) }
    }
  }

  lines
}

fn looks_like_row(row: Row, cells: [Text]) -> Bool {
  cells.size == row.columns.size and any at, column in row.columns {
    row.format.sizes.has(column) and cells[at].trim().to_int() is not none
  }
}

// Returns the cell's words with single spaces between them. A column that's left out is blank.
pub fn Row.cell(self, column: Str) -> Text {
  at = @columns.find_where(name => name == column) else return ""
  text = unicode.words(@cells[at]).join(" ")
  if text.char_list().any(c => c.is_unsafe_to_print()) {
    fail BadCell { message: "{column} has a control character in it" }
  }

  if @format.has_escaped_formulas { csv.unescape_formula(text) } else { text }
}

pub fn Row.filled_cell(self, column: Str) -> Text {
  text = @cell(column)
  if looks_blank(text) { fail BadCell { message: "{column} is blank" } }
  text
}

pub fn Row.amount(self, column: Str, least: Amount = 0) -> Amount {
  claim if succeeds { result >= least }

  text = @filled_cell(column)
  if text.parse_digits(10) is some(number) and least <= number <= max_amount { return number }
  range = "from {least} to {max_amount.with_commas()}"
  fail BadCell {
    message: "{column} is \"{text}\", but has to be a whole number {range}, in digits alone",
  }
}

pub fn Row.positive(self, column: Str) -> Positive { @amount(column, least: 1) }
