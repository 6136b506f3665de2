// Reads printed tables back, as a person would.

// Columns have two spaces or more between them, and a cell never does. Blank cells are left out.
fn cells(line: Str) -> List<Text> {
  line.split_text("  ").map(cell => copy cell.trim()).filter(cell => not cell.is_empty())
}

// Returns the rows of each table whose first heading is this, without the heading row.
pub fn tables(text: Str, first_heading: Str) -> List<List<List<Text>>> {
  var found = List<List<List<Text>>>()
  for paragraph in text.split_text("\n\n") {
    rows = paragraph.lines().map(line => cells(line))
    if rows is [[first, _, ..], ..] and first == first_heading { found.push(copy rows[1..]) }
  }

  found
}

pub fn number(text: Str) -> Int { text.replace(",", "").to_int() else panic("not a number") }
