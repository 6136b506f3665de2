// Reads the installed file, which is the CSV that an earlier run printed.
import ./installed
import ./listing
import ./names
import ./sheets { BadCell, BadFile, Format, Mistake, Row, Sheet, read_rows, read_sheet }
import ./store { Amount, Object, Ordinal, Pose, Positive, Site, Store }

const installed_format = Format {
  required: ["id", "rack", "shelf", "position", "peg", "from_left_mm", "pose"],
  optional: listing.csv_columns,
  sizes: ["from_left_mm"],
  skip_row_if_blank: "rack",  // That object was unplaced.
  has_escaped_formulas: true,
}

// Returns the store's objects, each with its site if it's installed.
pub fn read_into(take store: Store, text: Str) -> Sheet<Object> {
  objects = indexes_by_id(store.objects.map(object => names.id_key(object.id)))
  racks = indexes_by_id(store.racks.map(rack => names.id_key(rack.id)))
  var lines = Map<Size, Int>()
  var (sheet, mistakes) = read_rows(text, installed_format, row => {
    object = look_up(row, "id", objects, "objects")
    rack = look_up(row, "rack", racks, "racks")
    store.objects[object].installed = read_place(row).site(rack)
    lines[object] = row.line
  })

  // Leaving out a bad row breaks no rule, so the other rows' racks can be checked in the same run.
  for fault in installed.faults(store, lines) {
    object = store.objects[fault.object]
    site = object.installed else panic("only an installed box has a fault")
    message = "{object.id} in rack {store.racks[site.rack].id} {fault.message}"
    mistakes.push(Mistake { line: lines[fault.object], message })
  }

  if not mistakes.is_empty() {
    fail BadFile { mistakes: mistakes.sorted_by(each => each.line) }
  }

  Sheet {
    items: take store.objects,
    ignored_columns: sheet.ignored_columns,
    multiline_rows: sheet.multiline_rows,
  }
}

// Finds just the mistakes that show without the other two files, for when those can't be used.
pub fn read_alone(text: Str) -> Sheet<PlaceInRack> {
  read_sheet(text, installed_format, read_place)
}

fn indexes_by_id(ids: [Text]) -> Map<Text, Size> {
  var indexes = Map<Text, Size>()
  for at, id in ids { indexes[id] = at }
  indexes
}

fn look_up(row: Row, column: Str, indexes: Map<Text, Size>, things: Str) -> Size {
  id = row.filled_cell(column)
  indexes.get(names.id_key(id))
    else fail BadCell { message: "the {column} {id} isn't among the {things}" }
}

// All of a Site but its rack, which has to be looked up in another file.
type PlaceInRack { shelf: Ordinal, position: Ordinal, peg: Positive, left: Amount, pose: Pose }

fn PlaceInRack.site(self, rack: Size) -> Site {
  Site { rack, shelf: @shelf, position: @position, peg: @peg, left: @left, pose: @pose }
}

fn read_place(row: Row) -> PlaceInRack {
  PlaceInRack {
    shelf: read_ordinal(row, "shelf"),
    position: read_ordinal(row, "position"),
    peg: row.positive("peg"),
    left: row.amount("from_left_mm"),
    pose: read_pose(row),
  }
}

// One that's over the usual limit is left for `installed.faults`, which knows the one before it.
fn read_ordinal(row: Row, column: Str) -> Ordinal {
  if row.cell(column).parse_digits(10) is some(digits) and Ordinal.of(digits) is some(number) {
    return number
  }

  row.positive(column)
}

fn read_pose(row: Row) -> Pose {
  text = row.filled_cell("pose")
  if Pose.from_name(text.lower_ascii()) is some(pose) { return pose }
  choices = Pose.all.map(pose => pose.name).join(", ")
  fail BadCell { message: "pose is \"{text}\", but has to be one of {choices}" }
}
