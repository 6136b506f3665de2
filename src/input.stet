// Reads the manager's files of objects, racks and installed boxes.
import ./installed
import ./listing
import ./names { Names, looks_blank }
import ./sheets { BadCell, BadFile, Format, Mistake, Row, Sheet, read_rows, read_sheet }
import ./store { Object, Ordinal, Pose, Rack, Site, Store }

// What an object's climate cell says if the object has no needs. A blank may be an oversight.
const any_climate = "any"

const object_columns: List<Text> = [
  "id", "width_mm", "depth_mm", "height_mm", "weight_g", "climate",
]

const optional_object_columns: List<Text> = ["name", "set", "may_lie"]

const rack_columns: List<Text> = [
  "id", "climate", "width_mm", "depth_mm", "height_mm", "first_peg_mm", "peg_spacing_mm",
  "shelf_thickness_mm", "shelf_weight_g", "shelf_limit_g", "rack_limit_g",
]

const optional_rack_columns: List<Text> = ["pegs", "shelves"]

const installed_columns: List<Text> = [
  "id", "rack", "shelf", "position", "peg", "from_left_mm", "pose",
]

const size_columns: List<Text> = ["width_mm", "depth_mm", "height_mm"]

const objects_format = Format {
  required: object_columns,
  optional: optional_object_columns,
  sizes: size_columns,
}

const racks_format = Format {
  required: rack_columns,
  optional: optional_rack_columns,
  sizes: size_columns,
}

const installed_format = Format {
  required: installed_columns,
  optional: listing.csv_columns,
  sizes: ["from_left_mm"],
  skip_row_if_blank: "rack",  // That object was unplaced.
  has_escaped_formulas: true,
}

pub fn read_objects(text: Str) -> Sheet<Object> {
  var sets = Names()
  read_sheet(text, objects_format, row => {
    var object = read_object(row)
    if object.set is some(name) { object.set = sets.first_spelling(name) }

    object
  })
}

pub fn read_racks(text: Str) -> Sheet<Rack> { read_sheet(text, racks_format, read_rack) }

// Gives each climate one spelling in both files, which is that of its first rack if it has any.
pub fn match_climates(edit store: Store) {
  var climates = Names()
  for edit rack in store.racks { rack.climate = climates.first_spelling(rack.climate) }
  for edit object in store.objects {
    if object.climate is some(name) { object.climate = climates.first_spelling(name) }
  }
}

// Returns the store's objects, each with its site if it's installed.
pub fn read_installed(text: Str, take store: Store) -> Sheet<Object> {
  objects = indexes_by_id(store.objects.map(object => names.id_key(object.id)))
  racks = indexes_by_id(store.racks.map(rack => names.id_key(rack.id)))
  var lines = Map<Size, Int>()
  var (sheet, mistakes) = read_rows(text, installed_format, row => {
    object = look_up(row, "id", objects, "objects")
    store.objects[object].installed = read_site(row, look_up(row, "rack", racks, "racks"))
    lines[object] = row.line
  })

  // Leaving out a bad row breaks no rule, so the other rows' racks can be checked in the same run.
  for fault in installed.faults(store, lines) {
    object = store.objects[fault.object]
    site = object.installed else panic("only an installed box has a fault")
    message = "{object.id} in rack {store.racks[site.rack].id} {fault.message}"
    mistakes.push(Mistake { line: lines[fault.object], message })
  }

  if not mistakes.is_empty() {
    fail BadFile { mistakes: mistakes.sorted_by(each => each.line) }
  }

  Sheet {
    items: take store.objects,
    ignored_columns: sheet.ignored_columns,
    multiline_rows: sheet.multiline_rows,
  }
}

// Finds just the mistakes that show without the other two files, for when those can't be used.
pub fn read_installed_alone(text: Str) -> Sheet<Site> {
  read_sheet(text, installed_format, row => read_site(row, 0))
}

fn indexes_by_id(ids: [Text]) -> Map<Text, Size> {
  var indexes = Map<Text, Size>()
  for at, id in ids { indexes[id] = at }
  indexes
}

fn look_up(row: Row, column: Str, indexes: Map<Text, Size>, things: Str) -> Size {
  id = row.filled_cell(column)
  indexes.get(names.id_key(id))
    else fail BadCell { message: "the {column} {id} isn't among the {things}" }
}

fn read_site(row: Row, rack: Size) -> Site {
  Site {
    rack,
    shelf: ordinal(row, "shelf"),
    position: ordinal(row, "position"),
    peg: row.positive("peg"),
    left: row.amount("from_left_mm"),
    pose: read_pose(row),
  }
}

fn read_pose(row: Row) -> Pose {
  text = row.filled_cell("pose")
  if Pose.from_name(text.lower_ascii()) is some(pose) { return pose }
  choices = Pose.all.map(pose => pose.name).join(", ")
  fail BadCell { message: "pose is \"{text}\", but has to be one of {choices}" }
}

fn read_object(row: Row) -> Object {
  climate = names.climate_as_printed(row.filled_cell("climate"))
  set = row.cell("set")
  Object {
    id: row.filled_cell("id"),
    name: row.cell("name"),
    width: row.positive("width_mm"),
    depth: row.positive("depth_mm"),
    height: row.positive("height_mm"),
    weight: row.positive("weight_g"),
    climate: if climate == any_climate { none } else { climate },
    set: if looks_blank(set) { none } else { set },
    may_lie: match row.cell("may_lie").lower_ascii() {
      "yes" => true
      "no" | "" => false
      else => fail BadCell { message: "may_lie has to be yes, no or blank" }
    },
  }
}

fn read_rack(row: Row) -> Rack {
  rack = Rack {
    id: row.filled_cell("id"),
    climate: names.climate_as_printed(row.filled_cell("climate")),
    width: row.positive("width_mm"),
    depth: row.positive("depth_mm"),
    height: row.positive("height_mm"),
    first_peg: row.amount("first_peg_mm"),
    peg_spacing: row.positive("peg_spacing_mm"),
    peg_count: if row.cell("pegs").is_empty() { none } else { row.positive("pegs") },
    shelf_count: if row.cell("shelves").is_empty() { none } else { row.amount("shelves") },
    shelf_thickness: row.amount("shelf_thickness_mm"),
    shelf_weight: row.amount("shelf_weight_g"),
    shelf_limit: row.amount("shelf_limit_g"),
    rack_limit: row.amount("rack_limit_g"),
  }

  if rack.climate == any_climate {
    fail BadCell { message: "climate has to name the rack's climate, since \"any\" is for objects" }
  }

  if not rack.has_peg(1) {
    fail BadCell { message: "first_peg_mm has to be less than height_mm" }
  }

  rack
}

// One that's over the usual limit is left for `installed.faults`, which knows the one before it.
fn ordinal(row: Row, column: Str) -> Ordinal {
  if row.cell(column).parse_digits(10) is some(digits) and Ordinal.of(digits) is some(number) {
    return number
  }

  row.positive(column)
}
