// Reads the manager's files of objects and racks.
import ./names { Names, looks_blank }
import ./sheets { BadCell, Format, Row, Sheet, read_sheet }
import ./store { Handling, Object, Rack, Store }

// What an object's climate cell says if the object has no needs. A blank may be an oversight.
const any_climate = "any"

const object_columns: List<Text> = [
  "id", "width_mm", "depth_mm", "height_mm", "weight_g", "climate",
]

const optional_object_columns: List<Text> = ["name", "set", "may_lie"]

const rack_columns: List<Text> = [
  "id", "climate", "width_mm", "depth_mm", "height_mm", "first_peg_mm", "peg_spacing_mm",
  "shelf_thickness_mm", "shelf_weight_g", "shelf_limit_g", "rack_limit_g",
]

const optional_rack_columns: List<Text> = ["pegs", "shelves"]

const size_columns: List<Text> = ["width_mm", "depth_mm", "height_mm"]

const objects_format = Format {
  required: object_columns,
  optional: optional_object_columns,
  sizes: size_columns,
}

const racks_format = Format {
  required: rack_columns,
  optional: optional_rack_columns,
  sizes: size_columns,
}

pub fn read_objects(text: Str) -> Sheet<Object> { read_sheet(text, objects_format, read_object) }

// A rack whose climate is spelled as its own row has it. Only `make_store` can open one, so no
// Store can be made from the files without matching their names.
pub type UnmatchedRack { rack: Rack }

pub fn read_racks(text: Str) -> Sheet<UnmatchedRack> {
  read_sheet(text, racks_format, row => UnmatchedRack { rack: read_rack(row) })
}

// Gives each set its first spelling, and each climate that of its first rack, if it has any.
pub fn make_store(
  take objects: List<Object>,
  unmatched: [UnmatchedRack],
  handling: Handling,
) -> Store {
  var sets = Names(), climates = Names()
  racks =
    unmatched.map(each => Rack { ..each.rack, climate: climates.first_spelling(each.rack.climate) })
  for edit object in objects {
    if object.set is some(name) { object.set = sets.first_spelling(name) }
    if object.climate is some(name) { object.climate = climates.first_spelling(name) }
  }

  Store { objects, racks, handling }
}

fn read_object(row: Row) -> Object {
  climate = names.climate_as_printed(row.filled_cell("climate"))
  set = row.cell("set")
  Object {
    id: row.filled_cell("id"),
    name: row.cell("name"),
    width: row.positive("width_mm"),
    depth: row.positive("depth_mm"),
    height: row.positive("height_mm"),
    weight: row.positive("weight_g"),
    climate: if climate == any_climate { none } else { climate },
    set: if looks_blank(set) { none } else { set },
    may_lie: match row.cell("may_lie").lower_ascii() {
      "yes" => true
      "no" | "" => false
      else => fail BadCell { message: "may_lie has to be yes, no or blank" }
    },
  }
}

fn read_rack(row: Row) -> Rack {
  rack = Rack {
    id: row.filled_cell("id"),
    climate: names.climate_as_printed(row.filled_cell("climate")),
    width: row.positive("width_mm"),
    depth: row.positive("depth_mm"),
    height: row.positive("height_mm"),
    first_peg: row.amount("first_peg_mm"),
    peg_spacing: row.positive("peg_spacing_mm"),
    peg_count: if row.cell("pegs").is_empty() { none } else { row.positive("pegs") },
    shelf_count: if row.cell("shelves").is_empty() { none } else { row.amount("shelves") },
    shelf_thickness: row.amount("shelf_thickness_mm"),
    shelf_weight: row.amount("shelf_weight_g"),
    shelf_limit: row.amount("shelf_limit_g"),
    rack_limit: row.amount("rack_limit_g"),
  }

  if rack.climate == any_climate {
    fail BadCell { message: "climate has to name the rack's climate, since \"any\" is for objects" }
  }

  if not rack.has_peg(1) {
    fail BadCell { message: "first_peg_mm has to be less than height_mm" }
  }

  rack
}
