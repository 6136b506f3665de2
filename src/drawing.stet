// Installation drawings: each rack from the front, with tables of its shelves and its boxes. The
// picture is only roughly to scale, and the tables have the exact figures.
import unicode
import ./listing { Numbers }
import ./plan { Shelf }
import ./promises
import ./room { Room }
import ./rules { CheckedPlan, rack_load, shelf_load }
import ./store { Rack, Store }

// Every rack is scaled to this many characters, though a low box still gets enough for its outline.
const picture_columns = 60
const picture_rows = 32
const least_box_rows = 2

// An addition's tables mark what's new, and `only_changed` leaves out racks that gain no box.
pub fn report(checked: CheckedPlan, is_addition: Bool = false, only_changed: Bool = false) -> Text {
  var sheets: List<Text> = [
    "INSTALLATION DRAWINGS (from the front, with pegs counted from the bottom)\n",
  ]

  // The installed file can't always show that a shelf was emptied, so every addition says this.
  if is_addition {
    sheets[0].add("First take out any empty shelf that a rack's drawing doesn't show.\n")
  }

  for at, shelves in checked.plan.racks {
    if shelves.is_empty() or (only_changed and not gains_box(checked.store, shelves)) { continue }
    rack = checked.store.racks[at]
    numbers = listing.numbers_of(checked.store, shelves)
    sheets.push(heading(checked.store, rack, shelves))
    sheets.push(picture(checked.store, rack, shelves, numbers))
    sheets.push(shelf_table(checked.store, rack, shelves, numbers, marks_new: is_addition))
    sheets.push(box_table(checked.store, rack, shelves, numbers, marks_new: is_addition))
  }

  sheets.join("\n")
}

fn gains_box(store: Store, shelves: [Shelf]) -> Bool {
  shelves.any(shelf => shelf.boxes.any(box => store.objects[box.object].is_new()))
}

fn heading(store: Store, rack: Rack, shelves: [Shelf]) -> Text {
  load = rack_load(store.objects, rack, shelves)
  "Rack {rack.id} ({rack.climate}): {rack.width} wide x {rack.depth} deep x {rack.height} high, "
    + "carrying {load.with_commas()} of {rack.rack_limit.with_commas()} g\n"
}

fn picture(store: Store, rack: Rack, shelves: [Shelf], numbers: [Numbers]) -> Text {
  var text = "╓{"┄".repeat(picture_columns)}╖\n", ceiling: Int = rack.height
  for level, shelf in reverse shelves {
    for row in reverse shelf_space(store, rack, shelf, numbers[level], ceiling) {
      text.add("║{row.join("")}║\n")
    }

    text.add("╠{"═".repeat(picture_columns)}╣ shelf {numbers[level].shelf}, peg {shelf.peg}\n")
    ceiling = rack.peg_height(shelf.peg)
  }

  // The shelves under the lowest one may have been removed.
  if ceiling > rack.first_peg {
    text.add("║{" ".repeat(picture_columns)}║\n".repeat(rows_for(rack, ceiling - rack.first_peg)))
  }

  text + "╨{" ".repeat(picture_columns)}╨\n"
}

// Draws the space between a shelf and what's above it, as rows of characters from the bottom up.
fn shelf_space(
  store: Store,
  rack: Rack,
  shelf: Shelf,
  numbers: Numbers,
  ceiling: Int,
) -> List<List<Text>> {
  row_count = rows_for(rack, ceiling - rack.surface(shelf.peg))
  var canvas = List.filled(row_count, List<Text>.filled(picture_columns, " "))
  for position, box in shelf.boxes {
    extent = store.objects[box.object].extent(box.pose)
    first = box.left * picture_columns / rack.width
    columns = max((box.left + extent.width) * picture_columns / rack.width - first, 1)
    number = numbers.positions[position]
    for row, line in outline(columns, rows_for(rack, extent.height), "{number}") {
      for column, character in line.char_list() { canvas[row][first + column] = "{character}" }
    }
  }

  canvas
}

fn rows_for(rack: Rack, height: Int) -> Int {
  max((height * picture_rows + rack.height / 2) / rack.height, least_box_rows)
}

// Returns a box's lines from the bottom up. One that's too narrow to outline is shaded.
fn outline(columns: Int, rows: Int, label: Str) -> List<Text> {
  if columns < 2 { return List<Text>.filled(rows, "▒") }
  inside = columns - 2
  var lines = List<Text>.filled(rows, "│{" ".repeat(inside)}│")
  lines[rows - 1] = "┌{"─".repeat(inside)}┐"
  if label.size <= inside { lines[(rows - 1) / 2] = "│{unicode.center(label, inside)}│" }
  lines
}

// The shelves are listed from the top, as they're drawn.
fn shelf_table(
  store: Store,
  rack: Rack,
  shelves: [Shelf],
  numbers: [Numbers],
  marks_new: Bool,
) -> Text {
  proved require promises.rack_is_safe(store, rack, shelves)

  var rows: List<List<Text>> = [["Shelf", "Peg", "Peg height mm", "Load g", "Growing room"]]
  if marks_new { rows[0].push("Status") }
  if room.on_new_shelf(store, rack, shelves) is some((peg, free)) {
    rows.push(["future", "{peg}", "{rack.peg_height(peg)}", "", describe(free)])
  }

  for level, shelf in reverse shelves {
    rows.push([
      "{numbers[level].shelf}",
      "{shelf.peg}",
      "{rack.peg_height(shelf.peg)}",
      "{shelf_load(store.objects, shelf).with_commas()} of {rack.shelf_limit.with_commas()}",
      describe(room.on_shelf(store, rack, shelves, level)),
    ])

    if marks_new and shelf.is_new(store.objects) { rows[rows.size - 1].push("new") }
  }

  unicode.format_table(rows, [:right, :right, :right, :right])
}

fn describe(free: Room?) -> Text {
  some(space) = free else return "none"
  "{space.width} wide x {space.height} high, {space.load.with_commas()} g"
}

fn box_table(
  store: Store,
  rack: Rack,
  shelves: [Shelf],
  numbers: [Numbers],
  marks_new: Bool,
) -> Text {
  var rows: List<List<Text>> = [
    ["Location", "Object", "From left mm", "W x D x H mm", "Weight g", "Pose", "Name"],
  ]
  if marks_new { rows[0].push("Status") }
  for shelf in reverse 0..shelves.size {
    for position, box in shelves[shelf].boxes {
      object = store.objects[box.object]
      extent = object.extent(box.pose)
      rows.push([
        numbers[shelf].label(rack, position),
        object.id,
        "{box.left}",
        "{extent.width} x {extent.depth} x {extent.height}",
        object.weight.with_commas(),
        box.pose.text,
        object.name,
      ])

      if marks_new and object.is_new() { rows[rows.size - 1].push("new") }
    }
  }

  unicode.format_table(rows, [:left, :left, :right, :left, :right])
}
