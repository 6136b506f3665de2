// The lists of where each object goes, in the order of the manager's file.
import csv
import unicode
import ./plan { Address, Placement, Shelf }
import ./rules { CheckedPlan }
import ./store { Ordinal, Store }

pub fn label(checked: CheckedPlan, address: Address) -> Text {
  store = checked.store
  shelves = checked.plan.racks[address.rack]
  shelf = shelf_number(store, shelves, address.shelf)
  position = position_number(store, shelves[address.shelf], address.position)
  "{store.racks[address.rack].id}/{shelf}/{position}"
}

// Shelves are counted from the bottom.
pub fn shelf_number(store: Store, shelves: [Shelf], level: Size) -> Int {
  number_of_last(
    shelves[..level + 1],
    shelf => store.objects[shelf.boxes[0].object].installed?.shelf,
  )
}

// Boxes are counted from the left.
pub fn position_number(store: Store, shelf: Shelf, position: Size) -> Int {
  number_of_last(shelf.boxes[..position + 1], box => store.objects[box.object].installed?.position)
}

// Installed things come first and keep their numbers. New ones are numbered on from them, or
// from 1.
fn number_of_last<T>(things: [T], installed_number: fn(T) -> Ordinal?) -> Int {
  kept = things.partition_point(thing => installed_number(thing) is not none)
  if kept > 0 and installed_number(things[kept - 1]) is some(highest) {
    highest + things.size - kept
  } else {
    things.size
  }
}

pub fn summary(checked: CheckedPlan) -> Text {
  plan = checked.plan
  placed = plan.locations.size - plan.unplaced_count()
  shelves = plan.racks.sum(each => each.size).with_noun("shelf", "shelves")
  racks_used = plan.racks.count(each => not each.is_empty())
  "Placed {placed.with_commas()} of {plan.locations.size.with_noun("object")}, on {shelves} in "
    + "{racks_used.with_commas()} of {plan.racks.size.with_noun("rack")}.\n"
}

// The summary's second line, for a run that adds to an installed store.
pub fn changes(checked: CheckedPlan) -> Text {
  objects = checked.store.objects
  kept = objects.count(object => not object.is_new())
  added = objects.size - kept - checked.plan.unplaced_count()
  shelves = checked.plan.racks.sum(each => each.count(shelf => shelf.is_new(objects)))
  "Kept {kept.with_noun("object")}, and added {added.with_noun("object")} and "
    + "{shelves.with_noun("shelf", "shelves")}.\n"
}

pub fn locations(checked: CheckedPlan) -> Text {
  var rows: List<List<Text>> = [["Object", "Location", "Pose", "Name", "Set"]]
  for at, object in checked.store.objects {
    where_and_how: List<Text> = match checked.plan.locations[at] {
      :shelved(address) => [label(checked, address), box_at(checked, address).pose.text]
      :unplaced(_) => ["UNPLACED", ""]
    }

    rows.push([object.id] + where_and_how + [object.name, object.set else ""])
  }

  "LOCATIONS (rack/shelf from the bottom/box from the left)\n\n" + unicode.format_table(rows, [])
}

pub fn unplaced(checked: CheckedPlan) -> Text {
  var rows: List<List<Text>> = [["Object", "Why", "Name", "Set"]]
  for at, object in checked.store.objects {
    if checked.plan.locations[at] is :unplaced(reason) {
      rows.push([object.id, reason.text, object.name, object.set else ""])
    }
  }

  "UNPLACED\n\n" + unicode.format_table(rows, [])
}

pub const csv_columns: List<Text> = [
  "id", "name", "set", "location", "rack", "shelf", "position", "peg", "from_left_mm", "pose",
  "unplaced_because",
]

// One row for each object, to load into a catalogue or a spreadsheet.
pub fn locations_csv(checked: CheckedPlan) -> Text {
  var out = csv.Writer.for_people(',', line_ending: :lf)
  out.write_row(csv_columns)
  for at, object in checked.store.objects {
    cells: List<Text> = match checked.plan.locations[at] {
      :shelved(address) => address_cells(checked, address) + [""]
      :unplaced(reason) => ["UNPLACED", "", "", "", "", "", "", reason.text]
    }

    out.write_row([object.id, object.name, object.set else ""] + cells)
  }

  out.take_text()
}

fn address_cells(checked: CheckedPlan, address: Address) -> List<Text> {
  box = box_at(checked, address)
  shelves = checked.plan.racks[address.rack]
  [
    label(checked, address),
    checked.store.racks[address.rack].id,
    "{shelf_number(checked.store, shelves, address.shelf)}",
    "{position_number(checked.store, shelves[address.shelf], address.position)}",
    "{shelves[address.shelf].peg}",
    "{box.left}",
    box.pose.name,
  ]
}

fn box_at(checked: CheckedPlan, address: Address) -> Placement {
  checked.plan.box_at(address) else panic("a checked plan has a box at each location")
}
