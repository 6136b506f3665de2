// The lists of where each object goes, in the order of the manager's file.
import csv
import unicode
import ./plan { Address, Placement, Shelf }
import ./rules { CheckedPlan }
import ./store { Rack, Store }

// A shelf's number, and those of its boxes from the left.
pub data Numbers { shelf: Int, positions: List<Int> }

// Shelves are counted from the bottom. Installed ones keep their numbers, and new ones are numbered
// on from them, or from 1.
pub fn numbers_of(store: Store, shelves: [Shelf]) -> List<Numbers> {
  var numbers = List<Numbers>()
  for shelf in shelves {
    kept = shelf.boxes.filter_map(box => store.objects[box.object].installed?.shelf)
    numbers.push(Numbers {
      shelf: if kept is [number, ..] { number } else { (numbers.last()?.shelf else 0) + 1 },
      positions: rules.position_numbers(store.objects, shelf),
    })
  }

  numbers
}

pub fn Numbers.label(self, rack: Rack, position: Size) -> Text {
  "{rack.id}/{@shelf}/{@positions[position]}"
}

pub fn summary(checked: CheckedPlan) -> Text {
  plan = checked.plan
  placed = plan.locations.size - plan.unplaced_count()
  shelves = plan.racks.sum(each => each.size).with_noun("shelf", "shelves")
  racks_used = plan.racks.count(each => not each.is_empty())
  "Placed {placed.with_commas()} of {plan.locations.size.with_noun("object")}, on {shelves} in "
    + "{racks_used.with_commas()} of {plan.racks.size.with_noun("rack")}.\n"
}

// The summary's second line, for a run that adds to an installed store.
pub fn changes(checked: CheckedPlan) -> Text {
  objects = checked.store.objects
  kept = objects.count(object => not object.is_new())
  added = objects.size - kept - checked.plan.unplaced_count()
  shelves = checked.plan.racks.sum(each => each.count(shelf => shelf.is_new(objects)))
  "Kept {kept.with_noun("object")}, and added {added.with_noun("object")} and "
    + "{shelves.with_noun("shelf", "shelves")}.\n"
}

pub fn locations(checked: CheckedPlan) -> Text {
  var rows: List<List<Text>> = [["Object", "Location", "Pose", "Name", "Set"]]
  numbers = checked.plan.racks.map(shelves => numbers_of(checked.store, shelves))
  for at, object in checked.store.objects {
    where_and_how: List<Text> = match checked.plan.locations[at] {
      :shelved(address) => [
        numbers[address.rack][address.shelf].label(
          checked.store.racks[address.rack],
          address.position,
        ),
        box_at(checked, address).pose.text,
      ]
      :unplaced(_) => ["UNPLACED", ""]
    }

    rows.push([object.id] + where_and_how + [object.name, object.set else ""])
  }

  "LOCATIONS (rack/shelf from the bottom/box from the left)\n\n" + unicode.format_table(rows, [])
}

pub fn unplaced(checked: CheckedPlan) -> Text {
  var rows: List<List<Text>> = [["Object", "Why", "Name", "Set"]]
  for at, object in checked.store.objects {
    if checked.plan.locations[at] is :unplaced(reason) {
      rows.push([object.id, reason.text, object.name, object.set else ""])
    }
  }

  "UNPLACED\n\n" + unicode.format_table(rows, [])
}

pub const csv_columns: List<Text> = [
  "id", "name", "set", "location", "rack", "shelf", "position", "peg", "from_left_mm", "pose",
  "unplaced_because",
]

// One row for each object, to load into a catalogue or a spreadsheet.
pub fn locations_csv(checked: CheckedPlan) -> Text {
  var out = csv.Writer.for_people(',', line_ending: :lf)
  out.write_row(csv_columns)
  numbers = checked.plan.racks.map(shelves => numbers_of(checked.store, shelves))
  for at, object in checked.store.objects {
    cells: List<Text> = match checked.plan.locations[at] {
      :shelved(address) =>
        address_cells(checked, address, numbers[address.rack][address.shelf]) + [""]
      :unplaced(reason) => ["UNPLACED", "", "", "", "", "", "", reason.text]
    }

    out.write_row([object.id, object.name, object.set else ""] + cells)
  }

  out.take_text()
}

fn address_cells(checked: CheckedPlan, address: Address, numbers: Numbers) -> List<Text> {
  box = box_at(checked, address)
  rack = checked.store.racks[address.rack]
  [
    numbers.label(rack, address.position),
    rack.id,
    "{numbers.shelf}",
    "{numbers.positions[address.position]}",
    "{checked.plan.racks[address.rack][address.shelf].peg}",
    "{box.left}",
    box.pose.name,
  ]
}

fn box_at(checked: CheckedPlan, address: Address) -> Placement {
  checked.plan.box_at(address) else panic("a checked plan has a box at each location")
}
