// The lists of where each object goes, in the order of the manager's file.
import csv
import unicode
import ./plan { Address, Placement }
import ./rules { CheckedPlan }
import ./store { Store }

// Shelves are counted from the bottom and boxes from the left, both from 1.
pub fn label(store: Store, address: Address) -> Text {
  "{store.racks[address.rack].id}/{address.shelf + 1}/{address.position + 1}"
}

pub fn summary(checked: CheckedPlan) -> Text {
  plan = checked.plan
  placed = plan.locations.size - plan.unplaced_count()
  shelves = plan.racks.sum(each => each.size).with_noun("shelf", "shelves")
  racks_used = plan.racks.count(each => not each.is_empty())
  "Placed {placed.with_commas()} of {plan.locations.size.with_noun("object")}, on {shelves} in "
    + "{racks_used.with_commas()} of {plan.racks.size.with_noun("rack")}.\n"
}

pub fn locations(checked: CheckedPlan) -> Text {
  var rows: List<List<Text>> = [["Object", "Location", "Pose", "Name", "Set"]]
  for at, object in checked.store.objects {
    where_and_how: List<Text> = match checked.plan.locations[at] {
      :shelved(address) => [label(checked.store, address), box_at(checked, address).pose.text]
      :unplaced(_) => ["UNPLACED", ""]
    }

    rows.push([object.id] + where_and_how + [object.name, object.set else ""])
  }

  "LOCATIONS (rack/shelf from the bottom/box from the left)\n\n" + unicode.format_table(rows, [])
}

pub fn unplaced(checked: CheckedPlan) -> Text {
  var rows: List<List<Text>> = [["Object", "Why", "Name", "Set"]]
  for at, object in checked.store.objects {
    if checked.plan.locations[at] is :unplaced(reason) {
      rows.push([object.id, reason.text, object.name, object.set else ""])
    }
  }

  "UNPLACED\n\n" + unicode.format_table(rows, [])
}

const csv_columns: List<Text> = [
  "id", "name", "set", "location", "rack", "shelf", "position", "peg", "from_left_mm", "pose",
  "unplaced_because",
]

// One row for each object, to load into a catalogue or a spreadsheet.
pub fn locations_csv(checked: CheckedPlan) -> Text {
  var out = csv.Writer.for_people(',', line_ending: :lf)
  out.write_row(csv_columns)
  for at, object in checked.store.objects {
    cells: List<Text> = match checked.plan.locations[at] {
      :shelved(address) => address_cells(checked, address) + [""]
      :unplaced(reason) => ["UNPLACED", "", "", "", "", "", "", reason.text]
    }

    out.write_row([object.id, object.name, object.set else ""] + cells)
  }

  out.take_text()
}

fn address_cells(checked: CheckedPlan, address: Address) -> List<Text> {
  box = box_at(checked, address)
  [
    label(checked.store, address),
    checked.store.racks[address.rack].id,
    "{address.shelf + 1}",
    "{address.position + 1}",
    "{checked.plan.racks[address.rack][address.shelf].peg}",
    "{box.left}",
    box.pose.name,
  ]
}

fn box_at(checked: CheckedPlan, address: Address) -> Placement {
  checked.plan.box_at(address) else panic("a checked plan has a box at each location")
}
