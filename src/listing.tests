import ./planner
import ./printed
import ./samples { DrawnStore }

// Returns an object's cells in the CSV, from its location to its pose, and the words for that pose.
// It looks along the shelves, and not in the plan's list of locations.
fn find(checked: CheckedPlan, object: Size) -> (List<Text>, Text)? {
  for at, rack in checked.store.racks {
    for level, shelf in checked.plan.racks[at] {
      index = shelf.boxes.find_where(box => box.object == object) else continue
      box = shelf.boxes[index]
      address: List<Text> = [rack.id, "{level + 1}", "{index + 1}"]
      standing: List<Text> = ["{shelf.peg}", "{box.left}", box.pose.name]
      return ([address.join("/")] + address + standing, copy box.pose.text)
    }
  }

  none
}

fn expect_lists_to_match(checked: CheckedPlan) {
  var located = List<List<Text>>(), left_out = List<List<Text>>(), records = List<List<Text>>()
  for at, object in checked.store.objects {
    set = object.set else ""
    about: List<Text> = [object.name, set]
    filled_in = about.filter(cell => not cell.is_empty())
    if find(checked, at) is some((cells, words)) {
      located.push([object.id, cells[0], words] + filled_in)
      records.push([object.id] + about + cells + [""])
    } else {
      :unplaced(reason) = checked.plan.locations[at] else panic("an object is on no shelf")
      located.push([object.id, "UNPLACED"] + filled_in)
      left_out.push([object.id, reason.text] + filled_in)
      records.push([object.id] + about + ["UNPLACED", "", "", "", "", "", "", reason.text])
    }
  }

  expect printed.tables(locations(checked), "Object") == [located]
  expect printed.tables(unplaced(checked), "Object") == [left_out]
  expect csv.rows(locations_csv(checked), ',')[1..] == records

  counts = summary(checked).words().filter_map(word => word.to_int())
  expect counts == [
    located.size - left_out.size,
    located.size,
    checked.plan.racks.sum(shelves => shelves.size),
    checked.plan.racks.count(shelves => shelves.size > 0),
    checked.store.racks.size,
  ]
}

test "each list has every object once, where it stands and as it stands" (drawn: DrawnStore) {
  expect_lists_to_match(planner.make_plan(drawn.store()))
}

test "the lists give each of the six poses" { expect_lists_to_match(samples.every_pose()) }

test "an installed box keeps its location, and new ones are numbered on" (
  seed: u32,
  has_many_openings: Bool,
) {
  checked = planner.make_plan(samples.addition(seed, has_many_openings))
  objects = checked.store.objects
  records = csv.rows(locations_csv(checked), ',')[1..]
  listed = printed.tables(locations(checked), "Object")[0]
  var taken = Set<Text>()
  for at, rack in checked.store.racks {
    var number = 0
    for shelf in checked.plan.racks[at] {
      number += 1
      for box in shelf.boxes {
        if objects[box.object].installed is some(site) { number = site.shelf }
      }

      var position = 0
      for box in shelf.boxes {
        position += 1
        if objects[box.object].installed is some(site) { position = site.position }
        location = "{rack.id}/{number}/{position}"
        expect records[box.object][3..7].join(" ") == "{location} {rack.id} {number} {position}"
        expect listed[box.object][1] == location
        expect taken.add(location)
      }
    }
  }
}
