import ./samples { DrawnStore, box, store_of }
import ./store { Rack }

// Lists each rack's shelves from the bottom, and the objects on each from the left.
fn outline(objects: [Object], racks: [Rack] = [samples.rack()]) -> Text {
  plan = make_plan(store_of(objects, racks)).plan
  "{plan.racks.map(shelves => shelves.map(shelf => shelf.boxes.map(each => each.object)))}"
}

test "boxes of similar height share a shelf" {
  expect outline([box(400, 100), box(400, 500), box(400, 110), box(400, 480)])
    == "[[[1, 3], [2, 0]]]"
}

test "heavy boxes get the low shelves, even if they're short" {
  objects = [box(900, 1100), box(900, 100, 20_000), box(900, 100, 30_000), box(900, 100, 2000)]
  expect outline(objects) == "[[[2], [1], [3], [0]]]"
}

test "a box is turned if that takes less of the shelf, and the rack is deep enough" {
  long = Object { ..box(500, 100), depth: 200 }
  for depth in [499, 500] {
    plan = make_plan(store_of([long], [Rack { ..samples.rack(), depth }])).plan
    expect plan.racks[0][0].boxes[0].pose == if depth == 500 { :turned } else { :upright }
  }
}

test "the only cold rack is kept for the object that needs it" {
  rack = Rack { ..samples.rack(), shelf_count: 1 }
  objects = [Object { ..box(900, 500), climate: none }, Object { ..box(900, 100), climate: "cold" }]
  expect outline(objects, [Rack { ..rack, climate: "cold" }, rack]) == "[[[1]], [[0]]]"
}

test "a set stands side by side" {
  objects = [
    Object { ..box(200, 300), set: "pair" },
    box(200, 200),
    Object { ..box(200, 100), set: "pair" },
  ]

  expect outline(objects) == "[[[0, 2, 1]]]"
}

test "a set that's too wide for a shelf has several in one rack, before others take them" {
  rack = Rack { ..samples.rack(), shelf_count: 2 }
  member = Object { ..box(600, 100), set: "pair" }
  expect outline([box(900, 500), member, member], [rack, rack]) == "[[[1], [2]], [[0]]]"
}

test "a set that's too large for any one rack is left out, and takes no room" {
  rack = Rack { ..samples.rack(), shelf_count: 1 }
  member = Object { ..box(600, 100), set: "pair" }
  objects = [member, member, box(900, 500)]
  expect outline(objects, [rack, rack]) == "[[[2]], []]"
  expect make_plan(store_of(objects, [rack, rack])).plan.locations[0] == :unplaced(:set_no_room)
}

test "a set with a member that fits nowhere is left out whole" {
  objects = [Object { ..box(200, 300), set: "pair" }, Object { ..box(2000, 100), set: "pair" }]
  expect make_plan(store_of(objects)).plan.locations
    == [:unplaced(:set_member), :unplaced(:too_large)]
}

test "a store with no objects or no racks still has a plan" {
  expect outline([]) == "[[]]"
  expect make_plan(store_of([box(1, 1)], [])).plan.locations == [:unplaced(:no_room)]
}

test "every store gets a plan that passes the check" (drawn: DrawnStore) {
  store = drawn.store()
  expect make_plan(store).plan.locations.size == store.objects.size
}
