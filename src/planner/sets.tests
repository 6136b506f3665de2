import ../samples { box, store_of }
import ./slow_search { ways_to_add }

test "a set stands side by side" {
  objects = [
    Object { ..box(200, 300), set: "pair" },
    box(200, 200),
    Object { ..box(200, 100), set: "pair" },
  ]

  expect outline(objects) == "[[[0, 2, 1]]]"
}

test "a set that's too wide for a shelf has several in one rack, before others take them" {
  rack = Rack { ..samples.rack(), shelf_count: 2 }
  member = Object { ..box(600, 100), set: "pair" }
  expect outline([box(900, 500), member, member], [rack, rack]) == "[[[1], [2]], [[0]]]"
}

test "a set that's too large for any one rack is left out, and takes no room" {
  rack = Rack { ..samples.rack(), shelf_count: 1 }
  member = Object { ..box(600, 100), set: "pair" }
  objects = [member, member, box(900, 500)]
  expect outline(objects, [rack, rack]) == "[[[2]], []]"
  expect make_plan(store_of(objects, [rack, rack])).plan.locations[0] == :unplaced(:set_no_room)
}

test "a set that exactly fills a rack is placed, though tall to short would leave gaps" {
  rack = Rack { ..samples.rack(), width: 1020, shelf_count: 2 }
  objects = [480, 380, 280, 280, 280, 180].map(width => Object { ..box(width, 100), set: "six" })
  expect make_plan(store_of(objects, [rack])).plan.unplaced_count() == 0
}

test "a set with a member that fits nowhere is left out whole" {
  objects = [Object { ..box(200, 300), set: "pair" }, Object { ..box(2000, 100), set: "pair" }]
  expect make_plan(store_of(objects)).plan.locations
    == [:unplaced(:set_member), :unplaced(:too_large)]
}

test "new members go to the rack that holds their set, or are all told that it can't take them" {
  racks = [Rack { ..samples.rack(), shelf_count: 1 }, samples.rack()]
  pot = in_set(installed_at(box(600, 100), peg: 1))
  expect outline([pot, box(300, 300), in_set(box(300, 100))], racks) == "[[[0, 2]], [[1]]]"

  // The last is too wide for the room that's left, too large for any rack, or needs another
  // climate.
  last = each(box(300, 100), box(2000, 100), Object { ..box(1, 1), climate: "cold" })
  plan = make_plan(store_of([pot, in_set(box(300, 100)), in_set(last)], racks)).plan
  expect outline_of(plan.racks) == "[[[0]], []]"
  expect plan.locations[1..] == [:unplaced(:set_rack_full), :unplaced(:set_rack_full)]
}

test "a set's only new member lies in its set's rack, though it could stand in another" {
  racks = [Rack { ..samples.rack(), height: 400 }, samples.rack()]
  column = Object { ..box(100, 600), may_lie: true, climate: none }
  expect stances([in_set(installed_at(box(100, 100), peg: 1)), in_set(column)], racks)
    == ["stands", "lies"]
}

test "a set's new members try the shelves that aren't their best, before they're left out" {
  racks = [Rack { ..samples.rack(), shelf_count: 2 }]
  old_boxes: List<Object> = [
    in_set(installed_at(box(500, 100), peg: 1)),
    installed_at(box(500, 100), peg: 5),
  ]

  // The tall one can only go on top, and that takes the short one under it.
  weighty = [box(400, 500, 2000), box(400, 100, each(2000, 3000))].map(member => in_set(member))
  expect outline(old_boxes + weighty, racks) == "[[[0, 3], [1, 2]]]"

  // The lower shelf would suit the narrow one best, but only it has room for the wide one.
  roomy: List<Object> = [
    in_set(installed_at(box(300, 100), peg: 1)),
    installed_at(box(500, 900), peg: 5),
  ]
  pair = [box(400, 120), box(600, 100)].map(member => in_set(member))
  expect outline(roomy + pair, racks) == "[[[0, 3], [1, 2]]]"
}

test "a set's heavier new member leaves an opening to a lighter one that fits nowhere else" {
  racks = [Rack { ..samples.rack(), shelf_count: 1 }]
  pot = in_set(installed_at(box(500, 300), position: 2, left: 340))
  pair = [box(100, 300, 2000), box(300, 100)].map(member => in_set(member))
  expect outline([pot] + pair, racks) == "[[[2, 0, 1]]]"
}

test "two new members aren't left out while their set's rack could take both" (
  seed: u32,
  has_many_openings: Bool,
) {
  var store = samples.addition(seed, has_many_openings)
  store.objects = store.objects.map(object => Object { ..object, set: none })
  first = store.objects.find_where(object => not object.is_new()) else return
  store.objects[first].set = "tea"
  pair = store.objects
    .filter(object => object.is_new())
    .first_items(2)
    .map(object => in_set(Object { ..object, climate: none }))
  store.objects = pair + store.objects.filter(object => not object.is_new())
  plan = make_plan(store).plan
  if pair.size < 2 or plan.unplaced_count() == 0 { return }
  for at, rack in store.racks {
    if not plan.racks[at].any(
      shelf => shelf.boxes.any(each => store.objects[each.object].set == "tea")
    ) {
      continue
    }

    for (one, other) in [(0, 1), (1, 0)] {
      for way in ways_to_add(store, rack, plan.racks[at], one) {
        expect ways_to_add(store, rack, way, other).is_empty()
      }
    }
  }
}
