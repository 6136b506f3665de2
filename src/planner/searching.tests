import ../samples { DrawnStore, box, store_of }
import ./slow_search { could_be_added }

test "boxes of similar height share a shelf" {
  expect outline([box(400, 100), box(400, 500), box(400, 110), box(400, 480)])
    == "[[[1, 3], [2, 0]]]"
}

test "tall and short boxes aren't mixed when they fill several racks" {
  rack = Rack { ..samples.rack(), shelf_count: 1 }
  objects = [box(600, 900), box(600, 200), box(300, 190), box(300, 890)]
  expect outline(objects, [rack, rack]) == "[[[0, 3]], [[1, 2]]]"
  expect outline(objects[..3], [rack, rack]) == "[[[0]], [[1, 2]]]"
}

test "heavy boxes get the low shelves, even if they're short" {
  objects = [box(900, 1100), box(900, 100, 20_000), box(900, 100, 30_000), box(900, 100, 2000)]
  expect outline(objects) == "[[[2], [1], [3], [0]]]"
}

test "a full store leaves out light things before heavy ones, and short before tall" {
  rack = Rack { ..samples.rack(), shelf_count: 1 }
  expect outline([box(900, 500, 14_999), box(900, 100, 15_000)], [rack]) == "[[[1]]]"
  expect outline([box(900, 100, 14_999), box(900, 500, 1000)], [rack]) == "[[[1]]]"
}

test "the only cold rack is kept for the object that needs it" {
  rack = Rack { ..samples.rack(), shelf_count: 1 }
  objects = [Object { ..box(900, 500), climate: none }, Object { ..box(900, 100), climate: "cold" }]
  expect outline(objects, [Rack { ..rack, climate: "cold" }, rack]) == "[[[1]], [[0]]]"
}

test "racks without shelves don't cost an object the only rack that it can have" {
  rack = Rack { ..samples.rack(), shelf_count: 1 }
  bare = Rack { ..rack, height: 1100, shelf_count: 0 }
  objects = [box(900, 900), Object { ..box(900, 1000), climate: none }]
  expect outline(objects, [rack, Rack { ..rack, climate: "dry" }, bare, bare])
    == "[[[0]], [[1]], [], []]"
}

test "a box that didn't fit is tried again once the shelves have changed order" {
  // Box 2 would push box 1's shelf past the last peg, until box 3 brings that shelf down.
  objects = [box(960, 300, 2000), box(800, 100, 1000), box(900, 25, 2500), box(100, 20, 3000)]
  rack = Rack { ..samples.rack(), peg_count: 10 }
  expect outline(objects[..3], [rack]) == "[[[0], [1]]]"
  expect outline(objects, [rack]) == "[[[1, 3], [2], [0]]]"
}

test "weight is spread if the first rack would reach its limit while it's half bare" {
  rack = Rack { ..samples.rack(), shelf_count: 2, shelf_weight: 0, rack_limit: 41_000 }
  heavy = box(900, 100, 20_000)
  light = box(900, 100, 2000)
  low = box(900, 50, 2000)
  expect outline([heavy, heavy, light], [rack, rack]) == "[[[0], [1]], [[2]]]"

  small = Rack { ..rack, shelf_count: 3, rack_limit: 40_000 }
  expect outline([heavy, heavy, light, light, low, low], [small, small])
    == "[[[0], [2], [4]], [[1], [3], [5]]]"
}

test "boxes that could stand are laid down if that gets more of them in" {
  rack = Rack { ..samples.rack(), height: 700 }
  tube = Object { ..box(900, 500), depth: 100, may_lie: true }
  expect make_plan(store_of([tube], [rack])).plan.racks[0][0].boxes[0].pose == :upright
  expect outline([tube, tube, tube], [rack]) == "[[[0], [1], [2]]]"
}

test "an object by itself isn't left out while there's a place for it" (
  drawn: DrawnStore,
  pick: u8,
) {
  checked = make_plan(drawn.store())
  var left_out = List<Size>()
  for at, object in checked.store.objects {
    if object.set is none and checked.plan.locations[at] is :unplaced(_) { left_out.push(at) }
  }

  if not left_out.is_empty() {
    expect not could_be_added(checked, left_out[Int(pick) % left_out.size])
  }
}

test "a new object outside a set isn't left out while an opening or the growing room could take it" (
  seed: u32,
  has_many_openings: Bool,
) {
  checked = make_plan(samples.addition(seed, has_many_openings))
  for at, object in checked.store.objects {
    if object.set is none and checked.plan.locations[at] is :unplaced(_) {
      expect not could_be_added(checked, at)
    }
  }
}
