import ../samples { box, store_of }
import ../store { Site }
import ./slow_search { expect_new_boxes_to_be_leftmost, expect_no_new_box_could_stand }

// Fills racks with these shelves of objects, where object 0 lies on its side, and stands up what
// can stand. Returns the outline then, or none if nothing could.
fn outline_after_standing(
  objects: [Object],
  contents: [List<List<Size>>],
  rack: Rack = samples.rack(),
) -> Text? {
  store = store_of(objects, contents.map(_ => rack))
  var layouts =
    contents.map(shelves => Layout.of(store, rack, shelves.map(shelf => shelf_of(objects, shelf))))
  expect outline_of(shelves_of(layouts)) == "{contents}"
  has_stood_any = stand_up(store, find_groups(store), edit layouts)
  after = outline_of(shelves_of(layouts))
  expect has_stood_any or after == "{contents}"
  if has_stood_any { after } else { none }
}

// Only installed boxes are given their true places, since a Layout works out the others.
fn shelf_of(objects: [Object], contents: [Size]) -> Shelf {
  boxes = contents.map(at => Placement {
    object: at,
    pose: if at == 0 { :on_side } else { :upright },
    left: objects[at].installed?.left else 0,
  })

  Shelf { peg: contents.filter_map(at => objects[at].installed?.peg).first() else 1, boxes }
}

test "no box is laid down for nothing" {
  low = Rack { ..samples.rack(), height: 700 }
  slab = Object { ..box(300, 450), depth: 100, may_lie: true }  // It takes less room lying down.
  column = Object { ..box(200, 900), may_lie: true }            // It can't stand in the low rack.
  tube = Object { ..box(900, 500), depth: 100, may_lie: true }  // Three fit only if they lie.
  cube = Object { ..box(30, 30), depth: 30, may_lie: true }

  // Laying it down would place no more.
  expect stances([slab, box(960, 100)], [Rack { ..low, shelf_count: 1 }]) == ["stands", "unplaced"]

  // Others have to lie, in its set or outside it.
  wide = Rack { ..low, width: 1300 }
  mixed = [column, slab].map(each => Object { ..each, set: "pair" })
  expect stances(mixed, [wide]) == ["lies", "stands"]
  expect stances([tube, tube, tube, cube], [low]) == ["lies", "lies", "lies", "stands"]

  // Its set could stand in a later rack.
  pair = [column, box(100, 100)].map(each => Object { ..each, set: "pair" })
  expect stances(pair, [wide, samples.rack()]) == ["stands", "stands"]
}

test "an installed box that lies isn't stood up, though a new one is" {
  vase = Object { ..box(100, 400), may_lie: true }
  site = Site { rack: 0, shelf: 1, position: 1, peg: 1, left: 20, pose: :on_side }
  expect stances([Object { ..vase, installed: site }, vase], [samples.rack()]) == ["lies", "stands"]
}

test "a box stands on its own shelf, or else where there's least height to spare, or on a new one" {
  vase = Object { ..box(100, 400), may_lie: true }
  objects = [vase, box(900, 1500), box(100, 900), box(100, 400), box(960, 50), box(960, 50)]
  expect outline_after_standing(objects, [[[0]], [[3], [4]]]) == "[[[0]], [[3], [4]]]"
  expect outline_after_standing(objects, [[[0], [1]], [], [[2], [4]], [[3], [5]]])
    == "[[[1]], [], [[2], [4]], [[3, 0], [5]]]"
  expect outline_after_standing(objects, [[[0], [1]], [], []]) == "[[[1]], [[0]], []]"
}

test "no shelf is moved to stand a box up, though a search or an exchange would move it" {
  vase = Object { ..box(100, 400), may_lie: true }

  // Raising the vase's shelf would leave room for the crate, but there's none over the crate.
  expect outline_after_standing([vase, box(100, 100), box(900, 1300)], [[[0, 1], [2]]]) is none
  expect stances([vase, box(100, 100), box(900, 1300)], [samples.rack()])[0] == "stands"
}

test "a box isn't stood up by splitting its set, or by leaving a light shelf under a heavier one" {
  vase = Object { ..box(100, 400, 3000), may_lie: true, set: "a" }
  cup = box(100, 100, 2000)
  crate = box(900, 1500, 2000)
  contents: List<List<List<Size>>> = [[[0, 1], [2]], []]
  expect outline_after_standing([vase, cup, crate], contents) == "[[[1], [2]], [[0]]]"
  expect outline_after_standing([vase, Object { ..cup, set: "a" }, crate], contents) is none
  expect outline_after_standing([vase, Object { ..cup, weight: 1999 }, crate], contents) is none
}

test "a box that's wider upright moves to the end of its shelf, though it's the heaviest there" {
  tray = Object { ..box(400, 100, 3000), may_lie: true }
  expect outline_after_standing([tray, box(100, 100), box(900, 100, 2000)], [[[0, 1], [2]]])
    == "[[[1, 0], [2]]]"
}

test "a box that's wider upright moves to another opening, and the next box takes its place" {
  rack = Rack { ..samples.rack(), shelf_count: 1 }
  tray = Object { ..box(300, 100), may_lie: true }
  old_boxes = [
    installed_at(box(100, 400), position: 2, left: 140),
    installed_at(box(280, 400), position: 5, left: 700),
  ]
  expect outline_after_standing([tray, box(100, 100)] + old_boxes, [[[0, 2, 1, 3]]], rack)
    == "[[[1, 2, 0, 3]]]"
}

test "a member that's stood up stays beside its set, though an earlier opening could take it" {
  rack = Rack { ..samples.rack(), shelf_count: 1 }
  pair = [Object { ..box(150, 100), may_lie: true }, box(100, 100)].map(member => in_set(member))
  urn = installed_at(box(100, 400), position: 5, left: 190)
  expect outline_after_standing(pair + [urn], [[[2, 0, 1]]], rack) == "[[[2, 1, 0]]]"
}

test "a box that's too tall for its shelf stands in an opening of another, if it has a number" {
  vase = Object { ..box(100, 400), may_lie: true }
  for (position, expected) in [(2, some("[[[1], [0, 2]]]")), (1, none)] {
    cabinet = installed_at(box(840, 1500), peg: 5, position: position, left: 140)
    objects = [vase, installed_at(box(100, 100)), cabinet]
    expect outline_after_standing(objects, [[[1, 0], [2]]]) == expected
  }
}

test "no box lies that could stand with every other box left where it is" (seed: u32) {
  expect_no_new_box_could_stand(make_plan(samples.crowded_store(seed)))
}

test "no new box lies that could stand among the installed ones" (
  seed: u32,
  has_many_openings: Bool,
) {
  expect_no_new_box_could_stand(make_plan(samples.addition(seed, has_many_openings)))
}

// Few finished plans have had a box stood up, so this starts by laying down all that it can.
test "boxes are stood up in openings too, and the others close up behind them" (seed: u32) {
  store = samples.store_with_openings(seed)
  var layouts = plain_search(store, :laid)
  _ = stand_up(store, find_groups(store), edit layouts)
  checked = checked_plan_of(store, layouts)
  expect_no_new_box_could_stand(checked)
  expect_new_boxes_to_be_leftmost(checked)
}
