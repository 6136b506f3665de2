import ./plan { Placement }
import ./samples { box }
import ./store { Extent, Object, Positive, Site }

// Adds a box to its best spot, and returns how room was made for it.
fn Layout.try_box(edit self, width: Positive, height: Positive, weight: Positive = 1000) -> Move? {
  object = @shelves().sum(shelf => shelf.boxes.size)
  items = [Item { object, pose: :upright, extent: Extent { width, depth: 1, height }, weight }]
  spot = try @best_spot(@bulk_of(items))
  @add(spot.level, items)
  spot.move
}

fn Layout.outline(self) -> Text {
  @shelves().map(shelf => "peg {shelf.peg}: {shelf.boxes.map(each => each.object)}").join(", ")
}

fn empty(rack: Rack = samples.rack()) -> Layout { Layout(rack, samples.handling) }

test "a shelf is filled to the last millimetre, and the next is on the lowest peg that clears it" {
  var layout = empty()
  expect layout.try_box(961, 225) is none
  expect layout.try_box(470, 225) == :add_shelf
  expect layout.try_box(470, 200) == :join_shelf
  expect layout.try_box(1, 200) == :add_shelf
  expect layout.outline() == "peg 1: [0, 1], peg 7: [2]"
  expect layout.shelves()[0].boxes.map(each => each.left) == [20, 510]
}

test "a box joins the shelf that's closest to its height" {
  var layout = empty()
  for height in [100, 300, 600] { expect layout.try_box(100, height) == :add_shelf }
  expect layout.try_box(100, 250) == :join_shelf
  expect layout.outline() == "peg 1: [0], peg 5: [1, 3], peg 13: [2]"
}

test "a shelf is raised only if no other can be added" {
  var layout = empty(Rack { ..samples.rack(), shelf_count: 1 })
  expect layout.try_box(100, 100) == :add_shelf
  expect layout.try_box(100, 1826) is none
  expect layout.try_box(100, 1825) == :raise_shelf
}

test "a shelf moves down when it gets a heavier box" {
  var layout = empty()
  _ = layout.try_box(960, 300, 2000)
  _ = layout.try_box(100, 100, 1000)
  _ = layout.try_box(100, 100, 3000)
  expect layout.outline() == "peg 1: [1, 2], peg 5: [0]"
}

test "a heavy box isn't put above the set height, or pushed above it" {
  var layout = empty()
  _ = layout.try_box(960, 1050, 20_000)
  expect layout.try_box(100, 100, 15_000) is none
  expect layout.try_box(100, 100, 14_999) == :add_shelf

  var other = empty()
  _ = other.try_box(960, 100, 15_000)
  expect other.try_box(100, 1050, 20_000) is none
}

test "loads are filled to the last gram, and a shelf's own weight counts toward the rack's" {
  var layout = empty(Rack { ..samples.rack(), rack_limit: 78_000 })
  expect layout.try_box(100, 100, 60_001) is none
  expect layout.try_box(100, 100, 60_000) == :add_shelf
  expect layout.try_box(100, 100, 10_001) is none
  expect layout.try_box(100, 100, 10_000) == :add_shelf
  expect layout.load == 78_000 and layout.try_box(100, 100, 1) is none
}

test "no shelf is added above the last peg" {
  var layout = empty(Rack { ..samples.rack(), peg_count: 6 })
  _ = layout.try_box(960, 225)
  expect layout.try_box(100, 100, 999) is none

  // A box of the same weight can go underneath, if that leaves the other a peg.
  expect layout.try_box(100, 176) is none
  expect layout.try_box(100, 175) == :add_shelf
  expect layout.outline() == "peg 1: [1], peg 6: [0]"
}

// Installs a shelf on each of these pegs, with a box of this weight that's 100 mm wide and high,
// and 500 mm from the left.
fn with_installed(pegs_and_weights: [(Positive, Positive)], rack: Rack = samples.rack()) -> Layout {
  var objects = List<Object>(), shelves = List<Shelf>()
  for at, (peg, weight) in pegs_and_weights {
    site = Site { rack: 0, shelf: at + 1, position: 1, peg, left: 500, pose: :upright }
    objects.push(Object { ..box(100, 100, weight), installed: site })
    shelves.push(Shelf { peg, boxes: [Placement { object: at, pose: :upright, left: 500 }] })
  }

  Layout.of(samples.store_of(objects, [rack]), rack, shelves)
}

test "a new box goes right of an installed one that's number 1, and a new shelf above it" {
  var layout = with_installed([(20, 1000)])
  expect layout.try_box(361, 100) == :add_shelf
  expect layout.try_box(360, 100) == :join_shelf
  expect layout.outline() == "peg 20: [0, 2], peg 24: [1]"
  expect layout.shelves()[0].boxes.map(each => each.left) == [500, 620]
}

test "an installed shelf has all the height up to the next, and only the top one can be raised" {
  var layout = with_installed([(1, 1000), (30, 1000)], Rack { ..samples.rack(), shelf_count: 2 })
  expect layout.try_box(100, 1376) is none
  expect layout.try_box(100, 1375) == :join_shelf
  expect layout.try_box(300, 376) is none
  expect layout.try_box(300, 375) == :raise_shelf
  expect layout.outline() == "peg 1: [0, 2], peg 30: [1, 3]"
}

test "a heavier box moves no shelf under an installed one" {
  var layout = with_installed([(1, 2000), (5, 3000)])
  expect layout.try_box(960, 100, 2001) is none
  expect layout.try_box(960, 100, 1000) == :add_shelf
  expect layout.try_box(960, 100, 2000) == :add_shelf

  // A new box on the lowest shelf lets heavier ones go above it.
  expect layout.try_box(360, 100, 5000) == :join_shelf
  expect layout.try_box(360, 100, 5000) == :join_shelf
  expect layout.outline() == "peg 1: [0, 4], peg 5: [1, 5], peg 9: [3], peg 13: [2]"
}

test "installed shelves and boxes count toward the loads" {
  var layout = with_installed([(1, 50_000)], Rack { ..samples.rack(), rack_limit: 68_001 })
  expect layout.try_box(100, 100, 10_002) is none
  expect layout.try_box(100, 100, 10_001) == :add_shelf
}

// One shelf whose boxes have these distances from the left and numbers, and are 100 mm wide.
fn with_openings(lefts_and_numbers: [(Int, Int)]) -> Layout {
  var objects = List<Object>(), boxes = List<Placement>()
  for object, (left, position) in lefts_and_numbers {
    site = Site { rack: 0, shelf: 1, position, peg: 1, left, pose: :upright }
    objects.push(Object { ..box(100, 100), installed: site })
    boxes.push(Placement { object, pose: :upright, left })
  }

  rack = Rack { ..samples.rack(), shelf_count: 1 }
  Layout.of(samples.store_of(objects, [rack]), rack, [Shelf { peg: 1, boxes }])
}

test "a box goes in the leftmost opening that can take it, and at the end only if none can" {
  var layout = with_openings([(140, 5), (480, 10)])
  for width in [201, 101, 100, 80, 79] { expect layout.try_box(width, 100) == :join_shelf }
  expect layout.outline() == "peg 1: [4, 0, 3, 6, 1, 2, 5]"
  expect layout.shelves()[0].boxes.map(each => each.left) == [20, 140, 260, 381, 480, 600, 821]
}

test "an opening takes only as many boxes as it has unused numbers" {
  var layout = with_openings([(20, 1), (880, 4)])
  for _ in 0..2 { expect layout.try_box(10, 100) == :join_shelf }
  expect layout.try_box(10, 100) is none
  expect layout.outline() == "peg 1: [0, 2, 3, 1]"
}

test "the top shelf goes under one of the same weight, if only then can a box join it" {
  var layout = empty(Rack { ..samples.rack(), height: 480 })
  expect layout.try_box(960, 100) == :add_shelf
  expect layout.try_box(100, 100) == :add_shelf
  expect layout.try_box(100, 125) == :join_shelf
  expect layout.outline() == "peg 1: [1, 2], peg 5: [0]"
}
