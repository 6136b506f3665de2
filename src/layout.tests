import ./samples

// Adds a box to its best spot, and returns how room was made for it.
fn Layout.try_box(edit self, width: Positive, height: Positive, weight: Positive = 1000) -> Move? {
  object = @rows.sum(row => row.items.size)
  items = [Item { object, pose: :upright, extent: Extent { width, depth: 1, height }, weight }]
  spot = try @best_spot(@bulk_of(items))
  @add(spot, items)
  spot.move
}

fn Layout.outline(self) -> Text {
  @shelves().map(shelf => "peg {shelf.peg}: {shelf.boxes.map(box => box.object)}").join(", ")
}

fn empty(rack: Rack = samples.rack()) -> Layout { Layout(rack, samples.handling) }

test "a shelf is filled to the last millimetre, and the next is on the lowest peg that clears it" {
  var layout = empty()
  expect layout.try_box(961, 225) is none
  expect layout.try_box(470, 225) == :add_shelf
  expect layout.try_box(470, 200) == :join_shelf
  expect layout.try_box(1, 200) == :add_shelf
  expect layout.outline() == "peg 1: [0, 1], peg 7: [2]"
  expect layout.shelves()[0].boxes.map(box => box.left) == [20, 510]
}

test "a box joins the shelf that's closest to its height" {
  var layout = empty()
  for height in [100, 300, 600] { expect layout.try_box(100, height) == :add_shelf }
  expect layout.try_box(100, 250) == :join_shelf
  expect layout.outline() == "peg 1: [0], peg 5: [1, 3], peg 13: [2]"
}

test "a shelf is raised only if no other can be added" {
  var layout = empty(Rack { ..samples.rack(), shelf_count: 1 })
  expect layout.try_box(100, 100) == :add_shelf
  expect layout.try_box(100, 1826) is none
  expect layout.try_box(100, 1825) == :raise_shelf
}

test "a shelf moves down when it gets a heavier box" {
  var layout = empty()
  _ = layout.try_box(960, 300, 2000)
  _ = layout.try_box(100, 100, 1000)
  _ = layout.try_box(100, 100, 3000)
  expect layout.outline() == "peg 1: [1, 2], peg 5: [0]"
}

test "a heavy box isn't put above the set height, or pushed above it" {
  var layout = empty()
  _ = layout.try_box(960, 1050, 20_000)
  expect layout.try_box(100, 100, 15_000) is none
  expect layout.try_box(100, 100, 14_999) == :add_shelf

  var other = empty()
  _ = other.try_box(960, 100, 15_000)
  expect other.try_box(100, 1050, 20_000) is none
}

test "loads are filled to the last gram, and a shelf's own weight counts toward the rack's" {
  var layout = empty(Rack { ..samples.rack(), rack_limit: 78_000 })
  expect layout.try_box(100, 100, 60_001) is none
  expect layout.try_box(100, 100, 60_000) == :add_shelf
  expect layout.try_box(100, 100, 10_001) is none
  expect layout.try_box(100, 100, 10_000) == :add_shelf
  expect layout.load == 78_000 and layout.try_box(100, 100, 1) is none
}

test "no shelf is added above the last peg" {
  var layout = empty(Rack { ..samples.rack(), peg_count: 6 })
  _ = layout.try_box(960, 225)
  expect layout.try_box(100, 100) is none
}
