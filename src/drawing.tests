import ./planner
import ./samples { DrawnStore, box, store_of }
import ./store { Object }

test "a rack is drawn with its shelves and boxes, and an empty one isn't" {
  rack = Rack { ..samples.rack(), width: 1200, height: 1600 }
  objects = [
    Object { ..box(400, 200, 20_000), id: "anvil", name: "Anvil" },
    Object { ..box(600, 150), id: "map" },
    Object { ..box(10, 100), id: "print" },
    Object { ..box(1000, 1100), id: "door" },
  ]

  checked = planner.make_plan(store_of(objects, [rack, Rack { ..rack, id: "B" }]))
  lines = report(checked).lines().map(line => copy line)
  expect lines[2] == "Rack A (cool): 1200 wide x 500 deep x 1600 high, carrying 31,000 of 250,000 g"
  expect lines[lines.size - 20..].join("\n") == """
    ║ │                                                │         ║
    ╠════════════════════════════════════════════════════════════╣ shelf 2, peg 7
    ║                                                            ║
    ║                                                            ║
    ║ ┌──────────────────┐                                       ║
    ║ │                  │ ┌────────────────────────────┐        ║
    ║ │        1         │ │             2              │ ▒      ║
    ║ │                  │ │                            │ ▒      ║
    ╠════════════════════════════════════════════════════════════╣ shelf 1, peg 1
    ╨                                                            ╨

    Shelf  Peg  Peg height mm            Load g  Growing room
        2    7            400   1,000 of 60,000  140 wide x 1125 high, 59,000 g
        1    1            100  22,000 of 60,000  90 wide x 225 high, 38,000 g

    Location  Object  From left mm  W x D x H mm       Weight g  Pose     Name
    A/2/1     door              20  1000 x 500 x 1100     1,000  upright
    A/1/1     anvil             20  400 x 500 x 200      20,000  upright  Anvil
    A/1/2     map              440  600 x 500 x 150       1,000  upright
    A/1/3     print           1060  10 x 500 x 100        1,000  upright
    """
}

test "the drawings have each placed object once, at its location" (drawn: DrawnStore) {
  checked = planner.make_plan(drawn.store())
  var listed = List<Text>(), expected = List<Text>()
  for line in report(checked).lines() {
    if line.starts_with("║") { expect line.char_count() == picture_columns + 2 }
    if line.words().list() is [location, id, ..] and location.count("/") == 2 {
      listed.push("{location} {id}")
    }
  }

  for at, location in checked.plan.locations {
    if location is :shelved(address) {
      expected.push("R{address.rack}/{address.shelf + 1}/{address.position + 1} o{at}")
    }
  }

  expect listed.sorted() == expected.sorted()
}
