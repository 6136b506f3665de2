import ./plan { Address, Placement, Plan }
import ./planner
import ./printed
import ./samples { DrawnStore, box, store_of }
import ./store { Object, Pose, Site }

test "a rack is drawn with its shelves and boxes, and an empty one isn't" {
  rack = Rack { ..samples.rack(), width: 1200, height: 1600 }
  objects = [
    Object { ..box(400, 200, 20_000), id: "anvil", name: "Anvil" },
    Object { ..box(600, 150), id: "map" },
    Object { ..box(10, 100), id: "print" },
    Object { ..box(1000, 1100), id: "door" },
  ]

  checked = planner.make_plan(store_of(objects, [rack, Rack { ..rack, id: "B" }]))
  lines = report(checked).lines().map(line => copy line)
  expect lines[2] == "Rack A (cool): 1200 wide x 500 deep x 1600 high, carrying 31,000 of 250,000 g"
  expect lines[lines.size - 20..].join("\n") == """
    ║ │                                                │         ║
    ╠════════════════════════════════════════════════════════════╣ shelf 2, peg 7
    ║                                                            ║
    ║                                                            ║
    ║ ┌──────────────────┐                                       ║
    ║ │                  │ ┌────────────────────────────┐        ║
    ║ │        1         │ │             2              │ ▒      ║
    ║ │                  │ │                            │ ▒      ║
    ╠════════════════════════════════════════════════════════════╣ shelf 1, peg 1
    ╨                                                            ╨

    Shelf  Peg  Peg height mm            Load g  Growing room
        2    7            400   1,000 of 60,000  140 wide x 1125 high, 59,000 g
        1    1            100  22,000 of 60,000  90 wide x 225 high, 38,000 g

    Location  Object  From left mm  W x D x H mm       Weight g  Pose     Name
    A/2/1     door              20  1000 x 500 x 1100     1,000  upright
    A/1/1     anvil             20  400 x 500 x 200      20,000  upright  Anvil
    A/1/2     map              440  600 x 500 x 150       1,000  upright
    A/1/3     print           1060  10 x 500 x 100        1,000  upright
    """
}

test "the drawings have each placed object once, at its location" (drawn: DrawnStore) {
  checked = planner.make_plan(drawn.store())
  var listed = List<Text>(), expected = List<Text>()
  for line in report(checked).lines() {
    if line.starts_with("║") { expect line.char_count() == picture_columns + 2 }
    if line.words().list() is [location, id, ..] and location.count("/") == 2 {
      listed.push("{location} {id}")
    }
  }

  for at, location in checked.plan.locations {
    if location is :shelved(address) {
      expected.push("R{address.rack}/{address.shelf + 1}/{address.position + 1} o{at}")
    }
  }

  expect listed.sorted() == expected.sorted()
}

test "a box is drawn and listed as it stands, and a future shelf clears the tallest" {
  expect report(samples.every_pose()).lines()[2..].join("\n") == """
    Rack A (cool): 1000 wide x 500 deep x 1000 high, carrying 19,985 of 250,000 g

    ╓┄┄┄┄┄┄┄┄┄┄┄┄┄┄┄┄┄┄┄┄┄┄┄┄┄┄┄┄┄┄┄┄┄┄┄┄┄┄┄┄┄┄┄┄┄┄┄┄┄┄┄┄┄┄┄┄┄┄┄┄╖
    ║                                                            ║
    ║                                                            ║
    ║                                                            ║
    ║                                                            ║
    ║                                                            ║
    ║                                                            ║
    ║                                                            ║
    ║                                                            ║
    ║                    ┌────┐             ┌────────────────┐   ║
    ║                    │    │             │                │   ║
    ║                    │    │             │                │   ║
    ║ ┌──────────┐       │ 2  │             │       3        │   ║
    ║ │    1     │       │    │             │                │   ║
    ║ │          │       │    │             │                │   ║
    ╠════════════════════════════════════════════════════════════╣ shelf 2, peg 10
    ║                                                            ║
    ║                                                            ║
    ║                                                            ║
    ║                                                            ║
    ║ ┌────┐             ┌──────────┐                            ║
    ║ │    │             │          │                            ║
    ║ │    │             │          │                            ║
    ║ │    │             │          │                            ║
    ║ │    │             │          │                            ║
    ║ │ 1  │             │    2     │                            ║
    ║ │    │             │          │                            ║
    ║ │    │             │          │       ┌────────────────┐   ║
    ║ │    │             │          │       │       3        │   ║
    ║ │    │             │          │       │                │   ║
    ╠════════════════════════════════════════════════════════════╣ shelf 1, peg 1
    ╨                                                            ╨

     Shelf  Peg  Peg height mm           Load g  Growing room
    future   16            850                   960 wide x 75 high, 60,000 g
         2   10            550  5,988 of 60,000  none
         1    1            100  5,997 of 60,000  none

    Location  Object  From left mm  W x D x H mm     Weight g  Pose                 Name
    A/2/1     o3                20  200 x 300 x 100     1,997  on its side, turned
    A/2/2     o4               340  100 x 300 x 200     1,996  on its back
    A/2/3     o5               660  300 x 100 x 200     1,995  on its back, turned
    A/1/1     o0                20  100 x 200 x 300     2,000  upright
    A/1/2     o1               340  200 x 100 x 300     1,999  upright, turned
    A/1/3     o2               660  300 x 200 x 100     1,998  on its side
    """
}

// What an installer makes of the words for a pose.
fn sizes_as_described(object: Object, words: Str) -> (Int, Int, Int) {
  (across, into, upward) = match words.trim_suffix(", turned") {
    "upright" => (object.width, object.depth, object.height)
    "on its side" => (object.height, object.depth, object.width)
    "on its back" => (object.width, object.height, object.depth)
    else => panic("these aren't the words for a pose")
  }

  if words.ends_with(", turned") { (into, across, upward) } else { (across, into, upward) }
}

// Sets up a rack from its two tables alone, and checks each box's row against the manager's file.
fn install(
  store: Store,
  rack: Rack,
  shelf_rows: [List<Text>],
  box_rows: [List<Text>],
) -> List<Shelf> {
  var shelves = List<Shelf>()
  for row in reverse shelf_rows {
    peg = printed.number(row[1])
    expect printed.number(row[2]) == rack.first_peg + (peg - 1) * rack.peg_spacing
    if row[0] == "future" { continue }
    expect printed.number(row[0]) == shelves.size + 1
    shelves.push(Shelf { peg, boxes: [] })
  }

  for row in box_rows {
    [location, id, left, sizes, weight, words, name] = row else panic("a box has seven cells")
    at = store.objects.find_where(object => object.id == id) else panic("the id is unknown")
    object = store.objects[at]
    (width, depth, height) = sizes_as_described(object, words)
    expect sizes == "{width} x {depth} x {height}"
    expect printed.number(weight) == object.weight and name == object.name

    level = printed.number(location.split('/').list()[1])
    edit boxes = shelves[level - 1].boxes
    expect location == "{rack.id}/{level}/{boxes.size + 1}"
    pose = Pose.all.first_where(each => each.text == words) else panic("the pose is unknown")
    boxes.push(Placement { object: at, pose, left: printed.number(left) })
  }

  shelves
}

fn room_in_words(free: Room?) -> Text {
  free.map(it => "{it.width} wide x {it.height} high, {it.load.with_commas()} g") else "none"
}

// room.tests checks that the room is really there, so this only compares what's printed with it.
fn expect_loads_and_room(store: Store, rack: Rack, shelves: [Shelf], shelf_rows: [List<Text>]) {
  var expected = List<List<Text>>()
  if room.on_new_shelf(store, rack, shelves) is some((peg, free)) {
    expected.push(["future", "{peg}", room_in_words(free)])
  }

  for level, shelf in reverse shelves {
    load = shelf.boxes.sum(each => store.objects[each.object].weight)
    free = room_in_words(room.on_shelf(store, rack, shelves, level))
    expected.push(["{level + 1}", "{shelf.peg}", "{load} of {rack.shelf_limit}", free])
  }

  expect shelf_rows.map(row => row[..2] + row[3..]) == expected
}

test "installers who follow the tables build exactly the plan" (drawn: DrawnStore) {
  checked = planner.make_plan(drawn.store())
  store = checked.store
  text = report(checked)
  headings = text.lines().filter(line => line.starts_with("Rack "))
  shelf_tables = printed.tables(text, "Shelf")
  box_tables = printed.tables(text, "Location")

  var built = List<List<Shelf>>.filled(store.racks.size, [])
  var bars = List<Text>()
  for sheet, line in headings {
    at = store.racks.find_where(rack => line.starts_with("Rack {rack.id} (")) else panic("no rack")
    rack = store.racks[at]
    built[at] = install(store, rack, shelf_tables[sheet], box_tables[sheet])
    expect_loads_and_room(store, rack, built[at], shelf_tables[sheet])

    load = built[at].size * rack.shelf_weight + box_tables[sheet].sum(row => printed.number(row[4]))
    expect line
      == "Rack {rack.id} ({rack.climate}): {rack.width} wide x {rack.depth} deep x {rack.height} high, carrying {load} of {rack.rack_limit} g"
    for level, shelf in reverse built[at] { bars.push("shelf {level + 1}, peg {shelf.peg}") }
  }

  expect built == checked.plan.racks
  expect text.lines().filter_map(line => line.cut_text("╣ ").1.map(label => copy label)) == bars
}

// Shelf 3 of rack A has just its second box left, and rack B has one box. Two new ones go in A.
fn after_some_have_left() -> CheckedPlan {
  site = Site { rack: 0, shelf: 3, position: 2, peg: 5, left: 300, pose: :upright }
  objects = [
    Object { ..box(300, 200), id: "urn", name: "Urn", installed: site },
    Object { ..box(960, 900), id: "door", installed: Site { ..site, rack: 1, peg: 1, left: 20 } },
    Object { ..box(300, 200), id: "jug", name: "Jug" },
    Object { ..box(900, 100), id: "map" },
  ]

  rack = Rack { ..samples.rack(), height: 1100 }
  planner.make_plan(store_of(objects, [rack, Rack { ..rack, id: "B" }]))
}

test "numbers skip where shelves and boxes have left, and the room under them is drawn" {
  lines = report(after_some_have_left()).lines().map(line => copy line)
  expect lines[19..46].join("\n") == """
    ╠════════════════════════════════════════════════════════════╣ shelf 4, peg 11
    ║                                                            ║
    ║                                                            ║
    ║                  ┌────────────────┐ ┌────────────────┐     ║
    ║                  │                │ │                │     ║
    ║                  │                │ │                │     ║
    ║                  │       2        │ │       3        │     ║
    ║                  │                │ │                │     ║
    ║                  │                │ │                │     ║
    ╠════════════════════════════════════════════════════════════╣ shelf 3, peg 5
    ║                                                            ║
    ║                                                            ║
    ║                                                            ║
    ║                                                            ║
    ║                                                            ║
    ║                                                            ║
    ╨                                                            ╨

     Shelf  Peg  Peg height mm           Load g  Growing room
    future   15            800                   960 wide x 225 high, 60,000 g
         4   11            600  1,000 of 60,000  40 wide x 425 high, 59,000 g
         3    5            300  2,000 of 60,000  40 wide x 225 high, 58,000 g

    Location  Object  From left mm  W x D x H mm     Weight g  Pose     Name
    A/4/1     map               20  900 x 500 x 100     1,000  upright
    A/3/2     urn              300  300 x 500 x 200     1,000  upright  Urn
    A/3/3     jug              620  300 x 500 x 200     1,000  upright  Jug
    """
}

test "the tables mark each new shelf and box, and no other" {
  lines = report(after_some_have_left(), is_addition: true).lines().map(line => copy line)
  expect lines[38..47].join("\n") == """
     Shelf  Peg  Peg height mm           Load g  Growing room                   Status
    future   15            800                   960 wide x 225 high, 60,000 g
         4   11            600  1,000 of 60,000  40 wide x 425 high, 59,000 g   new
         3    5            300  2,000 of 60,000  40 wide x 225 high, 58,000 g

    Location  Object  From left mm  W x D x H mm     Weight g  Pose     Name  Status
    A/4/1     map               20  900 x 500 x 100     1,000  upright        new
    A/3/2     urn              300  300 x 500 x 200     1,000  upright  Urn
    A/3/3     jug              620  300 x 500 x 200     1,000  upright  Jug   new
    """
}

test "a box in an opening is drawn where it stands and marked new, though its shelf isn't" {
  site = Site { rack: 0, shelf: 3, position: 4, peg: 1, left: 500, pose: :upright }
  objects = [
    Object { ..box(300, 100), id: "jug", name: "Jug" },
    Object { ..box(300, 100), id: "urn", name: "Urn", installed: site },
  ]

  boxes = [
    Placement { object: 0, pose: :upright, left: 20 },
    Placement { object: 1, pose: :upright, left: 500 },
  ]

  plan = Plan {
    racks: [[Shelf { peg: 1, boxes }]],
    locations: List.filled_by(2, position => :shelved(Address { rack: 0, shelf: 0, position })),
  }

  checked = rules.check(store_of(objects), plan)
  expect listing.changes(checked) == "Kept 1 object, and added 1 object and 0 shelves.\n"
  lines = report(checked, is_addition: true, only_changed: true).lines().map(line => copy line)
  expect lines.last_items(12).join("\n") == """
    ║ ┌────────────────┐           ┌────────────────┐            ║
    ║ │       1        │           │       4        │            ║
    ╠════════════════════════════════════════════════════════════╣ shelf 3, peg 1
    ╨                                                            ╨

     Shelf  Peg  Peg height mm           Load g  Growing room                    Status
    future    5            300                   960 wide x 1625 high, 60,000 g
         3    1            100  2,000 of 60,000  160 wide x 1825 high, 58,000 g

    Location  Object  From left mm  W x D x H mm     Weight g  Pose     Name  Status
    A/3/1     jug               20  300 x 500 x 100     1,000  upright  Jug   new
    A/3/4     urn              500  300 x 500 x 100     1,000  upright  Urn
    """
}
