import ./samples { box, store_of }

fn reasons(objects: [Object], racks: [Rack] = [samples.rack()]) -> List<Reason> {
  explain(store_of(objects, racks), List.filled_by(objects.size, at => at))
}

test "a rack suits an object by climate, size and strength" {
  rack = samples.rack()
  racks = [
    Rack { ..rack, climate: "cold" },
    rack,
    Rack { ..rack, height: 1999 },
    Rack { ..rack, width: 999 },
    Rack { ..rack, depth: 499 },
    Rack { ..rack, shelf_limit: 59_999 },
    Rack { ..rack, rack_limit: 63_999 },
    Rack { ..rack, first_peg: 1176, height: 4000 },
    Rack { ..rack, first_peg: 1175, height: 4000, rack_limit: 64_000 },
  ]

  largest = box(960, 1825, 60_000)
  store = store_of([largest, Object { ..largest, climate: none }], racks)
  expect suitable_racks(store, [0]) == [1, 8]
  expect suitable_racks(store, [1]) == [0, 1, 8]
  expect suitable_racks(store, [1, 0]) == [1, 8]
}

test "an object is told what keeps it out" {
  low_rack = Rack { ..samples.rack(), height: 700 }
  expect reasons([Object { ..box(100, 100), climate: "cold" }]) == [:no_climate]
  expect reasons([box(2000, 100)]) == [:too_large]
  expect reasons([box(100, 900)], [low_rack]) == [:must_lie]
  expect reasons([Object { ..box(100, 900), may_lie: true }], [low_rack]) == [:no_room]
  expect reasons([box(100, 100, 60_001)]) == [:too_heavy]
  expect reasons([Object { ..box(100, 100), climate: none }], []) == [:no_room]
}

test "the members of a set are told which of them is the trouble" {
  racks = [samples.rack(), Rack { ..samples.rack(), climate: "cold" }]
  small = box(100, 100)
  expect reasons([small, box(2000, 100)]) == [:set_member, :too_large]
  expect reasons([small, Object { ..small, climate: "cold" }], racks)
    == [:set_climates, :set_climates]
  expect reasons([small, Object { ..small, climate: none }], racks) == [:set_no_room, :set_no_room]
}

test "each reason is put in its own words" {
  expect Reason.all.map(reason => "{reason.name}: {reason.text}") == [
    "no_climate: no rack has its climate",
    "too_large: too large for every rack in its climate",
    "must_lie: fits only lying down, which isn't permitted",
    "too_heavy: too heavy for every rack that it fits in",
    "no_shelves: the racks that suit it have no shelves",
    "no_room: no room is left for it",
    "set_member: another member of its set can't go in any rack",
    "set_climates: its set's members need different climates",
    "set_no_room: no rack was found with room for its whole set",
    "set_rack_full: the rack that holds its set can't take the new members",
  ]
}
