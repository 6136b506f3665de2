// Each test starts from a plan that only just passes, and breaks it by the least that it can.
import ./samples { box }

type Case { store: Store, plan: Plan }

// Rack A has two boxes on its lower shelf and one on its upper. Rack B is empty.
fn tight_case() -> Case {
  rack = Rack {
    ..samples.rack(),
    height: 675,
    peg_count: 7,
    shelf_count: 2,
    shelf_limit: 20_000,
    rack_limit: 43_000,
  }

  objects = [box(470, 225, 15_000), box(470, 100, 5000), box(300, 200, 15_000), box(9, 9)]
  lower = [
    Placement { object: 0, pose: :upright, left: 20 },
    Placement { object: 1, pose: :upright, left: 510 },
  ]
  upper = [Placement { object: 2, pose: :upright, left: 20 }]
  var store = samples.store_of(objects, [rack, Rack { ..rack, id: "B" }])
  store.handling.heavy_height = 425
  Case {
    store,
    plan: Plan {
      racks: [[Shelf { peg: 1, boxes: lower }, Shelf { peg: 7, boxes: upper }], []],
      locations: [
        :shelved(Address { rack: 0, shelf: 0, position: 0 }),
        :shelved(Address { rack: 0, shelf: 0, position: 1 }),
        :shelved(Address { rack: 0, shelf: 1, position: 0 }),
        :unplaced(:no_room),
      ],
    },
  }
}

fn broken_by(change: fn(edit Case)) -> Rule? {
  var case = tight_case()
  change(edit case)
  _ = check(case.store, case.plan) catch rule { return rule }
  none
}

test "a plan that meets every limit exactly passes" {
  expect broken_by(_ => {}) is none
}

test "an object can't be lost, doubled or listed in the wrong place" {
  expect broken_by(case => case.plan.locations.truncate(3)) == :one_location
  expect broken_by(case => case.plan.racks.truncate(1)) == :one_location
  expect broken_by(case => case.plan.racks[0][0].boxes.truncate(1)) == :one_location
  expect broken_by(case => case.plan.locations[2] = :unplaced(:no_room)) == :one_location
  expect broken_by(case => case.plan.locations[3] = case.plan.locations[2]) == :one_location
  expect broken_by(case => case.plan.locations.swap(0, 1)) == :one_location
  expect broken_by(case => case.plan.racks[1] = case.plan.racks[0]) == :one_location
  expect broken_by(case => case.plan.racks[0][1].boxes[0].object = 4) == :one_location
}

test "lying down takes permission" {
  for may_lie in [false, true] {
    broken = broken_by(case => {
      case.store.objects[2] = Object { ..box(200, 300), may_lie }
      case.plan.racks[0][1].boxes[0].pose = :on_side
    })

    expect broken == if may_lie { none } else { :permission_to_lie }
  }
}

test "each shelf needs its own peg, and has to exist" {
  expect broken_by(case => case.store.racks[0].peg_count = 6) == :on_pegs
  expect broken_by(case => case.store.racks[0].shelf_count = 1) == :on_pegs
  expect broken_by(case => case.plan.racks[0][1].peg = 1) == :on_pegs
}

test "a millimetre too little in any direction is refused" {
  expect broken_by(case => case.store.objects[each(0, 2)].height += 1) == :room_to_lift
  expect broken_by(case => case.store.objects[each(0, 1)].width += 1) == :room_to_lift
  expect broken_by(case => case.store.objects[0].depth += 1) == :room_to_lift
  expect broken_by(case => case.plan.racks[0][0].boxes[0].left -= 1) == :room_to_lift
}

test "a gram too many is refused" {
  expect broken_by(case => case.store.racks[0].shelf_limit -= 1) == :load_limits
  expect broken_by(case => case.store.racks[0].rack_limit -= 1) == :load_limits
  expect broken_by(case => case.store.racks[0].shelf_weight += 1) == :load_limits
}

test "the climate has to match, unless any will do" {
  expect broken_by(case => case.store.objects[1].climate = "cold") == :climate
  expect broken_by(case => case.store.objects[1].climate = none) is none
}

test "a set is in one rack or in none" {
  expect broken_by(case => for at in [0, 2] { case.store.objects[at].set = "pair" }) is none
  expect broken_by(case => for at in [0, 3] { case.store.objects[at].set = "pair" })
    == :sets_together
  expect broken_by(case => {
    for at in [0, 3] { case.store.objects[at].set = "pair" }
    case.plan.racks[1].push(Shelf {
      peg: 1,
      boxes: [Placement { object: 3, pose: :upright, left: 20 }],
    })

    case.plan.locations[3] = :shelved(Address { rack: 1, shelf: 0, position: 0 })
  }) == :sets_together
}

test "a heavy box can't be high up, or above lighter ones" {
  expect broken_by(case => case.store.handling.heavy_height -= 1) == :heavy_low
  expect broken_by(case => case.store.objects[0].weight -= 1) == :heavy_low
}

// Marks these objects as installed where the plan has them.
fn Case.install(edit self, objects: [Size]) {
  for at in objects { @store.objects[at].installed = samples.site_in(@plan, at) }
}

test "an installed box keeps its rack, peg, distance from the left and pose" {
  expect broken_by(case => case.install([0, 1, 2])) is none
  site = samples.site_in(tight_case().plan, 0) else panic("the box is placed")
  for other in [
    Site { ..site, rack: 1 },
    Site { ..site, peg: 2 },
    Site { ..site, left: 21 },
    Site { ..site, pose: :turned },
  ] {
    expect broken_by(case => case.store.objects[0].installed = other) == :installed_stay
  }

  expect broken_by(case => case.store.objects[3].installed = site) == :installed_stay
}

test "no new shelf goes under an installed one" {
  expect broken_by(case => case.install([each(0, 1), 2])) is none
  expect broken_by(case => case.install([2])) == :new_shelves_on_top
}

test "a new box goes left of an installed one only if that leaves it a number of its own" {
  for (position, expected) in [(1, some(Rule.own_numbers)), (2, none), (9, none)] {
    expect expected == broken_by(case => {
      case.install([1])
      if edit case.store.objects[1].installed is some(site) { site.position = position }
    })
  }
}

test "a new box's number is one more than that of the box on its left, or 1" {
  site = Site { rack: 0, shelf: 1, position: 4, peg: 1, left: 20, pose: :upright }
  sites: List<Site?> = [none, none, site, none, Site { ..site, position: 9 }, none]
  objects = sites.map(installed => Object { ..box(1, 1), installed })
  boxes = List.filled_by(6, object => Placement { object, pose: :upright, left: 20 })
  expect position_numbers(objects, Shelf { peg: 1, boxes }) == [1, 2, 4, 5, 9, 10]
}

test "an installed box may be above lighter ones, but not above the heavy height" {
  expect broken_by(case => {
    case.install([0, 1, 2])
    case.store.objects[0].weight = 1
  }) is none

  expect broken_by(case => {
    case.install([0, 1])
    case.store.objects[0].weight -= 1
  }) == :heavy_low

  expect broken_by(case => {
    case.install([0, 1, 2])
    case.store.handling.heavy_height -= 1
  }) == :heavy_low
}

test "a new box needs one as heavy on every shelf under it, and not just on the next" {
  for (weight, expected) in [(5000, none), (5001, some(Rule.heavy_low))] {
    expect expected == broken_by(case => {
      case.install([0, 1, 2])
      case.store.racks[0] = samples.rack()
      case.store.objects[0].weight = 1
      case.store.objects[3].weight = weight
      boxes = [Placement { object: 3, pose: :upright, left: 20 }]
      case.plan.racks[0].push(Shelf { peg: 20, boxes })
      case.plan.locations[3] = :shelved(Address { rack: 0, shelf: 2, position: 0 })
    })
  }
}

test "the new members of an installed set are all in its rack, or all unplaced" {
  cases: List<(List<Size>, Rule?)> = [
    ([0, 1, 2], none),
    ([0, 3], none),
    ([0, 2, 3], :sets_together),
  ]
  for (members, expected) in cases {
    expect expected == broken_by(case => {
      case.install([0])
      for at in members { case.store.objects[at].set = "tea" }
    })
  }

  expect broken_by(case => {
    case.install([0])
    for at in [0, 3] { case.store.objects[at].set = "tea" }
    boxes = [Placement { object: 3, pose: :upright, left: 20 }]
    case.plan.racks[1].push(Shelf { peg: 1, boxes })
    case.plan.locations[3] = :shelved(Address { rack: 1, shelf: 0, position: 0 })
  }) == :sets_together
}
