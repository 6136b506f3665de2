// Small stores for the tests to start from.
import random
import ./plan { Address, Placement, Plan, Shelf }
import ./planner
import ./rules { CheckedPlan }
import ./store { Handling, Object, Pose, Positive, Rack, Site, Store }

pub const handling = Handling { clearance: 50, gap: 20, heavy_weight: 15_000, heavy_height: 1200 }

// Its pegs are at 100 mm, 150 mm and so on.
pub fn rack() -> Rack {
  Rack {
    id: "A",
    climate: "cool",
    width: 1000,
    depth: 500,
    height: 2000,
    first_peg: 100,
    peg_spacing: 50,
    shelf_thickness: 25,
    shelf_weight: 4000,
    shelf_limit: 60_000,
    rack_limit: 250_000,
  }
}

// It's as deep as the sample rack, so turning it never makes it narrower.
pub fn box(width: Positive, height: Positive, weight: Positive = 1000) -> Object {
  Object { id: "box", width, depth: 500, height, weight, climate: "cool" }
}

pub fn store_of(objects: [Object], racks: [Rack] = [rack()]) -> Store {
  Store { objects, racks, handling }
}

// Returns where a plan for empty racks has the object, or none if it's unplaced.
pub fn site_in(plan: Plan, object: Size) -> Site? {
  :shelved(at) = plan.locations[object] else return none
  placed = try plan.box_at(at)
  Site {
    rack: at.rack,
    shelf: at.shelf + 1,
    position: at.position + 1,
    peg: plan.racks[at.rack][at.shelf].peg,
    left: placed.left,
    pose: placed.pose,
  }
}

// Six boxes of one size stand in the six poses, three to a shelf, and there's room for a shelf
// more.
pub fn every_pose() -> CheckedPlan {
  var objects = List<Object>(), plan = Plan { racks: [[]], locations: [] }
  for peg in [1, 10] { plan.racks[0].push(Shelf { peg, boxes: [] }) }
  for at, pose in Pose.all {
    objects.push(Object { ..box(100, 300, 2000 - at), id: "o{at}", depth: 200, may_lie: true })
    plan.racks[0][at / 3].boxes.push(Placement { object: at, pose, left: 20 + at % 3 * 320 })
    plan.locations.push(:shelved(Address { rack: 0, shelf: at / 3, position: at % 3 }))
  }

  store = store_of(objects, [Rack { ..rack(), height: 1000 }])
  rules.check(store, plan) catch rule { panic("the sample breaks the rule {rule}") }
}

// Generated stores have tiny numbers, so that boxes often tie and limits are often met exactly.
type Small = Int where 1 <= it <= 6
type Tiny = Int where 0 <= it <= 2
type Large = Int where 6 <= it <= 30

pub data DrawnObject {
  sizes: (Small, Small, Small),
  weight: Small,
  climate: Tiny,
  set: Tiny?,
  may_lie: Bool,
  copies: Small,
}

pub data DrawnRack {
  is_cold: Bool,
  sizes: (Large, Small, Large),
  pegs: (Tiny, Small, Large?),
  shelves: (Tiny, Tiny, Small?),
  limits: (Large, Large),
}

pub data DrawnStore {
  objects: List<DrawnObject>,
  first_rack: DrawnRack,
  more_racks: List<DrawnRack>,
  handling: (Tiny, Tiny, Small, Large),
}

pub fn DrawnStore.store(self) -> Store {
  var objects = List<Object>()
  for drawn in @objects {
    (width, depth, height) = drawn.sizes
    for _ in 0..drawn.copies {
      objects.push(Object {
        id: "o{objects.size}",
        name: "name {objects.size}",
        width,
        depth,
        height,
        weight: drawn.weight,
        climate: match drawn.climate {
          0 => "cool"
          1 => none
          else => "cold"
        },
        set: drawn.set.map(number => "set {number}"),
        may_lie: drawn.may_lie,
      })
    }
  }

  var racks = List<Rack>()
  for drawn in [@first_rack] + @more_racks {
    racks.push(Rack {
      id: "R{racks.size}",
      climate: if drawn.is_cold { "cold" } else { "cool" },
      width: drawn.sizes.0,
      depth: drawn.sizes.1 + 1,
      height: drawn.sizes.2,
      first_peg: drawn.pegs.0,
      peg_spacing: drawn.pegs.1,
      peg_count: drawn.pegs.2.map(count => count - 5),
      shelf_thickness: drawn.shelves.0,
      shelf_weight: drawn.shelves.1,
      shelf_count: drawn.shelves.2.map(count => count - 1),
      shelf_limit: drawn.limits.0 - 3,
      rack_limit: drawn.limits.1 * 2 - 8,
    })
  }

  (clearance, gap, heavy_weight, height) = @handling
  Store {
    objects,
    racks,
    handling: Handling { clearance, gap, heavy_weight, heavy_height: height - 6 },
  }
}

// A store with three climates, where one is often short of room while another has plenty. Most of
// its boxes may lie, and few are in sets.
pub fn crowded_store(seed: u32) -> Store {
  var rng = random.new(seed)
  climates: List<Text> = ["cool", "cold", "dry"]
  racks = List.filled_by(2 + rng.below(5), at => Rack {
    id: "R{at}",
    climate: climates[at % 3],
    width: 7 + rng.below(12),
    depth: 4 + rng.below(4),
    height: 7 + rng.below(14),
    first_peg: rng.below(2),
    peg_spacing: 1 + rng.below(3),
    peg_count: if rng.below(5) == 0 { 1 + rng.below(8) } else { none },
    shelf_count: if rng.below(4) == 0 { rng.below(4) } else { none },
    shelf_thickness: rng.below(2),
    shelf_weight: rng.below(3),
    shelf_limit: 4 + rng.below(20),
    rack_limit: 10 + rng.below(50),
  })

  objects = List.filled_by(1 + rng.below(8 * racks.size), at => {
    need = rng.below(4)
    Object {
      id: "o{at}",
      width: 1 + rng.below(6),
      depth: 1 + rng.below(5),
      height: 1 + rng.below(7),
      weight: 1 + rng.below(6),
      climate: if need < 3 { climates[need] } else { none },
      set: if rng.below(6) == 0 { "set {need + rng.below(5) / 4}" } else { none },
      may_lie: rng.below(4) > 0,
    }
  })

  Store {
    objects,
    racks,
    handling: Handling {
      clearance: rng.below(2),
      gap: rng.below(2),
      heavy_weight: 4 + rng.below(4),
      heavy_height: 2 + rng.below(12),
    },
  }
}

// Installs a plan for some of the objects. Then a few of those leave, which leaves gaps and light
// shelves under heavy ones, and the rest arrive.
pub fn some_time_later(store: Store, seed: u32) -> Store {
  var rng = random.new(seed)
  first_count = rng.below(store.objects.size + 1)
  first = planner.make_plan(Store { ..store, objects: store.objects[..first_count] })
  var objects = List<Object>()
  for at, object in store.objects {
    if at >= first_count {
      objects.push(object)
    } else if rng.below(4) > 0 {
      objects.push(Object { ..object, installed: site_in(first.plan, at) })
    }
  }

  Store { ..store, objects }
}

// A store of one climate that was filled, and has since lost half of its boxes. So it has many
// openings, and most of what arrives has nowhere else to go.
pub fn store_with_openings(seed: u32) -> Store {
  var store = crowded_store(seed), rng = random.new(seed)
  store.racks = store.racks[..2].map(each => Rack {
    ..each,
    climate: "cool",
    width: each.width + 6,
    shelf_limit: 2 * each.shelf_limit,
    rack_limit: 3 * each.rack_limit,
  })

  for edit object in store.objects { object.climate = none }
  arrivals = store.objects.map(object => Object { ..object, id: "new {object.id}", set: none })
  store.objects += crowded_store(seed +% 1).objects
    .map(object => Object { ..object, id: "{object.id}b", climate: none, may_lie: false })

  first = planner.make_plan(store)
  var objects = List<Object>()
  for at, object in store.objects {
    if rng.below(2) == 0 {
      objects.push(Object { ..object, installed: site_in(first.plan, at) })
    }
  }

  Store { ..store, objects: objects + arrivals }
}

// Either kind of installed store, with some objects to add.
pub fn addition(seed: u32, has_many_openings: Bool) -> Store {
  if has_many_openings {
    store_with_openings(seed)
  } else {
    some_time_later(crowded_store(seed), seed)
  }
}

// A cold room that's short of space, and two spare racks of another climate. Some boxes may go in
// either. They're too large for all but one cold rack, so they have first call on that one.
pub fn store_with_spare_racks(seed: u32) -> Store {
  var store = crowded_store(seed), rng = random.new(seed)
  first = store.racks[0]
  deep = Rack { ..first, climate: "cold", width: first.width + 6, depth: 9 }
  small = Rack { ..deep, width: 7, depth: 7, shelf_count: 1 }
  spare = Rack { ..deep, climate: "dry" }
  store.racks = [deep, small, small, small, spare, spare]
  for at, edit object in store.objects {
    object.climate = "cold"
    if at <= rng.below(4) {
      object = Object { ..object, climate: none, width: object.width + rng.below(5), depth: 9 }
    }
  }

  store
}
