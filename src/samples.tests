// Small stores for the tests to start from.
import ./plan { Address, Placement, Plan, Shelf }
import ./rules { CheckedPlan }
import ./store { Handling, Object, Pose, Positive, Rack, Store }

pub const handling = Handling { clearance: 50, gap: 20, heavy_weight: 15_000, heavy_height: 1200 }

// Its pegs are at 100 mm, 150 mm and so on.
pub fn rack() -> Rack {
  Rack {
    id: "A",
    climate: "cool",
    width: 1000,
    depth: 500,
    height: 2000,
    first_peg: 100,
    peg_spacing: 50,
    shelf_thickness: 25,
    shelf_weight: 4000,
    shelf_limit: 60_000,
    rack_limit: 250_000,
  }
}

// It's as deep as the sample rack, so turning it never makes it narrower.
pub fn box(width: Positive, height: Positive, weight: Positive = 1000) -> Object {
  Object { id: "box", width, depth: 500, height, weight, climate: "cool" }
}

pub fn store_of(objects: [Object], racks: [Rack] = [rack()]) -> Store {
  Store { objects, racks, handling }
}

// Six boxes of one size stand in the six poses, three to a shelf, and there's room for a shelf
// more.
pub fn every_pose() -> CheckedPlan {
  var objects = List<Object>(), plan = Plan { racks: [[]], locations: [] }
  for peg in [1, 10] { plan.racks[0].push(Shelf { peg, boxes: [] }) }
  for at, pose in Pose.all {
    objects.push(Object { ..box(100, 300, 2000 - at), id: "o{at}", depth: 200, may_lie: true })
    plan.racks[0][at / 3].boxes.push(Placement { object: at, pose, left: 20 + at % 3 * 320 })
    plan.locations.push(:shelved(Address { rack: 0, shelf: at / 3, position: at % 3 }))
  }

  store = store_of(objects, [Rack { ..rack(), height: 1000 }])
  rules.check(store, plan) catch rule { panic("the sample breaks the rule {rule}") }
}

// Generated stores have tiny numbers, so that boxes often tie and limits are often met exactly.
type Small = Int where 1 <= it <= 6
type Tiny = Int where 0 <= it <= 2
type Large = Int where 6 <= it <= 30

pub data DrawnObject {
  sizes: (Small, Small, Small),
  weight: Small,
  climate: Tiny,
  set: Tiny?,
  may_lie: Bool,
  copies: Small,
}

pub data DrawnRack {
  is_cold: Bool,
  sizes: (Large, Small, Large),
  pegs: (Tiny, Small, Large?),
  shelves: (Tiny, Tiny, Small?),
  limits: (Large, Large),
}

pub data DrawnStore {
  objects: List<DrawnObject>,
  first_rack: DrawnRack,
  more_racks: List<DrawnRack>,
  handling: (Tiny, Tiny, Small, Large),
}

pub fn DrawnStore.store(self) -> Store {
  var objects = List<Object>()
  for drawn in @objects {
    (width, depth, height) = drawn.sizes
    for _ in 0..drawn.copies {
      objects.push(Object {
        id: "o{objects.size}",
        name: "name {objects.size}",
        width,
        depth,
        height,
        weight: drawn.weight,
        climate: match drawn.climate {
          0 => "cool"
          1 => none
          else => "cold"
        },
        set: drawn.set.map(number => "set {number}"),
        may_lie: drawn.may_lie,
      })
    }
  }

  var racks = List<Rack>()
  for drawn in [@first_rack] + @more_racks {
    racks.push(Rack {
      id: "R{racks.size}",
      climate: if drawn.is_cold { "cold" } else { "cool" },
      width: drawn.sizes.0,
      depth: drawn.sizes.1 + 1,
      height: drawn.sizes.2,
      first_peg: drawn.pegs.0,
      peg_spacing: drawn.pegs.1,
      peg_count: drawn.pegs.2.map(count => count - 5),
      shelf_thickness: drawn.shelves.0,
      shelf_weight: drawn.shelves.1,
      shelf_count: drawn.shelves.2.map(count => count - 1),
      shelf_limit: drawn.limits.0 - 3,
      rack_limit: drawn.limits.1 * 2 - 8,
    })
  }

  (clearance, gap, heavy_weight, height) = @handling
  Store {
    objects,
    racks,
    handling: Handling { clearance, gap, heavy_weight, heavy_height: height - 6 },
  }
}
