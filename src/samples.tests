// Small stores for the tests to start from.
import ./store { Handling, Object, Positive, Rack, Store }

pub const handling = Handling { clearance: 50, gap: 20, heavy_weight: 15_000, heavy_height: 1200 }

// Its pegs are at 100 mm, 150 mm and so on.
pub fn rack() -> Rack {
  Rack {
    id: "A",
    climate: "cool",
    width: 1000,
    depth: 500,
    height: 2000,
    first_peg: 100,
    peg_spacing: 50,
    shelf_thickness: 25,
    shelf_weight: 4000,
    shelf_limit: 60_000,
    rack_limit: 250_000,
  }
}

// It's as deep as the sample rack, so turning it never makes it narrower.
pub fn box(width: Positive, height: Positive, weight: Positive = 1000) -> Object {
  Object { id: "box", width, depth: 500, height, weight, climate: "cool" }
}

pub fn store_of(objects: [Object], racks: [Rack] = [rack()]) -> Store {
  Store { objects, racks, handling }
}
