// The rules in NOTES.md, as a check on a finished plan. The planner may search however it likes,
// since only a plan that passes can be printed. Keep this apart from the planner's own arithmetic.
import ./plan { Address, Plan, Shelf }
import ./store { Object, Rack, Store }

pub type Rule =
  | one_location
  | permission_to_lie
  | on_pegs
  | room_to_lift
  | load_limits
  | climate
  | sets_together
  | heavy_low

pub type CheckedPlan { pub readonly store: Store, pub readonly plan: Plan }

// Fails with the first rule that the plan breaks.
pub fn check(take store: Store, take plan: Plan) -> CheckedPlan {
  // This has to be first, since the others look up the objects that the plan names.
  if not has_one_location_each(store, plan) { fail Rule.one_location }
  for at, rack in store.racks {
    if broken_rule(store, rack, plan.racks[at]) is some(rule) { fail rule }
  }

  if not keeps_sets_together(store.objects, plan) { fail Rule.sets_together }
  CheckedPlan { store, plan }
}

fn broken_rule(store: Store, rack: Rack, shelves: [Shelf]) -> Rule? {
  if not lies_only_with_permission(store.objects, shelves) { return :permission_to_lie }
  if not sits_on_pegs(rack, shelves) { return :on_pegs }
  if not has_room_to_lift(store, rack, shelves) { return :room_to_lift }
  if not is_within_load_limits(store.objects, rack, shelves) { return :load_limits }
  if not has_right_climate(store.objects, rack, shelves) { return :climate }
  if not keeps_heavy_low(store, rack, shelves) { return :heavy_low }
  none
}

// The list of locations and the shelves have to agree, in both directions.
fn has_one_location_each(store: Store, plan: Plan) -> Bool {
  plan.locations.size == store.objects.size
    and plan.racks.size == store.racks.size
    and every object, location in plan.locations {
      if location is :shelved(address) { plan.box_at(address)?.object == object } else { true }
    }
    and every rack, shelves in plan.racks {
      every shelf in 0..shelves.size {
        every position, box in shelves[shelf].boxes {
          box.object < plan.locations.size
            and plan.locations[box.object] == :shelved(Address { rack, shelf, position })
        }
      }
    }
}

fn lies_only_with_permission(objects: [Object], shelves: [Shelf]) -> Bool {
  shelves.all(shelf => {
    shelf.boxes.all(box => box.pose.is_upright or objects[box.object].may_lie)
  })
}

fn sits_on_pegs(rack: Rack, shelves: [Shelf]) -> Bool {
  if rack.shelf_count is some(count) and shelves.size > count { return false }
  every level, shelf in shelves {
    rack.has_peg(shelf.peg) and (level == 0 or shelves[level - 1].peg < shelf.peg)
  }
}

fn has_room_to_lift(store: Store, rack: Rack, shelves: [Shelf]) -> Bool {
  every level, shelf in shelves {
    ceiling = if level + 1 < shelves.size {
      rack.peg_height(shelves[level + 1].peg)
    } else {
      rack.height
    }

    every position, box in shelf.boxes {
      extent = store.objects[box.object].extent(box.pose)
      next_left = if position + 1 < shelf.boxes.size {
        shelf.boxes[position + 1].left
      } else {
        rack.width
      }

      box.left >= store.handling.gap
        and box.left + extent.width + store.handling.gap <= next_left
        and extent.depth <= rack.depth
        and rack.surface(shelf.peg) + extent.height + store.handling.clearance <= ceiling
    }
  }
}

pub fn shelf_load(objects: [Object], shelf: Shelf) -> Int {
  shelf.boxes.sum(box => objects[box.object].weight)
}

pub fn rack_load(objects: [Object], rack: Rack, shelves: [Shelf]) -> Int {
  shelves.sum(shelf => rack.shelf_weight + shelf_load(objects, shelf))
}

fn is_within_load_limits(objects: [Object], rack: Rack, shelves: [Shelf]) -> Bool {
  rack_load(objects, rack, shelves) <= rack.rack_limit
    and shelves.all(shelf => shelf_load(objects, shelf) <= rack.shelf_limit)
}

fn has_right_climate(objects: [Object], rack: Rack, shelves: [Shelf]) -> Bool {
  shelves.all(shelf => shelf.boxes.all(box => {
    if objects[box.object].climate is some(needed) { needed == rack.climate } else { true }
  }))
}

// No box outweighs everything on the shelf below it, and no heavy box is above the set height.
fn keeps_heavy_low(store: Store, rack: Rack, shelves: [Shelf]) -> Bool {
  every level, shelf in shelves {
    heaviest = heaviest_box(store.objects, shelf)
    (level == 0 or heaviest <= heaviest_box(store.objects, shelves[level - 1]))
      and (heaviest < store.handling.heavy_weight
        or rack.surface(shelf.peg) <= store.handling.heavy_height)
  }
}

fn heaviest_box(objects: [Object], shelf: Shelf) -> Int {
  var heaviest = 0
  for box in shelf.boxes { heaviest = max(heaviest, objects[box.object].weight) }
  heaviest
}

fn keeps_sets_together(objects: [Object], plan: Plan) -> Bool {
  var first_members = Map<Text, Size>()
  for at, object in objects {
    set = object.set else continue
    first = first_members.get_or_insert(set, at)
    if plan.locations[first].rack() != plan.locations[at].rack() { return false }
  }

  true
}
