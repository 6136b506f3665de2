// Slow searches that try every place, and ask only rules.stet whether it would do. The planner is
// tested against them, so they mustn't use any of its code, however alike the two look.
import ../plan { Address, Placement, Plan, Shelf }
import ../rules { CheckedPlan }
import ../store { Pose, Rack, Store }

fn passes(store: Store, plan: Plan) -> Bool {
  _ = rules.check(store, plan) catch _ { return false }
  true
}

// Whether the plan would keep every rule if its racks had these shelves. A bare one is taken out.
fn passes_with(checked: CheckedPlan, take racks: List<List<Shelf>>) -> Bool {
  var locations = copy checked.plan.locations
  for edit shelves in racks { shelves.retain(shelf => not shelf.boxes.is_empty()) }
  for rack, shelves in racks {
    for shelf in 0..shelves.size {
      for position, each in shelves[shelf].boxes {
        locations[each.object] = :shelved(Address { rack, shelf, position })
      }
    }
  }

  passes(checked.store, Plan { racks, locations })
}

// Returns the shelf with the object at each index, as far left as it can be, whether it fits or
// not.
fn insertions(store: Store, shelf: Shelf, object: Size, pose: Pose) -> List<Shelf> {
  edges = shelf.boxes.map(each => each.left + store.objects[each.object].extent(each.pose).width)
  List.filled_by(shelf.boxes.size + 1, at => {
    left = store.handling.gap + (if at > 0 { edges[at - 1] } else { 0 })
    Shelf {
      ..shelf,
      boxes: shelf.boxes[..at] + [Placement { object, pose, left }] + shelf.boxes[at..],
    }
  })
}

fn has_own_numbers(store: Store, shelf: Shelf) -> Bool {
  Set.of(rules.position_numbers(store.objects, shelf)).size == shelf.boxes.size
}

// Returns the rack's shelves with the object added, in each way that keeps the rules and moves
// nothing.
pub fn ways_to_add(store: Store, rack: Rack, shelves: [Shelf], object: Size) -> List<List<Shelf>> {
  var ways = List<List<Shelf>>()
  for pose in Pose.all {
    for level, shelf in shelves {
      for changed in insertions(store, shelf, object, pose) {
        if not has_own_numbers(store, changed) { continue }
        var trial = copy shelves
        trial[level] = changed
        ways.push(trial)
      }
    }

    boxes: List<Placement> = [Placement { object, pose, left: store.handling.gap }]
    for peg in 1..=rack.height { ways.push(shelves + [Shelf { peg, boxes }]) }
  }

  ways.filter(way => rules.is_safe(store, rack, way))
}

// Tries every pose before and after every box, and on a new top shelf at every peg.
pub fn could_be_added(checked: CheckedPlan, object: Size) -> Bool {
  store = checked.store
  for at, shelves in checked.plan.racks {
    for way in ways_to_add(store, store.racks[at], shelves, object) {
      var racks = copy checked.plan.racks
      racks[at] = way
      if passes_with(checked, racks) { return true }
    }
  }

  false
}

// Tries the box in its own place, before and after every other, and on a new top shelf at every
// peg.
fn could_stand(checked: CheckedPlan, from: Address, pose: Pose) -> Bool {
  store = checked.store
  var racks = copy checked.plan.racks
  racks[from.rack][from.shelf].boxes[from.position].pose = pose
  if passes_with(checked, racks) { return true }

  object = racks[from.rack][from.shelf].boxes.remove(from.position).object
  for at, rack in store.racks {
    left = rack.width - store.handling.gap - store.objects[object].extent(pose).width
    if left < 0 { continue }
    for shelf in 0..racks[at].size {
      for changed in insertions(store, racks[at][shelf], object, pose) {
        var trial = copy racks
        trial[at][shelf] = changed
        if passes_with(checked, trial) { return true }
      }
    }

    for peg in 1..=rack.height {
      var trial = copy racks
      trial[at].push(Shelf { peg, boxes: [Placement { object, pose, left }] })
      if passes_with(checked, trial) { return true }
    }
  }

  false
}

pub fn expect_no_new_box_could_stand(checked: CheckedPlan) {
  for at, location in checked.plan.locations {
    if not checked.store.objects[at].is_new() { continue }
    :shelved(address) = location else continue
    if checked.plan.box_at(address) is some(placed) and not placed.pose.is_upright {
      expect not could_stand(checked, address, :upright)
      expect not could_stand(checked, address, :turned)
    }
  }
}

// Returns whether a new box outside a set could move to an earlier opening on its shelf.
fn could_move_left(checked: CheckedPlan, from: Address) -> Bool {
  var racks = copy checked.plan.racks
  moved = racks[from.rack][from.shelf].boxes.remove(from.position)
  trials = insertions(checked.store, racks[from.rack][from.shelf], moved.object, moved.pose)
  for changed in trials[..from.position] {
    racks[from.rack][from.shelf] = changed
    if passes_with(checked, racks) { return true }
  }

  false
}

pub fn expect_new_boxes_to_be_leftmost(checked: CheckedPlan) {
  for at, object in checked.store.objects {
    :shelved(address) = checked.plan.locations[at] else continue
    if not object.is_new() { continue }
    shelf = checked.plan.racks[address.rack][address.shelf]
    placed = shelf.boxes[address.position]
    expect insertions(
      checked.store, shelf, at, placed.pose,
    )[address.position].boxes[address.position] == placed
    if object.set is none { expect not could_move_left(checked, address) }
  }
}

// Takes out each new `any` box that an empty rack could hold, and tries each unplaced object in
// every place in the rack that it has left.
pub fn expect_no_any_box_in_the_way(checked: CheckedPlan) {
  store = checked.store
  racks = checked.plan.racks
  for at, object in store.objects {
    :shelved(from) = checked.plan.locations[at] else continue
    if not object.is_new() or object.climate is not none or object.set is not none { continue }
    could_move = any spare, rack in store.racks {
      racks[spare].is_empty() and not ways_to_add(store, rack, [], at).is_empty()
    }

    if not could_move { continue }
    var shelves = copy racks[from.rack]
    _ = shelves[from.shelf].boxes.remove(from.position)
    held = shelves.filter(shelf => not shelf.boxes.is_empty())
    for other, location in checked.plan.locations {
      if location is :shelved(_) or store.objects[other].set is not none { continue }
      expect ways_to_add(store, store.racks[from.rack], shelves, other).is_empty()
      expect ways_to_add(store, store.racks[from.rack], held, other).is_empty()
    }
  }
}

// The height from a shelf's peg to the lowest peg that clears a box of this height.
pub fn height_to_clear(store: Store, rack: Rack, height: Int) -> Int {
  var rise = 0
  while rise < rack.shelf_thickness + height + store.handling.clearance { rise += rack.peg_spacing }

  rise
}

// Gives each of these objects a shelf, from the bottom up, on the lowest peg that clears the last.
fn stack(store: Store, objects: [Size], poses: [Pose]) -> List<Shelf> {
  rack = store.racks[0]
  var shelves = List<Shelf>(), peg = 1
  for object in objects {
    pose = poses[object]
    shelves.push(Shelf { peg, boxes: [Placement { object, pose, left: store.handling.gap }] })
    peg += height_to_clear(store, rack, store.objects[object].extent(pose).height)
      / rack.peg_spacing
  }

  shelves
}

fn orders_of(count: Size) -> List<List<Size>> {
  if count == 0 { return [[]] }
  last: Size = count - 1
  orders_of(last).flat_map(order => List.filled_by(count, at => order[..at] + [last] + order[at..]))
}

// Whether the first rack takes all the objects in these poses, one above another in some order.
pub fn could_be_stacked(store: Store, poses: [Pose]) -> Bool {
  orders_of(poses.size)
    .any(order => rules.is_safe(store, store.racks[0], stack(store, order, poses)))
}
