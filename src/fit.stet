// Which racks an object or a set could go in if they were empty, and why not if there are none.
import ./plan { Reason }
import ./promises
import ./store { Extent, Handling, Object, Pose, Rack, Store }

pub fn permitted_poses(object: Object) -> List<Pose> {
  claim every pose: Pose { result.has(pose) == (pose.is_upright or object.may_lie) }

  Pose.all.filter(pose => pose.is_upright or object.may_lie)
}

// Whether a box could be lifted in and out if it had the rack to itself.
pub fn fits_inside(rack: Rack, handling: Handling, extent: Extent) -> Bool {
  extent.width + 2 * handling.gap <= rack.width
    and extent.depth <= rack.depth
    and rack.surface(1) + extent.height + handling.clearance <= rack.height
}

fn fits_some_way(rack: Rack, handling: Handling, object: Object, may_lie: Bool) -> Bool {
  Pose.all.any(
    pose => (pose.is_upright or may_lie) and fits_inside(rack, handling, object.extent(pose))
  )
}

fn has_climate_for(rack: Rack, object: Object) -> Bool {
  if object.climate is some(needed) { needed == rack.climate } else { true }
}

fn can_carry(rack: Rack, handling: Handling, object: Object) -> Bool {
  object.weight <= rack.shelf_limit
    and object.weight + rack.shelf_weight <= rack.rack_limit
    and (object.weight < handling.heavy_weight or rack.surface(1) <= handling.heavy_height)
}

fn suits_given_a_shelf(rack: Rack, handling: Handling, object: Object) -> Bool {
  claim result == promises.could_hold_given_a_shelf(handling, rack, object)

  has_climate_for(rack, object)
    and can_carry(rack, handling, object)
    and fits_some_way(rack, handling, object, object.may_lie)
}

fn suits(rack: Rack, handling: Handling, object: Object) -> Bool {
  claim result == promises.could_hold_alone(handling, rack, object)

  rack.shelf_count != 0 and suits_given_a_shelf(rack, handling, object)
}

// Returns the racks that could hold each one of these objects, though perhaps not all at once.
pub fn suitable_racks(store: Store, members: [Size]) -> List<Size> {
  // No rack that could hold them is overlooked.
  claim every at, rack in store.racks {
    result.has(at) == every member in members {
      member < store.objects.size
        and promises.could_hold_alone(store.handling, rack, store.objects[member])
    }
  }

  var suitable = List<Size>()
  for at, rack in store.racks {
    if members.all(member => suits(rack, store.handling, store.objects[member])) {
      suitable.push(at)
    }
  }

  suitable
}

// Returns what keeps the object out of every rack, whatever else is stored.
fn obstacle(store: Store, object: Object) -> Reason? {
  claim (result is not none) == promises.suits_no_rack(store, object)
  claim if result is some(reason) { promises.is_true_obstacle(store, object, reason) }

  if store.racks.any(rack => suits(rack, store.handling, object)) { return none }
  if store.racks.is_empty() { return :no_room }
  racks = store.racks.filter(rack => has_climate_for(rack, object))
  if racks.is_empty() { return :no_climate }
  if racks.any(rack => suits_given_a_shelf(rack, store.handling, object)) { return :no_shelves }
  if racks.any(rack => fits_some_way(rack, store.handling, object, object.may_lie)) {
    return :too_heavy
  }

  if racks.any(rack => fits_some_way(rack, store.handling, object, may_lie: true)) {
    return :must_lie
  }

  :too_large
}

// Returns a reason for each member of a set that wasn't placed, or for one object by itself.
pub fn explain(store: Store, members: [Size]) -> List<Reason> {
  claim result.size == members.size
    and every at, member in members { promises.is_fair_reason(store, members, member, result[at]) }

  obstacles = members.map(member => obstacle(store, store.objects[member]))
  climates = Set.of(members.filter_map(member => store.objects[member].climate))
  shared_reason: Reason = if members.size == 1 {
    :no_room
  } else if climates.size > 1 {
    :set_climates
  } else if obstacles.any(each => each is not none) {
    :set_member
  } else {
    :set_no_room
  }

  obstacles.map(own_reason => own_reason else shared_reason)
}
