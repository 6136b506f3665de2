// What a checked plan is proved to mean for the people who install it. The check in rules.stet
// looks only at neighbours, for speed. These speak of every pair, and use none of its helpers.
// After them comes what the growing room and the reasons for unplaced objects are proved to mean.
import ./plan { Address, Placement, Plan, Reason, Shelf }
import ./room { Room }
import ./store { Handling, Object, Pose, Rack, Site, Store }

pub spec fn names_real_objects(objects: [Object], shelves: [Shelf]) -> Bool {
  every shelf in shelves {
    every box in shelf.boxes { box.object < objects.size }
  }
}

pub spec fn stands_at(plan: Plan, object: Int, at: Address) -> Bool {
  at.rack < plan.racks.size
    and at.shelf < plan.racks[at.rack].size
    and at.position < plan.racks[at.rack][at.shelf].boxes.size
    and plan.racks[at.rack][at.shelf].boxes[at.position].object == object
}

pub spec fn boxes_are_listed(plan: Plan, rack: Size, shelf: Size) -> Bool {
  rack < plan.racks.size
    and shelf < plan.racks[rack].size
    and every position, box in plan.racks[rack][shelf].boxes {
      box.object < plan.locations.size
        and plan.locations[box.object] is :shelved(at)
        and at.rack == rack
        and at.shelf == shelf
        and at.position == position
    }
}

// An object stands where it's listed and nowhere else, so one that's unplaced is on no shelf.
pub spec fn each_object_is_where_listed(store: Store, plan: Plan) -> Bool {
  plan.locations.size == store.objects.size and every object, location in plan.locations {
    every at: Address { stands_at(plan, object, at) == (location == :shelved(at)) }
  }
}

// The members of a set that are placed are in one rack, and its new ones are all placed or none is.
pub spec fn no_set_is_split(objects: [Object], plan: Plan) -> Bool {
  plan.locations.size == objects.size and every a in 0..objects.size {
    every b in 0..objects.size {
      are_placed = plan.locations[a].rack() is not none and plan.locations[b].rack() is not none
      are_alike = (objects[a].installed is none) == (objects[b].installed is none)
      if objects[a].set is not none and objects[a].set == objects[b].set {
        if are_placed or are_alike { plan.locations[a].rack() == plan.locations[b].rack() }
      }
    }
  }
}

pub spec fn is_at_site(plan: Plan, object: Int, site: Site) -> Bool {
  0 <= object < plan.locations.size
    and plan.locations[object] is :shelved(at)
    and stands_at(plan, object, at)
    and at.rack == site.rack
    and plan.racks[at.rack][at.shelf].peg == site.peg
    and plan.racks[at.rack][at.shelf].boxes[at.position].left == site.left
    and plan.racks[at.rack][at.shelf].boxes[at.position].pose == site.pose
}

pub spec fn no_installed_box_has_moved(objects: [Object], plan: Plan) -> Bool {
  every at, object in objects {
    if object.installed is some(site) { is_at_site(plan, at, site) }
  }
}

pub spec fn is_installed(objects: [Object], box: Placement) -> Bool {
  box.object < objects.size and objects[box.object].installed is not none
}

pub spec fn has_installed_box(objects: [Object], shelf: Shelf) -> Bool {
  any box in shelf.boxes { is_installed(objects, box) }
}

// No new shelf is under an installed one.
pub spec fn new_shelves_are_on_top(objects: [Object], shelves: [Shelf]) -> Bool {
  every level, shelf in shelves {
    if has_installed_box(objects, shelf) {
      every below in 0..level { has_installed_box(objects, shelves[below]) }
    }
  }
}

// An installed box keeps its number. A new one's is one more than that of the box on its left,
// or 1.
pub spec fn position_number(objects: [Object], shelf: Shelf, position: Int) -> Int {
  if not 0 <= position < shelf.boxes.size { return 0 }
  object = shelf.boxes[position].object
  if object < objects.size and objects[object].installed is some(site) { return site.position }
  position_number(objects, shelf, position - 1) + 1
}

// The numbers rise from the left, so no two boxes on a shelf have the same one.
pub spec fn each_box_has_its_own_number(objects: [Object], shelf: Shelf) -> Bool {
  every position in 0..shelf.boxes.size {
    every beside in 0..position {
      position_number(objects, shelf, beside) < position_number(objects, shelf, position)
    }
  }
}

pub spec fn only_adds(objects: [Object], plan: Plan) -> Bool {
  no_installed_box_has_moved(objects, plan) and every shelves in plan.racks {
    new_shelves_are_on_top(objects, shelves)
      and every shelf in shelves { each_box_has_its_own_number(objects, shelf) }
  }
}

pub spec fn underside(rack: Rack, shelf: Shelf) -> Int {
  rack.first_peg + (shelf.peg - 1) * rack.peg_spacing
}

pub spec fn shelves_are_on_real_pegs(rack: Rack, shelves: [Shelf]) -> Bool {
  if rack.shelf_count is some(count) and shelves.size > count { return false }
  every level, shelf in shelves {
    underside(rack, shelf) < rack.height
      and (if rack.peg_count is some(count) { shelf.peg <= count })
      and every below in 0..level { shelves[below].peg < shelf.peg }
  }
}

pub spec fn no_object_is_mistreated(objects: [Object], rack: Rack, shelves: [Shelf]) -> Bool {
  every shelf in shelves {
    every box in shelf.boxes {
      box.object < objects.size
        and (objects[box.object].may_lie or box.pose is :upright | :turned)
        and (objects[box.object].climate is none or objects[box.object].climate == rack.climate)
    }
  }
}

// Nothing is in the clearance over a box or in the gaps beside it, and it doesn't stick out.
pub spec fn can_be_lifted_out(
  store: Store,
  rack: Rack,
  shelves: [Shelf],
  level: Int,
  position: Int,
) -> Bool {
  if not (0 <= level < shelves.size and 0 <= position < shelves[level].boxes.size) { return false }
  boxes = shelves[level].boxes
  box = boxes[position]
  if box.object >= store.objects.size { return false }
  extent = store.objects[box.object].extent(box.pose)
  top = underside(rack, shelves[level])
    + rack.shelf_thickness
    + extent.height
    + store.handling.clearance
  right = box.left + extent.width + store.handling.gap
  store.handling.gap <= box.left
    and right <= rack.width
    and top <= rack.height
    and extent.depth <= rack.depth
    and every above in level + 1..shelves.size { top <= underside(rack, shelves[above]) }
    and every beside in position + 1..boxes.size { right <= boxes[beside].left }
}

pub spec fn every_box_can_be_lifted_out(store: Store, rack: Rack, shelves: [Shelf]) -> Bool {
  every level, shelf in shelves {
    every position in 0..shelf.boxes.size {
      can_be_lifted_out(store, rack, shelves, level, position)
    }
  }
}

pub spec fn grams(objects: [Object], box: Placement) -> Int {
  if box.object < objects.size { objects[box.object].weight } else { 0 }
}

pub spec fn grams_on(objects: [Object], shelf: Shelf) -> Int {
  shelf.boxes.sum(box => grams(objects, box))
}

pub spec fn grams_in(objects: [Object], rack: Rack, shelves: [Shelf]) -> Int {
  shelves.sum(shelf => rack.shelf_weight + grams_on(objects, shelf))
}

pub spec fn nothing_is_overloaded(objects: [Object], rack: Rack, shelves: [Shelf]) -> Bool {
  grams_in(objects, rack, shelves) <= rack.rack_limit
    and every shelf in shelves { grams_on(objects, shelf) <= rack.shelf_limit }
}

pub spec fn has_box_of(objects: [Object], shelf: Shelf, weight: Int) -> Bool {
  weight <= 0 or any box in shelf.boxes { grams(objects, box) >= weight }
}

// Nobody lifts a heavy box from above the set height, and each shelf under a new box has one that
// weighs at least as much.
pub spec fn shelf_is_low_enough(store: Store, rack: Rack, shelves: [Shelf], level: Int) -> Bool {
  0 <= level < shelves.size and every box in shelves[level].boxes {
    weight = grams(store.objects, box)
    surface = underside(rack, shelves[level]) + rack.shelf_thickness
    (weight < store.handling.heavy_weight or surface <= store.handling.heavy_height)
      and (is_installed(store.objects, box)
        or every below in 0..level { has_box_of(store.objects, shelves[below], weight) })
  }
}

pub spec fn heavy_things_are_low(store: Store, rack: Rack, shelves: [Shelf]) -> Bool {
  every level in 0..shelves.size { shelf_is_low_enough(store, rack, shelves, level) }
}

pub spec fn rack_is_safe(store: Store, rack: Rack, shelves: [Shelf]) -> Bool {
  names_real_objects(store.objects, shelves)
    and shelves_are_on_real_pegs(rack, shelves)
    and no_object_is_mistreated(store.objects, rack, shelves)
    and every_box_can_be_lifted_out(store, rack, shelves)
    and nothing_is_overloaded(store.objects, rack, shelves)
    and heavy_things_are_low(store, rack, shelves)
}

pub spec fn keeps_every_rule(store: Store, plan: Plan) -> Bool {
  each_object_is_where_listed(store, plan)
    and no_set_is_split(store.objects, plan)
    and only_adds(store.objects, plan)
    and plan.racks.size == store.racks.size
    and every at, rack in store.racks { rack_is_safe(store, rack, plan.racks[at]) }
}

// Whether a new box could stand at the right-hand end of a shelf, with nothing moved. The rule on
// heavy boxes is left out, since the weight may be that of several light ones.
pub spec fn shelf_could_take(
  store: Store,
  rack: Rack,
  shelves: [Shelf],
  level: Int,
  extra: Room,
) -> Bool {
  if not 0 <= level < shelves.size { return false }
  shelf = shelves[level]
  left = rack.width - store.handling.gap - extra.width
  top = underside(rack, shelf) + rack.shelf_thickness + extra.height + store.handling.clearance
  store.handling.gap <= left
    and top <= rack.height
    and grams_on(store.objects, shelf) + extra.load <= rack.shelf_limit
    and grams_in(store.objects, rack, shelves) + extra.load <= rack.rack_limit
    and every above in level + 1..shelves.size { top <= underside(rack, shelves[above]) }
    and every box in shelf.boxes {
      box.object < store.objects.size
        and box.left + store.objects[box.object].extent(box.pose).width + store.handling.gap <= left
    }
}

// Whether a shelf at this height would be above this one, and outside its boxes' clearance.
pub spec fn is_clear_of(store: Store, rack: Rack, shelf: Shelf, height: Int) -> Bool {
  underside(rack, shelf) < height and every box in shelf.boxes {
    box.object < store.objects.size
      and underside(rack, shelf)
          + rack.shelf_thickness
          + store.objects[box.object].extent(box.pose).height
          + store.handling.clearance
        <= height
  }
}

// Whether another shelf could go on this peg, over all the others, with a new box on it.
pub spec fn new_shelf_could_take(
  store: Store,
  rack: Rack,
  shelves: [Shelf],
  peg: Int,
  extra: Room,
) -> Bool {
  height = rack.first_peg + (peg - 1) * rack.peg_spacing
  peg >= 1
    and (if rack.peg_count is some(count) { peg <= count })
    and (if rack.shelf_count is some(count) { shelves.size < count })
    and extra.width + 2 * store.handling.gap <= rack.width
    and height + rack.shelf_thickness + extra.height + store.handling.clearance <= rack.height
    and extra.load <= rack.shelf_limit
    and grams_in(store.objects, rack, shelves) + rack.shelf_weight + extra.load <= rack.rack_limit
    and every shelf in shelves { is_clear_of(store, rack, shelf, height) }
}

pub spec fn offers_climate(rack: Rack, object: Object) -> Bool {
  object.climate is none or object.climate == rack.climate
}

// Whether the box could be lifted in and out of the empty rack, on a shelf at its lowest peg.
pub spec fn fits_alone(handling: Handling, rack: Rack, object: Object, pose: Pose) -> Bool {
  extent = object.extent(pose)
  handling.gap + extent.width + handling.gap <= rack.width
    and extent.depth <= rack.depth
    and rack.first_peg + rack.shelf_thickness + extent.height + handling.clearance <= rack.height
}

pub spec fn fits_standing(handling: Handling, rack: Rack, object: Object) -> Bool {
  fits_alone(handling, rack, object, :upright) or fits_alone(handling, rack, object, :turned)
}

pub spec fn fits_lying(handling: Handling, rack: Rack, object: Object) -> Bool {
  fits_alone(handling, rack, object, :on_side)
    or fits_alone(handling, rack, object, :on_side_turned)
    or fits_alone(handling, rack, object, :on_back)
    or fits_alone(handling, rack, object, :on_back_turned)
}

pub spec fn fits_as_permitted(handling: Handling, rack: Rack, object: Object) -> Bool {
  offers_climate(rack, object)
    and (fits_standing(handling, rack, object)
      or (object.may_lie and fits_lying(handling, rack, object)))
}

// Whether the rack has the climate, the size and the strength for this object by itself.
pub spec fn could_hold_given_a_shelf(handling: Handling, rack: Rack, object: Object) -> Bool {
  is_too_high = rack.first_peg + rack.shelf_thickness > handling.heavy_height
  fits_as_permitted(handling, rack, object)
    and object.weight <= min(rack.shelf_limit, rack.rack_limit - rack.shelf_weight)
    and not (object.weight >= handling.heavy_weight and is_too_high)
}

pub spec fn could_hold_alone(handling: Handling, rack: Rack, object: Object) -> Bool {
  could_hold_given_a_shelf(handling, rack, object) and rack.shelf_count != 0
}

// One shelf on the lowest peg, with one box on it.
pub spec fn lone_box(store: Store, object: Size, pose: Pose) -> List<Shelf> {
  [Shelf { peg: 1, boxes: [Placement { object, pose, left: store.handling.gap }] }]
}

// `could_hold_alone` overlooks none of the rules for a rack, and adds none.
pub proof fn holding_alone_keeps_the_rules(store: Store, rack: Rack, object: Size) {
  require object < store.objects.size
  claim could_hold_alone(store.handling, rack, store.objects[object])
    == any pose: Pose { rack_is_safe(store, rack, lone_box(store, object, pose)) }

  lone_box_is_safe(store, rack, object, :upright)
  lone_box_is_safe(store, rack, object, :turned)
  lone_box_is_safe(store, rack, object, :on_side)
  lone_box_is_safe(store, rack, object, :on_side_turned)
  lone_box_is_safe(store, rack, object, :on_back)
  lone_box_is_safe(store, rack, object, :on_back_turned)
}

proof fn lone_box_is_safe(store: Store, rack: Rack, object: Size, pose: Pose) {
  require object < store.objects.size
  claim if could_hold_alone(store.handling, rack, store.objects[object])
      and fits_alone(store.handling, rack, store.objects[object], pose)
      and (pose.is_upright or store.objects[object].may_lie) {
    rack_is_safe(store, rack, lone_box(store, object, pose))
  }
}

pub spec fn suits_no_rack(store: Store, object: Object) -> Bool {
  every rack in store.racks { not could_hold_alone(store.handling, rack, object) }
}

// Whether this reason is true of an object, whatever else is stored.
pub spec fn is_true_obstacle(store: Store, object: Object, reason: Reason) -> Bool {
  handling = store.handling
  match reason {
    :no_climate => object.climate is not none
      and every rack in store.racks { not offers_climate(rack, object) }
    :too_large => every rack in store.racks {
      not offers_climate(rack, object)
        or not (fits_standing(handling, rack, object) or fits_lying(handling, rack, object))
    }
    :must_lie => not object.may_lie
      and (every rack in store.racks { not fits_as_permitted(handling, rack, object) })
      and any rack in store.racks {
        offers_climate(rack, object) and fits_lying(handling, rack, object)
      }
    :too_heavy => (every rack in store.racks {
      not could_hold_given_a_shelf(handling, rack, object)
    }) and any rack in store.racks { fits_as_permitted(handling, rack, object) }
    :no_shelves => suits_no_rack(store, object)
      and any rack in store.racks { could_hold_given_a_shelf(handling, rack, object) }
    :no_room => store.racks.size == 0
    :set_member | :set_climates | :set_no_room | :set_rack_full => false
  }
}

// Whether this is a fair reason to give one of these objects, which were left out together. It
// doesn't say that they couldn't have been fitted in.
pub spec fn is_fair_reason(store: Store, members: [Size], member: Size, reason: Reason) -> Bool {
  objects = store.objects
  if member >= objects.size or any each in members { each >= objects.size } { return false }
  if suits_no_rack(store, objects[member]) {
    return is_true_obstacle(store, objects[member], reason)
  }

  match reason {
    :no_room => members.size == 1
    :set_member => any other in members { suits_no_rack(store, objects[other]) }
    :set_climates => any a in members {
      any b in members {
        objects[a].climate is not none
          and objects[b].climate is not none
          and objects[a].climate != objects[b].climate
      }
    }
    :set_no_room => members.size > 1
      and every other in members { not suits_no_rack(store, objects[other]) }
    :no_climate | :too_large | :must_lie | :too_heavy | :no_shelves | :set_rack_full => false
  }
}
