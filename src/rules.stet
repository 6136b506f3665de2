// The rules in NOTES.md, as a check on a finished plan. The planner may search however it likes,
// since only a plan that passes can be printed. Keep this apart from the planner's own arithmetic.
import ./plan { Address, Placement, Plan, Shelf }
import ./promises
import ./store { Object, Rack, Site, Store }

pub type Rule =
  | one_location
  | permission_to_lie
  | on_pegs
  | room_to_lift
  | load_limits
  | climate
  | sets_together
  | heavy_low
  | installed_stay
  | new_shelves_on_top
  | own_numbers

pub type CheckedPlan { pub readonly store: Store, pub readonly plan: Plan }
  claim promises.each_object_is_where_listed(@store, @plan)
  claim promises.no_set_is_split(@store.objects, @plan)
  claim promises.only_adds(@store.objects, @plan)
  claim @plan.racks.size == @store.racks.size
    and every at, rack in @store.racks { promises.rack_is_safe(@store, rack, @plan.racks[at]) }

// Fails with the first rule that the plan breaks.
pub fn check(take store: Store, take plan: Plan) -> CheckedPlan {
  claim if succeeds { result.store == old store and result.plan == old plan }

  // The check is no stricter than the rules, so it never stops a plan that keeps them.
  claim if promises.keeps_every_rule(old store, old plan) { succeeds }

  // This has to be first, since the others look up the objects that the plan names.
  if not has_one_location_each(store, plan) { fail Rule.one_location }
  for at, rack in store.racks {
    if broken_rule(store, rack, plan.racks[at]) is some(rule) { fail rule }
  }

  if not keeps_sets_together(store.objects, plan) { fail Rule.sets_together }
  if not keeps_installed_boxes(store.objects, plan) { fail Rule.installed_stay }
  for shelves in plan.racks {
    if not has_new_shelves_on_top(store.objects, shelves) { fail Rule.new_shelves_on_top }
    for shelf in shelves {
      if not has_rising_numbers(store.objects, shelf) { fail Rule.own_numbers }
    }
  }

  CheckedPlan { store, plan }
}

// Whether one rack's shelves keep all the rules that are about a single rack.
pub fn is_safe(store: Store, rack: Rack, shelves: [Shelf]) -> Bool {
  claim result == promises.rack_is_safe(store, rack, shelves)

  shelves.all(shelf => shelf.boxes.all(box => box.object < store.objects.size))
    and broken_rule(store, rack, shelves) is none
}

fn broken_rule(store: Store, rack: Rack, shelves: [Shelf]) -> Rule? {
  proved require promises.names_real_objects(store.objects, shelves)
  claim (result is none) == promises.rack_is_safe(store, rack, shelves)

  if not lies_only_with_permission(store.objects, shelves) { return :permission_to_lie }
  if not sits_on_pegs(rack, shelves) { return :on_pegs }
  if not has_room_to_lift(store, rack, shelves) { return :room_to_lift }
  if not is_within_load_limits(store.objects, rack, shelves) { return :load_limits }
  if not has_right_climate(store.objects, rack, shelves) { return :climate }
  if not keeps_heavy_low(store, rack, shelves) { return :heavy_low }
  none
}

// The list of locations and the shelves have to agree, in both directions.
fn has_one_location_each(store: Store, plan: Plan) -> Bool {
  claim result
    == (promises.each_object_is_where_listed(store, plan)
      and plan.racks.size == store.racks.size
      and every shelves in plan.racks { promises.names_real_objects(store.objects, shelves) })

  prove every rack in 0..plan.racks.size {
    every shelf in 0..plan.racks[rack].size {
      if promises.each_object_is_where_listed(store, plan)
          and promises.names_real_objects(store.objects, plan.racks[rack]) {
        promises.boxes_are_listed(plan, rack, shelf)
      }
    }
  } by {
    shelf_is_listed(store, plan, rack, shelf)
  }

  plan.locations.size == store.objects.size
    and plan.racks.size == store.racks.size
    and every object, location in plan.locations {
      if location is :shelved(address) { plan.box_at(address)?.object == object } else { true }
    }
    and every rack in 0..plan.racks.size { is_rack_listed(plan, rack) }
}

// If every object stands only where it's listed, then each box on a shelf is listed there.
proof fn shelf_is_listed(store: Store, plan: Plan, rack: Size, shelf: Size) {
  require rack < plan.racks.size and shelf < plan.racks[rack].size
  claim if promises.each_object_is_where_listed(store, plan)
      and promises.names_real_objects(store.objects, plan.racks[rack]) {
    promises.boxes_are_listed(plan, rack, shelf)
  }

  prove every position, box in plan.racks[rack][shelf].boxes {
    promises.stands_at(plan, box.object, Address { rack, shelf, position })
  }
}

fn is_rack_listed(plan: Plan, rack: Size) -> Bool {
  require rack < plan.racks.size
  claim result
    == every shelf in 0..plan.racks[rack].size { promises.boxes_are_listed(plan, rack, shelf) }

  every shelf in 0..plan.racks[rack].size { is_shelf_listed(plan, rack, shelf) }
}

fn is_shelf_listed(plan: Plan, rack: Size, shelf: Size) -> Bool {
  require rack < plan.racks.size and shelf < plan.racks[rack].size
  claim result == promises.boxes_are_listed(plan, rack, shelf)

  every position, box in plan.racks[rack][shelf].boxes {
    box.object < plan.locations.size
      and plan.locations[box.object] == :shelved(Address { rack, shelf, position })
  }
}

fn lies_only_with_permission(objects: [Object], shelves: [Shelf]) -> Bool {
  shelves.all(shelf => {
    shelf.boxes.all(box => box.pose.is_upright or objects[box.object].may_lie)
  })
}

fn sits_on_pegs(rack: Rack, shelves: [Shelf]) -> Bool {
  claim result == promises.shelves_are_on_real_pegs(rack, shelves)

  if rack.shelf_count is some(count) and shelves.size > count { return false }
  every level, shelf in shelves {
    rack.has_peg(shelf.peg) and (level == 0 or shelves[level - 1].peg < shelf.peg)
  }
}

fn has_room_to_lift(store: Store, rack: Rack, shelves: [Shelf]) -> Bool {
  proved require promises.shelves_are_on_real_pegs(rack, shelves)
  claim result == promises.every_box_can_be_lifted_out(store, rack, shelves)

  for level in 0..shelves.size {
    if not shelf_has_room(store, rack, shelves, level) { return false }
  }

  true
}

// Returns the height of the next shelf's underside, or of the top of the rack.
fn ceiling(rack: Rack, shelves: [Shelf], level: Size) -> Int {
  if level + 1 < shelves.size { rack.peg_height(shelves[level + 1].peg) } else { rack.height }
}

fn shelf_has_room(store: Store, rack: Rack, shelves: [Shelf], level: Size) -> Bool {
  require level < shelves.size
  proved require promises.shelves_are_on_real_pegs(rack, shelves)
  claim result == every position in 0..shelves[level].boxes.size {
    promises.can_be_lifted_out(store, rack, shelves, level, position)
  }

  boxes = shelves[level].boxes
  top = ceiling(rack, shelves, level)
  var next_left: Int = rack.width
  for position, box in reverse boxes {
    // A box that clears its neighbour clears every box to its right.
    invariant every done in position..boxes.size { next_left <= boxes[done].left }

    extent = store.objects[box.object].extent(box.pose)
    if box.left < store.handling.gap or box.left + extent.width + store.handling.gap > next_left {
      return false
    }

    if extent.depth > rack.depth { return false }
    if rack.surface(shelves[level].peg) + extent.height + store.handling.clearance > top {
      return false
    }

    next_left = box.left
  }

  true
}

pub fn shelf_load(objects: [Object], shelf: Shelf) -> Int {
  claim result == promises.grams_on(objects, shelf)

  shelf.boxes.sum(box => objects[box.object].weight)
}

pub fn rack_load(objects: [Object], rack: Rack, shelves: [Shelf]) -> Int {
  claim result == promises.grams_in(objects, rack, shelves)

  shelves.sum(shelf => rack.shelf_weight + shelf_load(objects, shelf))
}

fn is_within_load_limits(objects: [Object], rack: Rack, shelves: [Shelf]) -> Bool {
  claim result == promises.nothing_is_overloaded(objects, rack, shelves)

  rack_load(objects, rack, shelves) <= rack.rack_limit
    and shelves.all(shelf => shelf_load(objects, shelf) <= rack.shelf_limit)
}

fn has_right_climate(objects: [Object], rack: Rack, shelves: [Shelf]) -> Bool {
  shelves.all(shelf => shelf.boxes.all(box => {
    if objects[box.object].climate is some(needed) { needed == rack.climate } else { true }
  }))
}

// No new box outweighs everything on a shelf below it, and no heavy box is above the set height.
fn keeps_heavy_low(store: Store, rack: Rack, shelves: [Shelf]) -> Bool {
  claim result == promises.heavy_things_are_low(store, rack, shelves)

  var limit = Int.max_value()
  for level, shelf in shelves {
    invariant every below in 0..level { promises.has_box_of(store.objects, shelves[below], limit) }
    invariant limit == Int.max_value() or any below in 0..level {
      not promises.has_box_of(store.objects, shelves[below], limit + 1)
    }

    heaviest = heaviest_box(store.objects, shelf)
    is_high = rack.surface(shelf.peg) > store.handling.heavy_height
    if is_high and heaviest >= store.handling.heavy_weight { return false }
    for box in shelf.boxes {
      object = store.objects[box.object]
      if object.is_new() and object.weight > limit { return false }
    }

    limit = min(limit, heaviest)
  }

  true
}

pub fn heaviest_box(objects: [Object], shelf: Shelf) -> Int {
  claim every box in shelf.boxes { promises.grams(objects, box) <= result }
  claim promises.has_box_of(objects, shelf, result)

  var heaviest = 0
  for box in shelf.boxes { heaviest = max(heaviest, objects[box.object].weight) }
  heaviest
}

fn keeps_sets_together(objects: [Object], plan: Plan) -> Bool {
  proved require plan.locations.size == objects.size
  claim result == promises.no_set_is_split(objects, plan)

  // A set's new members go by one key, and its installed ones by another.
  var racks_of_parts = Map<(Text, Bool), Size?>(), racks_of_sets = Map<Text, Size>()
  for at, object in objects {
    invariant every done in 0..at {
      if objects[done].set is some(set) {
        racks_of_parts.has((set, objects[done].is_new()))
          and racks_of_parts[(set, objects[done].is_new())] == plan.locations[done].rack()
          and if plan.locations[done].rack() is some(rack) {
            racks_of_sets.has(set) and racks_of_sets[set] == rack
          }
      }
    }

    invariant every part, rack in racks_of_parts {
      any done in 0..at {
        objects[done].set == part.0
          and objects[done].is_new() == part.1
          and plan.locations[done].rack() == rack
      }
    }

    invariant every set, rack in racks_of_sets {
      any done in 0..at {
        objects[done].set == set and plan.locations[done].rack() == rack
      }
    }

    set = object.set else continue
    rack = plan.locations[at].rack()
    if racks_of_parts.get_or_insert((set, object.is_new()), rack) != rack { return false }
    if rack is some(used) and racks_of_sets.get_or_insert(set, used) != used { return false }
  }

  true
}

fn keeps_installed_boxes(objects: [Object], plan: Plan) -> Bool {
  proved require plan.locations.size == objects.size
  claim result == promises.no_installed_box_has_moved(objects, plan)

  every at, object in objects {
    if object.installed is some(site) { is_at_site(plan, at, site) } else { true }
  }
}

fn is_at_site(plan: Plan, object: Size, site: Site) -> Bool {
  require object < plan.locations.size
  claim result == promises.is_at_site(plan, object, site)

  :shelved(address) = plan.locations[object] else return false
  plan.box_at(address) == Placement { object, pose: site.pose, left: site.left }
    and address.rack == site.rack
    and plan.racks[address.rack][address.shelf].peg == site.peg
}

fn has_new_shelves_on_top(objects: [Object], shelves: [Shelf]) -> Bool {
  proved require promises.names_real_objects(objects, shelves)
  claim result == promises.new_shelves_are_on_top(objects, shelves)

  var is_above_new_shelf = false
  for level, shelf in shelves {
    invariant is_above_new_shelf
      == any below in 0..level { not promises.has_installed_box(objects, shelves[below]) }

    is_new = shelf.is_new(objects)
    if is_above_new_shelf and not is_new { return false }
    is_above_new_shelf = is_new
  }

  true
}

// Returns the number in each box's location, from the left.
pub fn position_numbers(objects: [Object], shelf: Shelf) -> List<Int> {
  claim result.size == shelf.boxes.size
    and every at, number in result { number == promises.position_number(objects, shelf, at) }

  var numbers = List<Int>()
  for box in shelf.boxes {
    next = (numbers.last() else 0) + 1
    numbers.push(if objects[box.object].installed is some(site) { site.position } else { next })
  }

  numbers
}

fn has_rising_numbers(objects: [Object], shelf: Shelf) -> Bool {
  claim result == promises.each_box_has_its_own_number(objects, shelf)

  numbers = position_numbers(objects, shelf)
  for at in 1..numbers.size {
    if numbers[at - 1] >= numbers[at] { return false }
  }

  true
}
