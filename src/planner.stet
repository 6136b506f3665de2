// Makes the plan for a store. It places only the new objects, and `base` is always the racks with
// just what's installed. To follow the work, start from `arrange` in planner/climates.stet.
part planner/climates, planner/groups, planner/making_room, planner/placing
part planner/searching, planner/sets, planner/standing

import random
import ./fit
import ./installed
import ./layout { Layout, Spot }
import ./openings { Opening }
import ./plan { Address, Location, Placement, Plan, Shelf }
import ./room { Room }
import ./rules { CheckedPlan }
import ./shelf_row { Bulk, Item }
import ./store { Amount, Extent, Object, Pose, Positive, Rack, Store }

// With no clock and no fresh random numbers, the same store always gets the same plan. What's
// installed has to keep the rules.
pub fn make_plan(take store: Store) -> CheckedPlan uses nothing {
  claim result.store == old store

  groups = find_groups(store)
  layouts = arrange(store, base_layouts(store), storable(groups))
  plan = finish(store, layouts, left_out_of(layouts, groups))
  rules.check(store, plan) catch rule { panic("the planner broke the rule {rule}") }
}

fn base_layouts(store: Store) -> List<Layout> {
  shelves = installed.shelves(store)
  List.filled_by(store.racks.size, at => Layout.of(store, store.racks[at], shelves[at]))
}

fn items_in(layouts: [Layout]) -> List<Item> { layouts.flat_map(layout => layout.items()) }

fn objects_in(layouts: [Layout]) -> Set<Size> { Set.of(items_in(layouts).map(item => item.object)) }

fn left_out_of(layouts: [Layout], groups: [Group]) -> List<Group> {
  placed = objects_in(layouts)
  groups.filter(group => not group.is_among(placed))
}

fn finish(store: Store, layouts: [Layout], unplaced: [Group]) -> Plan {
  racks = layouts.map(layout => layout.shelves())
  var locations = List<Location?>.filled(store.objects.size, none)
  for rack, shelves in racks {
    for shelf in 0..shelves.size {
      for position, box in shelves[shelf].boxes {
        locations[box.object] = :shelved(Address { rack, shelf, position })
      }
    }
  }

  for group in unplaced {
    objects = group.objects()
    if group.home is not none {
      for object in objects { locations[object] = :unplaced(:set_rack_full) }
      continue
    }

    for at, reason in fit.explain(store, objects) { locations[objects[at]] = :unplaced(reason) }
  }

  Plan { racks, locations: locations.map(each => each else panic("every group is placed or kept")) }
}
