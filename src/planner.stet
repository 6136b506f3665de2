// The search for a plan. It places the hardest things first and then goes from tall to short, so
// each shelf is started by its tallest box and filled with those that are closest in height.
import ./fit
import ./layout { Item, Layout, Spot }
import ./plan { Address, Location, Plan }
import ./rules { CheckedPlan }
import ./store { Object, Pose, Store }

// An object, with the poses to try for it, best first.
type Member { object: Size, poses: List<Pose> }

// A set, or an object that isn't in one. It's placed whole or not at all.
type Group { members: List<Member>, racks: Frozen<List<Size>> }

pub fn make_plan(take store: Store) -> CheckedPlan {
  plan = search(store)
  rules.check(store, plan) catch rule { panic("the planner broke the rule {rule}") }
}

fn search(store: Store) -> Plan {
  var groups = find_groups(store)
  groups.sort_by(group => priority(store, group))
  var layouts = store.racks.map(rack => Layout(rack, store.handling))
  groups.retain(group => not place(store, edit layouts, group))
  finish(store, layouts, groups)
}

fn find_groups(store: Store) -> List<Group> {
  var lists = List<List<Size>>(), list_of_set = Map<Text, Size>()
  for at, object in store.objects {
    list = if object.set is some(set) {
      list_of_set.get_or_insert(set, lists.size)
    } else {
      lists.size
    }

    if list == lists.size { lists.push([]) }
    lists[list].push(at)
  }

  // Thousands of groups can have the same racks, so they share one list of them.
  var shared_racks = Map<List<Size>, Frozen<List<Size>>>()
  lists.map(objects => {
    racks = fit.suitable_racks(store, objects)
    var members =
      objects.map(object => Member { object, poses: ranked_poses(store.objects[object]) })
    members.sort_by(member => bulk_order(store, [member]))
    Group { members, racks: shared_racks.get_or_insert_by(racks, () => Frozen.of(racks)) }
  })
}

fn ranked_poses(object: Object) -> List<Pose> {
  poses = fit.permitted_poses(object).filter(pose => pose.is_upright)
  poses.sorted_by(pose => object.extent(pose).width)
}

// The smallest goes first. Groups with the fewest racks to choose from have first call on them.
// Then come sets that need several shelves, while there are still racks with that much room.
fn priority(store: Store, group: Group) -> (Int, Int, BulkOrder) {
  order = bulk_order(store, group.members)
  run = -order.2 + (group.members.size + 1) * store.handling.gap
  needs_shelves = group.members.size > 1 and group.racks.all(rack => store.racks[rack].width < run)
  (group.racks.size, if needs_shelves { -run } else { 0 }, order)
}

// Sorts heavy before light, then tall before short, and then wide before narrow.
type BulkOrder = (Bool, Int, Int)

fn bulk_order(store: Store, members: [Member]) -> BulkOrder {
  var heaviest = 0, tallest = 0, width = 0
  for member in members {
    object = store.objects[member.object]
    extent = object.extent(member.poses[0])
    heaviest = max(heaviest, object.weight)
    tallest = max(tallest, extent.height)
    width += extent.width
  }

  (heaviest < store.handling.heavy_weight, -tallest, -width)
}

fn place(store: Store, edit layouts: [Layout], group: Group) -> Bool {
  place_on_one_shelf(store, edit layouts, group)
    or (group.members.size > 1 and place_in_one_rack(store, edit layouts, group))
}

// Returns the member in its best pose that this rack is large enough for.
fn item_for(store: Store, layout: Layout, member: Member) -> Item? {
  object = store.objects[member.object]
  pose = try member.poses.first_where(
    pose => fit.fits_inside(layout.rack, store.handling, object.extent(pose))
  )
  Item { object: member.object, pose, extent: object.extent(pose), weight: object.weight }
}

type Choice { rack: Size, spot: Spot, items: List<Item> }

// Stands the whole group side by side, on the best shelf of any rack.
fn place_on_one_shelf(store: Store, edit layouts: [Layout], group: Group) -> Bool {
  var best: Choice? = none
  for rack in group.racks {
    layout = layouts[rack]
    items = group.members.filter_map(member => item_for(store, layout, member))
    if items.size < group.members.size { continue }
    spot = layout.best_spot(layout.bulk_of(items)) else continue
    if best is some(other) and not spot.is_better_than(other.spot) { continue }
    best = Choice { rack, spot, items }
  }

  choice = best else return false
  layouts[choice.rack].add(choice.spot, choice.items)
  true
}

// Finds each member a spot of its own, in the first rack that has one for them all.
fn place_in_one_rack(store: Store, edit layouts: [Layout], group: Group) -> Bool {
  for rack in group.racks {
    if with_members(store, layouts[rack], group.members) is some(filled) {
      layouts[rack] = filled
      return true
    }
  }

  false
}

fn with_members(store: Store, layout: Layout, members: [Member]) -> Layout? {
  // Most racks are full, and this saves copying those.
  _ = try spot_for(store, layout, members[0])

  var trial = copy layout
  for member in members {
    (item, spot) = try spot_for(store, trial, member)
    trial.add(spot, [item])
  }

  trial
}

fn spot_for(store: Store, layout: Layout, member: Member) -> (Item, Spot)? {
  item = try item_for(store, layout, member)
  (item, try layout.best_spot(layout.bulk_of([item])))
}

fn finish(store: Store, layouts: [Layout], unplaced: [Group]) -> Plan {
  racks = layouts.map(layout => layout.shelves())
  var locations = List<Location?>.filled(store.objects.size, none)
  for rack, shelves in racks {
    for shelf in 0..shelves.size {
      for position, box in shelves[shelf].boxes {
        locations[box.object] = :shelved(Address { rack, shelf, position })
      }
    }
  }

  for group in unplaced {
    objects = group.members.map(member => member.object)
    for at, reason in fit.explain(store, objects) { locations[objects[at]] = :unplaced(reason) }
  }

  Plan { racks, locations: locations.map(each => each else panic("every group is placed or kept")) }
}
