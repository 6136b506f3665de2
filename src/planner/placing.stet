// Finds room for one group, beside the boxes that are already placed.
part of planner

// Returns whether there was room.
fn place(store: Store, edit layouts: [Layout], group: Group, strategy: Strategy) -> Bool {
  if group.may_lie() and not strategy.lays_freely {
    if place(store, edit layouts, group.upright(), strategy) { return true }
  }

  if group.is_single() { return place_single(store, edit layouts, group, strategy) }
  place_side_by_side(store, edit layouts, group, strategy)
    or place_apart(store, edit layouts, group)
}

// Settles which way up the box goes, and then gives it the best shelf of any rack for that.
fn place_single(store: Store, edit layouts: [Layout], single: Single, strategy: Strategy) -> Bool {
  choice = best_choice(store, layouts, single, strategy)
  if choice is some(best) and best.items[0].pose.is_upright {
    layouts[best.rack].add(best.spot.level, best.items)
    return true
  }

  // An upright box has now been tried everywhere. One that may lie has been tried in just one pose
  // in each rack, so the shelves weren't compared for any one height.
  if not single.may_lie() { return false }
  item =
    choice.map(best => best.items[0]) else first_with_room(store, layouts, single) else return false
  place_side_by_side(store, edit layouts, single.with_height(store, item.extent.height), strategy)
}

// Returns a single box in its best pose that has room, in the first rack where any has.
fn first_with_room(store: Store, layouts: [Layout], single: Single) -> Item? {
  for rack in single.racks {
    if posed_with_room(store, layouts[rack], single.box()) is some((item, _)) { return item }
  }

  none
}

// Stands the whole group side by side, on the best shelf of any rack.
fn place_side_by_side(
  store: Store,
  edit layouts: [Layout],
  group: Group,
  strategy: Strategy,
) -> Bool {
  choice = best_choice(store, layouts, group, strategy) else return false
  layouts[choice.rack].add(choice.spot.level, choice.items)
  true
}

type Choice { rank: (Int, Int, Int), rack: Size, spot: Spot, items: List<Item> }

fn best_choice(store: Store, layouts: [Layout], group: Group, strategy: Strategy) -> Choice? {
  // No rack is passed over for one that wastes more height, whatever the strategy.
  claim every rack in group.racks {
    if side_by_side(store, layouts[rack], group) is some((spot, _)) {
      result is some(chosen) and chosen.spot.is_as_good_as(spot)
    }
  }

  claim if result is some(chosen) {
    group.racks.has(chosen.rack)
      and side_by_side(store, layouts[chosen.rack], group) == (chosen.spot, chosen.items)
  }

  var best: Choice? = none
  for rack in group.racks {
    // The move and the waste come first in a rank, so a strategy can only break ties.
    invariant if best is some(chosen) {
      chosen.rank.0 == Int(chosen.spot.move) and chosen.rank.1 == chosen.spot.waste
    }

    layout = layouts[rack]
    (spot, items) = side_by_side(store, layout, group) else continue
    spare_load = if strategy.spreads_weight { layout.rack.rack_limit - layout.load } else { 0 }
    rank = (Int(spot.move), spot.waste, -spare_load)
    if best is some(other) and other.rank <= rank { continue }
    best = Choice { rank, rack, spot, items }
  }

  best
}

// Returns this rack's best shelf for the whole group, and the poses that it would have there.
fn side_by_side(store: Store, layout: Layout, group: Group) -> (Spot, List<Item>)? {
  var items = List<Item>()
  items.reserve(group.members.size)
  for member in group.members { items.push(try best_posed(store, layout, member)) }
  (try layout.best_spot(layout.bulk_of(items)), items)
}

// Returns none if the rack is too small for the object in this pose.
fn posed(store: Store, layout: Layout, object: Size, pose: Pose) -> Item? {
  extent = store.objects[object].extent(pose)
  if not fit.fits_inside(layout.rack, store.handling, extent) { return none }
  Item { object, pose, extent, weight: store.objects[object].weight }
}

// Returns the box in its best pose that the rack is large enough for, whether or not there's room.
fn best_posed(store: Store, layout: Layout, member: Member) -> Item? {
  for pose in member.poses {
    if posed(store, layout, member.object, pose) is some(item) { return item }
  }

  none
}

// Returns the box in its best pose that has room in this rack, and the best shelf for that.
fn posed_with_room(store: Store, layout: Layout, member: Member) -> (Item, Spot)? {
  for pose in member.poses {
    item = posed(store, layout, member.object, pose) else continue
    if layout.best_spot(layout.bulk_of([item])) is some(spot) { return (item, spot) }
  }

  none
}
