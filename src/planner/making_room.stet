// A search never goes back on a box that it has placed. So afterward, one may be moved to let in a
// box that was left out. Neither is ever one of a set's several new members.
part of planner

// The groups of one box, by their objects, each with its upright poses first.
type Singles = Map<Size, Single>

// Returns whether any box got in.
fn make_room(store: Store, base: [Layout], groups: [Group], edit layouts: [Layout]) -> Bool {
  singles = find_singles(store, groups)
  placed = objects_in(layouts)
  var waiting = List<Single>()
  for _, single in singles {
    if not single.is_among(placed) { waiting.push(single) }
  }

  waiting.sort_by(single => priority(store, single))
  waiting_at_first = waiting.size
  move_any_boxes(store, singles, edit layouts, edit waiting)
  lay_lone_boxes_flat(store, base, singles, edit layouts, edit waiting)
  waiting.size < waiting_at_first
}

fn find_singles(store: Store, groups: [Group]) -> Singles {
  var singles = Singles()
  for group in groups {
    if not group.is_single() { continue }
    var single: Single = group
    for edit member in single.members { rank_poses(store, edit member, :in_order) }
    object = single.box().object
    singles[object] = single
  }

  singles
}

// A box that needs no climate gives up its place to one that's waiting, if an empty rack suits it.
fn move_any_boxes(
  store: Store,
  singles: Singles,
  edit layouts: [Layout],
  edit waiting: List<Single>,
) {
  for rack in 0..layouts.size {
    movers = layouts[rack].items()
      .filter_map(item => singles.get(item.object))
      .filter(single => can_move_out(store, layouts, single))
    if movers.is_empty() { continue }
    var offers = offers_for(store, layouts, rack, waiting)
    for mover in movers {
      // The one before may have taken the last empty rack.
      if not can_move_out(store, layouts, mover) { continue }
      object = layouts[rack].exchange(store, mover.box().object, offers) else continue
      offers.retain(((item, _)) => item.object != object)
      waiting.retain(single => single.box().object != object)
      if not place(store, edit layouts, mover, :in_order) { panic("an empty rack suits the box") }
    }
  }
}

fn can_move_out(store: Store, layouts: [Layout], single: Single) -> Bool {
  single.climate(store) is none and single.racks.any(rack => layouts[rack].is_empty())
}

// Returns each waiting box that the rack suits, in each pose that's the narrowest for its height.
fn offers_for(
  store: Store,
  layouts: [Layout],
  rack: Size,
  waiting: [Single],
) -> List<(Item, Bulk)> {
  layout = layouts[rack]
  var offers = List<(Item, Bulk)>()
  for single in waiting {
    if not single.suits(rack) { continue }
    first = offers.size
    for pose in single.box().poses {
      item = posed(store, layout, single.box().object, pose) else continue
      if offers[first..].any(((other, _)) => other.extent.height == item.extent.height) { continue }
      offers.push((item, layout.bulk_of([item])))
    }
  }

  offers
}

// Lays a box flat if it has a rack to itself, and that lets in another of the same weight.
fn lay_lone_boxes_flat(
  store: Store,
  base: [Layout],
  singles: Singles,
  edit layouts: [Layout],
  edit waiting: List<Single>,
) {
  for rack, bare in base {
    if not bare.is_empty() { continue }
    [lone] = layouts[rack].items() else continue
    single = singles[lone.object]
    items = single.box().poses.filter_map(pose => posed(store, bare, lone.object, pose))
    lowest = items.map(item => item.extent.height).min() else panic("a box fits its rack")
    if lowest == lone.extent.height { continue }

    flat = single.with_height(store, lowest)
    trial = with_each_on_best_shelf(store, bare, flat.members)
      else panic("a lower box fits the same rack")
    at = waiting.find_where(other => {
      store.objects[other.box().object].weight == lone.weight
        and other.suits(rack)
        and posed_with_room(store, trial, other.box()) is not none
    }) else continue

    layouts[rack] = bare
    for each in [flat, waiting.remove(at)] {
      if not place(store, edit layouts, each, :in_order) { panic("this rack has room for both") }
    }
  }
}
