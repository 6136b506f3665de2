// What's already in the racks, going by each object's site, and what's wrong with it, if anything.
import ./plan { Placement, Shelf }
import ./promises
import ./rules { rack_load, shelf_load }
import ./store { Rack, Site, Store, max_amount }

type Entry { object: Size, site: Site }

// Returns each rack's installed boxes, from the bottom and then from the left.
fn entries_by_rack(store: Store) -> List<List<Entry>> {
  var racks = List<List<Entry>>.filled(store.racks.size, [])
  for at, object in store.objects {
    if object.installed is some(site) { racks[site.rack].push(Entry { object: at, site }) }
  }

  for edit entries in racks {
    entries.sort_by(entry => (entry.site.peg, entry.site.left, entry.site.position))
  }

  racks
}

fn shelves_of(entries: [Entry]) -> List<Shelf> {
  var shelves = List<Shelf>()
  for entry in entries {
    site = entry.site
    if shelves.last()?.peg != site.peg { shelves.push(Shelf { peg: site.peg, boxes: [] }) }
    box = Placement { object: entry.object, pose: site.pose, left: site.left }
    shelves[shelves.size - 1].boxes.push(box)
  }

  shelves
}

// Returns each rack's installed shelves. One that has no boxes left counts as removed.
pub fn shelves(store: Store) -> List<List<Shelf>> {
  entries_by_rack(store).map(entries => shelves_of(entries))
}

// The message is about this object, and reads on from its id.
pub data Fault { object: Size, message: Text }

// Returns one fault for each rack that has any. If there are none, the store can be planned.
// `lines` has each installed object's line in the file.
pub fn faults(store: Store, lines: Map<Size, Int>) -> List<Fault> {
  racks = entries_by_rack(store)
  var racks_of_sets = Map<Text, List<Size>>()
  for at, entries in racks {
    for entry in entries {
      set = store.objects[entry.object].set else continue
      racks_of_sets.get_or_insert(set, []).push_unique(at)
    }
  }

  var found = List<Fault>()
  for at, entries in racks {
    fault = misnumbered(entries, lines)
      else unsafe_box(store, store.racks[at], shelves_of(entries))
      else split_set(store, entries, racks_of_sets)
    if fault is some(first) { found.push(first) }
  }

  found
}

// Of two rows that disagree, the later one is named.
fn misnumbered(entries: [Entry], lines: Map<Size, Int>) -> Fault? {
  for at, entry in entries {
    before = if at > 0 { some(entries[at - 1]) } else { none }
    if before is some(other) and disagreement(other.site, entry.site) is some(rule) {
      earlier = min(lines[other.object], lines[entry.object])
      object = if earlier == lines[other.object] { entry.object } else { other.object }
      return Fault { object, message: "disagrees with line {earlier}, since {rule}" }
    }

    // Numbering on from the largest number is the only way past it.
    site = entry.site
    if site.shelf > max(max_amount, (before?.site.shelf else 0) + 1)
        or site.position > max(max_amount, (before?.site.position else 0) + 1) {
      message = "has a shelf or position number over {max_amount.with_commas()}"
      return Fault { object: entry.object, message }
    }
  }

  none
}

// `next` is to the right of `site`, or on a higher peg.
fn disagreement(site: Site, next: Site) -> Str? {
  is_same_shelf = site.peg == next.peg
  if (is_same_shelf and site.shelf != next.shelf)
      or (not is_same_shelf and site.shelf >= next.shelf) {
    return "shelf numbers have to match pegs one to one and rise with them"
  }

  if is_same_shelf and site.position >= next.position {
    return "positions have to rise from the left"
  }

  none
}

// The proved check decides, and the rest only finds the box and the words.
fn unsafe_box(store: Store, rack: Rack, shelves: [Shelf]) -> Fault? {
  claim (result is none) == promises.rack_is_safe(store, rack, shelves)

  if rules.is_safe(store, rack, shelves) { return none }
  for level, shelf in shelves {
    for position, box in shelf.boxes {
      message = box_problem(store, rack, shelves, level, position) else continue
      return Fault { object: box.object, message }
    }
  }

  for shelf in shelves {
    load = shelf_load(store.objects, shelf)
    if load > rack.shelf_limit {
      return overload(store, [shelf], "on a shelf", load, rack.shelf_limit)
    }
  }

  overload(store, shelves, "in a rack", rack_load(store.objects, rack, shelves), rack.rack_limit)
}

fn box_problem(store: Store, rack: Rack, shelves: [Shelf], level: Size, position: Size) -> Text? {
  shelf = shelves[level]
  box = shelf.boxes[position]
  object = store.objects[box.object]
  extent = object.extent(box.pose)
  handling = store.handling
  if not rack.has_peg(shelf.peg) { return "is on peg {shelf.peg}, which the rack doesn't have" }
  if rack.shelf_count is some(count) and level >= count {
    return "is on one shelf too many, since the rack has {count.with_noun("shelf", "shelves")}"
  }

  if not box.pose.is_upright and not object.may_lie { return "lies down, which isn't permitted" }
  if object.climate is some(needed) and needed != rack.climate {
    return "needs the climate {needed}, but the rack's is {rack.climate}"
  }

  if extent.depth > rack.depth { return "is too deep for the rack" }
  right = shelf.boxes.get(position + 1)?.left else rack.width
  if box.left < handling.gap or box.left + extent.width + handling.gap > right {
    return "lacks a gap of {handling.gap} mm on either side"
  }

  surface = rack.surface(shelf.peg)
  ceiling = shelves.get(level + 1).map(above => rack.peg_height(above.peg)) else rack.height
  if surface + extent.height + handling.clearance > ceiling {
    return "lacks a clearance of {handling.clearance} mm above it"
  }

  if object.weight >= handling.heavy_weight and surface > handling.heavy_height {
    return "is heavy, and is above the heavy height of {handling.heavy_height} mm"
  }

  none
}

// Names the heaviest box, since placing that one anew is likeliest to be enough.
fn overload(store: Store, shelves: [Shelf], place: Str, load: Int, limit: Int) -> Fault {
  require load > limit

  boxes = shelves.flat_map(shelf => shelf.boxes)
  heaviest = boxes.max_by(box => store.objects[box.object].weight) else panic("a load has a box")
  Fault {
    object: heaviest.object,
    message: "is {place} that carries {load.with_commas()} g, over its limit of {limit.with_commas()} g",
  }
}

fn split_set(store: Store, entries: [Entry], racks_of_sets: Map<Text, List<Size>>) -> Fault? {
  for entry in entries {
    set = store.objects[entry.object].set else continue
    other = racks_of_sets[set].first_where(rack => rack != entry.site.rack) else continue
    message = "is in the set {set}, which also has members in rack {store.racks[other].id}"
    return Fault { object: entry.object, message }
  }

  none
}
