// One shelf's row of boxes, while its rack is being filled. The shelf may be new or installed.
import ./openings { Opening }
import ./plan { Placement, Shelf }
import ./store { Extent, Handling, Pose, Positive, Rack, Store, max_amount }

// An object, in the pose that it would have in this rack.
pub data Item { object: Size, pose: Pose, extent: Extent, weight: Positive }

pub fn Item.of(store: Store, box: Placement) -> Item {
  object = store.objects[box.object]
  Item {
    object: box.object,
    pose: box.pose,
    extent: object.extent(box.pose),
    weight: object.weight,
  }
}

fn Item.max_surface(self, rack: Rack, handling: Handling) -> Int {
  var surface = rack.height - @extent.height - handling.clearance
  if rack.peg_count is some(last) { surface = min(surface, rack.surface(last)) }
  if @weight >= handling.heavy_weight { surface = min(surface, handling.heavy_height) }
  surface
}

// What some boxes need of a shelf. `run` is their width with a gap after each, `max_surface` is how
// high the shelf may be, and `pegs` is how far up the next one has to be.
pub data Bulk { count: Int, run: Int, max_surface: Int, pegs: Int, load: Int, heaviest: Int }

const no_bulk = Bulk { count: 0, run: 0, max_surface: max_amount, pegs: 0, load: 0, heaviest: 0 }

// This is inline for speed, since a search calls it for each box in each rack.
pub inline fn Bulk.of(rack: Rack, handling: Handling, items: [Item]) -> Bulk {
  var bulk = no_bulk
  for item in items {
    bulk = bulk.plus(Bulk {
      count: 1,
      run: item.extent.width + handling.gap,
      max_surface: item.max_surface(rack, handling),
      pegs: rack.pegs_to_clear(item.extent.height, handling.clearance),
      load: item.weight,
      heaviest: item.weight,
    })
  }

  bulk
}

fn Bulk.plus(self, other: Bulk) -> Bulk {
  Bulk {
    count: @count + other.count,
    run: @run + other.run,
    max_surface: min(@max_surface, other.max_surface),
    pegs: max(@pegs, other.pegs),
    load: @load + other.load,
    heaviest: max(@heaviest, other.heaviest),
  }
}

// What decides a shelf's place in its rack's stack. `pegs` is how far up the next one is.
pub data Tier { pegs: Int, heaviest: Int, max_surface: Int }

// A new shelf with nothing on it.
pub const bare_tier = Tier { pegs: 0, heaviest: 0, max_surface: max_amount }

pub fn Tier.plus(self, bulk: Bulk) -> Tier {
  Tier {
    heaviest: max(@heaviest, bulk.heaviest),
    pegs: max(@pegs, bulk.pegs),
    max_surface: min(@max_surface, bulk.max_surface),
  }
}

// How high the next shelf's surface would be, if this shelf were as high as it may go.
pub fn Tier.reach(self, rack: Rack) -> Int { @max_surface + @pegs * rack.peg_spacing }

type PlacedItem { item: Item, left: Int }

fn PlacedItem.placement(self) -> Placement {
  Placement { object: @item.object, pose: @item.pose, left: @left }
}

// The part of an installed shelf that never changes. Copies of a Row share it.
type Installed {
  shelf: Shelf,
  bulk: Bulk,
  fixed_pegs: Int?,  // How far up the next installed shelf is, if there is one.
}

// A search reads every Row for each box that it places, so a larger one slows down a large store.
pub type Row {
  installed: Frozen<Installed>? = none,  // This is none if the shelf is new.
  new_boxes: List<PlacedItem> = [],      // These are in the order that they came.
  openings: List<Opening> = [],
  run_at_end: Int,  // The width for more boxes at the right-hand end.

  // These follow from the rest, and are kept for speed.
  pub readonly load: Int = 0,
  pub readonly tier: Tier = bare_tier,
}

pub fn Row.new(rack: Rack, handling: Handling) -> Row {
  Row { run_at_end: rack.width - handling.gap }
}

// Leaves out any new boxes that the shelf has. `peg_above` is that of the next installed shelf.
pub fn Row.of_installed(store: Store, rack: Rack, shelf: Shelf, peg_above: Positive?) -> Row {
  kept = Shelf {
    peg: shelf.peg,
    boxes: shelf.boxes.filter(box => not store.objects[box.object].is_new()),
  }

  bulk = Bulk.of(rack, store.handling, kept.boxes.map(box => Item.of(store, box)))
  fixed_pegs = peg_above.map(peg => peg - shelf.peg)
  var row = Row {
    run_at_end: openings.at_end(store, rack, kept).run,
    openings: openings.on_shelf(store, kept),
    installed: Frozen.of(Installed { shelf: kept, bulk, fixed_pegs }),
  }

  row.measure(rack, store.handling)
  row
}

// Works out `tier` and `load` afresh.
fn Row.measure(edit self, rack: Rack, handling: Handling) {
  bulk = Bulk.of(rack, handling, @new_items()).plus(@installed?.bulk else no_bulk)
  @load = bulk.load
  @tier = Tier {
    heaviest: bulk.heaviest,
    pegs: @installed?.fixed_pegs else bulk.pegs,
    max_surface: bulk.max_surface,
  }
}

pub fn Row.is_new(self) -> Bool { @installed is none }

pub fn Row.installed_peg(self) -> Positive? { @installed?.shelf.peg }

fn Row.installed_boxes(self) -> [Placement] {
  if @installed is some(installed) { installed.shelf.boxes } else { [] }
}

pub fn Row.is_empty(self) -> Bool { @is_new() and @new_boxes.is_empty() }

pub fn Row.has_openings(self) -> Bool { not @openings.is_empty() }

pub fn Row.has_new_box(self, object: Size) -> Bool {
  @new_boxes.any(box => box.item.object == object)
}

pub fn Row.new_items(self) -> List<Item> { @new_boxes.map(box => box.item) }

// Returns all its boxes, from the left.
pub fn Row.placements(self) -> List<Placement> {
  var boxes = copy @installed_boxes()
  for box in @new_boxes { boxes.push(box.placement()) }
  if not @is_new() { boxes.sort_by(box => box.left) }
  boxes
}

// Whether these boxes are too tall to go under an installed shelf above this one.
pub fn Row.is_too_low_for(self, bulk: Bulk) -> Bool {
  @installed?.fixed_pegs is some(pegs) and bulk.pegs > pegs
}

pub fn Row.has_width_for(self, bulk: Bulk) -> Bool {
  bulk.run <= @run_at_end or @opening_for(bulk) is not none
}

fn Row.opening_for(self, bulk: Bulk) -> edit Opening? {
  @openings.first_where(opening => opening.can_take(bulk.run, bulk.count))
}

// Stands the items side by side in the leftmost opening that can take them all, or else at the
// right-hand end.
pub fn Row.add(edit self, rack: Rack, handling: Handling, items: [Item]) {
  bulk = Bulk.of(rack, handling, items)
  var left = rack.width - @run_at_end
  if edit @opening_for(bulk) is some(opening) {
    left = opening.left
    opening.fill(bulk.run, bulk.count)
  } else {
    @run_at_end -= bulk.run
  }

  for item in items {
    @new_boxes.push(PlacedItem { item, left })
    left += item.extent.width + handling.gap
  }

  @tier = @tier.plus(bulk)
  @load += bulk.load
}

// Takes out a new box. Those that followed it in its opening, or at the end, slide left.
pub fn Row.remove(edit self, rack: Rack, handling: Handling, object: Size) -> Item {
  at = @new_boxes.find_where(box => box.item.object == object)
    else panic("the box is on this shelf")
  gone = @new_boxes.remove(at)
  run = gone.item.extent.width + handling.gap
  position = @installed_boxes().count(box => box.left < gone.left)
  edge = @installed_boxes().get(position)?.left else rack.width
  for edit box in @new_boxes {
    if gone.left < box.left < edge { box.left -= run }
  }

  if edit @openings.first_where(each => each.position == position) is some(opening) {
    opening.give_back(run)
  } else {
    @run_at_end += run
  }

  @measure(rack, handling)
  gone.item
}
