// One rack while it's being filled. Its shelves have no pegs yet: they're kept in the order of
// their heaviest boxes, and each will go on the lowest peg that clears the one below. So a shelf
// can still grow taller or move down, as long as the whole stack fits afterward. Shelves whose
// heaviest boxes weigh the same are tied, and change places if the stack fits only that way.
//
// Installed shelves are the exception. They're the lowest, and they and their boxes never move.
import ./openings { Opening }
import ./plan { Placement, Shelf }
import ./store { Extent, Handling, Pose, Positive, Rack, Store, max_amount }

// An object, in the pose that it would have in this rack.
pub data Item { object: Size, pose: Pose, extent: Extent, weight: Positive }

// What some boxes need of a shelf. `run` is their width with a gap after each, `max_surface` is how
// high the shelf may be, and `pegs` is how far up the next one has to be.
pub data Bulk { count: Int, run: Int, max_surface: Int, pegs: Int, load: Int, heaviest: Int }

const no_bulk = Bulk { count: 0, run: 0, max_surface: max_amount, pegs: 0, load: 0, heaviest: 0 }

fn Bulk.plus(self, other: Bulk) -> Bulk {
  Bulk {
    count: @count + other.count,
    run: @run + other.run,
    max_surface: min(@max_surface, other.max_surface),
    pegs: max(@pegs, other.pegs),
    load: @load + other.load,
    heaviest: max(@heaviest, other.heaviest),
  }
}

// How high the next shelf's surface would be, if this shelf were as high as it may go.
fn Bulk.reach(self, rack: Rack) -> Int { @max_surface + @pegs * rack.peg_spacing }

// `items` has just the new boxes, each with its distance from the left. On an installed shelf,
// `bulk` also covers the installed ones, the openings, and all the height up to any installed shelf
// above.
type Row { bulk: Bulk, items: List<(Item, Int)> = [] }

pub type Layout {
  pub readonly rack: Rack,
  handling: Handling,
  rows: List<Row> = [],
  installed: List<Shelf> = [],         // One for each of the lowest rows.
  openings: List<List<Opening>> = [],  // Those of each installed shelf.
  pub readonly load: Int = 0,
}

// The ways to make room, best first. Raising comes last, since it wastes the height over the boxes
// that are already there.
pub type Move = join_shelf | add_shelf | raise_shelf

// `waste` is the height in millimetres that the move leaves unused over the shorter boxes.
pub data Spot { level: Size, move: Move, waste: Int }

pub fn Spot.is_better_than(self, other: Spot) -> Bool {
  (Int(@move), @waste) < (Int(other.move), other.waste)
}

// What it means to group boxes by height. Joining a shelf beats adding one, which beats raising
// one, and then the less height that's wasted the better.
pub spec fn Spot.is_as_good_as(self, other: Spot) -> Bool {
  if @move == other.move { return @waste <= other.waste }
  @move is :join_shelf or other.move is :raise_shelf
}

pub fn Layout.new(rack: Rack, handling: Handling) -> Layout { Layout { rack, handling } }

// Closes up any gaps before the new shelves and boxes among these, which have to keep the rules.
// The boxes are added from the left, so each finds room where it was, if not in an earlier opening.
pub fn Layout.of(store: Store, rack: Rack, shelves: [Shelf]) -> Layout {
  var layout = Layout(rack, store.handling)
  for level, shelf in shelves {
    kept = shelf.boxes.filter(box => not store.objects[box.object].is_new())
    if not kept.is_empty() { layout.install(store, Shelf { peg: shelf.peg, boxes: kept }) }
    for items in new_runs(store, shelf) { layout.add(level, items) }
  }

  layout
}

fn item_of(store: Store, box: Placement) -> Item {
  object = store.objects[box.object]
  Item {
    object: box.object,
    pose: box.pose,
    extent: object.extent(box.pose),
    weight: object.weight,
  }
}

// Returns a shelf's new boxes from the left, with neighbours that are in one set together.
fn new_runs(store: Store, shelf: Shelf) -> List<List<Item>> {
  var runs = List<List<Item>>()
  for at, box in shelf.boxes {
    object = store.objects[box.object]
    if not object.is_new() { continue }
    is_beside_its_set = object.set is not none
      and at > 0
      and store.objects[shelf.boxes[at - 1].object].is_new()
      and store.objects[shelf.boxes[at - 1].object].set == object.set
    if not is_beside_its_set { runs.push([]) }
    runs[runs.size - 1].push(item_of(store, box))
  }

  runs
}

// Puts an installed shelf above the others.
fn Layout.install(edit self, store: Store, shelf: Shelf) {
  items = shelf.boxes.map(box => item_of(store, box))
  if @installed.last() is some(below) { @rows[@rows.size - 1].bulk.pegs = shelf.peg - below.peg }
  last = items.size - 1
  bulk = Bulk { ..@bulk_of(items), run: shelf.boxes[last].left + items[last].extent.width }
  @rows.push(Row { bulk })
  @openings.push(openings.on_shelf(store, shelf))
  @installed.push(shelf)
  @load += @rack.shelf_weight + bulk.load
}

pub fn Layout.is_empty(self) -> Bool { @rows.is_empty() }

pub fn Layout.has_openings(self) -> Bool { @openings.any(each => not each.is_empty()) }

// Returns the new boxes.
pub fn Layout.items(self) -> List<Item> {
  @rows.flat_map(row => row.items.map(((item, _)) => item))
}

pub fn Layout.bulk_of(self, items: [Item]) -> Bulk {
  var bulk = no_bulk
  for item in items {
    bulk = bulk.plus(Bulk {
      count: 1,
      run: item.extent.width + @handling.gap,
      max_surface: @max_surface(item),
      pegs: @rack.pegs_to_clear(item.extent.height, @handling.clearance),
      load: item.weight,
      heaviest: item.weight,
    })
  }

  bulk
}

fn Layout.max_surface(self, item: Item) -> Int {
  var surface = @rack.height - item.extent.height - @handling.clearance
  if @rack.peg_count is some(last) { surface = min(surface, @rack.surface(last)) }
  if item.weight >= @handling.heavy_weight { surface = min(surface, @handling.heavy_height) }
  surface
}

// Returns the best shelf for boxes that are to stand side by side, which may be a new one.
pub fn Layout.best_spot(self, bulk: Bulk) -> Spot? {
  claim if result is some(chosen) {
    chosen.level <= @rows.size
      and chosen == @spot_at(chosen.level, bulk)
      and @has_width_and_strength(chosen.level, bulk)
      and @has_height(chosen.level, bulk)
  }

  claim every level in 0..=@rows.size {
    if @has_width_and_strength(level, bulk) and @has_height(level, bulk) {
      result is some(chosen) and chosen.is_as_good_as(@spot_at(level, bulk))
    }
  }

  var best: Spot? = none
  for level in 0..=@rows.size {
    if not @has_width_and_strength(level, bulk) { continue }
    spot = @spot_at(level, bulk)
    if best is some(other) and not spot.is_better_than(other) { continue }
    if @has_height(level, bulk) { best = spot }
  }

  best
}

// Returns every shelf that has room for these boxes, best first.
pub fn Layout.spots(self, bulk: Bulk) -> List<Spot> {
  var spots = List<Spot>()
  for level in 0..=@rows.size {
    if @has_width_and_strength(level, bulk) and @has_height(level, bulk) {
      spots.push(@spot_at(level, bulk))
    }
  }

  spots.sort_with((a, b) => a.is_better_than(b))
  spots
}

// The shelf has to have room for these items, and the level just past the top starts a new one.
// They go side by side in the leftmost opening that can take them all, or else at the right-hand
// end.
pub fn Layout.add(edit self, level: Size, items: [Item]) {
  var bulk = @bulk_of(items)
  if level == @rows.size {
    @rows.push(Row { bulk: no_bulk })
    @load += @rack.shelf_weight
  }

  var row = @rows.remove(level)
  var left = @handling.gap + row.bulk.run
  if @opening_for(level, bulk) is some(at) {
    edit opening = @openings[level][at]
    left = opening.left
    opening.fill(bulk.run, bulk.count)
    bulk.run = 0  // They take none of the right-hand end.
  }

  for item in items {
    row.items.push((item, left))
    left += item.extent.width + @handling.gap
  }

  row.bulk = row.bulk.plus(bulk)
  @load += bulk.load
  @rows.insert(@sinks_to(level, row.bulk), row)

  // `has_height` tested each tie as if its shelf with the greatest reach were on top. This puts
  // that one there, and moves only tied shelves, since the new ones are already in order of weight.
  if not @fits_in_this_order() {
    @rows[@installed.size..].sort_by(each => (-each.bulk.heaviest, each.bulk.reach(@rack)))
  }
}

// Replaces a new box with the first of these that has room once it's gone, on any shelf. Returns
// the object that has come in, or changes nothing and returns none.
pub fn Layout.exchange(edit self, store: Store, object: Size, offers: [(Item, Bulk)]) -> Size? {
  var rest = copy self
  level = rest.remove(store, object)
  lacking = rest.weight_lacking(level)
  for (item, bulk) in offers {
    if item.weight < lacking { continue }
    spot = (if lacking == 0 {
      rest.best_spot(bulk)
    } else {
      rest.spots(bulk).first_where(each => each.level == level)
    }) else continue

    rest.add(spot.level, [item])
    self = Layout.of(store, @rack, rest.shelves())
    return item.object
  }

  none
}

// Takes out a new box, and returns the level that it was on. The boxes that followed it in its
// opening, or at the end, slide left. What's left may break a rule until another box is added.
fn Layout.remove(edit self, store: Store, object: Size) -> Size {
  (level, at) = @find(object)
  var row = @rows.remove(level)
  (gone, left) = row.items.remove(at)
  run = gone.extent.width + @handling.gap
  kept: List<Placement> = if level < @installed.size { @installed[level].boxes } else { [] }
  position = kept.count(box => box.left < left)
  edge = kept.get(position)?.left else @rack.width
  for edit other in row.items {
    if left < other.1 < edge { other.1 -= run }
  }

  staying = kept.map(box => item_of(store, box)) + row.items.map(((item, _)) => item)
  var bulk = Bulk { ..@bulk_of(staying), run: row.bulk.run }
  if level + 1 < @installed.size { bulk.pegs = row.bulk.pegs }
  if position == kept.size {
    bulk.run -= run
  } else {
    edit opening = @openings[level].first_where(each => each.position == position)
      else panic("a box left of an installed one is in an opening")
    opening.give_back(run)
  }

  @load -= gone.weight
  if staying.is_empty() {
    @load -= @rack.shelf_weight
  } else {
    @rows.insert(level, Row { ..row, bulk })
    @rows[@installed.size..].sort_by(each => -each.bulk.heaviest)
  }

  level
}

// Returns the level of a new box, and its index in that row's items.
fn Layout.find(self, object: Size) -> (Size, Size) {
  for level, row in @rows {
    if row.items.find_where(((item, _)) => item.object == object) is some(at) { return (level, at) }
  }

  panic("the box is in this rack")
}

// An installed shelf can't rise above heavier ones when it has lost a box. Returns what its next
// box has to weigh, for the sake of the new ones above it, or 0 if it has one that's enough.
fn Layout.weight_lacking(self, level: Size) -> Int {
  if level >= @installed.size { return 0 }
  var needed = 0
  for row in @rows[level + 1..] {
    for (item, _) in row.items { needed = max(needed, item.weight) }
  }

  if needed > @rows[level].bulk.heaviest { needed } else { 0 }
}

// Sets each shelf on its peg, and each box in its place along the shelf.
pub fn Layout.shelves(self) -> List<Shelf> {
  var shelves = List<Shelf>(), peg = @lowest_peg()
  for level, row in @rows {
    var boxes: List<Placement> = if level < @installed.size { @installed[level].boxes } else { [] }
    for (item, left) in row.items {
      boxes.push(Placement { object: item.object, pose: item.pose, left })
    }

    if level < @installed.size { boxes.sort_by(box => box.left) }
    shelves.push(Shelf { peg, boxes })
    peg += row.bulk.pegs
  }

  shelves
}

fn Layout.lowest_peg(self) -> Int { @installed.first()?.peg else 1 }

// The level just past the top shelf stands for a new one.
fn Layout.bulk_at(self, level: Size) -> Bulk {
  if level == @rows.size { no_bulk } else { @rows[level].bulk }
}

fn Layout.spot_at(self, level: Size, bulk: Bulk) -> Spot {
  if level == @rows.size { return Spot { level, move: :add_shelf, waste: 0 } }
  spare_pegs = @rows[level].bulk.pegs - bulk.pegs
  move: Move = if spare_pegs >= 0 { :join_shelf } else { :raise_shelf }
  Spot { level, move, waste: spare_pegs.abs() * @rack.peg_spacing }
}

fn Layout.has_width_and_strength(self, level: Size, bulk: Bulk) -> Bool {
  is_new = level == @rows.size
  if is_new and @rack.shelf_count is some(count) and level >= count { return false }
  held = @bulk_at(level)
  (@handling.gap + held.run + bulk.run <= @rack.width or @opening_for(level, bulk) is not none)
    and held.load + bulk.load <= @rack.shelf_limit
    and @load + bulk.load + (if is_new { @rack.shelf_weight } else { 0 }) <= @rack.rack_limit
}

// Returns the index of the shelf's leftmost opening that can take these boxes.
fn Layout.opening_for(self, level: Size, bulk: Bulk) -> Size? {
  (try @openings.get(level)).find_where(each => each.can_take(bulk.run, bulk.count))
}

// Returns the level that a shelf moves down to, so that it's under those with only lighter boxes.
fn Layout.sinks_to(self, level: Size, bulk: Bulk) -> Size {
  claim result <= level

  lowest = min(@installed.size, level)
  lighter = @rows[lowest..level].find_where(row => row.bulk.heaviest < bulk.heaviest)
  lighter.map(at => lowest + at) else level
}

// Whether these boxes would need an installed shelf to move, up for their height or out from under
// their weight.
fn Layout.would_move_installed(self, level: Size, bulk: Bulk) -> Bool {
  (level + 1 < @installed.size and bulk.pegs > @rows[level].bulk.pegs)
    or @rows[..min(@installed.size, level)].any(row => row.bulk.heaviest < bulk.heaviest)
}

// Goes up the stack as it would be with these boxes added, and tests that every shelf still fits.
//
// Tied shelves end at the same peg in any order, and their top one fits if that's within its reach.
// Then so do the others, since they're lower, no heavier, and have their boxes under the top one.
// So they're tested together, as if the one with the greatest reach were on top.
fn Layout.has_height(self, level: Size, bulk: Bulk) -> Bool {
  if @would_move_installed(level, bulk) { return false }
  joined = @bulk_at(level).plus(bulk)
  new_level = @sinks_to(level, joined)
  var peg = @lowest_peg(), reach = Int.max_value(), weight_below = 0
  for at in 0..max(@rows.size, level + 1) {
    shelf = if at == new_level {
      joined
    } else if new_level < at <= level {
      @rows[at - 1].bulk
    } else {
      @rows[at].bulk
    }

    is_tied = at > @installed.size and shelf.heaviest == weight_below
    if not is_tied and @rack.surface(peg) > reach { return false }
    own_reach = shelf.reach(@rack)
    reach = if is_tied { max(reach, own_reach) } else { own_reach }
    weight_below = shelf.heaviest
    peg += shelf.pegs
  }

  @rack.surface(peg) <= reach
}

fn Layout.fits_in_this_order(self) -> Bool {
  var peg = @lowest_peg()
  for row in @rows {
    if @rack.surface(peg) > row.bulk.max_surface { return false }
    peg += row.bulk.pegs
  }

  true
}
