// One rack while it's being filled. Its shelves have no pegs yet: they're kept in the order of
// their heaviest boxes, and each will go on the lowest peg that clears the one below. So a shelf
// can still grow taller or move down, as long as the whole stack fits afterward. Shelves whose
// heaviest boxes weigh the same are tied, and change places if the stack fits only that way.
//
// Installed shelves are the exception. They're the lowest, and they and their boxes never move.
import ./plan { Shelf }
import ./shelf_row { Bulk, Item, Row, bare_tier }
import ./store { Handling, Rack, Store }

pub type Layout {
  pub readonly rack: Rack,
  handling: Handling,
  rows: List<Row> = [],  // These are in order from the bottom.
  pub readonly load: Int = 0,
}

// The ways to make room, best first. Raising comes last, since it wastes the height over the boxes
// that are already there.
pub type Move = join_shelf | add_shelf | raise_shelf

// The level just past the top shelf stands for a new one. `waste` is the height in millimetres that
// the move leaves unused over the shorter boxes.
pub data Spot { level: Size, move: Move, waste: Int }

pub fn Spot.is_better_than(self, other: Spot) -> Bool {
  (Int(@move), @waste) < (Int(other.move), other.waste)
}

// What it means to group boxes by height. Joining a shelf beats adding one, which beats raising
// one, and then the less height that's wasted the better.
pub spec fn Spot.is_as_good_as(self, other: Spot) -> Bool {
  if @move == other.move { return @waste <= other.waste }
  @move is :join_shelf or other.move is :raise_shelf
}

pub fn Layout.new(rack: Rack, handling: Handling) -> Layout { Layout { rack, handling } }

// Closes up any gaps before the new shelves and boxes among these, which have to keep the rules.
// The boxes are added from the left, so each finds room where it was, if not in an earlier opening.
pub fn Layout.of(store: Store, rack: Rack, shelves: [Shelf]) -> Layout {
  var layout = Layout(rack, store.handling)
  for level, shelf in shelves {
    if not shelf.is_new(store.objects) {
      peg_above = shelves[level + 1..].first_where(above => not above.is_new(store.objects))?.peg
      layout.push(Row.of_installed(store, rack, shelf, peg_above))
    }

    for items in new_runs(store, shelf) { layout.add(level, items) }
  }

  layout
}

// Returns a shelf's new boxes from the left, with neighbours that are in one set together.
fn new_runs(store: Store, shelf: Shelf) -> List<List<Item>> {
  var runs = List<List<Item>>()
  for at, box in shelf.boxes {
    object = store.objects[box.object]
    if not object.is_new() { continue }
    is_beside_its_set = object.set is not none
      and at > 0
      and store.objects[shelf.boxes[at - 1].object].is_new()
      and store.objects[shelf.boxes[at - 1].object].set == object.set
    if not is_beside_its_set { runs.push([]) }
    runs[runs.size - 1].push(Item.of(store, box))
  }

  runs
}

// Puts a shelf above the others.
fn Layout.push(edit self, take row: Row) {
  @load += @rack.shelf_weight + row.load
  @rows.push(row)
}

pub fn Layout.is_empty(self) -> Bool { @rows.is_empty() }

pub fn Layout.has_openings(self) -> Bool { @rows.any(row => row.has_openings()) }

// Returns the new boxes.
pub fn Layout.items(self) -> List<Item> { @rows.flat_map(row => row.new_items()) }

pub fn Layout.bulk_of(self, items: [Item]) -> Bulk { Bulk.of(@rack, @handling, items) }

// Returns the best shelf for boxes that are to stand side by side, which may be a new one.
pub fn Layout.best_spot(self, bulk: Bulk) -> Spot? {
  claim if result is some(chosen) {
    chosen.level <= @rows.size
      and chosen == @spot_at(chosen.level, bulk)
      and @has_width_and_strength(chosen.level, bulk)
      and @has_height(chosen.level, bulk)
  }

  claim every level in 0..=@rows.size {
    if @has_width_and_strength(level, bulk) and @has_height(level, bulk) {
      result is some(chosen) and chosen.is_as_good_as(@spot_at(level, bulk))
    }
  }

  var best: Spot? = none
  for level in 0..=@rows.size {
    if not @has_width_and_strength(level, bulk) { continue }
    spot = @spot_at(level, bulk)
    if best is some(other) and not spot.is_better_than(other) { continue }
    if @has_height(level, bulk) { best = spot }
  }

  best
}

// Returns every shelf that has room for these boxes, best first.
pub fn Layout.spots(self, bulk: Bulk) -> List<Spot> {
  var spots = List<Spot>()
  for level in 0..=@rows.size {
    if @has_width_and_strength(level, bulk) and @has_height(level, bulk) {
      spots.push(@spot_at(level, bulk))
    }
  }

  spots.sort_with((a, b) => a.is_better_than(b))
  spots
}

// Stands the items side by side on a shelf that has room for them. The level just past the top
// starts a new one.
pub fn Layout.add(edit self, level: Size, items: [Item]) {
  if level == @rows.size { @push(Row(@rack, @handling)) }
  var row = @rows.remove(level)
  row.add(@rack, @handling, items)
  @load += items.sum(item => item.weight)
  @rows.insert(@sinks_to(level, row.tier.heaviest), row)

  // `has_height` tested each tie as if its shelf with the greatest reach were on top. This puts
  // that one there, and moves only tied shelves, since the new ones are already in order of weight.
  if not @fits_in_this_order() {
    @rows[@lowest_new_level()..].sort_by(each => (-each.tier.heaviest, each.tier.reach(@rack)))
  }
}

// Replaces a new box with the first of these that has room once it's gone, on any shelf. Returns
// the object that has come in, or changes nothing and returns none.
//
// The other new boxes and shelves may move to make that room, unlike when a box is stood up. So the
// box is taken out of the layout itself, where thousands of offers can be tried quickly.
pub fn Layout.exchange(edit self, store: Store, object: Size, offers: [(Item, Bulk)]) -> Size? {
  var rest = copy self
  level = rest.remove(object)
  lacking = rest.weight_lacking(level)
  for (item, bulk) in offers {
    if item.weight < lacking { continue }
    spot = (if lacking == 0 {
      rest.best_spot(bulk)
    } else {
      rest.spots(bulk).first_where(each => each.level == level)
    }) else continue

    rest.add(spot.level, [item])

    // A box further along the shelf may now fit in an earlier opening, and this moves it there.
    self = Layout.of(store, @rack, rest.shelves())
    return item.object
  }

  none
}

// Takes out a new box, and returns the level that it was on. What's left may break a rule until
// another box is added.
fn Layout.remove(edit self, object: Size) -> Size {
  level = @level_of(object)
  gone = @rows[level].remove(@rack, @handling, object)
  @load -= gone.weight
  if @rows[level].is_empty() {
    _ = @rows.remove(level)
    @load -= @rack.shelf_weight
  } else {
    @rows[@lowest_new_level()..].sort_by(each => -each.tier.heaviest)
  }

  level
}

pub fn Layout.level_of(self, object: Size) -> Size {
  @rows.find_where(row => row.has_new_box(object)) else panic("the box is a new one in this rack")
}

fn Layout.lowest_new_level(self) -> Size { @rows.count(row => not row.is_new()) }

// An installed shelf can't rise above heavier ones when it has lost a box. Returns what its next
// box has to weigh, for the sake of the new ones above it, or 0 if it has one that's enough.
fn Layout.weight_lacking(self, level: Size) -> Int {
  if level == @rows.size or @rows[level].is_new() { return 0 }
  var needed = 0
  for row in @rows[level + 1..] {
    for item in row.new_items() { needed = max(needed, item.weight) }
  }

  if needed > @rows[level].tier.heaviest { needed } else { 0 }
}

// Sets each shelf on its peg, and each box in its place along the shelf.
pub fn Layout.shelves(self) -> List<Shelf> {
  var shelves = List<Shelf>(), peg = @lowest_peg()
  for row in @rows {
    shelves.push(Shelf { peg, boxes: row.placements() })
    peg += row.tier.pegs
  }

  shelves
}

fn Layout.lowest_peg(self) -> Int { @rows.first()?.installed_peg() else 1 }

fn Layout.spot_at(self, level: Size, bulk: Bulk) -> Spot {
  if level == @rows.size { return Spot { level, move: :add_shelf, waste: 0 } }
  spare_pegs = @rows[level].tier.pegs - bulk.pegs
  move: Move = if spare_pegs >= 0 { :join_shelf } else { :raise_shelf }
  Spot { level, move, waste: spare_pegs.abs() * @rack.peg_spacing }
}

fn Layout.has_width_and_strength(self, level: Size, bulk: Bulk) -> Bool {
  if @rows.get(level) is some(row) {
    return row.has_width_for(bulk)
      and row.load + bulk.load <= @rack.shelf_limit
      and @load + bulk.load <= @rack.rack_limit
  }

  if @rack.shelf_count is some(count) and level >= count { return false }
  @handling.gap + bulk.run <= @rack.width
    and bulk.load <= @rack.shelf_limit
    and @load + @rack.shelf_weight + bulk.load <= @rack.rack_limit
}

// Returns the level that a shelf moves down to, so that it's under the new ones with only lighter
// boxes.
fn Layout.sinks_to(self, level: Size, heaviest: Int) -> Size {
  claim result <= level

  @rows[..level].find_where(row => row.tier.heaviest < heaviest and row.is_new()) else level
}

// Whether these boxes would need an installed shelf to move, up for their height or out from under
// their weight.
fn Layout.would_move_installed(self, level: Size, bulk: Bulk) -> Bool {
  if @rows.get(level) is some(own) and own.is_too_low_for(bulk) { return true }
  for row in @rows[..level] {
    if row.is_new() { break }
    if row.tier.heaviest < bulk.heaviest { return true }
  }

  false
}

// Goes up the stack as it would be with these boxes added, and tests that every shelf still fits.
//
// Tied shelves end at the same peg in any order, and their top one fits if that's within its reach.
// Then so do the others, since they're lower, no heavier, and have their boxes under the top one.
// So they're tested together, as if the one with the greatest reach were on top.
fn Layout.has_height(self, level: Size, bulk: Bulk) -> Bool {
  if @would_move_installed(level, bulk) { return false }
  joined = (if @rows.get(level) is some(row) { row.tier } else { bare_tier }).plus(bulk)
  new_level = @sinks_to(level, joined.heaviest)
  var surface = @rack.surface(@lowest_peg()), reach = Int.max_value(), weight_below = 0
  for at in 0..max(@rows.size, level + 1) {
    tier = if at == new_level {
      joined
    } else if new_level < at <= level {
      @rows[at - 1].tier
    } else {
      @rows[at].tier
    }

    is_tied = tier.heaviest == weight_below and at > 0 and @rows[at - 1].is_new()
    if not is_tied and surface > reach { return false }
    own_reach = tier.reach(@rack)
    reach = if is_tied { max(reach, own_reach) } else { own_reach }
    weight_below = tier.heaviest
    surface += tier.pegs * @rack.peg_spacing
  }

  surface <= reach
}

fn Layout.fits_in_this_order(self) -> Bool {
  var peg = @lowest_peg()
  for row in @rows {
    if @rack.surface(peg) > row.tier.max_surface { return false }
    peg += row.tier.pegs
  }

  true
}
