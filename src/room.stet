// The growing room in a plan, which is what could be added without moving any shelf or box. It
// leaves out the openings between installed boxes.
import unicode
import ./plan { Shelf }
import ./promises
import ./rules { CheckedPlan, rack_load, shelf_load }
import ./store { Positive, Rack, Store }

// The widest and the tallest box that could be added, with its gaps and clearance already allowed
// for, and the most grams.
pub data Room { width: Positive, height: Positive, load: Positive }

spec fn Room.holds(self, other: Room) -> Bool {
  other.width <= @width and other.height <= @height and other.load <= @load
}

fn room_of(width: Int, height: Int, load: Int) -> Room? {
  if width <= 0 or height <= 0 or load <= 0 { return none }
  Room { width, height, load }
}

// Returns the room to the right of a shelf's last box.
pub fn on_shelf(store: Store, rack: Rack, shelves: [Shelf], level: Size) -> Room? {
  proved require promises.rack_is_safe(store, rack, shelves)

  // The room is really there, and there's no more.
  claim every extra: Room {
    promises.shelf_could_take(store, rack, shelves, level, extra)
      == (result is some(room) and room.holds(extra))
  }

  right_edge = if shelves[level].boxes.last() is some(box) {
    box.left + store.objects[box.object].extent(box.pose).width
  } else {
    0
  }

  of_width(store, rack, shelves, level, rack.width - right_edge - 2 * store.handling.gap)
}

// Returns the room in this much free width on a shelf.
pub fn of_width(store: Store, rack: Rack, shelves: [Shelf], level: Size, width: Int) -> Room? {
  shelf = shelves[level]
  ceiling = if shelves.get(level + 1) is some(above) {
    rack.peg_height(above.peg)
  } else {
    rack.height
  }

  room_of(
    width,
    ceiling - rack.surface(shelf.peg) - store.handling.clearance,
    min(rack.shelf_limit - shelf_load(store.objects, shelf), spare_load(store, rack, shelves)),
  )
}

// Returns the lowest peg for another shelf on top, and the room that it would have.
pub fn on_new_shelf(store: Store, rack: Rack, shelves: [Shelf]) -> (Positive, Room)? {
  proved require promises.rack_is_safe(store, rack, shelves)
  claim if result is some((peg, room)) {
    promises.new_shelf_could_take(store, rack, shelves, peg, room)
  }

  // No lower peg would do, and none has more room.
  claim every other: Positive {
    every extra: Room {
      if promises.new_shelf_could_take(store, rack, shelves, other, extra) {
        result is some((peg, room)) and peg <= other and room.holds(extra)
      }
    }
  }

  if rack.shelf_count is some(count) and shelves.size >= count { return none }
  var peg = 1
  if shelves.last() is some(top) {
    heights = top.boxes.map(box => store.objects[box.object].extent(box.pose).height)
    tallest = heights.max() else panic("the planner leaves no shelf empty")
    peg = top.peg + rack.pegs_to_clear(tallest, store.handling.clearance)
  }

  if not rack.has_peg(peg) { return none }
  room = try room_of(
    rack.width - 2 * store.handling.gap,
    rack.height - rack.surface(peg) - store.handling.clearance,
    min(rack.shelf_limit, spare_load(store, rack, shelves) - rack.shelf_weight),
  )

  (peg, room)
}

fn spare_load(store: Store, rack: Rack, shelves: [Shelf]) -> Int {
  rack.rack_limit - rack_load(store.objects, rack, shelves)
}

// The room in one rack, or in several.
data Tally {
  racks: Int = 0,
  empty_racks: Int = 0,
  free_width: Int = 0,
  widest_gap: Int = 0,
  free_height: Int = 0,
  spare_load: Int = 0,
}

fn Tally.add(edit self, store: Store, rack: Rack, shelves: [Shelf]) {
  proved require promises.rack_is_safe(store, rack, shelves)

  @racks += 1
  if shelves.is_empty() { @empty_racks += 1 }
  for level in 0..shelves.size {
    room = on_shelf(store, rack, shelves, level) else continue
    @free_width += room.width
    @widest_gap = max(@widest_gap, room.width)
  }

  if on_new_shelf(store, rack, shelves) is some((_, room)) { @free_height += room.height }
  @spare_load += spare_load(store, rack, shelves)
}

const tally_headings: List<Text> = [
  "Free width mm", "Widest gap mm", "Free height mm", "Spare load g",
]

fn Tally.cells(self) -> List<Text> {
  [@free_width, @widest_gap, @free_height, @spare_load].map(amount => amount.with_commas())
}

const legend = """
  Free width is on the planned shelves that can take more weight. Free height is over one more
  shelf on top of a rack. Both leave room for handling. Spare load is what's left of racks' limits.
  """

pub fn report(checked: CheckedPlan) -> Text {
  var by_rack: List<List<Text>> = [["Rack", "Climate"] + tally_headings]
  var climates = Map<Text, Tally>()
  for at, rack in checked.store.racks {
    var tally = Tally {}
    tally.add(checked.store, rack, checked.plan.racks[at])
    by_rack.push([rack.id, rack.climate] + tally.cells())
    climates.get_or_insert(rack.climate, Tally {}).add(checked.store, rack, checked.plan.racks[at])
  }

  var by_climate: List<List<Text>> = [["Climate", "Empty racks"] + tally_headings]
  for climate, tally in climates {
    by_climate.push(
      [climate, "{tally.empty_racks.with_commas()} of {tally.racks.with_commas()}"] + tally.cells()
    )
  }

  alignments: List<unicode.Align> = [:left, :left, :right, :right, :right, :right]
  tables = [by_rack, by_climate].map(rows => unicode.format_table(rows, alignments))
  "GROWING ROOM\n\n{legend}\n\n{tables.join("\n")}"
}
