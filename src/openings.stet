// The free width that departures leave on a shelf, to the left of an installed box.
import ./plan { Shelf }
import ./rules
import ./store { Rack, Store, max_amount }

// `position` is the index of that installed box, and `left` is where the next new box would stand.
// `run` is the width for boxes with a gap after each. Each box also needs a position number of its
// own, and `numbers` is how many are unused.
pub data Opening { position: Size, left: Int, run: Int, numbers: Int }

pub fn Opening.can_take(self, run: Int, count: Int) -> Bool { run <= @run and count <= @numbers }

pub fn Opening.fill(edit self, run: Int, count: Int) {
  require @can_take(run, count)

  @left += run
  @run -= run
  @numbers -= count
}

// Undoes `fill`, for one box.
pub fn Opening.give_back(edit self, run: Int) {
  @left -= run
  @run += run
  @numbers += 1
}

// Returns the openings that could take another box, from the left.
pub fn on_shelf(store: Store, shelf: Shelf) -> List<Opening> {
  gap = store.handling.gap
  numbers = rules.position_numbers(store.objects, shelf)
  var openings = List<Opening>(), left: Int = gap, next_number = 1
  for position, box in shelf.boxes {
    object = store.objects[box.object]
    opening = Opening {
      position,
      left,
      run: box.left - left,
      numbers: numbers[position] - next_number,
    }

    // A number over the limit reads back only after the very one that it was numbered on from.
    if not object.is_new() and opening.can_take(1 + gap, 1) and numbers[position] <= max_amount {
      openings.push(opening)
    }

    left = box.left + object.extent(box.pose).width + gap
    next_number = numbers[position] + 1
  }

  openings
}

// The right-hand end of a shelf is like an opening whose numbers never run out.
pub fn at_end(store: Store, rack: Rack, shelf: Shelf) -> Opening {
  var left: Int = store.handling.gap
  if shelf.boxes.last() is some(box) {
    left += box.left + store.objects[box.object].extent(box.pose).width
  }

  Opening { position: shelf.boxes.size, left, run: rack.width - left, numbers: Int.max_value() }
}
