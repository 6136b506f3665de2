import unicode
import ./planner
import ./samples { DrawnStore }
import ./store { Rack }

// Expects that the store's CSV can be given back, and that it then puts each box where it was.
fn expect_csv_to_read_back(store: Store) {
  checked = planner.make_plan(store)
  written = listing.locations_csv(checked)
  as_read = store.objects.map(object => Object { ..object, installed: none })
  sheet = read_into(Store { ..store, objects: as_read }, written)
  expect sheet.ignored_columns == [] and sheet.multiline_rows == []
  again = listing.locations_csv(planner.make_plan(Store { ..store, objects: sheet.items }))
  if checked.plan.unplaced_count() == 0 { expect again == written }
  lines = again.lines()
  for at, line in written.lines()[1..] {
    is_placed = checked.plan.locations[at] is :shelved(_)
    expect sheet.items[at].is_new() == not is_placed
    if is_placed { expect lines[at + 1] == line }
  }
}

test "a plan's CSV reads back, and so does that of an addition" (drawn: DrawnStore, seed: u32) {
  for store in [drawn.store(), samples.crowded_store(seed)] {
    expect_csv_to_read_back(store)
    expect_csv_to_read_back(samples.some_time_later(store, seed))
  }

  expect_csv_to_read_back(samples.store_with_openings(seed))
}

const awkward_pieces: List<Text> = [
  "",
  "'",
  "=",
  "+",
  "-",
  "@",
  ",",
  ";",
  "|",
  "\"",
  " ",
  "1",
  "\u{200b}",
]

test "any id reads back, however the CSV has to escape it" {
  var ids = Map<Text, Text>()
  first = awkward_pieces[each(0..awkward_pieces.size)]
  for second in awkward_pieces {
    for third in awkward_pieces {
      for last in ["", "=", "a"] {
        id = unicode.words(first + second + third + last).join(" ")
        if not names.looks_blank(id) { ids[names.id_key(id)] = id }
      }
    }
  }

  // Each box fills a rack.
  objects = ids.values().map(id => Object { ..samples.box(960, 1800), id, name: id })
  racks = ids.values().map(id => Rack { ..samples.rack(), id })
  expect_csv_to_read_back(samples.store_of(objects, racks))
}
