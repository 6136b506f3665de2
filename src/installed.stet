// What's already in the racks, going by each object's site.
import ./plan { Placement, Shelf }
import ./store { Site, Store }

type Entry { object: Size, site: Site }

// Returns each rack's installed boxes, from the bottom and then from the left.
fn entries_by_rack(store: Store) -> List<List<Entry>> {
  var racks = List<List<Entry>>.filled(store.racks.size, [])
  for at, object in store.objects {
    if object.installed is some(site) { racks[site.rack].push(Entry { object: at, site }) }
  }

  for edit entries in racks {
    entries.sort_by(entry => (entry.site.peg, entry.site.left, entry.site.position))
  }

  racks
}

fn shelves_of(entries: [Entry]) -> List<Shelf> {
  var shelves = List<Shelf>()
  for entry in entries {
    site = entry.site
    if shelves.last()?.peg != site.peg { shelves.push(Shelf { peg: site.peg, boxes: [] }) }
    box = Placement { object: entry.object, pose: site.pose, left: site.left }
    shelves[shelves.size - 1].boxes.push(box)
  }

  shelves
}

// Returns each rack's installed shelves. One that has no boxes left counts as removed.
pub fn shelves(store: Store) -> List<List<Shelf>> {
  entries_by_rack(store).map(entries => shelves_of(entries))
}
