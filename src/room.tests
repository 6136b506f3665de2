import ./plan { Address, Placement }
import ./planner
import ./samples { DrawnStore, box, store_of }
import ./store { Object }

test "the room is listed by rack and by climate" {
  rack = samples.rack()
  racks = [
    rack,
    Rack { ..rack, id: "B" },
    Rack { ..rack, id: "C", climate: "cold", shelf_count: 0 },
  ]
  checked = planner.make_plan(store_of([box(600, 400, 9000), box(700, 200)], racks))
  expect report(checked).lines()[5..].join("\n") == """
    Rack  Climate  Free width mm  Widest gap mm  Free height mm  Spare load g
    A     cool               580            340           1,025       232,000
    B     cool                 0              0           1,825       250,000
    C     cold                 0              0               0       250,000

    Climate  Empty racks  Free width mm  Widest gap mm  Free height mm  Spare load g
    cool     1 of 2                 580            340           2,850       482,000
    cold     1 of 1                   0              0               0       250,000
    """
}

test "every empty rack is counted" {
  racks = ["A", "B", "C"].map(id => Rack { ..samples.rack(), id })
  expect report(planner.make_plan(store_of([box(600, 400)], racks))).contains("\ncool     2 of 3 ")
}

// Whether a box of this size and weight could go at the end of a shelf, or on a new one at `peg`.
// The room's load may be made up of many light boxes, so the rule on heavy ones doesn't count.
fn could_take(checked: CheckedPlan, rack: Size, level: Size, peg: Positive, room: Room) -> Bool {
  var store = copy checked.store, plan = copy checked.plan
  if level == plan.racks[rack].size { plan.racks[rack].push(Shelf { peg, boxes: [] }) }
  edit boxes = plan.racks[rack][level].boxes
  var left: Int = store.handling.gap
  for each in boxes {
    left += store.objects[each.object].extent(each.pose).width + store.handling.gap
  }

  position = boxes.size
  boxes.push(Placement { object: store.objects.size, pose: :upright, left })
  plan.locations.push(:shelved(Address { rack, shelf: level, position }))
  store.objects.push(Object {
    id: "new",
    width: room.width,
    depth: 1,
    height: room.height,
    weight: room.load,
  })

  _ = rules.check(store, plan) catch rule { return rule == :heavy_low }
  true
}

fn expect_exact(checked: CheckedPlan, rack: Size, level: Size, peg: Positive, room: Room) {
  expect could_take(checked, rack, level, peg, room)
  expect not could_take(checked, rack, level, peg, Room { ..room, width: room.width + 1 })
  expect not could_take(checked, rack, level, peg, Room { ..room, height: room.height + 1 })
  expect not could_take(checked, rack, level, peg, Room { ..room, load: room.load + 1 })
}

test "the room that's reported is there, and there's no more" (drawn: DrawnStore, pick: u8) {
  checked = planner.make_plan(drawn.store())
  at = Int(pick) % checked.store.racks.size
  rack = checked.store.racks[at]
  shelves = checked.plan.racks[at]
  least = Room { width: 1, height: 1, load: 1 }
  for level, shelf in shelves {
    match on_shelf(checked.store, rack, shelves, level) {
      some(room) => expect_exact(checked, at, level, shelf.peg, room)
      none => expect not could_take(checked, at, level, shelf.peg, least)
    }
  }

  lowest_peg = List
    .filled_by(30, index => index + 1)
    .first_where(peg => could_take(checked, at, shelves.size, peg, least))
  new_shelf = on_new_shelf(checked.store, rack, shelves)
  expect new_shelf.map(pair => Int(pair.0)) == lowest_peg
  if new_shelf is some((peg, room)) { expect_exact(checked, at, shelves.size, peg, room) }
}
