import ./samples

test "pegs run from the first one to the top of the rack, or to their count" {
  rack = samples.rack()
  expect rack.peg_height(1) == 100 and rack.surface(3) == 225
  expect not rack.has_peg(0) and rack.has_peg(1) and rack.has_peg(38) and not rack.has_peg(39)

  short = Rack { ..rack, peg_count: 10 }
  expect short.has_peg(10) and not short.has_peg(11)
}

test "a millimetre too many takes another peg" {
  expect samples.rack().pegs_to_clear(225, 50) == 6
  expect samples.rack().pegs_to_clear(226, 50) == 7
}

test "the poses are the six ways to stand a box, and two keep it upright" {
  object = Object { id: "a", width: 1, depth: 2, height: 3, weight: 1 }
  expect Set.of(Pose.all.map(pose => object.extent(pose))).size == 6
  for pose in Pose.all { expect pose.is_upright == (object.extent(pose).height == 3) }
}

test "a pose's words, and its name in the CSV, say how the box stands" {
  object = Object { id: "a", width: 1, depth: 2, height: 3, weight: 1 }
  described = Pose.all.map(pose => {
    extent = object.extent(pose)
    "{pose.name}: {pose.text}: {extent.width} x {extent.depth} x {extent.height}"
  })

  expect described == [
    "upright: upright: 1 x 2 x 3",
    "turned: upright, turned: 2 x 1 x 3",
    "on_side: on its side: 3 x 2 x 1",
    "on_side_turned: on its side, turned: 2 x 3 x 1",
    "on_back: on its back: 1 x 3 x 2",
    "on_back_turned: on its back, turned: 3 x 1 x 2",
  ]
}
