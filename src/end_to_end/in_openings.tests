// New boxes in the openings that others have left.
import server/scenarios { CommandResult }
import ../main { add_to, expect_addition, objects, rack_row, three_objects, with_tool }

test "a new box fills the opening that a box of its width left" with scenarios {
  with_tool(
    () => expect_addition(
      ["a,,,G/1/1,G,1,1,1,20,upright,", "c,,,G/1/3,G,1,3,1,660,upright,"],
      [
        "a,300,300,300,4000,general,,", "c,300,300,300,3000,general,,",
        "n,300,300,300,1000,general,,",
      ],
      [rack_row("G")],
      [
        "a,,,G/1/1,G,1,1,1,20,upright,", "c,,,G/1/3,G,1,3,1,660,upright,",
        "n,,,G/1/2,G,1,2,1,340,upright,",
      ],
    )
  )
}

test "a box that's a millimetre too wide for an opening goes elsewhere" with scenarios {
  with_tool(
    () => expect_addition(
      ["a,,,G/1/1,G,1,1,1,20,upright,", "c,,,G/1/3,G,1,3,1,660,upright,"],
      [
        "a,300,300,300,4000,general,,", "c,300,300,300,3000,general,,",
        "n,301,301,300,1000,general,,",
      ],
      [rack_row("G")],
      [
        "a,,,G/1/1,G,1,1,1,20,upright,", "c,,,G/1/3,G,1,3,1,660,upright,",
        "n,,,G/2/1,G,2,1,9,20,upright,",
      ],
    )
  )
}

test "each box takes the leftmost opening that's wide enough" with scenarios {
  with_tool(
    () => expect_addition(
      ["b,,,G/1/2,G,1,2,1,190,upright,", "d,,,G/1/4,G,1,4,1,580,upright,"],
      [
        "b,100,100,300,4000,general,,", "d,100,100,300,3000,general,,",
        "wide,200,200,300,1000,general,,", "slim,100,100,300,2000,general,,",
      ],
      [rack_row("G")],
      [
        "b,,,G/1/2,G,1,2,1,190,upright,", "d,,,G/1/4,G,1,4,1,580,upright,",
        "wide,,,G/1/3,G,1,3,1,310,upright,", "slim,,,G/1/1,G,1,1,1,20,upright,",
      ],
    )
  )
}

test "what's left of an opening takes another box" with scenarios {
  with_tool(
    () => expect_addition(
      ["a,,,G/1/1,G,1,1,1,20,upright,", "e,,,G/1/5,G,1,5,1,780,upright,"],
      [
        "a,200,200,300,4000,general,,", "e,200,200,300,3000,general,,",
        "m,250,250,300,2000,general,,", "n,200,200,280,1000,general,,",
      ],
      [rack_row("G")],
      [
        "a,,,G/1/1,G,1,1,1,20,upright,", "e,,,G/1/5,G,1,5,1,780,upright,",
        "m,,,G/1/2,G,1,2,1,240,upright,", "n,,,G/1/3,G,1,3,1,510,upright,",
      ],
    )
  )
}

test "an opening takes no box that's too tall for it, or heavier than all on a shelf under it"
    with scenarios {
  with_tool(
    () => expect_addition(
      ["a,,,G/1/2,G,1,2,1,580,upright,", "b,,,G/2/2,G,2,2,5,580,upright,"],
      [
        "a,400,400,100,1000,general,,", "b,400,400,300,3000,general,,",
        "n,300,300,300,2000,general,,",
      ],
      [rack_row("G", shelves: 2), rack_row("H")],
      [
        "a,,,G/1/2,G,1,2,1,580,upright,", "b,,,G/2/2,G,2,2,5,580,upright,",
        "n,,,H/1/1,H,1,1,1,20,upright,",
      ],
    )
  )
}

test "an opening takes no box that would overload its shelf" with scenarios {
  with_tool(
    () => expect_addition(
      ["a,,,G/1/1,G,1,1,1,20,upright,", "c,,,G/1/3,G,1,3,1,660,upright,"],
      [
        "a,300,300,300,20000,general,,", "c,300,300,300,19000,general,,",
        "n,300,300,300,1001,general,,",
      ],
      [rack_row("G")],
      [
        "a,,,G/1/1,G,1,1,1,20,upright,", "c,,,G/1/3,G,1,3,1,660,upright,",
        "n,,,G/2/1,G,2,1,9,20,upright,",
      ],
    )
  )
}

test "a box that may lie stands in an opening" with scenarios {
  with_tool(
    () => expect_addition(
      ["a,,,G/1/1,G,1,1,1,20,upright,", "b,,,G/2/2,G,2,2,5,480,upright,"],
      [
        "a,400,400,100,4000,general,,", "b,500,500,1500,3000,general,,",
        "flask,100,100,400,400,general,,yes",
      ],
      [rack_row("G", shelves: 2)],
      [
        "a,,,G/1/1,G,1,1,1,20,upright,", "b,,,G/2/2,G,2,2,5,480,upright,",
        "flask,,,G/2/1,G,2,1,5,20,upright,",
      ],
    )
  )
}

test "a box in an opening is listed with the number that was unused" with scenarios {
  stdout = """
    Placed 4 of 4 objects, on 1 shelf in 1 of 1 rack.
    Kept 2 objects, and added 2 objects and 0 shelves.

    LOCATIONS (rack/shelf from the bottom/box from the left)

    Object  Location  Pose     Name  Set
    a       G/1/1     upright
    c       G/1/3     upright
    m       G/1/2     upright
    n       G/1/4     upright

    """

  rows: List<Text> = ["a,,,,G,1,1,1,20,upright,", "c,,,,G,1,3,1,660,upright,"]
  object_rows: List<Text> = [
    "a,100,100,300,1000,general,,",
    "c,100,100,300,1000,general,,",
    "m,100,100,300,500,general,,",
    "n,100,100,290,400,general,,",
  ]

  with_tool(() => {
    expect add_to(
      rows,
      object_rows,
      [rack_row("G", height: 2400, shelf_limit: 80_000)],
      "locations",
    ) == CommandResult { stdout }
  })
}

test "no box goes in an opening where it would share the next box's location" with scenarios {
  rows: List<Text> = ["a,,,G/1/1,G,1,1,1,20,upright,", "c,,,G/1/3,G,1,3,1,660,upright,"]
  with_tool(
    () => expect_addition(
      rows,
      ["a", "c", "m", "n"].map(id => "{id},100,100,300,1000,general,,"),
      [rack_row("G")],
      rows + ["m,,,G/1/2,G,1,2,1,140,upright,", "n,,,G/1/4,G,1,4,1,780,upright,"],
    )
  )
}

test "no box goes where it would stop a number over the limit from reading back" with scenarios {
  rows: List<Text> = [
    "a,,,G/1/1000000000,G,1,1000000000,1,20,upright,",
    "b,,,G/2/1000000001,G,2,1000000001,9,340,upright,",
  ]

  with_tool(
    () => expect_addition(
      rows,
      ["a,960,500,300,4000,general,,"] + three_objects[1..],
      [rack_row("G")],
      rows + ["c,,,G/2/1000000002,G,2,1000000002,9,660,upright,"],
    )
  )
}

test "a set's new member goes in an opening of its set's rack" with scenarios {
  with_tool(
    () => expect_addition(
      ["pot,,tea,G/1/1,G,1,1,1,20,upright,", "urn,,,G/1/3,G,1,3,1,680,upright,"],
      [
        "pot,400,400,300,2000,general,tea,", "urn,300,300,300,3000,general,,",
        "cup,200,200,100,300,general,tea,",
      ],
      [rack_row("G", shelves: 1), rack_row("H")],
      [
        "pot,,tea,G/1/1,G,1,1,1,20,upright,", "urn,,,G/1/3,G,1,3,1,680,upright,",
        "cup,,tea,G/1/2,G,1,2,1,440,upright,",
      ],
    )
  )
}

test "new members stand side by side in one opening or at the end, and are parted only if they can't"
    with scenarios {
  rows: List<Text> = ["a,,tea,G/1/2,G,1,2,1,140,upright,", "b,,,G/1/5,G,1,5,1,500,upright,"]
  with_tool(() => {
    for (width_of_b, width_of_n, m, n) in [
      (100, 100, "G/1/3,G,1,3,1,260", "G/1/4,G,1,4,1,380"),
      (100, 101, "G/1/7,G,1,7,1,741", "G/1/6,G,1,6,1,620"),
      (480, 101, "G/1/1,G,1,1,1,20", "G/1/3,G,1,3,1,260"),
    ] {
      object_rows: List<Text> = [
        "a,100,100,300,1000,general,tea,",
        "b,{width_of_b},500,300,1000,general,,",
        "m,100,500,300,1000,general,tea,",
        "n,{width_of_n},500,300,1000,general,tea,",
      ]

      expected = rows + ["m,,tea,{m},upright,", "n,,tea,{n},upright,"]
      expect_addition(rows, object_rows, [rack_row("G", shelves: 1)], expected)
    }
  })
}

test "a set's heavier new member goes to the end, and leaves the opening to a wider one"
    with scenarios {
  rack = rack_row("G", height: 500, shelf_limit: 80_000)
  pot = "pot,,tea,G/1/2,G,1,2,1,340,upright,"
  object_rows: List<Text> = [
    "pot,500,500,300,3000,general,tea,",
    "jug,100,500,300,2000,general,tea,",
    "tray,300,500,100,1000,general,tea,",
  ]

  expected: List<Text> = [
    pot,
    "jug,,tea,G/1/3,G,1,3,1,860,upright,",
    "tray,,tea,G/1/1,G,1,1,1,20,upright,",
  ]
  with_tool(() => expect_addition([pot], object_rows, [rack], expected))
}
