// Where new boxes go in a store that's installed.
import server/scenarios { CommandResult, run_command }
import ../main { add_to, csv_of, expect_addition, rack_row, two_racks, with_tool }

test "new boxes go beside the installed ones and on a new shelf, and an unplaced row is skipped"
    with scenarios {
  with_tool(() => {
    result = add_to(
      [
        "d,,,UNPLACED,,,,,,,no room is left for it",
        "a,,,G/1/1,G,1,1,1,20,upright,",
        "b,,,G/2/1,G,2,1,9,20,upright,",
      ],
      [
        "c,200,200,280,1000,general,,", "d,700,500,150,1500,general,,",
        "a,300,300,300,4000,general,,", "b,300,300,100,2000,general,,",
      ],
    )

    stdout = csv_of([
      "c,,,G/1/2,G,1,2,1,340,upright,", "d,,,G/3/1,G,3,1,13,20,upright,",
      "a,,,G/1/1,G,1,1,1,20,upright,", "b,,,G/2/1,G,2,1,9,20,upright,",
    ])
    expect result == CommandResult { stdout }
  })
}

test "nothing closes up after a box has left, and a new box needs one as heavy on each shelf under it"
    with scenarios {
  with_tool(() => {
    result = add_to(
      ["a,,,G/1/2,G,1,2,1,340,upright,", "b,,,G/3/1,G,3,1,13,20,upright,"],
      [
        "a,300,300,300,1000,general,,", "b,900,400,100,3000,general,,",
        "c,200,200,300,500,general,,", "d,700,500,100,800,general,,",
        "e,700,500,100,2000,general,,",
      ],
    )

    stdout = csv_of([
      "a,,,G/1/2,G,1,2,1,340,upright,",
      "b,,,G/3/1,G,3,1,13,20,upright,",
      "c,,,G/1/1,G,1,1,1,20,upright,",
      "d,,,G/4/1,G,4,1,17,20,upright,",
      "e,,,UNPLACED,,,,,,,no room is left for it",
    ])
    expect result
      == CommandResult { exit_code: 1, stdout, stderr: "shelve: 1 object couldn't be placed\n" }
  })
}

test "a new member goes to the rack that holds its set" with scenarios {
  with_tool(() => {
    result = add_to(
      ["jar,,,G/1/1,G,1,1,1,20,upright,", "pot,,tea,H/1/1,H,1,1,1,20,upright,"],
      [
        "jar,200,200,100,1000,general,,", "pot,300,300,300,2000,general,tea,",
        "cup,100,100,100,300,general,Tea,",
      ],
      two_racks,
    )

    stdout = csv_of([
      "jar,,,G/1/1,G,1,1,1,20,upright,", "pot,,tea,H/1/1,H,1,1,1,20,upright,",
      "cup,,tea,H/1/2,H,1,2,1,340,upright,",
    ])
    expect result == CommandResult { stdout }
  })
}

test "new members are all unplaced if their set's rack can't take them all" with scenarios {
  with_tool(() => {
    result = add_to(
      ["pot,,tea,H/1/1,H,1,1,1,20,upright,"],
      [
        "pot,600,400,300,2000,general,tea,", "lid,200,200,200,300,general,tea,",
        "tray,300,300,200,500,general,tea,",
      ],
      [rack_row("G"), rack_row("H", shelves: 1)],
    )

    stdout = csv_of([
      "pot,,tea,H/1/1,H,1,1,1,20,upright,",
      "lid,,tea,UNPLACED,,,,,,,the rack that holds its set can't take the new members",
      "tray,,tea,UNPLACED,,,,,,,the rack that holds its set can't take the new members",
    ])
    expect result
      == CommandResult { exit_code: 1, stdout, stderr: "shelve: 2 objects couldn't be placed\n" }
  })
}

test "an installed box stays lying, and a new one stands if it can" with scenarios {
  with_tool(() => {
    result = add_to(
      ["vase,,,G/1/1,G,1,1,1,20,on_side,", "map,,,G/2/1,G,2,1,7,20,upright,"],
      [
        "vase,200,220,400,1000,general,,yes", "map,960,400,100,500,general,,",
        "flask,100,110,400,400,general,,yes",
      ],
      [rack_row("G", shelves: 2), rack_row("H")],
    )

    stdout = csv_of([
      "vase,,,G/1/1,G,1,1,1,20,on_side,", "map,,,G/2/1,G,2,1,7,20,upright,",
      "flask,,,H/1/1,H,1,1,1,20,upright,",
    ])
    expect result == CommandResult { stdout }
  })
}

test "a flask that has to lie joins a shelf in a later rack, and isn't given a new one"
    with scenarios {
  rack_rows = [rack_row("G", height: 800), rack_row("H", depth: 700, height: 800)]

  object_rows: List<Text> = [
    "a,900,500,400,4000,general,,",
    "b,600,600,100,2000,general,,",
    "c,900,700,400,3000,general,,",
    "flask,100,100,400,400,general,,yes",
  ]

  rows: List<Text> = [
    "a,,,G/1/1,G,1,1,1,20,upright,",
    "b,,,H/2/2,H,2,2,11,380,upright,",
    "c,,,H/1/1,H,1,1,1,20,upright,",
  ]

  with_tool(() => {
    expect_addition(
      rows,
      object_rows,
      rack_rows,
      rows + ["flask,,,H/2/1,H,2,1,11,20,on_side_turned,"],
    )
    expect run_command("objects.csv racks.csv --print csv").stdout
      .ends_with("\nflask,,,H/2/2,H,2,2,11,640,on_side_turned,\n")
  })
}

test "an id with a ' before a formula reads back, and installed boxes count toward the rack's load"
    with scenarios {
  with_tool(() => {
    result = add_to(
      [`"'=a","","","G/1/1","G","1","1","1","20","upright",""`],
      ["=a,300,300,300,14000,general,,", "b,200,200,200,1001,general,,"],
      [rack_row("G", rack_limit: 20_000), rack_row("H")],
    )

    stdout = csv_of([
      `"'=a","","","G/1/1","G","1","1","1","20","upright",""`,
      "b,,,H/1/1,H,1,1,1,20,upright,",
    ])
    expect result == CommandResult { stdout }
  })
}
