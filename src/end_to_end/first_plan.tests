// Where boxes go in a store that starts empty.
import server/scenarios { CommandResult }
import ../main { csv_of, rack_row, run_plan, with_tool }

const lying_heading = "id,width_mm,depth_mm,height_mm,weight_g,climate,may_lie"

// Expects that a vase stands in this rack, while two films have to lie to share a small cold one.
fn expect_vase_to_stand(climate: Str, rack: Str) {
  object_rows: List<Text> = [
    "vase,200,220,400,1000,{climate},yes",
    "f1,100,110,400,3000,cold,yes",
    "f2,100,110,400,2000,cold,yes",
  ]

  (id, _) = rack.cut(',')
  stdout = csv_of([
    "vase,,,{id}/1/1,{id},1,1,1,20,upright,",
    "f1,,,C/1/1,C,1,1,1,20,on_back,",
    "f2,,,C/2/1,C,2,1,5,20,on_back,",
  ])

  expect run_plan(
    object_rows,
    [rack, rack_row("C", "cold", width: 140, depth: 450, height: 600)],
    heading: lying_heading,
  ) == CommandResult { stdout }
}

test "a full cold room lays down nothing in another climate" with scenarios {
  with_tool(() => {
    for climate in ["general", "any"] { expect_vase_to_stand(climate, rack_row("G")) }
  })
}

test "a box with room to stand isn't laid down with the rest of its climate" with scenarios {
  with_tool(() => expect_vase_to_stand("cold", rack_row("W", "cold", shelf_limit: 1500)))
}

test "a cold room that's short of strength scatters nothing in another climate" with scenarios {
  object_rows: List<Text> = [
    "clock,300,300,300,4000,general,no",
    "hat,300,300,200,1000,general,no",
    "a,300,300,330,4000,cold,no",
    "b,300,300,280,4000,cold,no",
    "c,300,300,230,6000,cold,no",
    "d,300,300,180,6000,cold,no",
  ]

  rack_rows = ["G1", "G2"].map(id => rack_row(id, width: 400, depth: 400))
    + ["C1", "C2"].map(id => "{id},cold,400,400,2000,100,50,20,0,10000,10000,")

  stdout = csv_of([
    "clock,,,G1/1/1,G1,1,1,1,20,upright,",
    "hat,,,G1/2/1,G1,2,1,9,20,upright,",
    "a,,,C1/2/1,C1,2,1,7,20,upright,",
    "b,,,C2/2/1,C2,2,1,6,20,upright,",
    "c,,,C1/1/1,C1,1,1,1,20,upright,",
    "d,,,C2/1/1,C2,1,1,1,20,upright,",
  ])

  with_tool(() => {
    expect run_plan(object_rows, rack_rows, heading: lying_heading) == CommandResult { stdout }
  })
}

test "a crate that may go anywhere leaves the last cold place to a film" with scenarios {
  rack_rows = [
    rack_row("C1", "cold", height: 800, shelf_limit: 80_000),
    rack_row("C2", "cold", height: 700, shelf_limit: 80_000),
    rack_row("G", height: 2400, shelf_limit: 80_000),
  ]

  object_rows: List<Text> = [
    "crate,900,500,600,5000,{each("general", "any")},,",
    "film1,900,500,500,3000,cold,,",
    "film2,900,500,500,2000,cold,,",
  ]

  stdout = csv_of([
    "crate,,,G/1/1,G,1,1,1,20,upright,",
    "film1,,,C1/1/1,C1,1,1,1,20,upright,",
    "film2,,,C2/1/1,C2,1,1,1,20,upright,",
  ])

  with_tool(() => {
    expect run_plan(object_rows, rack_rows) == CommandResult { stdout }
  })
}

test "a plinth goes under its statue of the same weight, in a set or not" with scenarios {
  rack_rows = ["G", "H"].map(id => rack_row(id, height: 2400, shelf_limit: 80_000))
  with_tool(() => {
    for (set, rack_count) in [("Apollo", 2), ("", 1)] {
      object_rows: List<Text> = [
        "statue,900,500,1000,20000,general,{set},",
        "plinth,900,500,200,20000,general,{set},",
      ]

      stdout = csv_of([
        "statue,,{set},G/2/1,G,2,1,7,20,upright,",
        "plinth,,{set},G/1/1,G,1,1,1,20,upright,",
      ])

      expect run_plan(object_rows, rack_rows[..rack_count]) == CommandResult { stdout }
    }
  })
}

test "a drum with a rack to itself is laid flat, to let in a tray of the same weight"
    with scenarios {
  object_rows: List<Text> = [
    "drum,500,500,600,1000,general,,yes",
    "tray,900,500,200,1000,general,,",
  ]

  stdout = csv_of([
    "drum,,,G/1/1,G,1,1,1,20,on_side,",
    "tray,,,G/2/1,G,2,1,13,20,upright,",
  ])

  with_tool(() => {
    expect run_plan(object_rows, [rack_row("G", height: 1000, shelf_limit: 80_000)])
      == CommandResult { stdout }
  })
}
