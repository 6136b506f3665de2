// Which spellings make one set, or one climate.
import csv
import random
import unicode
import server/scenarios { CommandResult, run_command }
import ../main { csv_of, rack_row, refusal_of, run_plan, with_tool }

// Plans a jar, its lid and a chair. The chair takes the place over the jar unless the lid has it.
fn run_jar_and_lid(jar_set: Str, lid_set: Str, lid_climate: Str = "serin") -> CommandResult {
  object_rows: List<Text> = [
    "jar,900,500,1000,2000,serin,{jar_set},",
    "lid,900,500,200,1000,{lid_climate},{lid_set},",
    "chair,900,500,900,1500,serin,,",
  ]

  run_plan(
    object_rows,
    ["G", "H"].map(id => rack_row(id, "Serin", height: 2400, shelf_limit: 80_000)),
  )
}

test "Turkish and Greek capitals and curly apostrophes split no set or climate" with scenarios {
  with_tool(() => {
    for (first, second) in [
      ("İznik", "İZNİK"),
      ("Kırşehir", "KIRŞEHİR"),
      ("Αγγεία", "ΑΓΓΕΙΑ"),
      ("Queen's", "Queen’s"),
      ("Queen's Αγγεία", "QUEEN’S ΑΓΓΕΙΑ"),
    ] {
      stdout = csv_of([
        "jar,,{first},G/1/1,G,1,1,1,20,upright,",
        "lid,,{first},G/2/1,G,2,1,23,20,upright,",
        "chair,,,H/1/1,H,1,1,1,20,upright,",
      ])

      expect run_jar_and_lid(first, second) == CommandResult { stdout }
      expect run_jar_and_lid(first, second, "SERİN") == CommandResult { stdout }
    }
  })
}

test "an accent on a Latin letter makes another set" with scenarios {
  stdout = csv_of([
    "jar,,Rose,G/1/1,G,1,1,1,20,upright,",
    "lid,,Rosé,H/1/1,H,1,1,1,20,upright,",
    "chair,,,G/2/1,G,2,1,23,20,upright,",
  ])

  with_tool(() => {
    expect run_jar_and_lid("Rose", "Rosé") == CommandResult { stdout }
  })
}

test "a set that's installed in two racks under two spellings is refused" with scenarios {
  capitals = each("İZNİK", "IZNIK")
  object_rows: List<Text> = ["a,1,1,1,1,general,İznik,", "b,1,1,1,1,general,{capitals},"]
  with_tool(() => {
    expect refusal_of(["a,,,,G,1,1,1,20,upright,", "b,,,,H,1,1,1,20,upright,"], object_rows) == [
      "installed.csv:2: a in rack G is in the set İznik, which also has members in rack H",
      "installed.csv:3: b in rack H is in the set İznik, which also has members in rack G",
    ]
  })
}

test "ids are different though they'd match as names" with scenarios {
  ids = ["i", "ı", "İ", "α", "ά", "a'", "a’"]
  with_tool(() => {
    rack_rows = ids.map(id => rack_row(id))
    expect run_plan(ids.map(id => "{id},1,1,1,1,any,,"), rack_rows).exit_code == 0
  })
}

// Each row has the ways to type one letter or mark in a name, and no two rows are the same one.
const letters: List<List<Text>> = [
  ["i", "I", "ı", "İ", "I\u{307}", "i\u{307}"],
  ["í", "Í", "i\u{301}", "ı\u{301}"],
  ["ï", "Ï"],
  ["e", "E"],
  ["é", "É", "e\u{301}"],
  ["ė", "Ė", "e\u{307}"],
  ["s", "S"],
  ["ş", "Ş"],
  ["a", "A"],
  ["α", "Α", "ά", "Ά", "α\u{301}", "ὰ", "ᾶ", "Ἄ"],
  ["ι", "Ι", "ί", "Ί", "ϊ", "Ϊ", "ΐ"],
  ["ρ", "Ρ", "ῥ"],
  ["σ", "ς", "Σ"],
  ["и", "И"],
  ["й", "Й", "и\u{306}"],
  ["'", "‘", "’"],
  ["`"],
  ["ʼ"],
]

fn spelled(name: [Int], edit rng: random.Rng) -> Text {
  name.map(letter => letters[letter][rng.below(letters[letter].size)]).join("")
}

test "names are one set and one climate just if they have the same letters" (seed: u32)
    with scenarios {
  // These differ in just their middle letter. Each has a rack, and several boxes that spell it
  // anew.
  var rng = random.new(seed)
  (first, last) = (rng.below(letters.size), rng.below(letters.size))
  var object_rows = List<Text>(), rack_rows = List<Text>()
  var expected = List<(Text, Text)>(), headings = List<Text>()
  for middle in 0..letters.size {
    name = [first, middle, last]
    climate = "x{spelled(name, edit rng)}"
    rack_rows.push(rack_row("R{middle}", climate))
    headings.push("\nRack R{middle} ({unicode.name_key(climate)}): ")
    sets = List.filled_by(4, _ => "x{spelled(name, edit rng)}")
    for set in sets {
      object_rows.push("o{object_rows.size},1,1,1,1,x{spelled(name, edit rng)},{set},")
      expected.push((sets[0], "R{middle}"))
    }
  }

  with_tool(() => {
    rows = csv.rows(run_plan(object_rows, rack_rows).stdout, ',')
    expect rows[1..].map(row => (row[2], row[4])) == expected

    // A climate is printed in lower case, with its accents and dots as the rack has them.
    drawings = run_command("objects.csv racks.csv --print drawings").stdout
    for heading in headings { expect drawings.contains(heading) }
  })
}
