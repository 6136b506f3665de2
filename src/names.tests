// These go through the reader, to test that it uses the right key for each name too.
import ./input {
  object_mistakes, objects_heading, objects_in, racks_heading, racks_in, read_objects, read_racks,
}

test "ids that differ only in case are different objects" {
  sheet = read_objects(objects_heading + "1934.1a,1,1,1,1,any,,\n1934.1A,1,1,1,1,any,,")
  expect objects_in(sheet).map(object => object.id) == ["1934.1a", "1934.1A"]
}

test "an id isn't accepted twice because its accent was typed another way" {
  expect object_mistakes(objects_heading + "\u{e9}1,1,1,1,1,any,,\ne\u{301}1,1,1,1,1,any,,")
    == ["3: the id e\u{301}1 is also on line 2"]
}

test "a set is the same one however its name is typed" {
  sheet = read_objects(
    objects_heading + "a,1,1,1,1,any,Tea set,\nb,1,1,1,1,any, tea  SET,\nc,1,1,1,1,any, ,"
  )
  expect objects_in(sheet).map(object => object.set else "-") == ["Tea set", "Tea set", "-"]
}

test "a zero-width space doesn't split a set, or make one" {
  rows = "a,1,1,1,1,any,Tea,\nb,1,1,1,1,any,Tea\u{200b},\nc,1,1,1,1,any,\u{200b},"
  expect objects_in(read_objects(objects_heading + rows)).map(object => object.set else "-")
    == ["Tea", "Tea", "-"]
}

// A zero-width space, a soft hyphen, a joiner, a word joiner and a byte-order mark.
const unseen: List<Text> = ["\u{200b}", "\u{ad}", "\u{200d}", "\u{2060}", "\u{feff}"]

test "a character that can't be seen changes no name, wherever it's put" {
  mark = unseen[each(0..unseen.size)]
  typed = "Cafe set"
  at = each(0..=typed.size)
  name = (typed[..at] + mark + typed[at..]).replace("a", each("\u{e1}", "a\u{301}"))
  plain = "C\u{e1}fe set"

  heading = objects_heading.replace("set", "set{mark}").replace("id,", "{mark}id,")
  rows = "a,1,1,1,1,any{mark},{plain},\n{mark}\n{name},1,1,1,1,{name},{name},\n"
  [first, second] = objects_in(read_objects(heading + rows)) else panic("the file has two objects")
  expect first.set == plain and second.set == plain
  expect first.climate is none and second.id == name
  for climate in [name, plain] {
    racks = racks_in(read_racks(racks_heading + "A,{climate},1,1,9,0,1,0,0,0,0,,"))
    expect second.climate == racks[0].climate
  }

  expect object_mistakes(heading + rows + "{plain},1,1,1,1,any,,\n{mark},1,1,1,1,any,,")
    == ["5: the id {plain} is also on line 4", "6: id is blank"]
}
