# Notes

## Rules that must always hold

Without `--installed`, every object is new.

1. Each object has exactly one location, which is its own, or is listed as unplaced.
2. No object is laid on its side without permission. Even with it, no new box lies that could stand
   upright, keeping these rules, with every other box left where it is: in its own place, in an
   opening, or in the growing room of any rack, even an empty one. This outranks the rules below on
   how a climate is planned, and on a set standing side by side.
3. Shelves sit on actual pegs, and every box, installed or new, can be lifted out: it's inside its
   rack, with the handling clearance above it and a gap on either side.
4. No shelf or rack carries more than its load limit in grams, counting what's installed.
5. No object is put in a climate other than the one it needs.
6. A set is never split between racks. Its new members are all placed, or all unplaced. Objects are
   in one set if their set names match by the rule in README.md.
7. Heavy things are low: no heavy box is above the heavy height, and each shelf under a new box has
   one that's at least as heavy.
8. An installed box never moves, and its location never changes. New boxes go only in an installed
   shelf's openings or at its right-hand end, on new shelves above a rack's installed ones, or in
   empty racks.
9. If a plan placed everything, giving its CSV back with the same files and options prints the same
   CSV.
10. No store has fewer objects placed than any one way of searching would place in the whole of it.
11. No new object outside a set is left unplaced if, keeping these rules, it could go in the
    finished plan's openings or growing room, or take the place of one new `any` box outside a set
    that could go in an empty rack.
12. Two boxes of the same weight, alone with a rack that takes them one above the other in either
    order, are both placed.
13. Several lines of a file are never read as one row without the manager being told.

## Other rules

Those on choosing a place are about the new boxes alone.

### Shelves

- Boxes stand in one row, with none behind or on top of another, and none on the floor. Any box may
  be given a quarter turn on the shelf, so that it takes less of the front.
- Objects with the fewest racks to choose from are placed first, then heavy ones, then tall ones. So
  it's mostly small, light things that are left out of a full store.
- A box joins the shelf, in any rack that's being planned, that has the least height to spare over
  it. If none has room, a shelf is added, and only failing that is one raised.
- An installed shelf's height to spare is measured to the installed shelf above it. A rack's top one
  is as high as its tallest box needs, so putting a taller box there counts as raising it.
- An opening counts as room when a shelf is chosen, but doesn't make that shelf a better choice.
- New shelves whose heaviest boxes weigh the same may go in either order. They stay in the order in
  which they were started, which is mostly tall under short, unless the rack needs another.
- A new box on a lower shelf counts as the heavier one that a new box above it needs.
- A rack whose `shelves` is 0 holds nothing. An object that suits only such racks is told so.

### Sets

- A set's new members stand side by side if any rack that's being planned has room for that, and
  otherwise each is placed by itself in one rack, perhaps in several openings.
- A set that's too large for any one rack, or whose members need different climates, is unplaced,
  for the manager to divide.
- The new members of an installed set count as needing its rack's climate. If they're unplaced, the
  reason is always that its rack can't take them, even for one that would fit nowhere.
- If those members don't fit on their best shelves, they're tried on the others for up to 500 moves,
  and for 500 more in other orders if the rack has openings. So many of them that nearly fill the
  rack may be left out though some arrangement would do.

### Lying down

- On its side, a box's width points up, and on its back its depth does. "Turned" is a quarter turn
  after that.
- A box that may lie stays upright while there's room for it. If that leaves anything out, the
  planner also tries laying down all that would take less room, and spreading the weight over all
  the racks. It keeps the way of searching that places the most objects.
- Which of a box's sizes points up is settled before its shelf is chosen, so it isn't laid down just
  to fit an opening. A box outside a set then gets its shelf as an upright one would.
- A box that may lie and has a rack to itself is laid flat, if that lets in one of the same weight
  that was left out.
- A box that's stood up again stays on its shelf if it can. Otherwise it goes to the shelf with room
  that has the least height to spare, and last to a new shelf in the first rack with room. A member
  of a set stays in its rack. A box stays lying if taking it away would leave its shelf with only
  lighter boxes than one above.
- The new boxes on the shelf that it has left close up, and move to the leftmost openings that can
  then take them. Members of a set that are side by side move together or not at all. Then what was
  left out is tried again.

### Climates and `any` objects

- A climate is a name, which has to be the rack's too. Temperatures and humidities aren't compared.
  It's printed in lower case, as its first rack spells it. A blank climate is a mistake, and no
  rack's can be `any`.
- Each climate is searched by itself. If no object is `any`, it gets the plan that it would get in a
  run with only its own objects and racks.
- `any` objects are shared out by a search of the whole store, so one may fill a gap even in a cold
  rack. A store that this search places wholly upright and in order keeps that plan.
- Otherwise each climate is planned with the `any` objects that it was given, upright and with its
  racks filled in order if they all fit that way. It keeps its part of the whole store's search only
  if that's better: more objects placed, then fewer lying, then racks filled in order.
- If the whole store's search had to lay boxes down or spread the weight, each climate plans for its
  own objects first, and the `any` ones take the room that's left. That plan is used unless it
  places fewer than the search did, or as many with more lying.
- An `any` box that gives up its place by rule 11 gets another in the usual way, which needn't be in
  the empty rack.

### Reading the files

- Cells may be separated by commas, semicolons, tabs or bars, as the heading row is. Unknown columns
  get a warning, as do those with entries but no heading. Rows with only blank cells are skipped.
- Column headings and `pose` ignore case, and ids don't. Ids, headings, set names and climates all
  ignore extra spaces, zero-width characters and how an accent was typed, so two ids can't differ
  only by those.
- The Greek accents that set names and climates ignore include breathings and the diaeresis. An iota
  subscript counts as an iota, as it does in capitals.
- The marks that set the direction of text (U+061C, U+200E, U+200F, U+202A to U+202E, U+2066 to
  U+2069) are dropped from every cell. Any other control character in a cell is a mistake.
- A box's sizes and weight can't be 0, and no number may be over 1,000,000,000. A shelf or position
  number may be, but only if it's one more than the one before it, so that what was numbered on from
  the largest still reads back. So no box is put just left of one with such a position number.
- If any file has a mistake, nothing is planned, and each bad row's first mistake is reported. A
  mistake in the heading row is reported alone, and so is the first line that isn't UTF-8. After a
  misplaced quote, reading goes on at the next line, so the rest of a cell that had line breaks may
  be reported too.
- A line that quotes have joined to another looks like a whole row if it has a cell for every column
  and a number for a size, or for `from_left_mm` in the installed file. Other mistakes in such rows
  are reported once the quotes are mended. The warning of a row on several lines is also given for
  the heading row, and for a blank row.
- In the installed file, a row with a blank `rack` isn't looked at further, so its id may be unknown
  or repeated. While the objects or the racks have mistakes, its ids and racks aren't checked.
- The message for an installed rack at fault comes along with those for bad rows. An overload names
  the heaviest box, two rows whose numbers disagree name the later, and a split set is a fault in
  each rack.

### Printing

- Empty racks get no shelves and no drawing.
- The growing room's weight is the total that could be added. The spare load of a rack or a climate
  is just what's left of the racks' limits, even where no shelf could take it.
- In the CSV of locations, a cell that a spreadsheet would run as a formula gets a `'` before it.
