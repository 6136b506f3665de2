# shelve

Chooses shelf heights and object positions together for a museum store. It groups boxes of similar
height, sets each shelf on a peg and keeps heavy things low. It prints an installation drawing of
each rack, a location for every object, and the growing room that remains.

Build it with `stet release -o out/shelve`, and try it on the sample store:

    out/shelve sample/objects.csv sample/racks.csv
    out/shelve sample/objects.csv sample/racks.csv --print room --clearance 80
    out/shelve sample/objects.csv sample/racks.csv --print csv > out/locations.csv

A drawing looks like this, and has tables of exact figures under it. The location `A1/4/2` is rack
A1, the fourth shelf from the bottom, and the second box from the left.

    ║                                                            ║
    ║ ┌───────────────┐ ┌───┐ ┌───────┐                          ║
    ║ │       1       │ │ 2 │ │   3   │                          ║
    ╠════════════════════════════════════════════════════════════╣ shelf 4, peg 30

| Option | Default | Meaning |
|-|-|-|
| `--print` | `all` | Or just `drawings`, `locations` or `room`. `csv` is the locations for a catalogue. `work` is the drawings of just the racks that gain a box. |
| `--installed FILE` | | An earlier `--print csv`, whose boxes stay where they are |
| `--clearance MM` | 50 | Free height above each box |
| `--gap MM` | 20 | Free width on either side of each box |
| `--heavy-weight GRAMS` | 15000 | A box of this weight or more is heavy |
| `--heavy-height MM` | 1200 | The highest shelf surface for a heavy box |

It exits with 0 if everything was placed, and 1 if the plan lists some objects as unplaced, each
with a reason. 2 means a mistake in the files or options, and 3 that the output was lost. A closed
pipe, as after `| head`, gives 141.

Lying down is a last resort. Each climate is planned on its own merits, upright and with its racks
filled in order if it fits that way. No new box is left lying that could stand with every other box
where it is: in its own place, or in an opening or the growing room of a rack that suits it.

To see the CSV in a spreadsheet, import it as UTF-8 with its columns as text. If it's just opened,
the id 1990.10 may become 1990.1, and the location 1/2/3 a date.

## Adding to a store that's installed

Without `--installed`, each run starts from empty racks, so one more object can move all the others.
Keep the CSV of the plan that you installed, and give it back when objects arrive:

    cp sample/objects.csv sample/racks.csv out && cd out
    ./shelve objects.csv racks.csv --print csv > installed.csv

    cat >> objects.csv <<END
    2027.1,Spinning wheel,700,400,600,5200,general,,no
    2027.2,Thimbles,120,100,60,200,any,,no
    1934.1e,Slop bowl,160,160,120,400,general,Worcester tea service,no
    END
    ./shelve objects.csv racks.csv --installed installed.csv --print work
    ./shelve objects.csv racks.csv --installed installed.csv --print csv > next.csv

The work is for the installers. It says `Kept 22 objects, and added 3 objects and 1 shelf.`, and its
tables mark each new shelf and box `new`. The CSV covers the whole store, so once the work is done,
next.csv is the installed file for the next round.

**Never redirect the output onto the installed file,** as in `--installed a.csv > a.csv`. The shell
empties it before it's read, and your record of the locations is lost.

- The objects file still lists everything. An object is new if it has no row with a `rack` in the
  installed file. When one leaves, delete its row from both.
- Installed boxes keep their locations and poses, so shelf and position numbers may skip. A shelf
  with no rows counts as removed, so the drawings always begin with `First take out any empty shelf
  that a rack's drawing doesn't show.`
- New boxes go in openings, to the right of a shelf's last box, on new shelves above a rack's top
  one, or in empty racks. **A shelf that was removed isn't put back.**
- An opening is the free width between two installed boxes, or left of a shelf's first one. On the
  shelf that's chosen for it, a box goes as far left as it can in the leftmost opening that can take
  it, and at the right-hand end only if none can. New members of a set that stand side by side go in
  one opening, or at the end.
- A new box's position number is one more than that of the box on its left, or 1. No two boxes may
  share a location, so **an opening takes only as many boxes as it has unused numbers.** Between
  positions 2 and 5 that's at most two, however narrow they are.
- The growing room's widths count just the right-hand end of each shelf, and not its openings.
- Only a new box needs one at least as heavy on each shelf under it, so a rack isn't restacked when
  a heavy box leaves. The heavy height applies to every box.
- The new members of an installed set all go in its rack, or are all unplaced.
- If installed boxes break a rule, as after one is reweighed, nothing is planned. For each rack at
  fault, a message names a rule and the line of a box. Delete that row from the installed file to
  have the box placed anew.

## The files

All are CSV in UTF-8, with a heading row. Numbers are whole millimetres and grams.

A cell in quotes may have line breaks, so two stray quotes, such as ditto marks, can join several
rows into one, and the file can't always show which was meant. If two of the lines look like whole
rows, it's refused. Otherwise they're planned as one row, and a warning on standard error names the
file and the lines, as in `lines 3-4`. Look at those, since an object or a rack may be missing from
the plan. The warning doesn't change the exit code. A line ends with LF or CR LF, so a CR by itself
is a mistake outside quotes, and just a space inside them.

| Objects | |
|-|-|
| `id` | Different for each object |
| `width_mm`, `depth_mm`, `height_mm`, `weight_g` | Of the packed box, the right way up |
| `climate` | The name of the climate that it needs, or `any` |
| `name` | Optional |
| `set` | Optional. Objects with the same set name go in one rack. |
| `may_lie` | Optional. `yes` permits laying it on its side or its back. |

| Racks | |
|-|-|
| `id`, `climate` | One row for each bay, in the order that you'd like them filled |
| `width_mm`, `depth_mm` | The usable size of a shelf |
| `height_mm` | From the floor to the top of the usable space |
| `first_peg_mm`, `peg_spacing_mm` | Peg 1's height from the floor, and the step. A shelf's underside is at its peg. |
| `shelf_thickness_mm`, `shelf_weight_g` | Of one empty shelf |
| `shelf_limit_g` | The most that may stand on one shelf |
| `rack_limit_g` | The most that the rack may carry, counting its shelves |
| `pegs`, `shelves` | Optional. How many there are, if the pegs stop short or shelves are scarce. |

Set names match whatever their case, and so do climates. When they're compared:

- `i`, `I`, `ı` and `İ` are one letter, so `Kırşehir` is `KIRŞEHİR`.
- Accents on Greek letters are ignored, so `Αγγεία` is `ΑΓΓΕΙΑ`. Other accents count, so `Rose`
  isn't `Rosé`.
- `'`, `‘` and `’` are one mark, so `Queen's` is `Queen’s`.

**Other names that look alike are different,** such as one with a Latin `A` and one with a Greek
`Α`, and there's no warning. A set is printed with its first spelling.

The installed file needs `id`, `rack`, `shelf`, `position`, `peg`, `from_left_mm` and `pose`. The
other columns of `--print csv` are ignored.

## What's proved, checked and tested

The search isn't proved. Its plan is **checked on every run**, and the program stops without
printing one that fails. It's **proved** that in a plan which passes that check:

- Each object stands at its one location and nowhere else, or is unplaced and on no shelf.
- No object is laid down without permission, or is in the wrong climate.
- Each shelf has a peg of its own that exists, and no rack has more shelves than it's given.
- Each box is inside its rack, with the clearance above it and the gap on either side. That includes
  a box in an opening, and its neighbours.
- No shelf or rack is over its load limit.
- The members of a set that are placed are in one rack, and its new ones are all placed or all
  unplaced. Without `--installed`, every object is new.
- No heavy box is on a shelf above `--heavy-height`. Each shelf under a new box holds a box that's
  at least as heavy as the new one.
- Each installed box keeps its rack, peg, distance from the left and pose. No new shelf is under it.
- Position numbers rise along each shelf, so no two boxes there share one. An installed box keeps
  its number, and a new box has one more than the box on its left, or 1.

These rules count only the shelves that hold a box. **Take out a shelf once its last box has left,**
or the plan may use its space and its share of the rack's load.

It's also proved that the check refuses no plan that keeps these rules. Four more things are
**proved** in part:

| Proved | Only tested |
|-|-|
| The growing room at the right-hand end of each shelf is really there, and there's no more at that end. A future shelf is on the lowest real peg that clears the boxes under it. The two rules on heavy boxes aren't counted, so one box may be refused though it's within the grams shown. | The totals for racks and climates, and printing the figures |
| When an object is unplaced for its climate, size or weight, for racks without shelves, or for another member of its set, that reason is true. "No room" is said only if each box would fit some empty rack by itself, or there are no racks. | That each reason is listed against its own object, and in the right words. The reason that a set's rack can't take its new members. Neither that nor "no room" rules out a better plan. |
| The words for a pose say which of a box's sizes points up, and which runs along the shelf. A box that lies is never called upright. | That each box is printed with the words and sizes of its own pose |
| A box, or a set side by side, gets the best shelf that has room at that moment, if there's one for the pose that it tries first. Joining a shelf beats adding one, which beats raising one, and then the least wasted height wins. | Which racks are considered, which shelves have room, and how much height each would waste. The order in which boxes are placed. That a box outside a set that lies gets the shelf that an upright one of that shape would. Where a box goes when it's stood up, or when its set isn't side by side. |

The compiler checks that the search uses no clock and no fresh random numbers, so a store always
gets the same plan.

Everything else is **only tested**:

- Reading the files, and reporting each bad row. The proofs begin with what was read, so it's only
  tested that each row becomes one object, that each row on several lines gets its warning, and that
  the spellings of a name make one set, or one climate.
- That a CSV reads back as it was written, and prints the same again if it placed everything. That
  installed boxes are refused just when they break a rule, and that the message names the right box.
- The shelf numbers: that installed shelves keep theirs, and new ones are numbered on. That each
  box is printed with its own shelf and position numbers.
- That a new box goes in the leftmost opening that can take it, and as far left there as it can.
- Printing. Tests rebuild each rack from its printed tables, and compare that and the lists with the
  plan. The pictures are compared with two examples.
- That the search passes the check and packs well. It's a heuristic, so when a store is nearly full,
  or a set nearly fills a rack, a better plan may exist.
- That no new box lies that could stand, and that no new object outside a set is unplaced while an
  opening or the growing room could take it. Tests try each one in every place, in generated
  stores.
- That shelves whose heaviest boxes weigh the same go in whichever order fits, and that two such
  boxes are both placed if they're alone with a rack that takes them.
- That no new object is unplaced that could take the place of a new `any` box, if that box could go
  in an empty rack. This doesn't cover members of sets.
- That climates are planned on their own merits, and that this places no fewer objects than
  searching the whole store in any one way.

A separate check in Python runs the built program on 400 small stores with varied options, pegs and
shelves, and on 15 large ones. It holds the CSV to the rules, and the drawings' tables to the CSV.
It does the same for three rounds of additions to 200 small stores, and one to a large store.
It also has 150 of 2,340 objects leave and 150 arrive, ten times over. They start in 91 racks and
end in 116, where without the openings they'd take 142.

A store of 20,000 objects and 800 racks takes a few seconds, and one of 100,000 and 4,000 about a
minute. It's about three times as long if every climate is short of room. It can be ten times if
thousands are unplaced and most boxes lie, or thousands of `any` boxes are tried for their places.
Sets that fit no rack are slower: 1,600 of them and 800 racks take up to a minute. Adding 100 objects
to that store of 20,000 takes about a tenth of a second, and longer if thousands that were unplaced
have to be tried again.
