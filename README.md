# shelve

`shelve` plans a museum store whose racks have adjustable shelves. The collections manager gives it
a list of boxed objects and a list of racks. It groups boxes of similar height, sets each shelf on a
peg and keeps heavy things low, while respecting climates, sets, load limits and the room to lift
each box out. It prints an installation drawing of each rack, a location for every object, and the
growing room that remains.

## Planning a store

Build the program, and go to a new folder to try it:

    stet release -o out/shelve
    PATH="$PWD/out:$PATH"
    mkdir -p tmp/example && cd tmp/example

It reads two CSV files, in millimetres and grams. These have four objects and one small rack:

```sh
cat > objects.csv <<END
id,name,width_mm,depth_mm,height_mm,weight_g,climate,set
1902.4,Quern stone,450,450,120,38000,any,
1934.1a,Teapot,200,260,110,1300,general,Tea service
1934.1b,Milk jug,130,150,100,500,general,Tea service
1961.1,Lace samples,350,450,70,600,general,
END

cat > racks.csv <<END
id,climate,width_mm,depth_mm,height_mm,first_peg_mm,peg_spacing_mm,shelf_thickness_mm,shelf_weight_g,shelf_limit_g,rack_limit_g
A1,general,1000,500,600,100,50,25,5000,80000,300000
END

shelve objects.csv racks.csv
```

The plan begins with a drawing of each rack from the front, and its exact figures. This is the lower
part of A1's:

```text
║ ┌───────────────────┐                                      ║
║ │                   │                                      ║
║ │         1         │                                      ║
║ │                   │                                      ║
╠════════════════════════════════════════════════════════════╣ shelf 2, peg 5
║                                                            ║
║                                                            ║
║                                                            ║
║ ┌─────────────────────────┐ ┌──────────┐                   ║
║ │                         │ │          │ ┌──────┐          ║
║ │                         │ │          │ │      │          ║
║ │            1            │ │    2     │ │  3   │          ║
║ │                         │ │          │ │      │          ║
║ │                         │ │          │ │      │          ║
╠════════════════════════════════════════════════════════════╣ shelf 1, peg 1
╨                                                            ╨

 Shelf  Peg  Peg height mm            Load g  Growing room
future    8            450                    960 wide x 75 high, 80,000 g
     2    5            300     600 of 80,000  590 wide x 225 high, 79,400 g
     1    1            100  39,800 of 80,000  120 wide x 125 high, 40,200 g

Location  Object   From left mm  W x D x H mm     Weight g  Pose     Name
A1/2/1    1961.1             20  350 x 450 x 70        600  upright  Lace samples
A1/1/1    1902.4             20  450 x 450 x 120    38,000  upright  Quern stone
A1/1/2    1934.1a           490  200 x 260 x 110     1,300  upright  Teapot
A1/1/3    1934.1b           710  130 x 150 x 100       500  upright  Milk jug
```

The teapot's location, `A1/1/2`, is rack A1, shelf 1 from the bottom, and position 2 from the left.
Growing room is what could be added without moving a shelf or a box, and the `future` row shows
where one more shelf could go. After the drawings come a list of every object's location, the
growing room of each rack and climate, and the reason for any object that couldn't be placed. The
folder sample/ has a larger store to try.

| Option | Default | Meaning |
|-|-|-|
| `--print` | `all` | `drawings`, `locations` or `room` prints just that part. `csv` prints the locations for a catalogue, and `work` prints the drawings of just the racks that gain a box. |
| `--installed FILE` | | The boxes in this earlier `--print csv` stay where they are. |
| `--clearance MM` | 50 | Each box has this much free height above it. |
| `--gap MM` | 20 | Each box has this much free width on either side. |
| `--heavy-weight GRAMS` | 15000 | A box of this weight or more is heavy. |
| `--heavy-height MM` | 1200 | No heavy box goes on a shelf whose surface is higher than this. |

The program exits with 0 if everything was placed, and 1 if the plan lists some objects as unplaced.
It exits with 2 for a mistake in the files or options, and 3 if the output was lost. A closed pipe,
as after `| head`, gives 141.

A box is laid down only with permission, and as a last resort. Each climate is planned on its own
merits, upright and with its racks filled in order if it fits that way.

To see the CSV in a spreadsheet, import it as UTF-8 with its columns as text. If it's just opened,
the id 1990.10 may become 1990.1, and the location 1/2/3 a date.

## Adding to a store that's installed

Without `--installed`, each run starts from empty racks, so one more object can move all the others.
Keep the CSV of the plan that you installed, and give it back when objects arrive:

```sh
shelve objects.csv racks.csv --print csv > installed.csv

cat >> objects.csv <<END
2027.1,Sampler,700,400,60,500,general,
1934.1c,Sugar bowl,120,120,90,450,general,Tea service
END

shelve objects.csv racks.csv --installed installed.csv --print work
shelve objects.csv racks.csv --installed installed.csv --print csv > next.csv
```

The work is for the installers. Its tables mark each new shelf and box `new`, and it begins:

```text
Placed 6 of 6 objects, on 3 shelves in 1 of 1 rack.
Kept 4 objects, and added 2 objects and 1 shelf.
```

The CSV covers the whole store, so once the work is done, next.csv is the installed file for the
next round. The program can't save you from these three mistakes:

- **Never redirect the output onto the installed file,** as in `--installed a.csv > a.csv`. The
  shell empties it before it's read, and your record of the locations is lost.
- **Give each addition the same options as the first plan,** since the installed file doesn't record
  them. Forgetting `--clearance 150` can leave an installed box only 80 mm, with no warning.
- **Check the count of added objects.** An installed file that has lost rows is accepted, and those
  objects are placed anew. Every report but `--print csv` has the count.

An addition follows these rules:

- The objects file still lists everything. An object is new if it has no row with a `rack` in the
  installed file. When one leaves, delete its row from both.
- Installed boxes keep their locations and poses, so shelf and position numbers may skip. A shelf
  with no rows counts as removed, so the drawings always begin with `First take out any empty shelf
  that a rack's drawing doesn't show.`
- A box that has gone may leave an *opening*, which is the free width between two installed boxes,
  or left of a shelf's first one.
- New boxes go in openings, to the right of a shelf's last box, on new shelves above a rack's top
  one, or in empty racks. **A shelf that was removed isn't put back.**
- On the shelf that's chosen for it, a box goes as far left as it can in the leftmost opening that
  can take it, and at the right-hand end only if none can. New members of a set that stand side by
  side go in one opening, or at the end.
- A new box's position number is one more than that of the box on its left, or 1. No two boxes may
  share a location, so **an opening takes only as many boxes as it has unused numbers.** Between
  positions 2 and 5 that's at most two, however narrow they are.
- Only a new box needs one at least as heavy on each shelf under it, so a rack isn't restacked when
  a heavy box leaves. The heavy height applies to every box.
- The new members of an installed set all go in its rack, or are all unplaced.
- If installed boxes break a rule, as after one is reweighed, nothing is planned. For each rack at
  fault, a message names a rule and the line of a box. Delete that row from the installed file to
  have the box placed anew.

## The files

All three files are CSV in UTF-8, with a heading row. Numbers are whole millimetres and grams.

| Objects | |
|-|-|
| `id` | Each object has a different one. |
| `width_mm`, `depth_mm`, `height_mm`, `weight_g` | Measure the packed box, the right way up. |
| `climate` | Give the name of the climate that it needs, or `any`. |
| `name` (optional) | This is printed with the id. |
| `set` (optional) | Objects with the same set name go in one rack. |
| `may_lie` (optional) | `yes` permits laying it on its side or its back. |

| Racks | |
|-|-|
| `id`, `climate` | Give each bay a row, in the order that you'd like them filled. |
| `width_mm`, `depth_mm` | These are the usable size of a shelf. |
| `height_mm` | Measure from the floor to the top of the usable space. |
| `first_peg_mm`, `peg_spacing_mm` | These are peg 1's height from the floor, and the step to each next one. A shelf's underside is at its peg. |
| `shelf_thickness_mm`, `shelf_weight_g` | Measure one empty shelf. |
| `shelf_limit_g` | This is the most that may stand on one shelf. |
| `rack_limit_g` | This is the most that the rack may carry, counting its shelves. |
| `pegs`, `shelves` (optional) | Say how many there are, if the pegs stop short or shelves are scarce. |

Set names match whatever their case, and so do climates. When they're compared:

- `i`, `I`, `ı` and `İ` are one letter, so `Kırşehir` is `KIRŞEHİR`.
- Accents on Greek letters are ignored, so `Αγγεία` is `ΑΓΓΕΙΑ`. Other accents count, so `Rose`
  isn't `Rosé`.
- `'`, `‘` and `’` are one mark, so `Queen's` is `Queen’s`.

**Other names that look alike are different,** such as one with a Latin `A` and one with a Greek
`Α`, and there's no warning. A set is printed with its first spelling.

The installed file needs `id`, `rack`, `shelf`, `position`, `peg`, `from_left_mm` and `pose`. The
other columns of `--print csv` are ignored.

A cell in quotes may have line breaks, so two stray quotes, such as ditto marks, can join several
rows into one, and the file can't always show which was meant. If two of the lines look like whole
rows, it's refused. Otherwise they're planned as one row, and a warning on standard error names the
file and the lines, as in `lines 3-4`. Look at those, since an object or a rack may be missing from
the plan. The warning doesn't change the exit code. A line ends with LF or CR LF, so a CR by itself
is a mistake outside quotes, and just a space inside them.

## What a plan may miss

The search doesn't try every arrangement, and the growing room is only a guide.

- When a store is nearly full, or a set nearly fills a rack, a plan that places more may exist.
- A box may lie though another plan would stand the whole store. The only promise is that no new
  box lies that could stand with every other box left where it is.
- A new set can be unplaced though several openings could take it between them.
- A top shelf's growing room and the future shelf over it count the same space. In the example
  above, shelf 2 could take a box 225 mm high, or a shelf could go on peg 8, but not both.
- The growing room's widths count just the right-hand end of each shelf, and not its openings.
- The growing room leaves out the rules on heavy boxes, so one box may be refused though it's within
  the grams shown.

## What's proved, checked and tested

The search isn't proved. Its plan is **checked on every run**, and the program stops without
printing one that fails. It's **proved** that in a plan which passes that check:

- Each object stands at its one location and nowhere else, or is unplaced and on no shelf.
- No object is laid down without permission, or is in the wrong climate.
- Each shelf has a peg of its own that exists, and no rack has more shelves than it's given.
- Each box is inside its rack, with the clearance above it and the gap on either side. That includes
  a box in an opening, and its neighbours.
- No shelf or rack is over its load limit.
- The members of a set that are placed are in one rack, and its new ones are all placed or all
  unplaced. Without `--installed`, every object is new.
- No heavy box is on a shelf above `--heavy-height`. Each shelf under a new box holds a box that's
  at least as heavy as the new one.
- Each installed box keeps its rack, peg, distance from the left and pose. No new shelf is under it.
- Position numbers rise along each shelf, so no two boxes there share one. An installed box keeps
  its number, and a new box has one more than the box on its left, or 1.

These rules count only the shelves that hold a box. **Take out a shelf once its last box has left,**
or the plan may use its space and its share of the rack's load.

It's also proved that the check refuses no plan that keeps these rules. The compiler checks that the
search uses no clock and no fresh random numbers, so the same files and options always give the same
plan. Four more things are **proved in part**:

- **The growing room** at the right-hand end of each shelf is proved to be really there, with no
  more at that end, if the two rules on heavy boxes aren't counted. A future shelf is proved to be
  on the lowest real peg that clears the boxes under it. The totals for racks and climates, and
  printing the figures, are only tested.
- **The reason for an unplaced object** is proved true when it's the object's climate, size or
  weight, racks without shelves, or another member of its set. It's proved that "no room" is said
  only if each box would fit some empty rack by itself, or there are no racks. It's only tested that
  each reason is listed against its own object, in the right words. The reason that a set's rack
  can't take its new members is only tested too, and neither it nor "no room" rules out a better
  plan.
- **The words for a pose** are proved to say which of a box's sizes points up, and which runs along
  the shelf, so a box that lies is never called upright. It's only tested that each box is printed
  with the words and sizes of its own pose.
- **The choice of shelf** for a box, or for a set side by side, is proved to be the best that has
  room at that moment, if there's one for the pose that it tries first. Joining a shelf beats adding
  one, which beats raising one, and then the least wasted height wins. It's only tested which racks
  are considered, which shelves have room, how much height each would waste, and in what order boxes
  are placed. So is where a box goes when it lies, when it's stood up, or when its set isn't side by
  side.

Everything else is **only tested**. The proofs begin with what was read from the files, and end
before the plan is printed. The tests check these things:

- Each row becomes one object, each bad row is reported, and each row on several lines gets its
  warning. The spellings of a name make one set, or one climate.
- A CSV reads back as it was written, and prints the same again if it placed everything. Installed
  boxes are refused just when they break a rule, and the message names the right box.
- Installed shelves keep their numbers, and new ones are numbered on. Each box is printed with its
  own shelf and position numbers.
- Each rack can be rebuilt from its printed tables, and those and the lists agree with the plan. The
  pictures match a few examples.
- The search passes the check, and packs well.
- A new box goes in the leftmost opening that can take it, and as far left there as it can.
- No new box lies that could stand with every other box where it is, and no new object outside a set
  is unplaced while an opening or the growing room could take it. The tests try each one in every
  place, in generated stores.
- Shelves whose heaviest boxes weigh the same go in whichever order fits, and two such boxes are
  both placed if they're alone with a rack that takes them.
- No new object is unplaced that could take the place of a new `any` box, if that box could go in an
  empty rack. This doesn't cover members of sets.
- Climates are planned on their own merits, and this places no fewer objects than searching the
  whole store in any one way.

A separate check in Python runs the built program on 400 small stores with varied options, pegs and
shelves, and on 15 large ones. It holds the CSV to the rules, and the drawings' tables to the CSV.
It does the same for three rounds of additions to 200 small stores, and one to a large store.
It also has 150 of 2,340 objects leave and 150 arrive, ten times over. They start in 91 racks and
end in 116, where without the openings they'd take 142.

## How long it takes

A store of 20,000 objects and 800 racks takes a few seconds, and one of 100,000 and 4,000 about a
minute. It's about three times as long if every climate is short of room. It can be ten times if
thousands are unplaced and most boxes lie, or thousands of `any` boxes are tried for their places.
Sets that fit no rack are slower: 1,600 of them and 800 racks take up to a minute. Adding 100 objects
to that store of 20,000 takes about a tenth of a second, and longer if thousands that were unplaced
have to be tried again.

## Finding your way in the code

src/main.stet reads the files through input.stet and installed_file.stet, and gives the store to
planner.stet. The planner's parts are in src/planner/, and layout.stet holds a rack while they fill
it. rules.stet checks the finished plan, and promises.stet says what that check is proved to mean.
drawing.stet, listing.stet and room.stet print it.

Each module's tests are beside it, and src/end_to_end/ has those that run the whole command. To run
everything, use `stet prove --thorough` and then `stet test --thorough --scripts`. NOTES.md has the
rules that must always hold, and the finer ones that this page leaves out.
