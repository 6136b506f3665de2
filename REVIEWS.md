# Reviews

Each is about the program as it was then. The three bugs below have since been fixed, and the
questions on emptied shelves, position numbers, set names and `any` boxes have been settled.

## 2027-01-08, after openings were added (450c5ad)

One small bug: a wasted shelf. No plan was unsafe, no installed box moved, and nothing panicked.

### Bug: a box that has to lie gets a new shelf, though another rack's shelf has room

racks.csv:

    id,climate,width_mm,depth_mm,height_mm,first_peg_mm,peg_spacing_mm,shelf_thickness_mm,shelf_weight_g,shelf_limit_g,rack_limit_g
    G,general,1000,500,800,100,50,20,5000,40000,300000
    H,general,1000,700,800,100,50,20,5000,40000,300000

objects.csv:

    id,width_mm,depth_mm,height_mm,weight_g,climate,may_lie
    a,900,500,400,4000,general,
    b,600,600,100,2000,general,
    c,900,700,400,3000,general,
    flask,100,100,400,400,general,yes

installed.csv:

    id,rack,shelf,position,peg,from_left_mm,pose
    a,G,1,1,1,20,upright
    c,H,1,1,1,20,upright
    b,H,2,2,11,380,upright

Run `shelve objects.csv racks.csv --installed installed.csv --print csv`.

- **The right answer:** there's no room left for the flask to stand, so it lies in the opening at
  `H/2/1`. NOTES.md says that a box joins a shelf "in any rack that's being planned", and that a
  shelf is added only if none has room. The ticket says that an opening is room like any other.
- **What it did:** it added a shelf to G, and put the flask on it at `G/2/1`, `on_side_turned`. A
  box of the same weight that's 100 x 400 x 100 upright, as the flask is on its side, gets `H/2/1`.
- **It's older than openings.** Without `--installed`, the flask should get `H/2/2`, and again gets
  a new shelf in G. So a cure would change some answers that the ticket says are to stay as today.

In generated stores, 4 of 105 single arrivals that lay were given a worse shelf than they could have
had. None of about 6,900 upright ones was.

### For the owner to decide

README.md or NOTES.md admits each of these, and each was seen. The racks are 1,000 mm wide.

1. **Nobody is told to take out an emptied shelf.** Shelves were on pegs 1, 5 and 9, and the last
   box on peg 5 left. A 300 mm box is then put on peg 1, through the place where that shelf is.
   `--print work` leaves the shelf out of the drawing, but doesn't say to remove it, and the rack's
   load no longer counts it.
2. **An installed file that has lost its last rows is accepted.** With the sample's cut to 11 of 22
   rows, the exit code is 0 and 8 objects are given other places. The summary's "added 11 objects"
   is the only sign, and `--print csv` has no summary.
3. **A wide opening can run out of numbers** (the open question in NOTES.md). With 100 mm boxes at
   positions 1 and 3, 760 mm apart, one new 100 mm box goes in. A second has "no room is left for
   it", beside 640 mm of bare shelf. This costs little overall: with numbers to spare, the ten
   rounds of test/turnover.py end in 115 racks, against 116. Planned afresh, those objects take 89.
4. **A new set of two can be unplaced though the openings could take it.** A rack's one shelf has
   openings for a 300 mm box and then a 100 mm one. A set of 100 x 100 x 300 and 300 x 300 x 200 is
   unplaced, but goes in if the first is 199 high. Of about 2,700 generated sets of two to four that
   were unplaced, 96 would have fitted some rack. None of the 96 had an installed member.
5. **The growing room's grams overlook the order of weights.** A shelf shows "640 wide x 1630 high,
   39,600 g", yet a 300 mm cube of 600 g has "no room is left for it", since the heaviest box on the
   shelf under it is 500 g. Nothing that's printed gives that as the cause.

### What else was tried, with no bug found

- 6,000 small stores, each planned and then changed four times, with many departures, sets, ties in
  weight and boxes that may lie. Each plan went through test/plan_check.py, and a separate search
  for a lying box that could stand, or an unplaced one that would fit.
- 7,000 single arrivals against every shelf and opening, for the best shelf and the leftmost place.
- 4,000 stores without `--installed`, which print just as they did before the ticket.
- 8,300 CSVs read back, with formula signs, quotes, separators and unseen characters in their ids,
  names and sets.
- An installed file that's cut at each byte, doubled, piped in, reached through a link, saved with
  a BOM and CR LF, or swapped with another file, and one that's used with another `--gap`.
- Adding 100 to 6,000 objects to full stores of up to 20,000, some made all of sets or of boxes
  that may lie. The slowest took 9 s, and planning that store afresh took 15 s.

## 2027-01-08, a second look (90ee073)

Two more bugs. Nothing panicked, and the code is the same as in the review above, whose findings
still stand. Both bugs use this racks.csv, and `shelve objects.csv racks.csv --print csv`.

    id,climate,width_mm,depth_mm,height_mm,first_peg_mm,peg_spacing_mm,shelf_thickness_mm,shelf_weight_g,shelf_limit_g,rack_limit_g
    G,general,1000,500,2400,100,50,20,5000,80000,300000
    H,general,1000,500,2400,100,50,20,5000,80000,300000

### Bug 1: two boxes of the same weight are unplaced in an empty store

    id,width_mm,depth_mm,height_mm,weight_g,climate,set
    statue,900,500,1000,20000,general,Apollo
    plinth,900,500,200,20000,general,Apollo

- **The right answer:** the plinth at `G/1/1` on peg 1, and the statue at `G/2/1` on peg 7. Rule 7
  asks only for a box "at least as heavy" underneath. The program prints just this plan if the plinth
  weighs 20,001 g, and accepts it as an installed file at 20,000 g. README.md excuses a missed plan
  when a store is nearly full or a set nearly fills a rack, but this leaves 930 mm of G and all of H.
- **What it did:** it left both unplaced, with "no rack was found with room for its whole set".
- **It isn't only sets.** With no set and just rack G, the plinth has "no room is left for it". With
  50 of each box and 50 racks, 50 boxes are unplaced, and none if the plinths weigh a gram more.
  Light boxes meet it too, in a rack whose `pegs` stop short. Estimated weights often tie.

Of 1,280 generated pairs with round weights that fit one rack, 57 weren't both placed. Of 1,271
pairs whose weights differed, all were.

### Bug 2: a set whose Turkish name is also typed in capitals is split, without a warning

    id,width_mm,depth_mm,height_mm,weight_g,climate,set
    jar,900,500,1000,1000,general,İznik
    lid,900,500,200,1000,general,İZNİK
    chair,900,500,900,1000,general,

- **The right answer:** the jar and its lid in G, and the chair in H, as it is for `Iznik` and
  `IZNIK`. NOTES.md says that set names ignore case, and that a set is never split between racks.
- **What it did:** it put the jar at `G/1/1` and the lid at `H/1/1`, and exited with 0. `Kırşehir`
  and `KIRŞEHİR` are split too.

### For the owner to decide

Each of these was seen, and none breaks a rule in NOTES.md. Sizes are width x depth x height, and
the racks' other figures are as above.

1. **Set names that look alike are different sets, and nothing says so.** Bug 2's set is also split
   by `Queen's` and `Queen’s`, whose apostrophes differ, and by `Αγγεία` and `ΑΓΓΕΙΑ`, since Greek
   drops its accents in capitals. A warning of a set with only one member would show these.
2. **An addition doesn't know the options that the store was planned with.** A 300 mm high box was
   installed with `--clearance 150`. Adding a box without repeating the option puts a shelf on peg 9,
   not 11, which leaves the first box 80 mm. There's no warning, and README.md's section on adding
   doesn't say to repeat the options.
3. **An `any` box can take the last cold place while another rack is empty.** Two cold racks are 800
   and 700 high, and a general one is 2,400. An `any` crate of 900 x 500 x 600 takes the first, so
   one of two cold boxes of 900 x 500 x 500 is unplaced. Marked `general`, the crate lets all in.
4. **A box can be laid down though the whole store could stand.** G is 1,000 wide and 1,200 high,
   and H is 600 wide. A vase of 300 x 300 x 900 and 5,000 g takes G, so a chest of 900 x 300 x 200 and
   4,000 g lies in H. Without `may_lie`, both stand. Permission to lie also placed fewer objects in
   381 of 10,000 small stores, though it placed more in each of six stores of 300 to 5,000.

### What else was tried

- 5,627 stores of two to five boxes that an exact search fits in one rack. The program missed 286 of
  2,912 with round weights, which is how bug 1 showed, and 56 of 2,715 with no ties.

The rest showed no bug:

- In 10,000 small stores, and additions to them: the growing room's totals, the list of locations,
  and the pictures' shelves and labels, against the CSV. Each climate against a run of its own. Each
  set that was unplaced, spread or lying, against each empty rack. A second run on the CSV.
- 386 sets made from all or most of what one rack held. Each fitted that rack again.
- 15 stores of 20,000 objects, with tiny boxes, books, sets of up to 600, 100 climates, or 800 racks
  that all differ. The slowest took 15 s.
- Rack ids with slashes, quotes and formula signs, read back with the racks in another order.
- Bad, empty and repeated options, a folder for a file, a file name that isn't UTF-8, and a full or
  closed standard output.
