# Reviews

## 2027-01-08, after openings were added (450c5ad)

One small bug: a wasted shelf. No plan was unsafe, no installed box moved, and nothing panicked.

### Bug: a box that has to lie gets a new shelf, though another rack's shelf has room

racks.csv:

    id,climate,width_mm,depth_mm,height_mm,first_peg_mm,peg_spacing_mm,shelf_thickness_mm,shelf_weight_g,shelf_limit_g,rack_limit_g
    G,general,1000,500,800,100,50,20,5000,40000,300000
    H,general,1000,700,800,100,50,20,5000,40000,300000

objects.csv:

    id,width_mm,depth_mm,height_mm,weight_g,climate,may_lie
    a,900,500,400,4000,general,
    b,600,600,100,2000,general,
    c,900,700,400,3000,general,
    flask,100,100,400,400,general,yes

installed.csv:

    id,rack,shelf,position,peg,from_left_mm,pose
    a,G,1,1,1,20,upright
    c,H,1,1,1,20,upright
    b,H,2,2,11,380,upright

Run `shelve objects.csv racks.csv --installed installed.csv --print csv`.

- **The right answer:** there's no room left for the flask to stand, so it lies in the opening at
  `H/2/1`. NOTES.md says that a box joins a shelf "in any rack that's being planned", and that a
  shelf is added only if none has room. The ticket says that an opening is room like any other.
- **What it did:** it added a shelf to G, and put the flask on it at `G/2/1`, `on_side_turned`. A
  box of the same weight that's 100 x 400 x 100 upright, as the flask is on its side, gets `H/2/1`.
- **It's older than openings.** Without `--installed`, the flask should get `H/2/2`, and again gets
  a new shelf in G. So a cure would change some answers that the ticket says are to stay as today.

In generated stores, 4 of 105 single arrivals that lay were given a worse shelf than they could have
had. None of about 6,900 upright ones was.

### For the owner to decide

README.md or NOTES.md admits each of these, and each was seen. The racks are 1,000 mm wide.

1. **Nobody is told to take out an emptied shelf.** Shelves were on pegs 1, 5 and 9, and the last
   box on peg 5 left. A 300 mm box is then put on peg 1, through the place where that shelf is.
   `--print work` leaves the shelf out of the drawing, but doesn't say to remove it, and the rack's
   load no longer counts it.
2. **An installed file that has lost its last rows is accepted.** With the sample's cut to 11 of 22
   rows, the exit code is 0 and 8 objects are given other places. The summary's "added 11 objects"
   is the only sign, and `--print csv` has no summary.
3. **A wide opening can run out of numbers** (the open question in NOTES.md). With 100 mm boxes at
   positions 1 and 3, 760 mm apart, one new 100 mm box goes in. A second has "no room is left for
   it", beside 640 mm of bare shelf. This costs little overall: with numbers to spare, the ten
   rounds of test/turnover.py end in 115 racks, against 116. Planned afresh, those objects take 89.
4. **A new set of two can be unplaced though the openings could take it.** A rack's one shelf has
   openings for a 300 mm box and then a 100 mm one. A set of 100 x 100 x 300 and 300 x 300 x 200 is
   unplaced, but goes in if the first is 199 high. Of about 2,700 generated sets of two to four that
   were unplaced, 96 would have fitted some rack. None of the 96 had an installed member.
5. **The growing room's grams overlook the order of weights.** A shelf shows "640 wide x 1630 high,
   39,600 g", yet a 300 mm cube of 600 g has "no room is left for it", since the heaviest box on the
   shelf under it is 500 g. Nothing that's printed gives that as the cause.

### What else was tried, with no bug found

- 6,000 small stores, each planned and then changed four times, with many departures, sets, ties in
  weight and boxes that may lie. Each plan went through test/plan_check.py, and a separate search
  for a lying box that could stand, or an unplaced one that would fit.
- 7,000 single arrivals against every shelf and opening, for the best shelf and the leftmost place.
- 4,000 stores without `--installed`, which print just as they did before the ticket.
- 8,300 CSVs read back, with formula signs, quotes, separators and unseen characters in their ids,
  names and sets.
- An installed file that's cut at each byte, doubled, piped in, reached through a link, saved with
  a BOM and CR LF, or swapped with another file, and one that's used with another `--gap`.
- Adding 100 to 6,000 objects to full stores of up to 20,000, some made all of sets or of boxes
  that may lie. The slowest took 9 s, and planning that store afresh took 15 s.
