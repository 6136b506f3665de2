# Notes

## Open questions about the spec

- **How close is "together"?** Here a set is in one rack, or all of it is unplaced. So a set that's
  too large for any one rack, or whose members need different climates, is left for the manager to
  divide.
- **How heavy is "heavy", and how low is "low"?** Here a box of 15,000 g or more is on a shelf no
  higher than 1,200 mm, and the manager can change both. Apart from that, a rack's shelves are in
  the order of their heaviest boxes.
- **What does it take to lift an object out?** Here boxes stand in one row, with none behind or on
  top of another. Each has 50 mm above it and 20 mm on either side, unless the manager says
  otherwise. That leaves depth unused behind small boxes.
- **What is a climate need?** Here it's a name, such as `cold`, which has to be the rack's too. The
  program doesn't compare temperatures or humidities.

## Rules that must always hold

1. Each object has exactly one location, or is listed as unplaced.
2. No object is laid on its side without permission.
3. Shelves sit on actual pegs, and every box can be lifted out: it's inside its rack, with the
   handling clearance above it and a gap on either side.
4. No shelf or rack carries more than its load limit in grams.
5. No object is put in a climate other than the one it needs.
6. A set is never split between racks, or placed only in part.
7. Heavy things are low.
