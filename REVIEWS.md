# Reviews

## 2027-01-09, after `--keep-short`

**Tried, with nothing wrong:** odd times, numbers, positions and options; a byte order mark, bare CRs
and up to 200 MB of NULs; cut lines that run into each kind of record; a log given twice, through a
link, and piped into itself; a full or closed standard error. Two years of hourly profiles from 240
sensors took 3 to 8 s if the chain was frozen, noisy or failed to 0 °C, and 23 s if most of it sent
random values. Some 500,000 drawn profiles with known depths, whole and with lost or cut lines, turned
up bugs 1, 2 and 4. In 64 simulated years with no stuck sensor, none in the sea was called stuck, so
bug 3 is rare.

Every input below is for `--sensors 24 --per-line 8 --spacing 0.1`.

### Bugs, worst first

**1. A cut line moves the top of the ice by 0.3 m, and both thicknesses are printed.** With
`--keep-short`:

    T,2027-01-01T00:00:00Z,1,-26.9,-26.9,-26.9,-24.2,-18
    T,2027-01-01T00:00:00Z,2,-10.6,-9.9,-9.1,-8.4,-7.7,-6.9,-6.2,-5.5;
    T,2027-01-01T00:00:00Z,3,-4.7,-4,-3.3,-2.5,-1.8,-1.8,-1.8,-1.8;

- Right: the top and both thicknesses are empty, since the top is among the missing sensors 5 to 8.
  With the first line whole (`…,-24.2,-18.5,-12.8,-12.1,-11.3;`), the top is at 0.500, with 0.247 m of
  snow and 1.499 m of ice. README.md has a missing line make a thickness `unclear`, and a test is
  named "a missing line may hide a boundary, but never moves one".
- Got: a top at 0.805, `snow_m` 0.605 and `ice_m` 1.194, marked `incomplete` but not `unclear` or
  `mild`. The same comes with no option and exit code 0, if the line ends `-24.2,,,,;`.

**2. A lost line turns 0.5 m of snow into none.**

    T,2027-01-01T00:00:00Z,1,-21.9,-21.9,-21.9,-20.4,-17.4,-14.4,-11.4,-8.4;
    T,2027-01-01T00:00:00Z,3,-1.8,-1.8,-1.8,-1.8,-1.8,-1.8,-1.8,-1.8;

- Right: a surface at 0.250, and nothing else, since the lost line held both sides of the ice. With it
  (`2,-6.6,-6.0,-5.4,-4.8,-4.2,-3.6,-3.0,-2.4;`), the row has 0.500 m of snow and 0.850 m of ice.
- Got: `ice_top_m` 0.250 and `snow_m` 0.000, marked `unclear incomplete`, with no `bare_ice` or `mild`.
  It was seen with snow from 0.47 m deep, and at spacings of 0.02 and 0.04 m too.
- One such row among whole ones gets `ice_top_jump`. But under 0.6 m of snow, with sensors 9 to 16
  silent from the third day of ten, eight rows had no snow and no jump mark, and the mark went to the
  second row, which was right. A right `--ice-top` was warned of as one that `differs`.

**3. One spike, in a profile that lost a line, makes a healthy sensor in the sea stuck in every row.**
Take ten daily readings like this one, with each value's distance from -1.8 multiplied by 1, 1.1 and
1.2 in turn. On the fifth day, leave out part 2, and let sensor 18 read -3.3.

    T,2027-01-01T00:00:00Z,1,-25.8,-25.8,-25.8,-25.8,-18.8,-11.8,-10.8,-9.8;
    T,2027-01-01T00:00:00Z,2,-8.8,-7.8,-6.8,-5.8,-4.8,-3.8,-2.8,-1.8;
    T,2027-01-01T00:00:00Z,3,-1.8,-1.8,-1.8,-1.8,-1.8,-1.8,-1.8,-1.8;

- Right: sensor 18 is rejected on the fifth day, as it is when part 2 arrives, and none is stuck.
  NOTES.md says that the sea alone makes no sensor stuck (rule 5), and that a spike isn't a change.
- Got: sensor 18 isn't rejected, and sensor 17 is stuck in all ten rows.
- Likewise if no line is lost, sensors 18 and 19 read -3.3 that day, and part 3 is cut after them. With
  `--keep-short`, 16 and 17 are stuck in all ten rows. Without it, or with the line whole, none is.
- If the six readings of a log are otherwise equal, that last case makes sensors 1 to 17 stuck, and
  every row loses its thicknesses. So does -3.3 just once on sensors 23 and 24, with no damaged line.

**4. A cut line has the bottom of the ice printed as its top.** This is 0.06 m of snow on 0.47 m of
ice, whose top is at 0.36 and bottom at 0.83. With `--keep-short`:

    T,2027-01-01T00:00:00Z,1,-30.3,-30.3,-30.3,-30.3,-17.8,-14.1,-10.4,-6.7;
    T,2027-01-01T00:00:00Z,2,-3,-1.8,-1
    T,2027-01-01T00:00:00Z,3,-1.8,-1.8,-1.8,-1.8,-1.8,-1.8,-1.8,-1.8;

- Right: no top, as when the second line is whole. Every reading below 0.8 m is seawater.
- Got: `ice_top_m` 0.800, with no `mild`. A right `--ice-top 0.36` is warned of as one that `differs`.

### For the owner to decide
These follow the written rules or limits, and each was seen. They could still hurt a user.
- **Deep snow on thin or flooded ice is printed as bare ice.** 0.8 m of snow on 0.1 m of ice gave
  `snow_m` 0.000 and `ice_m` 0.814, with `bare_ice` and no `mild`. 0.7 m of snow on ice at the sea's
  temperature gave 0.700 m of bare ice. README.md says that this leaves the top empty, and that a row
  without `mild` can be about 0.4 m off. One profile can't tell the two apart, so should it say so?
- **A line that lost its middle as well as its end is kept at the wrong depths.** With `--keep-short`,
  `…,1,-20,-19,-16,-15,-1` gave sensors 3 and 4 the values of 5 and 6, as `good`. SPEC.md rules out a
  shift, and the row has no mark of its own for a kept line.
- **A line with its `;` and too few values is skipped,** though the ticket calls it short. That's the
  open question in NOTES.md. Skipping it looks right, for the same reason.
- **A line that's sent again late splits the next reading.** Part 3 of one day, repeated after part 1
  of the next, made four rows of two readings, and cost the second its ice thickness. It also moves the
  profile numbers that `--ice-top` goes by. Does the link ever do that?
- **Wet snow that stays at 0 °C is called stuck** while the ice under it warms from -1.5 to -0.8 °C.
  README.md's limits on stuck sensors don't name this.
- **A lower chain that reads 0 °C from the start is never called stuck,** so no row has a bottom.
- **A `T` record that runs on from a comment is lost** with exit code 0. The row does say `incomplete`.
- **`bare_ice` is left off if the bottom is unknown,** even with `snow_m` 0.000 from a given top that's
  right at the surface. NOTES.md says that such a top makes `bare_ice`.

## 2027-01-09, a second look: sensors that fail, with every line whole

The review above was mostly about damaged lines. This one ran about 1,200 simulated years in which the
chain itself failed: a block, its upper or lower end or all of it froze, went to one value or sent 85,
or one sensor drifted or flickered. It also put one wrong value into each of 120,000 drawn profiles.

**Tried, with nothing wrong:** a whole chain that freezes; 12,000 drawn logs with extreme values, 1 to 60
sensors and spacings from 0.001 to 1 m, with no crash and no depth off the chain; the years 0 and 9999,
leap seconds and microseconds. 200 profiles from 2,000 sensors took 1 to 10 s, or up to 32 s if the
values were random.

Inputs are for `--sensors 24 --per-line 8 --spacing 0.1`, unless they say otherwise.

### Bugs, worst first

**5. When the lower chain freezes at its last values, most of it stays `good`, and its old bottom is
printed for the rest of the log.** Take twenty daily readings like this one. Sensor 9 reads -8.6 on the
first day and -8.7 on the second. From the fourth day, all of part 1 gets 0.5 °C colder each day, while
parts 2 and 3 never change.

    T,2027-01-03T00:00:00Z,1,-25.8,-25.8,-25.8,-25.8,-18.8,-11.8,-10.8,-9.8;
    T,2027-01-03T00:00:00Z,2,-8.8,-7.8,-6.8,-5.8,-4.8,-3.8,-2.8,-1.8;
    T,2027-01-03T00:00:00Z,3,-1.8,-1.8,-1.8,-1.8,-1.8,-1.8,-1.8,-1.8;

- Right: sensors 9 to 15 are stuck, and the bottom and `ice_m` are empty. Sensor 8, in the same ice, fell
  by 8.5 °C while they stood still. That's what is printed if sensor 9 reads -8.8 on the first two days
  too. SPEC.md has the command identify stuck sensors, and README.md's limits don't name this case.
- Got: only sensor 9 is stuck. Rows 4 to 20 have `ice_bottom_m` 1.500 and `ice_m` 1.000, with no `mild`,
  `unchanged` or jump mark. The letter of NOTES.md's rule on the nearest sensor that changed allows it.
- It's the usual outcome. In 89 simulated years in which the chain froze from 0.3 m or more above the
  bottom down to its end, 63 still printed a bottom in over 200 later rows. One printed 2.922 m from
  December into July, while the true bottom went down to 3.69 m. With the true `--ice-top`, that year
  had 763 ice thicknesses more than 0.3 m off, with none of those marks.

**6. One sensor in the ice that reads 0.7 °C too cold becomes the top of the ice, in rows marked `ok`.**
With `--sensors 120 --per-line 8 --spacing 0.02`, take ten daily readings of bare ice from 0.3 to 1.8 m,
each with a position. A sensor at depth `d` reads `-1.8 - g * (1.8 - min(max(d, 0.3), 1.8))`, to two
decimals, where `g` is 14, 14.5 and 13.5 in turn. Sensor 83 always reads 0.7 less than that.

- Right: no snow and 1.500 m of ice, as without that error, or else unknown. The slope is the same above
  and below sensor 83. A test is named "a sensor that's a little off, in the air, the ice or the sea,
  isn't a boundary", and README.md has a row without `mild` about 0.4 m off at worst.
- Got: seven rows with `ice_top_m` 1.660, `snow_m` 1.360 and `ice_m` 0.140, marked `ok`. The other three
  have no top, so nothing outvotes them. A right `--ice-top 0.3` is warned of as one that `differs`.
- It was also seen under 0.1 m of snow, with sensors 41, 47, 59, 65 and 77, and in noisy simulated years
  at spacings of 0.02 and 0.04 m. There, an error of -0.75 °C left up to 70 rows of a year more than
  0.3 m off, and the worst 0.98 m, with no `mild` or jump mark.

**7. A spike just under the ice is kept, and the healthy sensor above it is blamed.** This is 1.15 m of
bare ice, and sensor 17 is 1 °C too cold:

    T,2027-01-01T00:00:00Z,1,-36.3,-36.3,-36.3,-36.3,-33.3,-30.3,-27.3,-24.3;
    T,2027-01-01T00:00:00Z,2,-21.3,-18.3,-15.3,-12.3,-9.3,-6.3,-3.3,-1.8;
    T,2027-01-01T00:00:00Z,3,-2.8,-1.8,-1.8,-1.8,-1.8,-1.8,-1.8,-1.8;

- Right: sensor 17 is rejected, as it is when the ice slopes by 20 °C/m and not 30. The top is at 0.300
  and the bottom at 1.450, as when it reads -1.8, or else they're unknown.
- Got: sensor 16 is rejected, `ice_top_m` is 1.400 and `snow_m` 1.100, with no `mild`.
- Make it the fifth of ten daily readings, whose others have no spike, and whose distances from -1.8 are
  multiplied by 1, 0.9 and 0.8 in turn. The row then gets `ice_top_jump`. But sensor 16, which only ever
  read the sea, is stuck in all ten rows, against rule 5. Unlike bug 3, this takes no damaged line, and
  just one wrong value.

### For the owner to decide
These follow the written rules, and each was seen. README.md doesn't warn of them.
- **If all the sensors above the sea freeze, one flicker in the sea keeps the rows `ok`.** Repeat bug 5's
  reading, with sensor 21 at -1.8 and -1.75 in turn: none is stuck, and no row is `unchanged`. A simulated
  year printed December's 0.45 m of snow until August, when there was none. Should air that never
  changes count as stuck?
- **A block that sticks at the sea's temperature inside the ice is found only in its last 0.2 m.** With
  sensors 7 to 11 at -1.8, only 10 and 11 were stuck. When the whole lower chain went to -2 °C, none was,
  and one row put the bottom at 0.914 m for 1.76 m, with no `mild` or jump mark.
- **A clock that restarts from the same date makes right depths jump.** Four runs of 25 daily readings,
  each from 1 January, with ice that grew 1 cm a day: all 100 bottoms were within 1 mm, and all were
  marked `ice_bottom_jump`.
- **Such a clock can also give a row the position from before the restart,** with no `old_position`,
  though a new position follows the reading by two minutes.
- **A position of `0,0` is printed as real.** Does the receiver send that when it has no fix?
