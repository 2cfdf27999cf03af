# Reviews

## 2027-01-09, after `--keep-short`

**Tried, with nothing wrong:** odd times, numbers, positions and options; a byte order mark, bare CRs
and up to 200 MB of NULs; cut lines that run into each kind of record; a log given twice, through a
link, and piped into itself; a full or closed standard error. Two years of hourly profiles from 240
sensors took 3 to 8 s if the chain was frozen, noisy or failed to 0 °C, and 23 s if most of it sent
random values. Some 500,000 drawn profiles with known depths, whole and with lost or cut lines, turned
up bugs 1, 2 and 4. In 64 simulated years with no stuck sensor, none in the sea was called stuck, so
bug 3 is rare.

Every input below is for `--sensors 24 --per-line 8 --spacing 0.1`.

### Bugs, worst first

**1. A cut line moves the top of the ice by 0.3 m, and both thicknesses are printed.** With
`--keep-short`:

    T,2027-01-01T00:00:00Z,1,-26.9,-26.9,-26.9,-24.2,-18
    T,2027-01-01T00:00:00Z,2,-10.6,-9.9,-9.1,-8.4,-7.7,-6.9,-6.2,-5.5;
    T,2027-01-01T00:00:00Z,3,-4.7,-4,-3.3,-2.5,-1.8,-1.8,-1.8,-1.8;

- Right: the top and both thicknesses are empty, since the top is among the missing sensors 5 to 8.
  With the first line whole (`…,-24.2,-18.5,-12.8,-12.1,-11.3;`), the top is at 0.500, with 0.247 m of
  snow and 1.499 m of ice. README.md has a missing line make a thickness `unclear`, and a test is
  named "a missing line may hide a boundary, but never moves one".
- Got: a top at 0.805, `snow_m` 0.605 and `ice_m` 1.194, marked `incomplete` but not `unclear` or
  `mild`. The same comes with no option and exit code 0, if the line ends `-24.2,,,,;`.

**2. A lost line turns 0.5 m of snow into none.**

    T,2027-01-01T00:00:00Z,1,-21.9,-21.9,-21.9,-20.4,-17.4,-14.4,-11.4,-8.4;
    T,2027-01-01T00:00:00Z,3,-1.8,-1.8,-1.8,-1.8,-1.8,-1.8,-1.8,-1.8;

- Right: a surface at 0.250, and nothing else, since the lost line held both sides of the ice. With it
  (`2,-6.6,-6.0,-5.4,-4.8,-4.2,-3.6,-3.0,-2.4;`), the row has 0.500 m of snow and 0.850 m of ice.
- Got: `ice_top_m` 0.250 and `snow_m` 0.000, marked `unclear incomplete`, with no `bare_ice` or `mild`.
  It was seen with snow from 0.47 m deep, and at spacings of 0.02 and 0.04 m too.
- One such row among whole ones gets `ice_top_jump`. But under 0.6 m of snow, with sensors 9 to 16
  silent from the third day of ten, eight rows had no snow and no jump mark, and the mark went to the
  second row, which was right. A right `--ice-top` was warned of as one that `differs`.

**3. One spike, in a profile that lost a line, makes a healthy sensor in the sea stuck in every row.**
Take ten daily readings like this one, with each value's distance from -1.8 multiplied by 1, 1.1 and
1.2 in turn. On the fifth day, leave out part 2, and let sensor 18 read -3.3.

    T,2027-01-01T00:00:00Z,1,-25.8,-25.8,-25.8,-25.8,-18.8,-11.8,-10.8,-9.8;
    T,2027-01-01T00:00:00Z,2,-8.8,-7.8,-6.8,-5.8,-4.8,-3.8,-2.8,-1.8;
    T,2027-01-01T00:00:00Z,3,-1.8,-1.8,-1.8,-1.8,-1.8,-1.8,-1.8,-1.8;

- Right: sensor 18 is rejected on the fifth day, as it is when part 2 arrives, and none is stuck.
  NOTES.md says that the sea alone makes no sensor stuck (rule 5), and that a spike isn't a change.
- Got: sensor 18 isn't rejected, and sensor 17 is stuck in all ten rows.
- Likewise if no line is lost, sensors 18 and 19 read -3.3 that day, and part 3 is cut after them. With
  `--keep-short`, 16 and 17 are stuck in all ten rows. Without it, or with the line whole, none is.
- If the six readings of a log are otherwise equal, that last case makes sensors 1 to 17 stuck, and
  every row loses its thicknesses. So does -3.3 just once on sensors 23 and 24, with no damaged line.

**4. A cut line has the bottom of the ice printed as its top.** This is 0.06 m of snow on 0.47 m of
ice, whose top is at 0.36 and bottom at 0.83. With `--keep-short`:

    T,2027-01-01T00:00:00Z,1,-30.3,-30.3,-30.3,-30.3,-17.8,-14.1,-10.4,-6.7;
    T,2027-01-01T00:00:00Z,2,-3,-1.8,-1
    T,2027-01-01T00:00:00Z,3,-1.8,-1.8,-1.8,-1.8,-1.8,-1.8,-1.8,-1.8;

- Right: no top, as when the second line is whole. Every reading below 0.8 m is seawater.
- Got: `ice_top_m` 0.800, with no `mild`. A right `--ice-top 0.36` is warned of as one that `differs`.

### For the owner to decide
These follow the written rules or limits, and each was seen. They could still hurt a user.
- **Deep snow on thin or flooded ice is printed as bare ice.** 0.8 m of snow on 0.1 m of ice gave
  `snow_m` 0.000 and `ice_m` 0.814, with `bare_ice` and no `mild`. 0.7 m of snow on ice at the sea's
  temperature gave 0.700 m of bare ice. README.md says that this leaves the top empty, and that a row
  without `mild` can be about 0.4 m off. One profile can't tell the two apart, so should it say so?
- **A line that lost its middle as well as its end is kept at the wrong depths.** With `--keep-short`,
  `…,1,-20,-19,-16,-15,-1` gave sensors 3 and 4 the values of 5 and 6, as `good`. SPEC.md rules out a
  shift, and the row has no mark of its own for a kept line.
- **A line with its `;` and too few values is skipped,** though the ticket calls it short. That's the
  open question in NOTES.md. Skipping it looks right, for the same reason.
- **A line that's sent again late splits the next reading.** Part 3 of one day, repeated after part 1
  of the next, made four rows of two readings, and cost the second its ice thickness. It also moves the
  profile numbers that `--ice-top` goes by. Does the link ever do that?
- **Wet snow that stays at 0 °C is called stuck** while the ice under it warms from -1.5 to -0.8 °C.
  README.md's limits on stuck sensors don't name this.
- **A lower chain that reads 0 °C from the start is never called stuck,** so no row has a bottom.
- **A `T` record that runs on from a comment is lost** with exit code 0. The row does say `incomplete`.
- **`bare_ice` is left off if the bottom is unknown,** even with `snow_m` 0.000 from a given top that's
  right at the surface. NOTES.md says that such a top makes `bare_ice`.
