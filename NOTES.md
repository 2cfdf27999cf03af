# Notes

## Rules that must always hold
1. A missing or damaged line never shifts a reading to the wrong depth, and a value that was cut off
   never becomes a reading.
2. Parts from either side of a restart record are never joined, even if it's a whole one that ends a
   comment, and nor are parts of different readings.
3. No line that could be read is lost: it's in one profile, and each profile gets one row.
4. `--keep-short` changes nothing on a log with no short line.
5. A sensor that's known to have failed never places a boundary.
6. A sensor that reads seawater is never called stuck just because the sea keeps it at one temperature,
   or on one profile's colder readings alone.
7. With or without a given top, the snow lies above the ice, and no thickness is negative. When
   temperatures are too uniform to show a boundary, the thickness is left unknown, and is never carried
   over from an earlier profile.
8. No printed surface has a sensor that's plainly in the air below it, and no profile's own top of the
   ice has one that's plainly in the ice above it. Such a depth is left empty, and never moved. A depth
   that no sensor contradicts isn't emptied with it.
9. No profile's own top is printed at its surface unless its own bottom is printed too. Nor is it printed
   within two spacings of any sensor in a gap, exactly two included. README.md defines a gap.
10. A row with a top or bottom of the ice, and no good reading as cold as -12 °C, always says `mild`.
11. A top that's given by `--ice-top` is never used before its start, or from the thaw that ends it
    onward. A row says `given_top` just when one supplied its top, and every other printed depth is the
    one that the row has without the option.

## Other rules
These are the rules that neither SPEC.md nor README.md gives.

**Lines**
- A line with the wrong number of values, or with one that can't be read, is skipped whole, unless
  `--keep-short` keeps it.
- A `;` that has an `R` before it closes a restart record, and not the short line that it landed on.
- With `--keep-short`, a line that has the right number of values is kept even if its last can't be read.
- A restart that ends in a whole `T` or `P` record is damaged, and so is a comment with a CR inside.
- A reading's parts may come in any order, but not mixed with another reading's. A part that's
  repeated exactly is ignored, and one that contradicts its profile starts a new one.
- A row gets the nearer in time of the positions before and after it in the log.

**Sensors**
- A sensor that repeats its value is stuck if the nearest sensor that changed, above or below it,
  moved by 0.5 °C meanwhile. If the ice beneath it was steady, the one above has to move by 2 °C.
  A spike doesn't count as a change. Nor does a value that begins or ends with a jump of 5 °C, or of
  0.5 °C if it's repeated `--stuck-after` times, unless it's seawater's.
- Ice that didn't change at all is steady if it runs down to the sea with no step of more than 1 °C,
  or 30 °C/m if that's more. The search upward ends at a trusted sensor that isn't in the sea.
- A sensor that's stuck, or has no good reading for any other reason, says nothing of those profiles.
  If there are `--stuck-after` of them in a row, the search goes on past it for just those, upward or
  downward, even if it changed at other times.
- From -2.5 to 0.5 °C, where freezing or melting can hold a sensor still, the only change that
  counts is the nearest beneath it, and only of colder ice. So one that sticks at the sea's temperature
  is found only if it's frozen in.
- A sensor that reads seawater also needs a good reading within 0.2 m beneath it that's 1 °C colder, in
  two of the profiles in which it held that value. The two needn't come from the same sensor.
- A sensor in the sea is stuck if it holds a value that's 1 °C from the seawater above it. That
  takes three sensors of seawater, and one above them that's 1 °C different, or they could be air.
  For a value that's 5 °C off, one sensor of seawater will do, with one above it that's 1 °C colder.
- A sensor that holds a value above -1 °C and at most 0.5 °C, for `--stuck-after` readings, is also
  stuck if its last good reading before that was at least 1 °C colder, and a good sensor above it read
  -12 °C or colder in the first profile with that value. Here "good" is what `--temperatures` prints,
  so a spike or a stuck value is passed over.
- A stuck sensor is marked from its first repeated value, and trusted again once it changes. So a
  longer log can change earlier rows.
- A spike is more than 0.5 °C from the median of itself and its neighbors, and in line with none of
  them. Three or more wrong sensors side by side are only found if they're stuck or out of range.

**Boundaries**
- Seawater is from -2.5 to -1 °C. Under fresher or warmer water, the bottom is unknown.
- Snow has to slope by 8 °C/m and ice by 2 °C/m, and the steep side of a bend has to span about 1 °C.
- The top of the ice has to be a corner, and not a curve: the slope changes threefold between the last
  0.1 m of the snow's line and the first 0.1 m of the ice's, or two sensors of each on a coarse chain.
- The top of the ice is only found while heat flows upward. A profile that's too uniform has none, but
  may still have a surface and a bottom.
- If no top of the ice is seen, a sloping layer under 0.6 m thick gives no bottom either, since it
  could be snow on warm ice. So bare ice that's thinner than that is unknown.
- A sensor is at a boundary, and contradicts nothing, if it's within 1 cm of it, or half a spacing if
  that's less. So is one that doesn't match the layer across the boundary 0.15 °C better than its own,
  unless it's more than 4 cm below the surface.
- A sensor below the surface is in the air if it's within 0.3 °C of the air's mean, and every good
  sensor above it is within 0.6 °C. That empties the surface, and on bare ice the top of the ice too.
  Either mean will do: that of the sensors down to the end of the air's line, or down to the surface.
- A sensor above the top of the ice is in the ice if it's within 0.3 °C of the ice's line, and every
  good sensor between it and those at the boundary is within 0.6 °C. On bare ice, it also has to be
  more than 0.3 °C from the air's mean. That empties the top of the ice, and leaves the surface.
- The top of the ice is emptied if its bend is only one sensor's. That's when the first sensor of the
  snow's line is all that sets it apart: the rest of that line, and the two good sensors above it, are
  within 0.6 °C of the ice's line. If there's only one good sensor above it, that one will do.
- The top of the ice is also emptied if either of the first two sensors on the ice's line reads
  seawater, and it's 0.6 m or more below the last sensor before the slope. That bend is the bottom.
  If the first is also within 0.3 °C of the snow's line, the bend could be only the second's. Then there
  has to be a third good sensor, which doesn't read seawater either.
- Two depths agree if they're within 6 cm, plus 2 cm for each day between them. A depth is a jump if
  at least three others disagree, and they outnumber the rest by more than two to one. An emptied
  or replaced depth has no say, and nor has one that's more than 120 rows away.

**Given tops**
- The depth is read as `--spacing` is, so `0.5000` and `5e-1` are 0.5. The profile number is digits
  alone, and may be of any size.
- Each given top has to freeze for itself, from its own start, before it can thaw. The good sensor that
  shows this may be any distance below it.
- Warnings come before the rows, in the order of the given tops.
