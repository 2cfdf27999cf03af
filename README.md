# icebuoy

A buoy that's frozen into Arctic sea ice carries a chain of thermometers, which runs from the air down
through the snow and the ice into the sea. Its logger spreads each reading of the chain over several
lines, and some of those get lost or damaged. `icebuoy` puts the lines back together into *profiles*, and
leaves out the sensors that have failed. It then prints one CSV row for each profile, with the thickness
of the snow and the ice.

It has only been tried on simulated ice, so read [Limits](#limits) before you use its numbers.

## Run it

Build the command, and give it a log and the shape of the chain. This made-up log has 24 sensors, which
are 0.1 m apart and are written 8 to a line:

    stet build -o tmp/icebuoy
    tmp/icebuoy --sensors 24 --per-line 8 --spacing 0.1 examples/buoy.log

That prints the nine rows in [examples/buoy.csv](examples/buoy.csv). Here are the header and four of them:

    profile,time,latitude,longitude,position_time,surface_m,ice_top_m,ice_bottom_m,snow_m,ice_m,missing_sensors,stuck_sensors,rejected_sensors,marks
    1,2027-01-01T12:00:00Z,85.1,120.5,2027-01-01T12:00:00Z,0.299,0.602,1.798,0.303,1.196,,,,ok
    3,2027-01-03T12:00:00Z,85.16,119.7,2027-01-03T12:00:00Z,0.299,0.601,,0.302,,17..24,12,,unclear incomplete bad_sensors
    6,2027-01-05T12:00:00Z,85.22,118.9,2027-01-05T12:00:00Z,,,1.838,,,1..8,12,,unclear mild incomplete bad_sensors restart clock
    9,2027-07-20T12:00:00Z,84.02,11.3,2027-07-20T12:00:00Z,,,,,,,12,,uniform bad_sensors

- Profile 1 has 0.303 m of snow on 1.196 m of ice, and nothing is wrong with it.
- Profile 3 lost the line with sensors 17 to 24, so the ice's thickness is unknown. Sensor 12 is stuck.
- Profile 6 is the part of a reading that came after a restart. It only shows the bottom of the ice.
- Profile 9 is a summer's day, whose temperatures are too uniform to show any boundary.

**An empty cell means unknown. Don't rely on a thickness if its row has one of these marks:**
- `mild` means that the weather was too mild to be sure of it. Most such rows are close, but a few are
  far off.
- `surface_jump`, `ice_top_jump` and `ice_bottom_jump` mean that the profiles around it disagree with
  that depth. The snow's thickness needs the first two depths, and the ice's needs the last two.
- `unchanged` means that the whole chain may be stuck.

Check your `--ice-top` if a row says `top_differs`, and bear in mind that `bare_ice` can be deep snow. A
row with none of these marks can still be wrong, as [the measured figures](#how-accurate-it-is) show.

## Options

| Option | Meaning |
|-|-|
| `--sensors N` | Required. How many thermometers the chain has, up to 2,000. |
| `--per-line N` | Required. How many temperatures are on a full line. |
| `--spacing METERS` | Required. The distance between thermometers, from 0.001 to 1. |
| `--stuck-after N` | How many equal readings in a row make a sensor suspect. The default is 6. Choose a count that spans about a day, such as 24 for hourly profiles. |
| `--ice-top METERS[@PROFILE]` | The top of the ice as it was measured, from that profile on, or else from the first. It may be repeated. See [A given top](#a-given-top). |
| `--keep-short` | Keep the values that did arrive on a `T` line that lost its end. See [Short lines](#short-lines). |
| `--temperatures` | Print the profiles themselves: each sensor's depth, temperature and status. |

With no file, the command reads standard input. It exits with 0, or with 1 if there were damaged lines.
It lists those on standard error, as `skipped` or `kept`, and still prints every row. An exit code of 2
means a wrong option or a file that can't be read, and 3 means that output was lost.

## The log

    # A comment
    P,2027-01-01T12:00:00Z,85.10,120.5;
    T,2027-01-01T12:00:00Z,1,-19.81,-19.81,-19.81,-19.81,-16.19,-12.62,-9.00,-8.38;
    T,2027-01-01T12:00:00Z,2,-7.81,-7.19,,-6.00,-5.38,-4.81,-4.19,-3.62;
    R,2027-01-01T12:00:05Z,watchdog;

- `T,time,part,°C,…;` is one part of a reading, and all the parts of a reading have the same time.
  Part 1 starts at the top sensor. Each part has `--per-line` values, except that the last has
  what's left. A value has at most 4 decimals, and is empty if the sensor didn't answer.
- `P,time,latitude,longitude;` is a position, in degrees north and east, with at most 6 decimals. The
  latitude is from -90 to 90, and the longitude from -180 to 180.
- `R;` is a restart. It may have more fields, which are ignored.
- A line that begins with `#` is a comment, so a `T` or `P` record can be commented out. A restart
  can't: a comment that ends in `R;`, or has `R,` in it and ends in `;`, is reported as damaged and
  counts as a restart.

Lines end in LF or CR LF. Times are RFC 3339. The closing `;` shows that a line wasn't cut short.

A damaged line is skipped. It also counts as a restart if it has an `R` in it, or doesn't begin with `T,`
or `P,`, since parts from either side of a restart must never be joined.

## The rows

The rows are in the log's order. `surface_m`, `ice_top_m` and `ice_bottom_m` are depths below the top
sensor, and `snow_m` and `ice_m` are the thicknesses between them. The three lists of sensors count from 1
at the top, as in `3 17..24`. A stuck sensor repeated its value when the others show that it should have
moved, or that the value is out of place. A rejected sensor gave a spike, or a value outside -80 to 60 °C.
Every other reading is *good*, and only those are used.

`marks` is `ok`, or some of these, in this order:

| Mark | Meaning |
|-|-|
| `uniform` | A thickness is unknown, and the good readings span less than 4 °C. |
| `unclear` | A thickness is unknown for another reason, such as a missing line, a blurred bend or a sensor on the wrong side of one. |
| `bare_ice` | Both thicknesses are known, and the snow's is 0. The slope shows no snow, or a given top is right at the surface. Either way, it takes a known bottom. |
| `mild` | The row has a top or a bottom of the ice, but no good reading is -12 °C or colder. Those depths, and the thicknesses, may be far off. |
| `given_top` | The top of the ice is from `--ice-top`, and not from this profile. |
| `top_differs` | That replaced a top of the profile's own, which was more than 0.06 m from it. |
| `incomplete` | Some sensors are missing. |
| `bad_sensors` | Some are stuck or rejected, and were left out. |
| `restart` | The logger restarted, or may have, since the row before. |
| `clock` | The time isn't later than the row before's. |
| `unchanged` | Every good reading equals that sensor's last good one, so the whole chain may be stuck. |
| `no_position`, `old_position` | The log has no position, or this one is more than a day off. |
| `surface_jump`, `ice_top_jump`, `ice_bottom_jump` | That depth disagrees with most of those within five days. |

## How it finds the depths

Each profile is fitted with straight segments, and a boundary is where the slope changes at least
threefold: from flat air to steep snow, to gentler ice, to flat seawater. So thicknesses are mostly
unknown in summer and autumn. [NOTES.md](NOTES.md) has the finer rules, for depths and for sensors.

A profile is *too uniform*, and gives no thickness, unless its good readings span 2.5 °C and one is
colder than -2.5 °C. The mark `uniform` isn't the same test. It only describes a row that lacks a thickness.

The surface is left empty if a sensor clearly below it is still in the air. A profile's own top of the
ice is left empty, with the thicknesses that need it, for any of these reasons:
- The profile is too uniform.
- The bend is really the bottom of the ice, since there's seawater right beneath it.
- It's right at a surface that was left empty.
- A sensor clearly above it is already in the ice.
- The bend is only one sensor's, and the readings above that sensor carry on along the ice's line.
- It's at the surface, and the bottom is unknown.
- It's within two spacings of any sensor in a *gap*. That's a run of neighboring sensors with no good
  reading, for whatever reason, whose first and last are 0.2 m or more apart.

## A given top

Many profiles don't show the top of the ice, but it's measured at deployment, and stays put until summer.
You can give it as a depth below the top sensor, from 0 to the last sensor's, with at most 3 decimals:

    tmp/icebuoy --sensors 24 --per-line 8 --spacing 0.1 --ice-top 0.6 examples/buoy.log

The sixth row, which lacks the line with the top, now has 1.238 m of ice and says `given_top`. The
summer's day brings a warning: `--ice-top 0.600@1 ended with a thaw in profile 9`. If the top is
measured again, repeat the option with rising profile numbers, as in `--ice-top 0.6 --ice-top 0.85@10`.
Each given top ends the one before. With `--temperatures`, the option is checked and has no other effect.

While a given top is in force, a profile keeps its own depths if it's too uniform, or if its own top is
within 0.06 m of the given one. Any other gets the given top, and a surface below that, or a bottom at
or above it, is left empty. The thicknesses and the marks go by the depths that are printed. A given top
never gets `ice_top_jump`, has no say in it, and isn't checked for sensors on its wrong side.

**A thaw ends a given top.** The first good sensor at or below it has to read colder than -2.5 °C
first, since a drill hole starts warm. After that, a thaw is a profile in which that reading is warmer
than -1 °C, and no good reading is -12 °C or colder. From then on, no top is in force until the next
given one starts.

**Warnings** go to standard error, and don't change the exit code. One reports each `thaw`. Another
says that a given top `differs`, if it replaced more tops than it agreed with, so it may be mistyped.

## Short lines

A weak link often drops the end of a line, and that line is then skipped. `--keep-short` keeps its
*whole* values, which are those that a comma follows, even if they're empty. With `--per-line 8`,

    T,2027-01-01T12:00:00Z,2,-7.81,-7.19,,-6.00,-5

gives sensors 9 to 12 their values, and is listed as `kept line 1: no ; at the end`. The exit code is
still 1. The `-5` is dropped, since it may be the start of `-5.38`. Sensors 13 to 16 are `missing`,
unless another copy of the part supplies them, before or after it. Otherwise the line joins or starts a
profile as any part does, and its values are judged and used like any others, with no mark of their own.
If the line has an `R` after its last comma, it's kept and then counts as a restart.

These are still skipped:
- A line with a bad time or part number, or a whole value that can't be read.
- A line with no whole value, or with as many as its part should have, or more.
- **A line that has its closing `;` but too few values.** It lost them somewhere other than its end, so
  the rest could land at the wrong depth.
- Any other damaged line, such as a cut position.

## How accurate it is

`slow/accuracy.py tmp/icebuoy` measures the figures for 180 simulated years. In those years, one line in 50
is lost, and one sensor in 12 sticks at its last value, each on its own day. One reading in 1,000 is 3 °C
off or out of range. The tables **leave out every other failure:** a block or a chain that freezes or
fails to one value, a sensor that drifts or is always off, a smaller spike, a clock that's reset, and
flooded ice.

**In those years, a row without `mild` can still be about 0.4 m off,** or 0.6 m with a given top, or 0.9 m
if lines were cut. These are the thicknesses with no jump mark on either side, with no `--ice-top` and no
cut lines:

| | How many | 95% were within | 0.3 m or more off | The worst |
|-|-:|-:|-:|-:|
| Ice, without `mild` | 90,831 | 0.04 m | 15 | 0.43 m |
| Ice, with `mild` | 4,074 | 0.10 m | 105 | 1.79 m |
| Snow, without `mild` | 89,661 | 0.05 m | 21 | 0.40 m |
| Snow, with `mild` | 5,368 | 0.13 m | 117 | 1.37 m |

The tests run five other simulated years, with noise, lost lines and failing sensors. There the ice's
thickness was known in 42% to 91% of winter profiles. Boundaries without a jump mark were typically within
2 cm of the truth, 95% were within 10 cm, and the worst was 35 cm off.

### With a given top

In the 180 years, 145,784 rows had a bottom. Giving the true top raised those with an ice thickness
from 95,664 to 141,233, and those with a snow thickness from 96,284 to 123,974. Every year had its
`thaw`, and none a `differs`. These are the thicknesses in `given_top` rows, with no jump mark on either
side:

| | How many | 95% were within | 0.3 m or more off | The worst |
|-|-:|-:|-:|-:|
| Ice, without `mild` | 34,428 | 0.03 m | 4 | 0.60 m |
| Ice, with `mild` | 13,505 | 0.05 m | 49 | 1.95 m |
| Snow, without `mild` | 15,910 | 0.09 m | 0 | 0.296 m |
| Snow, with `mild` | 13,831 | 0.07 m | 0 | 0.285 m |

The simulated top never moves, so those errors are all the bottom's or the surface's.

### With cut lines

With a tenth of the `T` lines cut in the 180 years, `--keep-short` raised the rows with an ice thickness
from 68,431 to 76,682, and those with a snow thickness from 76,202 to 83,053. These are the ice
thicknesses with neither `mild` nor a jump mark on either side:

| | How many | 95% were within | 0.3 m or more off | The worst |
|-|-:|-:|-:|-:|
| Cut lines skipped | 64,874 | 0.04 m | 15 | 0.42 m |
| Cut lines kept | 72,786 | 0.04 m | 18 | 0.93 m |

In that worst row, 28 sensors in autumn ice were missing, and a bend above them passed for the bottom.

### With other failures

Two of the failures that the tables leave out were measured in the same years:
- **A lower chain that freezes in winter,** in any order, left a bottom in 103 later rows, in 6 of the
  180 years.
- **One sensor that always reads 0.75 °C too cold,** somewhere in the ice, left 63,411 ice thicknesses
  with neither `mild` nor a jump mark, which is 30% fewer. Of those, 85 were 0.3 m or more off, and the
  worst 1.34 m.

## Limits

### Depths
- **In mild weather, a thickness may be far off.** In autumn, cold that has gone only a little way down
  can pass for thin ice. In spring, a bend inside deep snow can pass for the top of the ice. One profile
  can't settle that, and thin ice is printed all the same, since young ice matters. `mild` warns of it, and
  a row also gets that mark if its cold readings were lost.
- **Deep snow can pass for bare ice, with no warning.** Snow that's 0.6 m deep or more, on ice that's almost
  as warm as the sea, either does that or leaves the top of the ice empty. One profile can't tell that bend
  from the bottom of the ice. For example, 0.8 m of snow on 0.1 m of ice printed 0.814 m of `bare_ice`, with
  no `mild`.
- Snow that holds fewer than two sensors may be unknown, taken for bare ice, or placed only to the
  nearest sensor on each side. If it's taken for bare ice, the ice can be two spacings too thick.
- `bare_ice` needs a known bottom. Without one, a given top right at the surface gives a `snow_m` of 0.000
  in a row that doesn't have that mark.
- Missing sensors can move a surface or a bottom, and a run that's too short for a gap can move a top. In
  one profile with 0.2 m between its sensors, one missing sensor moved it by 0.29 m.
- A sensor that always reads too cold isn't listed unless it makes a spike. It can pass for the top where
  the ice's slope curves, beside lost sensors, or within about four spacings of the true top.

### Failed sensors
- `--stuck-after` is a count and not a time, since clocks get reset. If it spans much less than a day,
  healthy sensors in slowly changing ice can be called stuck.
- A block is found whichever of its sensors stopped first, once a working sensor beside it moves. If it
  runs down to the sea and still has the shape of steady ice, the one above has to move by 2 °C. If every
  sensor above the sea freezes, none is found, and one flicker in the sea keeps the rows from `unchanged`.
- A block that sticks at the sea's temperature inside the ice is found only in its last 0.2 m, and not at
  all if it runs down to the sea.
- One bad profile can't make a sensor in the sea stuck, but two can, for as long as it holds its value.
  That rule is for seawater alone, so one bad profile can make ice stuck if it doesn't change at all.
- Wet snow that stays at 0 °C can be called stuck while the ice beneath it warms.
- A spike can't show that its neighbor is stuck. So a stuck block may be missed if it makes the only
  sensor that could give it away look like a spike.
- Sensors that jump to about 0 °C and stay there are found if something good above them read -12 °C
  or colder at the time. **A block that reads 0 °C from the start of the log, or fails in mild weather,
  may pass for meltwater.** So may one that creeps up to 0 °C, or fails in a profile that lost its
  cold readings.
- Water that's warmer than -1 °C isn't taken for the sea. If it comes in one step of 1 °C, under
  -12 °C or colder, and then holds a sensor quite still, that sensor is called stuck.
- Sensors in a frozen lower chain usually aren't found if they read -2.5 °C or warmer, and they can bear
  out a bottom near the old one.
- A spike just under the ice, or beside a lost line, may be kept, and its healthy neighbor rejected
  instead. That can cost the row its ice thickness.

### The log
- **A line that's sent again late splits the next reading** if it arrives among that reading's parts. The
  extra rows also move the profile numbers that `--ice-top` goes by.
- The log has no boot counter or checksum, so a restart record that vanishes without trace isn't noticed.
  Nor is one whose `R` is changed to `T`, `P` or `#`, or one in a comment that's cut short or has a space
  after its `R`. If the next reading has the very same time and none of the same parts, the two are joined.
- A digit that's changed to another in a part number isn't noticed.
- A `T` or `P` record that runs on from a comment is taken for part of it, and isn't reported.
- A clock that restarts from the same date can get right depths marked as jumps. It can also give a row the
  position from before the restart.
- A position of `0,0` is printed as real. A longitude has to be from -180 to 180, so a position with one of
  189.5 is skipped as damaged.

### `--ice-top`
- **A given top that's wrong or out of date adds its own error.** A typing slip gets no warning if no
  profile shows a top of its own.
- A thaw whose readings were lost isn't noticed, and nor is melting before the first freeze.
- Flooding can raise the top with no thaw.
- Sensors that fail to about 0 °C and aren't found can pass for a thaw, in mild weather or in a profile
  that lost its cold readings. Give the top again, from a later profile.

### `--keep-short`
- The last value is lost even if only the `;` was cut off.
- **A line that lost something from its middle as well as its end looks like any short line,** so its
  values can be kept at the wrong depth. So can those of a cut line if `--per-line` is wrong.
- A short line can only contradict a profile by the values that it kept. So if a restart record vanishes
  and the next reading has the very same time, the two are a little likelier to be joined.

### Time and memory
Two years of hourly profiles from 240 sensors take a few seconds and about 160 MB.

## What's proved, and what's only tested

In short, it's proved that a missing line never shifts a reading to another depth, and that no profile
spans a restart that the log still shows. Every row is checked so that no thickness is negative, or comes
from a profile that's too uniform. Finding the failed sensors, and putting the boundaries in the right
place, are only tested.

**These are proved, for every input:**
- **A missing line never shifts a reading to another sensor.** A part's time, its place on the chain and
  its values come from their own fields of its line. The line has to end in `;` and have just the right
  number of values, unless `--keep-short` keeps it. In a profile, each sensor has the value from the
  line that covers it, or none if there's no such line.
- **`--keep-short` keeps just the lines that [Short lines](#short-lines) describes.** Each gives all of
  its whole values and no others, before any restart that it counts as. Every other line is read as it
  is without the option.
- **A value that was cut off never becomes a reading.** If a line lost only its end, each value that's
  kept is the one that was sent for that sensor. What happens when another record runs on from the cut
  is only tested.
- **A restart isn't lost as long as its `R` is left,** except in a comment. Any other line with an `R`
  counts as a restart, and so does a damaged line that doesn't begin with `T,` or `P,`. A comment counts
  as one, and is reported, if it ends in a whole restart record. Blank lines add nothing, and nor do
  other comments, unless they have a CR inside.
- **No profile spans a restart, or has parts with different times.** One only ends at a restart, at a
  part that has another time or contradicts it, or with the log.
- **No part that was read is lost.** It's in exactly one profile, and each profile gets one row, in
  order. There each sensor still has its own value and place, however it was judged.
- **No depth is carried over from another profile.** Without `--ice-top`, a row's depths come from its
  own good readings alone, whatever its stuck or rejected sensors read. Which readings are good does
  depend on the whole log, and on the values of failed neighbors.
- **A given top is used just as [A given top](#a-given-top) describes:** never before its start, once
  the next has started, or from its thaw onward. It empties just the depths that cross it, and changes
  no others. A row says `given_top` just when it got that top, and `top_differs` just when that replaced
  its own.
- **With a given top too, no thickness is negative,** and a profile that's too uniform gives none.
- **A row says `mild`** just when it has a top or a bottom of the ice, and none of its good readings is
  -12 °C or colder.
- **A sensor that reads seawater is never called stuck on one profile's colder readings alone.** There
  have to be two profiles in which it had that value, and one beneath it read at least 1 °C colder. That
  one is within 0.2 m, rounded up to whole spacings. The colder readings aren't proved to be right.

**These are checked on every profile's own depths, by a check that's proved.** What fails is left unknown:
- If the good readings span less than 2.5 °C, or none is colder than -2.5 °C, both thicknesses are
  unknown. So warm air alone gives no thickness, but summer ice that's still cold inside may.
- A boundary has a good sensor within 0.1 m on each side, and two within 0.3 m that differ by
  0.5 °C. Each distance stretches to two spacings, if that's more.
- No thickness is negative, and the surface is above the bottom.
- No top of the ice is within two spacings of a sensor in a gap, or at the surface with no bottom.
- No surface has a good sensor below it that's plainly in the air, and no top of the ice has one above
  it that's plainly in the ice. Such a depth is emptied, and never moved. No other is emptied with it,
  except a top of the ice that's right at an emptied surface. NOTES.md says what "plainly" means. It's
  judged by the fitted lines and the air's mean, which are only tested.

**A depth can pass these checks and still be wrong.** In particular, a lost or cut line can move a
boundary instead of hiding it. See [Limits](#limits).

The proofs begin with one line's bytes and end with the rows, before they're printed. They take
Stet's own reading of a number or a time as right, and say nothing of a run that crashes.

**These are only tested:**
- Passing each line to the reader, and writing the CSV. The whole command is compared with a model,
  on drawn logs with restarts and with lost, cut and repeated lines, with and without `--keep-short`.
  That covers the words `kept` and `skipped`, and the exit code. On simulated years, kept lines give the
  same rows as whole ones in which the lost sensors didn't answer.
- Reading the values of `--ice-top`, its warnings, and who has a say in a jump mark. The rows' depths
  and the warnings are compared with a model, on simulated years with right and wrong tops.
- That a sound line is accepted and isn't taken for a restart, and everything about positions.
- Finding failed sensors, including those at 0 °C and blocks that stop in any order. The other marks, and
  the order of the marks.
- Refusing a top whose bend is only one sensor's, on drawn profiles with one sensor up to 2 °C off.
- That a gap empties no top that's more than two spacings from it.
- Finding the boundaries at all and in the right place, and telling the bottom of the ice from its
  top. On drawn profiles of thin snow and bare ice, a sensor may be 1 cm on the wrong side of a
  boundary. It may be further only if it matches both layers, and then 2 cm, or 4 cm with noise, or
  5 cm on bare ice under warmer air. On a coarse chain with heavy noise, the test only asks that the
  top of the ice isn't 0.5 m too low.

## Working on it

`stet prove --thorough` proves the claims, and `stet test --thorough --scripts` runs all the tests. A log
goes through these modules in turn:

| In src/ | What it does |
|-|-|
| records.stet | It reads each line. |
| assembly.stet | It joins the parts into profiles. |
| screening.stet | It finds the stuck sensors, and readings.stet finds the spikes. |
| boundaries.stet | It checks the depths that layers.stet proposes. empty_top.stet has the reasons for an empty top. |
| given.stet | It applies `--ice-top`. |
| survey.stet | It calls the four modules above it, and adds the positions and the marks. |
| report.stet | It writes the CSV. |

Each module's tests are beside it. Those of the whole command are in src/main.tests and src/command/, and
the scripts in test/ run the built program on simulated years and on large logs.
