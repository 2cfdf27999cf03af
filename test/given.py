#!/usr/bin/env python3
"""Runs simulated years with --ice-top, and compares the rows and warnings with a plain model's."""
from collections import Counter, defaultdict
from decimal import Decimal

from command import Chain, run
from simulate import buoy

DEPTHS = ["surface_m", "ice_top_m", "ice_bottom_m"]
BY_DEPTHS = ["uniform", "unclear", "bare_ice", "mild", "given_top", "top_differs"]
outcomes = Counter()


def find_thaw(top, numbers, good):
    has_frozen = False
    for number in numbers:
        beneath = [value for depth, value in good[number] if depth >= top]
        if has_frozen and beneath and beneath[0] > -1 and all(v > -12 for _, v in good[number]):
            return number
        has_frozen = has_frozen or (beneath and beneath[0] < -2.5)


def give_top(row, top, values):
    """Changes a row's depths, thicknesses and marks, and says which rule applied."""
    surface, own, bottom = (Decimal(row[name]) if row[name] else None for name in DEPTHS)
    if not values or max(values) - min(values) < 2.5 or min(values) >= -2.5:
        return "uniform"
    if own is not None and abs(own - top) <= Decimal("0.06"):
        return "kept"

    surface = surface if surface is not None and surface <= top else None
    bottom = bottom if bottom is not None and bottom > top else None
    snow = None if surface is None else top - surface
    ice = None if bottom is None else bottom - top
    for name, length in zip(DEPTHS + ["snow_m", "ice_m"], [surface, top, bottom, snow, ice]):
        row[name] = "" if length is None else f"{length:.3f}"

    is_unknown, is_narrow = snow is None or ice is None, max(values) - min(values) < 4
    applies = [is_unknown and is_narrow, is_unknown and not is_narrow, not is_unknown and snow == 0,
               min(values) > -12, True, own is not None]
    row["marks"] = ([mark for mark, is_set in zip(BY_DEPTHS, applies) if is_set]
                    + [mark for mark in row["marks"] if mark not in BY_DEPTHS])
    return "filled" if own is None else "replaced"


def without_jumps(rows):
    return [{**row, "marks": [mark for mark in row["marks"].split()
                              if mark != "ok" and not mark.endswith("_jump")]} for row in rows]


def check_sheet(lines, chain, plain, good, sheet):
    expected, warnings = without_jumps(plain), []
    ends = [start for _, start in sheet[1:]] + [len(plain) + 1]
    for (depth, start), end in zip(sheet, ends):
        top, end = Decimal(depth), min(end, len(plain) + 1)
        thaw = find_thaw(top, range(start, end), good)
        rules = Counter(give_top(expected[number - 1], top, [value for _, value in good[number]])
                        for number in range(start, thaw or end))
        outcomes.update(rules)
        if thaw:
            warnings.append({f"{top:.3f}@{start}", "thaw", str(thaw)})
            outcomes["thaw"] += 1
        if rules["replaced"] > rules["kept"]:
            warnings.append({f"{top:.3f}@{start}", "differs"})
            outcomes["slip"] += 1

    printed = run(chain, *(f"--ice-top={depth}@{start}" for depth, start in sheet), lines=lines)
    rows = printed.rows()
    for row, model in zip(without_jumps(rows), expected, strict=True):
        assert row == model, (sheet, row, model)
    for line, words in zip(printed.stderr.splitlines(), warnings, strict=True):
        assert words <= set(line.split()), (sheet, line, words)
    assert not any("given_top" in row["marks"] and "ice_top_jump" in row["marks"] for row in rows)


def check_year(seed, chain, **start):
    lines, _, _ = buoy(seed, 330, chain, **start)
    plain = run(chain, lines=lines).rows()
    good = defaultdict(list)
    for reading in run(chain, "--temperatures", lines=lines).rows():
        if reading["status"] == "good":
            sample = Decimal(reading["depth_m"]), Decimal(reading["temperature_c"])
            good[int(reading["profile"])].append(sample)

    # The true top is at 0.8 m. The others are near it, in the air, in the ice and in the sea.
    check_sheet(lines, chain, plain, good, [("0.8", 1)])
    check_sheet(lines, chain, plain, good, [("0.86", 40), ("0.08", 500), ("0.8", 1200)])
    check_sheet(lines, chain, plain, good, [("0", 1), ("3.8", 300), ("1.5", 600), ("0.8", 9999)])


check_year(21, Chain(200, 20, 0.02), snow=0.03, ice=0.4)
check_year(22, Chain(100, 20, 0.04), snow=0.0, ice=2.0)
check_year(23, Chain(40, 8, 0.1), snow=0.3, ice=1.1)
print(dict(outcomes))
assert set(outcomes) == {"uniform", "kept", "filled", "replaced", "thaw", "slip"}
