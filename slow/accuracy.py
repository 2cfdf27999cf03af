#!/usr/bin/env python3
"""Measures README.md's figures for how far off a thickness can be: slow/accuracy.py tmp/icebuoy"""
import itertools
import os
import sys
from collections import Counter
from multiprocessing import Pool
from pathlib import Path

sys.path.insert(0, str(Path(__file__).parent.parent / "test"))
from command import Chain, run
from simulate import ICE_TOP, buoy, chill_one_sensor, cut_lines, freeze_lower_chain

CHAINS = [Chain(200, 20, 0.02), Chain(100, 20, 0.04), Chain(40, 8, 0.1)]
SNOW_DEPTHS = [0, 0.03, 0.12, 0.3, 0.45]
ICE_THICKNESSES = [0.4, 1.1, 2.0]
YEARS = list(itertools.product(CHAINS, SNOW_DEPTHS, ICE_THICKNESSES)) * 4
LAYERS = {"snow": ("surface", "ice_top"), "ice": ("ice_top", "ice_bottom")}


def errors_in(rows, truth, label):
    """Lists the kind and the error of each thickness with no jump mark."""
    errors = []
    for row in rows:
        marks, depths = row["marks"].split(), truth[row["time"]]
        for top, (layer, sides) in enumerate(LAYERS.items()):
            if row[f"{layer}_m"] and not any(f"{side}_jump" in marks for side in sides):
                kind = f"{label}, {layer}, {'mild' if 'mild' in marks else 'not mild'}"
                real = depths[top + 1] - depths[top]
                errors.append((kind, abs(float(row[f"{layer}_m"]) - real)))
    return errors


def measure_year(seed, start):
    """Runs a year as it is, with the true top, with a tenth of its T lines cut, and with failures."""
    chain, snow, ice = start
    lines, truth, _ = buoy(seed, 330, chain, snow=snow, ice=ice)
    plain = run(chain, lines=lines).rows()
    with_top = run(chain, f"--ice-top={ICE_TOP}", lines=lines)
    helped, warnings = with_top.rows(), with_top.stderr
    cut = cut_lines(lines, seed, share=0.1)
    skipped = run(chain, lines=cut, exit_code=1).rows()
    kept = run(chain, "--keep-short", lines=cut, exit_code=1).rows()
    chilled = run(chain, lines=chill_one_sensor(lines, truth, seed, chain)).rows()
    frozen_lines, stopped = freeze_lower_chain(lines, truth, seed, chain)
    frozen = run(chain, lines=frozen_lines).rows()

    counts = Counter({f"years with a warning of {word}": int(word in warnings)
                      for word in ["thaw", "differs"]})
    for name, rows in [("without --ice-top", plain), ("with --ice-top", helped),
                       ("with cut lines skipped", skipped), ("with cut lines kept", kept)]:
        counts.update(f"rows that have {cell}, {name}"
                      for row in rows for cell in ["ice_bottom_m", "ice_m", "snow_m"] if row[cell])
    stale = sum(row["time"] > stopped and row["ice_bottom_m"] != "" for row in frozen)
    counts["rows that have a bottom after the lower chain froze"] = stale
    counts["years with such a row"] = int(stale > 0)
    given = [row for row in helped if "given_top" in row["marks"].split()]
    return counts, (errors_in(plain, truth, "own top") + errors_in(given, truth, "given top")
                    + errors_in(skipped, truth, "cut lines skipped")
                    + errors_in(kept, truth, "cut lines kept")
                    + errors_in(chilled, truth, "one cold sensor"))


if __name__ == "__main__":
    os.environ["PROGRAM"] = sys.argv[1]
    with Pool() as pool:
        years = pool.starmap(measure_year, enumerate(YEARS, 100))
    print(f"{len(YEARS)} years")
    for name in sorted(set().union(*(counts for counts, _ in years))):
        print(f"{name}: {sum(counts[name] for counts, _ in years)}")

    found = sorted(itertools.chain(*(errors for _, errors in years)))
    for kind, group in itertools.groupby(found, key=lambda each: each[0]):
        errors = [error for _, error in group]
        print(f"{kind}: {len(errors)} thicknesses, "
              f"95% within {errors[len(errors) * 95 // 100]:.3f} m, "
              f"{sum(error >= 0.3 for error in errors)} off by 0.3 m or more, "
              f"the worst by {errors[-1]:.3f} m")
