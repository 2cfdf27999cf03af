#!/usr/bin/env python3
"""Measures README.md's figures for how far off a thickness can be: slow/accuracy.py tmp/icebuoy"""
import csv
import itertools
import subprocess
import sys
from multiprocessing import Pool
from pathlib import Path

sys.path.insert(0, str(Path(__file__).parent.parent / "test"))
from simulate import buoy

CHAINS = [(200, 20, 0.02), (100, 20, 0.04), (40, 8, 0.1)]
SNOW_DEPTHS = [0, 0.03, 0.12, 0.3, 0.45]
ICE_THICKNESSES = [0.4, 1.1, 2.0]
YEARS = list(itertools.product(CHAINS, SNOW_DEPTHS, ICE_THICKNESSES)) * 4
LAYERS = {"snow": ("surface", "ice_top"), "ice": ("ice_top", "ice_bottom")}


def errors_in_year(seed, start):
    """Lists the layer, whether it's mild, and the error, of each thickness with no jump mark."""
    (sensors, per_line, spacing), snow, ice = start
    lines, truth, _ = buoy(seed, 330, sensors, per_line, spacing, snow=snow, ice=ice)
    chain = f"--sensors {sensors} --per-line {per_line} --spacing {spacing}".split()
    done = subprocess.run([sys.argv[1], *chain], input="".join(lines), capture_output=True,
                          text=True, check=True)
    errors = []
    for row in csv.DictReader(done.stdout.splitlines()):
        marks, depths = row["marks"].split(), truth[row["time"]]
        for top, (layer, sides) in enumerate(LAYERS.items()):
            if row[f"{layer}_m"] and not any(f"{side}_jump" in marks for side in sides):
                real = depths[top + 1] - depths[top]
                errors.append((layer, "mild" in marks, abs(float(row[f"{layer}_m"]) - real)))
    return errors


if __name__ == "__main__":
    with Pool() as pool:
        found = list(itertools.chain(*pool.starmap(errors_in_year, enumerate(YEARS, 100))))
    print(f"{len(YEARS)} years")
    for layer, is_mild in itertools.product(LAYERS, [False, True]):
        errors = sorted(error for *kind, error in found if kind == [layer, is_mild])
        print(f"{layer}, {'mild' if is_mild else 'not mild'}: {len(errors)} thicknesses, "
              f"95% within {errors[len(errors) * 95 // 100]:.3f} m, "
              f"{sum(error >= 0.3 for error in errors)} off by 0.3 m or more, "
              f"the worst by {errors[-1]:.3f} m")
