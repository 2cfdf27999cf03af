#!/usr/bin/env python3
"""Runs the built program on a long deployment, and on the longest chain that it accepts."""
from datetime import datetime, timedelta
from pathlib import Path

from command import Chain, run


def thicknesses(chain, *options, exit_code=0):
    rows = run(chain, *options, "log", exit_code=exit_code).rows()
    return [(row["snow_m"], row["ice_m"], row["marks"]) for row in rows]


def check(chain, hours):
    """The air ends at 0.4 m, the snow at 0.6 m and the ice at 2 m, while the cold comes and goes."""
    def temperature(depth, slope):
        return -1.8 - slope * (min(max(2 - depth, 0), 1.4) + 7 * min(max(0.6 - depth, 0), 0.2))

    sensors, per_line, spacing = chain
    cells = [[f"{temperature(sensor * spacing, slope):.4f}" for sensor in range(sensors)]
             for slope in range(5, 15)]
    with open("log", "w") as log:
        for hour in range(hours):
            stamp = f"{datetime(2026, 1, 1) + timedelta(hours=hour):%Y-%m-%dT%H:%M:%SZ}"
            for first in range(0, sensors, per_line):
                values = ",".join(cells[hour % 10][first:first + per_line])
                log.write(f"T,{stamp},{first // per_line + 1},{values};\n")

    found = thicknesses(chain)
    assert found == [("0.200", "1.400", "no_position")] * hours, set(found)

    found = thicknesses(chain, *(f"--ice-top=0.7@{number}" for number in range(1, hours + 1)))
    assert found == [("0.300", "1.300", "given_top top_differs no_position")] * hours, set(found)

    # Every line loses its last character, and so its last sensor.
    Path("log").write_text(Path("log").read_text().replace(";", ""))
    found = thicknesses(chain, "--keep-short", exit_code=1)
    assert found == [("0.200", "1.400", "incomplete no_position")] * hours, set(found)


check(Chain(sensors=240, per_line=20, spacing=0.02), hours=2 * 365 * 24)
check(Chain(sensors=2000, per_line=20, spacing=0.002), hours=200)
