#!/usr/bin/env python3
"""Runs the built program on simulated years, and compares what it says with the truth."""
from command import Chain, run
from simulate import buoy, freeze_lower_chain

BOUNDARIES = ["surface", "ice_top", "ice_bottom"]


def expected_profiles(lines, chain):
    """A plain model of assembly: one profile for each time between two restarts."""
    profiles, restarts = {}, 0
    for line in lines:
        kind, stamp, *fields = line.rstrip(";\n").split(",")
        restarts += kind == "R"
        if kind == "T":
            profile = profiles.setdefault((restarts, stamp), [None] * chain.sensors)
            for offset, value in enumerate(fields[1:]):
                profile[(int(fields[0]) - 1) * chain.per_line + offset] = float(value)
    return profiles


def check_assembly(readings, rows, profiles, spacing):
    assert [row["time"] for row in rows] == [stamp for _, stamp in profiles]
    expected = [(number + 1, f"{sensor * spacing:.3f}", value)
                for number, profile in enumerate(profiles.values())
                for sensor, value in enumerate(profile)]
    assert expected == [(int(r["profile"]), r["depth_m"],
                         float(r["temperature_c"]) if r["temperature_c"] else None)
                        for r in readings]


def check_stuck(readings, truth, stuck_since, spacing):
    healthy, in_winter = [], []
    for reading in readings:
        sensor, time = int(reading["sensor"]) - 1, reading["time"]
        if time < stuck_since.get(sensor, "never"):
            healthy.append(reading["status"] == "stuck")
        elif stuck_since[sensor] < "2027-04" and reading["status"] != "missing":
            if sensor * spacing < truth[stuck_since[sensor]][2] - 0.2:
                in_winter.append(reading["status"] == "stuck")
    assert sum(healthy) < len(healthy) / 1000, "healthy sensors were called stuck"
    assert all(in_winter), "a sensor that stuck above the sea before the spring was missed"


def check_boundaries(rows, truth, spacing, least_known):
    for index, name in enumerate(BOUNDARIES):
        errors = sorted(abs(float(row[f"{name}_m"]) - truth[row["time"]][index])
                        for row in rows if row[f"{name}_m"] and f"{name}_jump" not in row["marks"])
        median, most, worst = errors[len(errors) // 2], errors[len(errors) * 95 // 100], errors[-1]
        print(f"  {name}: {len(errors)} known, off by {median:.3f} m typically, "
              f"{most:.3f} m at the 95th percentile and {worst:.3f} m at worst")
        assert median <= spacing / 2 and most <= max(0.1, 1.5 * spacing) and worst <= 0.5

    winter = [bool(row["ice_m"]) for row in rows if "2027-01" <= row["time"] < "2027-04"]
    print(f"  ice thickness known in {sum(winter) / len(winter):.0%} of winter profiles")
    assert sum(winter) >= least_known * len(winter)
    assert not any(row["ice_m"] for row in rows if row["time"] >= "2027-07-15")


def check_mild(readings, rows, truth):
    cold = {reading["profile"] for reading in readings
            if reading["status"] == "good" and float(reading["temperature_c"]) <= -12}
    for row in rows:
        is_mild = "mild" in row["marks"].split()
        assert is_mild == (bool(row["ice_top_m"] or row["ice_bottom_m"])
                           and row["profile"] not in cold), row
        if row["ice_m"] and not is_mild and "_jump" not in row["marks"]:
            _, top, bottom = truth[row["time"]]
            assert abs(float(row["ice_m"]) - (bottom - top)) < 0.3, row


def check_frozen_chain(lines, truth, seed, chain):
    frozen, stopped = freeze_lower_chain(lines, truth, seed, chain)
    rows = run(chain, lines=frozen).rows()
    stale = [row for row in rows if row["time"] > stopped and row["ice_bottom_m"]]
    assert not stale, f"a frozen chain gave a bottom in {len(stale)} later rows"


def check_year(seed, chain, least_known, **start):
    print(f"seed {seed}: {chain.sensors} sensors, {chain.spacing} m apart, {start}")
    lines, truth, stuck_since = buoy(seed, 330, chain, **start)
    rows = run(chain, lines=lines).rows()
    readings = run(chain, "--temperatures", lines=lines).rows()
    check_assembly(readings, rows, expected_profiles(lines, chain), chain.spacing)
    check_stuck(readings, truth, stuck_since, chain.spacing)
    check_boundaries(rows, truth, chain.spacing, least_known)
    check_mild(readings, rows, truth)
    check_frozen_chain(lines, truth, seed, chain)


check_year(11, Chain(200, 20, 0.02), least_known=0.7, snow=0.12, ice=1.1)
# Until February this snow holds only one sensor, which is often too few to show a slope.
check_year(12, Chain(200, 20, 0.02), least_known=0.4, snow=0.03, ice=0.4)
check_year(13, Chain(200, 20, 0.02), least_known=0.4, snow=0.0, ice=1.1)
check_year(14, Chain(200, 20, 0.02), least_known=0.4, snow=0.35, ice=2.0)
check_year(15, Chain(40, 8, 0.1), least_known=0.7, snow=0.3, ice=1.1)
