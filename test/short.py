#!/usr/bin/env python3
"""Runs simulated years with cut lines, and checks that kept values are used like any others."""
from command import Chain, run
from simulate import ICE_TOP, buoy, cut_lines


def mend(sent, arrived):
    """Returns a sound log in which the lost sensors didn't answer, and what to say of each cut."""
    lines, reports = [], []
    for number, (line, left) in enumerate(zip(sent, arrived, strict=True), 1):
        fields, whole = line.rstrip(";\n").split(","), left.count(",") - 3
        if left == line:
            lines.append(line)
            continue
        if whole > 0:
            lines.append(",".join(fields[:3 + whole] + [""] * (len(fields) - 3 - whole)) + ";\n")
        outcome = "kept" if whole > 0 else "skipped"
        reports.append(f"icebuoy: {outcome} line {number}: no ; at the end\n")
    return lines, "".join(reports)


def check_year(seed, chain, share):
    sent, _, _ = buoy(seed, 330, chain)
    arrived = cut_lines(sent, seed, share)
    mended, reports = mend(sent, arrived)
    assert "kept" in reports and "skipped" in reports

    for mode in [[], ["--temperatures"], [f"--ice-top={ICE_TOP}"]]:
        found = run(chain, *mode, "--keep-short", lines=arrived, exit_code=1)
        model = run(chain, *mode, lines=mended)
        assert found.stdout == model.stdout, (seed, mode)
        assert found.stderr == reports + model.stderr, (seed, mode)

    found = run(chain, lines=arrived, exit_code=1)
    model = run(chain, lines=[line for line in arrived if ";" in line])
    assert found.stdout == model.stdout and found.stderr == reports.replace("kept", "skipped"), seed


check_year(31, Chain(200, 20, 0.02), share=0.1)
check_year(32, Chain(45, 8, 0.1), share=0.6)
