#!/usr/bin/env python3
"""Runs simulated years with cut lines, and checks that kept values are used like any others."""
import os
import subprocess

from simulate import ICE_TOP, buoy, cut_lines


def run(lines, options):
    return subprocess.run([os.environ["PROGRAM"], *options], input="".join(lines),
                          capture_output=True, text=True)


def mend(sent, arrived):
    """Returns a sound log in which the lost sensors didn't answer, and what to say of each cut."""
    lines, reports = [], []
    for number, (line, left) in enumerate(zip(sent, arrived, strict=True), 1):
        fields, whole = line.rstrip(";\n").split(","), left.count(",") - 3
        if left == line:
            lines.append(line)
            continue
        if whole > 0:
            lines.append(",".join(fields[:3 + whole] + [""] * (len(fields) - 3 - whole)) + ";\n")
        outcome = "kept" if whole > 0 else "skipped"
        reports.append(f"icebuoy: {outcome} line {number}: no ; at the end\n")
    return lines, "".join(reports)


def check_year(seed, sensors, per_line, spacing, share):
    sent, _, _ = buoy(seed, 330, sensors, per_line, spacing)
    arrived = cut_lines(sent, seed, share)
    mended, reports = mend(sent, arrived)
    assert "kept" in reports and "skipped" in reports

    chain = f"--sensors {sensors} --per-line {per_line} --spacing {spacing}".split()
    for mode in [[], ["--temperatures"], [f"--ice-top={ICE_TOP}"]]:
        found, model = run(arrived, chain + mode + ["--keep-short"]), run(mended, chain + mode)
        assert (found.returncode, model.returncode) == (1, 0), (seed, mode)
        assert found.stdout == model.stdout, (seed, mode)
        assert found.stderr == reports + model.stderr, (seed, mode)

    found, model = run(arrived, chain), run([line for line in arrived if ";" in line], chain)
    assert found.stdout == model.stdout and found.stderr == reports.replace("kept", "skipped"), seed


check_year(31, 200, 20, 0.02, share=0.1)
check_year(32, 45, 8, 0.1, share=0.6)
