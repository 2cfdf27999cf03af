"""Simulates a year of a buoy in sea ice, by heat conduction, and writes its log with faults."""
import math
import random
from datetime import datetime, timedelta

CELL = 0.01  # meters
STEP = 3 * 3600  # seconds
SEA = -1.8
SNOW_CONDUCTIVITY, ICE_CONDUCTIVITY = 0.3, 2.0  # W/m/K
ICE_TOP = 0.80  # meters below the top sensor
START = datetime(2026, 9, 15)


def heat_capacity(cell, temperature):
    if cell < round(ICE_TOP / CELL):
        return 7e5
    # Warm sea ice holds brine, which freezes as it cools.
    return 1.9e6 + 917 * 18000 * 2 / min(temperature, -0.5) ** 2


def conduct(column, top, bottom, air):
    """Takes one implicit step between the air at cell `top` and the sea at cell `bottom`."""
    def conductivity(cell):  # between this cell and the next
        return SNOW_CONDUCTIVITY if cell < round(ICE_TOP / CELL) else ICE_CONDUCTIVITY

    gains, offsets = [0.0], [min(air, 0.0)]
    for cell in range(top + 1, bottom):
        up, down = conductivity(cell - 1), conductivity(cell)
        inertia = heat_capacity(cell, column[cell]) * CELL * CELL / STEP
        divisor = inertia + up + down - up * gains[-1]
        gains.append(down / divisor)
        offsets.append((inertia * column[cell] + up * offsets[-1]) / divisor)
    column[:top] = [air] * top
    column[bottom:] = [SEA] * (len(column) - bottom)
    for cell in range(bottom - 1, top - 1, -1):
        column[cell] = gains[cell - top] * column[cell + 1] + offsets[cell - top]


def seasons(seed, days, snow=0.12, ice=1.1):
    """Yields the time, the temperature of each cell, and the three true depths, every six hours."""
    rng = random.Random(seed)
    column = [SEA] * 500
    weather = 0.0
    for step in range(days * 8):
        day = step / 8
        cold = max(0.0, math.sin(math.pi * day / 270)) if day < 270 else 0.0
        weather = 0.96 * weather + rng.gauss(0, 1.4)
        sun = 2.5 * math.sin(2 * math.pi * day + 1) if 180 < day < 270 else 0.0
        air = min(1.0, -30 * cold + weather * (0.15 + cold) + sun)
        if day > 275:
            snow = max(0.0, snow - 0.002)
        elif snow > 0 and rng.random() < 0.003:
            snow = min(0.5, snow + 0.03)

        top, bottom = round((ICE_TOP - snow) / CELL), round((ICE_TOP + ice) / CELL)
        conduct(column, top, bottom, air)
        flux = ICE_CONDUCTIVITY * (SEA - column[bottom - 3]) / (3 * CELL)
        ice += (flux - 3) * STEP / 2.8e8  # The ocean gives 3 W/m².
        if step % 2 == 0:
            yield START + timedelta(days=day), column, (top * CELL, ICE_TOP, bottom * CELL)


def buoy(seed, days, chain, **start):
    """Returns the log's lines, the true depths by time, and the time at which each sensor stuck."""
    sensors, per_line, spacing = chain
    rng = random.Random(seed + 1000)
    errors = [rng.gauss(0, 0.03) for _ in range(sensors)]
    sticks_at = {s: rng.randrange(days * 4) for s in rng.sample(range(sensors), sensors // 12)}
    held, lines, truth, stuck_since = {}, [], {}, {}
    for index, (time, column, depths) in enumerate(seasons(seed, days, **start)):
        stamp = f"{time:%Y-%m-%dT%H:%M:%SZ}"
        truth[stamp] = depths
        values = []
        for sensor in range(sensors):
            depth = sensor * spacing
            noise = rng.gauss(0, 0.1 if depth < depths[0] else 0.02)
            value = round((column[round(depth / CELL)] + errors[sensor] + noise) * 16) / 16
            if sticks_at.get(sensor) == index:
                held[sensor], stuck_since[sensor] = value, stamp
            if rng.random() < 0.001:
                value = rng.choice([85, value + 3, value - 3])
            values.append(held.get(sensor, value))

        lines.append(f"P,{stamp},{85 + index / 900:.4f},{130 - index / 12:.4f};\n")
        for first in range(0, sensors, per_line):
            cells = ",".join(f"{value:g}" for value in values[first:first + per_line])
            if rng.random() > 0.02:
                lines.append(f"T,{stamp},{first // per_line + 1},{cells};\n")
            if rng.random() < 0.001:
                lines.append(f"R,{stamp},watchdog;\n")
    return lines, truth, stuck_since


def cut_lines(lines, seed, share):
    """Drops the end of that share of the T lines, anywhere after the `T,`."""
    rng = random.Random(seed + 2000)
    return [line[:rng.randrange(2, len(line) - 1)] + "\n"
            if line.startswith("T,") and rng.random() < share else line for line in lines]


def rewrite(lines, per_line, report):
    """Replaces each value in a sound log by `report(time, sensor, value)`."""
    def rewritten(line):
        _, stamp, part, *cells = line.rstrip(";\n").split(",")
        values = [report(stamp, sensor, float(cell))
                  for sensor, cell in enumerate(cells, (int(part) - 1) * per_line)]
        return f"T,{stamp},{part},{','.join(f'{value:g}' for value in values)};\n"

    return [rewritten(line) if line.startswith("T,") else line for line in lines]


def freeze_lower_chain(lines, truth, seed, chain):
    """Stops each sensor from somewhere in the ice downward, in any order, within ten winter days.

    Returns the log, and the time by which they've all stopped."""
    rng = random.Random(seed + 3000)
    times = list(truth)[rng.randrange(200, 600):][:40]
    first = round(rng.uniform(ICE_TOP, truth[times[0]][2] - 0.3) / chain.spacing)
    stops_at, held = {sensor: rng.choice(times) for sensor in range(first, chain.sensors)}, {}

    def report(time, sensor, value):
        return held.setdefault(sensor, value) if time >= stops_at.get(sensor, "never") else value

    return rewrite(lines, chain.per_line, report), times[-1]


def chill_one_sensor(lines, truth, seed, chain):
    """Has one sensor read 0.75 °C too cold all year. It's in the ice by midwinter."""
    rng = random.Random(seed + 4000)
    cold = round(rng.uniform(ICE_TOP, truth["2027-01-15T00:00:00Z"][2]) / chain.spacing)
    return rewrite(lines, chain.per_line, lambda _, sensor, value: value - 0.75 * (sensor == cold))
