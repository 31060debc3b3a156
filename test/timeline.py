#!/usr/bin/env python3
# Checks the rules on the CSV that the built program prints for the example show, as a motor
# controller would read it. The geometry is in floating point, and shares nothing with the program.
import csv, math, os, pathlib, subprocess

tour = pathlib.Path(__file__).parent.parent / "shows" / "tour.show"
motors = {}
for words in map(str.split, tour.read_text().splitlines()):
    if words[:1] == ["motor"]:
        motors[words[1]] = (int(words[3]), int(words[5]), *map(int, words[7].split("..")))


def motor(axis):
    return motors.get(axis) or motors[axis.split(".")[1]]


def height(row, lamp):
    latitude, daily, precession, pan, tilt = (
        math.tau * int(row[axis]) / motor(axis)[0]
        for axis in ["latitude", "daily", "precession", lamp + ".pan", lamp + ".tilt"]
    )
    lean = math.radians(23.44)
    x = math.cos(tilt) * math.cos(pan + precession)
    along = math.cos(tilt) * math.sin(pan + precession)
    y = along * math.cos(lean) - math.sin(tilt) * math.sin(lean)
    z = along * math.sin(lean) + math.sin(tilt) * math.cos(lean)
    return z * math.sin(latitude) + (x * math.cos(daily) + y * math.sin(daily)) * math.cos(latitude)


output = subprocess.check_output([os.environ["PROGRAM"], "timeline", tour], text=True)
rows = list(csv.DictReader(output.splitlines()))
lamps = [column.removesuffix(".open") for column in rows[0] if column.endswith(".open")]
axes = list(rows[0])[3 : -len(lamps)]
assert len(axes) == 13 and len(rows) == 6995

parked = dict.fromkeys(axes, "0")
previous, scenes = parked, {}
for tick, row in enumerate(rows, 1):
    assert int(row["tick"]) == tick
    for axis in axes:
        turn, speed, low, high = motor(axis)
        assert abs(int(row[axis]) - int(previous[axis])) <= speed, (tick, axis)
        assert low * turn <= int(row[axis]) * 360 <= high * turn, (tick, axis)
    for lamp in lamps:
        lowest = min(height(previous, lamp), height(row, lamp))
        if row[lamp + ".open"] == "1":
            assert lowest > 0, (tick, lamp)
        else:
            assert lowest < math.sin(math.radians(3)) or row["cue"] == "(park)", (tick, lamp)
    if row["phase"] == "hold":
        scene = [int(row[axis]) % motor(axis)[0] for axis in axes]
        scene += [row[lamp + ".open"] for lamp in lamps]
        assert scenes.setdefault(row["cue"], scene) == scene, tick
    previous = row

assert all(previous[axis] == "0" for axis in axes)
