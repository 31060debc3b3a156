#!/usr/bin/env python3
# Checks the rules on the CSV that the built program prints, as a motor controller would read it.
# The geometry is in floating point, and shares nothing with the program.
import csv, itertools, math, os, pathlib, subprocess, sys

project = pathlib.Path(__file__).parent.parent


def height(motors, row, lamp):
    latitude, daily, precession, pan, tilt = (
        math.tau * int(row[axis]) / motors[axis][0]
        for axis in ["latitude", "daily", "precession", lamp + ".pan", lamp + ".tilt"]
    )
    lean = math.radians(23.44)
    x = math.cos(tilt) * math.cos(pan + precession)
    along = math.cos(tilt) * math.sin(pan + precession)
    y = along * math.cos(lean) - math.sin(tilt) * math.sin(lean)
    z = along * math.sin(lean) + math.sin(tilt) * math.cos(lean)
    return z * math.sin(latitude) + (x * math.cos(daily) + y * math.sin(daily)) * math.cos(latitude)


def check(show, axis_count, row_count):
    output = subprocess.check_output([os.environ["PROGRAM"], "timeline", show], text=True)
    rows = list(csv.DictReader(output.splitlines()))
    lamps = [column.removesuffix(".open") for column in rows[0] if column.endswith(".open")]
    axes = list(rows[0])[3 : -len(lamps)]
    assert (len(axes), len(rows)) == (axis_count, row_count), (len(axes), len(rows))

    given = {}
    for words in map(str.split, show.read_text().splitlines()):
        if words[:1] == ["motor"]:
            given[words[1]] = (int(words[3]), int(words[5]), *map(int, words[7].split("..")))
    motors = {axis: given.get(axis) or given[axis.split(".")[1]] for axis in axes}

    previous, scenes = dict.fromkeys(axes, "0"), {}
    for tick, row in enumerate(rows, 1):
        assert int(row["tick"]) == tick
        for axis, (turn, speed, low, high) in motors.items():
            assert abs(int(row[axis]) - int(previous[axis])) <= speed, (tick, axis)
            assert low * turn <= int(row[axis]) * 360 <= high * turn, (tick, axis)
        for lamp in lamps:
            lowest = min(height(motors, previous, lamp), height(motors, row, lamp))
            if row[lamp + ".open"] == "1":
                assert lowest > 0, (tick, lamp)
            else:
                assert lowest < math.sin(math.radians(3)) or row["cue"] == "(park)", (tick, lamp)
        if row["phase"] == "hold":
            scene = [int(row[axis]) % motors[axis][0] for axis in axes]
            scene += [row[lamp + ".open"] for lamp in lamps]
            assert scenes.setdefault(row["cue"], scene) == scene, tick
        previous = row

    assert all(previous[axis] == "0" for axis in axes)
    return rows


# Returns the values of a column in a run, without repeats.
def changes(rows, cue, column):
    values = (int(row[column]) for row in rows if (row["cue"], row["phase"]) == (cue, "run"))
    return [value for value, _ in itertools.groupby(values)]


check(project / "shows" / "tour.show", 13, 6995)

# The sun sets, the night turns forward, and Ember goes east, back west, and east again.
rows = check(project / "shows" / "night.show", 9, 8562)
assert changes(rows, "sunset", "Sol.open") == [1, 0]
daily, pan = changes(rows, "night", "daily"), changes(rows, "loop", "Ember.pan")
assert daily == sorted(daily)
assert [is_east for is_east, _ in itertools.groupby(a < b for a, b in zip(pan, pan[1:]))] == [True, False, True]

# The tuning load has nine lamps and fine gears, and is printed in many chunks.
load = pathlib.Path("load.show")
load.write_bytes(subprocess.check_output([sys.executable, project / "bench" / "load.py", "10"]))
check(load, 21, 85085)
