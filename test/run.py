#!/usr/bin/env python3
"""Runs the built program on the example and on long missions, and reads its plots back as XML."""
import copy
import csv
import json
import os
import re
import subprocess
from fractions import Fraction
from pathlib import Path
from xml.etree import ElementTree

EXAMPLE = json.loads((Path(__file__).parent.parent / "examples/cubesat.json").read_text())
SVG = "{http://www.w3.org/2000/svg}"
PANELS = {"body_rates.svg": 3, "total_rate.svg": 1, "coil_commands.svg": 3}


def check_ticks(labels):
    """The numbers rise in even steps, and so do their places: rightward, or up the page."""
    values = [Fraction(label.text) for label in labels]
    steps = {b - a for a, b in zip(values, values[1:])}
    assert len(values) >= 3 and len(steps) == 1 and min(steps) > 0, values

    places = [float(label.get("x")) - float(label.get("y")) for label in labels]
    gaps = [b - a for a, b in zip(places, places[1:])]
    assert min(gaps) > 12 and max(gaps) - min(gaps) < 0.021, places


def run(mission, *options):
    """Checks the plots of a run, and returns what it printed."""
    Path("mission.json").write_text(json.dumps(mission))
    printed = subprocess.check_output([os.environ["PROGRAM"], "mission.json", *options], text=True)
    for name, panels in PANELS.items():
        path = Path("plots") / name
        assert path.stat().st_size < 200_000, name
        image = ElementTree.parse(path).getroot()
        axes = image.findall(f"{SVG}g[@class='ticks']")
        assert len(axes) == panels + 1 and len(image.findall(f"{SVG}polyline")) == panels, name
        for axis in axes:
            check_ticks(list(axis))
        marks = image.findall(f"{SVG}g/{SVG}path[@class='mark']")
        assert len(marks) == printed.count("Switched"), name
    return printed


def final_rate(printed):
    return float(re.search(r"the rate is (\S+) deg/s", printed)[1])


def run_releases(mission, count):
    """Checks the percentages and the plot against the table. Returns the report and the rows."""
    Path("mission.json").write_text(json.dumps(mission))
    command = [os.environ["PROGRAM"], "--releases", str(count), "mission.json"]
    printed = subprocess.check_output(command, text=True)
    rows = list(csv.DictReader(Path("plots/releases.csv").read_text().splitlines()))
    assert [int(row["release"]) for row in rows] == list(range(1, count + 1))

    times = [Fraction(row["settled_s"]) for row in rows if row["settled_s"]]
    assert printed.startswith(f"Releases settled: {len(times)} of {count},"), printed
    reached = dict(re.findall(r"(\d+)% had settled by (\S+) s", printed))
    for percentage in (50, 95):
        needed = Fraction(percentage * count, 100)
        assert (str(percentage) in reached) == (len(times) >= needed), printed
        if len(times) >= needed:
            by = Fraction(reached[str(percentage)])
            assert sum(time < by for time in times) < needed <= sum(time <= by for time in times)

    image = ElementTree.parse("plots/settled.svg").getroot()
    percent_axis, time_axis = image.findall(f"{SVG}g[@class='ticks']")
    check_ticks(list(percent_axis))
    check_ticks(list(time_axis))
    assert percent_axis[-1].text == "100"
    assert len(image.findall(f"{SVG}g/{SVG}path[@class='mark']")) == len(reached)
    return printed, rows


def check_replay(mission, row):
    """A row's replay, and the mission with the row pasted in, both give that row's results."""
    printed = run(mission, "--replay", row["release"])
    assert (f"settled at {row['settled_s']} s" if row["settled_s"] else "did not settle") in printed
    assert printed.count("Switched") == int(row["switches"]), (printed, row)
    assert final_rate(printed) == float(row["final_rate_deg_s"]), (printed, row)

    pasted = copy.deepcopy(mission)
    pasted["satellite"].update(
        spin_deg_s=[float(row[f"spin_{axis}_deg_s"]) for axis in "xyz"],
        roll_pitch_yaw_deg=[float(row[f"{angle}_deg"]) for angle in ("roll", "pitch", "yaw")],
    )
    pasted["orbit"]["start_deg"] = float(row["start_deg"])
    pasted["field"]["pole_longitude_deg"] = float(row["pole_longitude_deg"])
    assert run(pasted) == printed


# The example in README.md.
assert run(EXAMPLE) == (
    "Rates settled at 3678.3 s (61.3 min, 0.65 orbits).\n"
    "Switched to pointing at 3978.3 s.\n"
    "At 7200 s the rate is 0.126 deg/s, and +z is 1.9 deg from the field.\n"
)

# It stays in pointing mode for a week, which is six million steps.
printed = run({**EXAMPLE, "duration_s": 7 * 86_400})
assert printed.count("Switched") == 1 and final_rate(printed) < 0.25, printed

# With dead coils, a symmetric body keeps its rate of 130 deg/s for a day, even in long steps.
dead = copy.deepcopy(EXAMPLE)
dead["satellite"] = {
    "inertia_kg_m2": {"xx": 0.035, "yy": 0.035, "zz": 0.007},
    "spin_deg_s": [30, 40, 120],
    "coil_saturation_a_m2": [0, 0, 0],
}
dead["controller"].update(settle_below_deg_s=130, resume_above_deg_s=200)
printed = run({**dead, "step_s": 1, "duration_s": 86_400})
assert printed.startswith("Rates did not settle") and final_rate(printed) == 130, printed

# The hundred releases in README.md.
printed, rows = run_releases(EXAMPLE, 100)
assert printed == (
    "Releases settled: 100 of 100, from 10.050 deg/s.\n"
    "50% had settled by 2782.2 s (46.4 min, 0.49 orbits).\n"
    "95% had settled by 4207.5 s (70.1 min, 0.74 orbits).\n"
    "The worst was release 17, which settled at 4436.6 s (73.9 min, 0.78 orbits).\n"
    "Rose to the settle threshold again while pointing: 26. "
    "Release 69 peaked highest, at 0.598 deg/s.\n"
)
check_replay(EXAMPLE, rows[16])
assert run(EXAMPLE, "--replay", "69").endswith("and peaked at 0.598 deg/s.\n")

# With too high a pointing gain they settle just the same, and only the last line shows the harm.
stirred = copy.deepcopy(EXAMPLE)
stirred["controller"]["pointing_gain"] = 0.5
assert run_releases(stirred, 100)[0].splitlines() == printed.splitlines()[:4] + [
    "Rose to the settle threshold again while pointing: 99. "
    "Release 51 peaked highest, at 1.981 deg/s."
]

# The most releases that are allowed, of a quick mission that not all of them finish.
quick = copy.deepcopy(EXAMPLE)
quick["satellite"]["spin_deg_s"] = [1, 0, 0]
quick.update(step_s=2, duration_s=1500)
_, rows = run_releases(quick, 10_000)
assert run_releases(quick, 300)[1] == rows[:300]
check_replay(quick, rows[-1])

# Pointing is chaotic over days, which would magnify any difference between a row and its replay.
week = {**EXAMPLE, "step_s": 1, "duration_s": 7 * 86_400}
for row in run_releases(week, 2)[1]:
    check_replay(week, row)

# The coarse driver in README.md.
coarse = copy.deepcopy(EXAMPLE)
coarse["satellite"]["coil_resolution_a_m2"] = [0.2, 0.2, 0.15]
assert run(coarse) == "Rates did not settle in 7200 s.\nAt 7200 s the rate is 0.799 deg/s.\n"

# A week of rounded commands, where y's and z's saturations aren't multiples of their resolutions.
rounded = copy.deepcopy(week)
rounded["satellite"]["coil_resolution_a_m2"] = [0.01, 0.03, 0.02]
for row in run_releases(rounded, 2)[1]:
    check_replay(rounded, row)
