#!/usr/bin/env python3
"""Runs the built program on the example and on long missions, and reads its plots back as XML."""
import copy
import json
import os
import re
import subprocess
from fractions import Fraction
from pathlib import Path
from xml.etree import ElementTree

EXAMPLE = json.loads((Path(__file__).parent.parent / "examples/cubesat.json").read_text())
SVG = "{http://www.w3.org/2000/svg}"
PANELS = {"body_rates.svg": 3, "total_rate.svg": 1, "coil_commands.svg": 3}


def check_ticks(labels):
    """The numbers rise in even steps, and so do their places: rightward, or up the page."""
    values = [Fraction(label.text) for label in labels]
    steps = {b - a for a, b in zip(values, values[1:])}
    assert len(values) >= 3 and len(steps) == 1 and min(steps) > 0, values

    places = [float(label.get("x")) - float(label.get("y")) for label in labels]
    gaps = [b - a for a, b in zip(places, places[1:])]
    assert min(gaps) > 12 and max(gaps) - min(gaps) < 0.021, places


def run(mission):
    """Checks the plots of a run, and returns what it printed."""
    Path("mission.json").write_text(json.dumps(mission))
    printed = subprocess.check_output([os.environ["PROGRAM"], "mission.json"], text=True)
    for name, panels in PANELS.items():
        path = Path("plots") / name
        assert path.stat().st_size < 200_000, name
        image = ElementTree.parse(path).getroot()
        axes = image.findall(f"{SVG}g[@class='ticks']")
        assert len(axes) == panels + 1 and len(image.findall(f"{SVG}polyline")) == panels, name
        for axis in axes:
            check_ticks(list(axis))
        marks = image.findall(f"{SVG}g/{SVG}path[@class='mark']")
        assert len(marks) == printed.count("Switched"), name
    return printed


def final_rate(printed):
    return float(re.search(r"the rate is (\S+) deg/s", printed)[1])


# The example in README.md.
assert run(EXAMPLE) == (
    "Rates settled at 3678.3 s (61.3 min, 0.65 orbits).\n"
    "Switched to pointing at 3978.3 s.\n"
    "At 7200 s the rate is 0.126 deg/s, and +z is 1.9 deg from the field.\n"
)

# It stays in pointing mode for a week, which is six million steps.
printed = run({**EXAMPLE, "duration_s": 7 * 86_400})
assert printed.count("Switched") == 1 and final_rate(printed) < 0.25, printed

# With dead coils, a symmetric body keeps its rate of 130 deg/s for a day, even in long steps.
dead = copy.deepcopy(EXAMPLE)
dead["satellite"] = {
    "inertia_kg_m2": {"xx": 0.035, "yy": 0.035, "zz": 0.007},
    "spin_deg_s": [30, 40, 120],
    "coil_saturation_a_m2": [0, 0, 0],
}
dead["controller"].update(settle_below_deg_s=130, resume_above_deg_s=200)
printed = run({**dead, "step_s": 1, "duration_s": 86_400})
assert printed.startswith("Rates did not settle") and final_rate(printed) == 130, printed
