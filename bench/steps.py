"""Measures which steps suit which orbits, for the README's table: python3 bench/steps.py

It fills in exact positions by the README's rule, and compares the result with the track itself.
The tracks feel the same forces as the example's.
"""
import math
import multiprocessing
import pathlib
import sys

sys.dont_write_bytecode = True
sys.path.insert(0, str(pathlib.Path(__file__).resolve().parent.parent / "example"))
import track

STEPS = [30, 60, 120, 300, 600, 900, 1800, 3600]

# A name, a semi-major axis in kilometers, an eccentricity and some inclinations.
ORBITS = [
    ("Low", 6_800, 0.001, [0, 52, 98]),
    ("Low", 7_500, 0.05, [0, 52, 98]),
    ("GPS-like", 26_560, 0.02, [55, 65]),
    ("Geostationary", 42_164, 0.001, [0, 5]),
    ("Inclined geosynchronous", 42_164, 0.075, [43, 55]),
    ("Eccentric", 27_980, 0.16, [0, 50, 98]),
    ("Eccentric", 26_560, 0.3, [0, 63, 98]),
    ("Eccentric", 26_560, 0.5, [0, 63, 98]),
    ("Eccentric", 13_600, 0.5, [0, 63, 98]),
]


def weights(nodes, at):
    """Lagrange's weights for ten positions, of which only `nodes` are used."""
    return [math.prod((at - k) / (j - k) for k in nodes if k != j) if j in nodes else 0 for j in range(10)]


def measure(axis, eccentricity, inclination, perigee):
    """Returns the largest error, doubt and error beyond the doubt for each step, anywhere in a run."""
    radius = axis * (1 - eccentricity)
    speed = math.sqrt(track.EARTH_GRAVITY * (1 + eccentricity) / radius)

    def in_plane(length, degrees):
        angle, tilt = math.radians(degrees), math.radians(inclination)
        return [length * math.cos(angle), *(length * math.sin(angle) * f(tilt) for f in (math.cos, math.sin))]

    period = int(math.tau * math.sqrt(axis**3 / track.EARTH_GRAVITY))
    true = list(track.positions(in_plane(radius, perigee) + in_plane(speed, perigee + 90), period + 9 * STEPS[-1] + 1))
    figures = []
    for step in STEPS:
        error = doubt = missed = 0
        for offset in range(step // 30, 9 * step, step // 15):
            nearest = min(max(offset // step - 3, 0), 2)
            fine, rough = weights(range(10), offset / step), weights(range(nearest, nearest + 8), offset / step)
            for first in range(0, period, period // 500):
                given = list(zip(*true[first : first + 10 * step : step]))
                filled, other = ([sum(w * g for w, g in zip(ws, row)) for row in given] for ws in (fine, rough))
                out, unsure = math.dist(filled, true[first + offset]), math.dist(filled, other)
                error, doubt, missed = max(error, out), max(doubt, unsure), max(missed, out - unsure)
        figures.append((error, doubt, missed))
    return figures


if __name__ == "__main__":
    with multiprocessing.Pool() as pool:
        for name, kilometers, eccentricity, inclinations in ORBITS:
            cases = [(1000 * kilometers, eccentricity, tilt, perigee) for tilt in inclinations for perigee in (0, 45, 90)]
            print(f"{name}, {kilometers} km, eccentricity {eccentricity}")
            for step, found in zip(STEPS, zip(*pool.starmap(measure, cases))):
                error, doubt, missed = map(max, zip(*found))
                print(f"  step {step:4}: error {error:.4f} m, doubt {doubt:.4f} m, missed {missed:.4f} m", flush=True)
