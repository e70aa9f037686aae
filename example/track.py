"""Prints 12 hours of track for the example's satellite: python3 example/track.py > track.txt

It integrates the pull of a flattened Earth and of the Moon, and uses no orbit elements. So the
example's sets drift away from it as real ones do.
"""
from math import cos, sin, sqrt

EARTH_GRAVITY = 3.986005e14
EARTH_RADIUS = 6378137.0
EARTH_FLATTENING_J2 = 1.08263e-3
EARTH_SPIN = 7.2921151467e-5
MOON_GRAVITY = 4.9028e12
MOON_DISTANCE = 3.844e8
MOON_MOTION = 2.6617e-6
MOON_TILT = 0.41


def rates(time, state):
    x, y, z, vx, vy, vz = state
    square = x * x + y * y + z * z
    pull = -EARTH_GRAVITY / (square * sqrt(square))
    bulge = 1.5 * EARTH_FLATTENING_J2 * EARTH_RADIUS**2 / square
    sideways = pull * (1 + bulge * (1 - 5 * z * z / square))
    earth = (sideways * x, sideways * y, (sideways + 2 * pull * bulge) * z)

    angle = MOON_MOTION * time
    toward = (cos(angle), sin(angle) * cos(MOON_TILT), sin(angle) * sin(MOON_TILT))
    apart = [MOON_DISTANCE * t - p for t, p in zip(toward, (x, y, z))]
    cube = sum(a * a for a in apart) ** 1.5
    moon = [MOON_GRAVITY * (a / cube - t / MOON_DISTANCE**2) for a, t in zip(apart, toward)]
    return (vx, vy, vz, earth[0] + moon[0], earth[1] + moon[1], earth[2] + moon[2])


def next_second(time, state):
    """One Runge-Kutta step."""
    a = rates(time, state)
    b = rates(time + 0.5, [s + 0.5 * r for s, r in zip(state, a)])
    c = rates(time + 0.5, [s + 0.5 * r for s, r in zip(state, b)])
    d = rates(time + 1, [s + r for s, r in zip(state, c)])
    return [s + (p + 2 * q + 2 * r + t) / 6 for s, p, q, r, t in zip(state, a, b, c, d)]


def positions(state, seconds):
    """Yields the Earth-fixed position at each second, given a position and a velocity at second 0."""
    for second in range(seconds):
        x, y, z = state[:3]
        c, s = cos(EARTH_SPIN * second), sin(EARTH_SPIN * second)
        yield x * c + y * s, y * c - x * s, z
        state = next_second(second, state)


if __name__ == "__main__":
    start = (12_400_000.0, 19_800_000.0, 12_100_000.0, -3010.0, 330.0, 2470.0)
    print("# second x y z, in meters in the Earth-fixed frame")
    for second, (x, y, z) in enumerate(positions(start, 12 * 3600)):
        print(f"{second} {x:.4f} {y:.4f} {z:.4f}")
